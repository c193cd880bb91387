// Decides in which hours a group could be afloat. Nothing here knows whose limits are whose.
import ../share/paddling { hours_in_day, Knots, Leg, Limits, total_minutes }
import ./promises

// For each hour of the day, whether everyone would be comfortable on these legs in its wind. An
// answer is none if it hasn't been given.
pub fn fair_hours(answers: [Limits?], legs: [Leg], forecast: [Knots?]) -> List<Bool> {
  // An hour is fair exactly when everyone has answered, and is comfortable with it.
  claim result.size == hours_in_day
  claim every hour, is_fair in result {
    is_fair
      == (not answers.is_empty()
        and (every answer in answers {
          answer is some(limits) and promises.allows_hour(limits, legs, hour, forecast)
        }))
  }

  // Silence is never taken for a yes, and nor is an hour that has no forecast.
  claim if answers.has(none) { not result.has(true) }
  claim every hour, is_fair in result { not is_fair or forecast.get(hour) is some(some(_)) }

  afloat = total_minutes(legs)
  is_in_reach = not answers.is_empty() and answers.all(answer => {
    answer is some(limits)
      and afloat <= limits.afloat
      and legs.all(leg => leg.from_shore <= limits.from_shore)
  })

  List.filled_by(hours_in_day, hour => {
    is_in_reach
      and forecast.get(hour) is some(some(wind))
      and answers.all(answer => answer is some(limits) and wind <= limits.wind)
  })
}

// If two paddlers swapped their limits, the hours would be the same. So they can't say who was
// cautious.
pub proof fn is_anonymous(
  answers: [Limits?],
  shuffled: [Limits?],
  legs: [Leg],
  forecast: [Knots?],
) {
  require is_permutation(answers, shuffled)
  claim fair_hours(answers, legs, forecast) == fair_hours(shuffled, legs, forecast)
}
