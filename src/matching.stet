// Decides when a route suits a group. Nothing here knows whose limits are whose.
import ../share/paddling { Hour, Knots, Leg, Limits, hours_in_day, total_minutes }

// What the app promises each paddler, said minute by minute: every leg is within their limits for
// its whole duration. It's only for proofs, and shares no code with what it checks.
pub spec fn is_comfortable(limits: Limits, legs: [Leg], start: Int, forecast: [Knots?]) -> Bool {
  afloat = legs.sum(leg => leg.minutes)
  afloat <= limits.afloat
    and (every leg in legs { leg.from_shore <= limits.from_shore })
    and (every minute in start * 60..start * 60 + afloat {
      forecast.get(minute / 60) is some(some(wind)) and wind <= limits.wind
    })
}

fn suits(limits: Limits, legs: [Leg], start: Hour, forecast: [Knots?]) -> Bool {
  claim result == is_comfortable(limits, legs, start, forecast)

  afloat = total_minutes(legs)
  if afloat > limits.afloat or legs.any(leg => leg.from_shore > limits.from_shore) { return false }
  for hour in start..start + afloat.ceil_div(60) {
    invariant every minute in start * 60..hour * 60 {
      forecast.get(minute / 60) is some(some(earlier)) and earlier <= limits.wind
    }

    // An hour's first minute is the one that shows a refusal to be right.
    prove start * 60 <= hour * 60 < start * 60 + afloat and hour * 60 / 60 == hour
    some(some(wind)) = forecast.get(hour) else return false
    if wind > limits.wind { return false }
  }

  true
}

// The hours at which this route suits everyone. An answer is none if it hasn't been given.
pub fn start_hours(answers: [Limits?], legs: [Leg], forecast: [Knots?]) -> List<Hour> {
  // An hour is listed exactly when everyone has answered, and is comfortable with it.
  claim every start in 0..hours_in_day {
    result.has(start)
      == (not answers.is_empty()
        and (every answer in answers {
          answer is some(limits) and is_comfortable(limits, legs, start, forecast)
        }))
  }

  claim result.strictly_sorted((a, b) => a < b)

  // Silence is never taken for a yes, and nobody sets off into an hour that has no forecast.
  claim if answers.has(none) { result.is_empty() }
  claim every start in result { legs.is_empty() or forecast.get(start) is some(some(_)) }

  if answers.is_empty() { return [] }
  var hours = List<Hour>()
  for start in 0..hours_in_day {
    if answers.all(answer => answer is some(limits) and suits(limits, legs, start, forecast)) {
      hours.push(start)
    }
  }

  hours
}

// If two paddlers swapped their limits, the list would be the same. So it can't say who was
// cautious.
pub proof fn is_anonymous(
  answers: [Limits?],
  shuffled: [Limits?],
  legs: [Leg],
  forecast: [Knots?],
) {
  require is_permutation(answers, shuffled)
  claim every start in 0..hours_in_day {
    start_hours(answers, legs, forecast).has(start)
      == start_hours(shuffled, legs, forecast).has(start)
  }
}
