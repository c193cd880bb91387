// Which day the day's screen shows. That isn't always the server's last reply, which may be for the
// other tab, or for a new date once midnight has passed.
import ../../src/calendar { When }
import ../../src/days { DayView }

// `when` is the tab that's marked, and `latest` is the last reply to have come for either tab.
// `on.mark` asks for another tab to be marked.
pub helper chosen_day(latest: DayView, when: When, on.mark: When) {
  // At midnight Tomorrow's reply is for a new date, and drawing that would start the forms over. So
  // the day that was last drawn is kept, as today, while it's asked for again under that name.
  var last_drawn = latest

  live has_passed_midnight =
    @last_drawn.when is :tomorrow and latest.when is :tomorrow and latest.date != @last_drawn.date

  pub live day = if @has_passed_midnight { DayView { ..@last_drawn, when: :today } } else { latest }

  // After a press on the other tab, `day` is still the first tab's until the new one has come.
  pub live has_arrived = @has_passed_midnight or latest.when == when

  task stay_with_the_date {
    restart on latest, when

    if @has_passed_midnight { on.mark(:today) } else { @last_drawn = latest }
  }

  pub fn select(tab: When) {
    // Someone who asks for Tomorrow just after midnight is done with the date that was kept.
    if tab is :tomorrow { @last_drawn = latest }
    on.mark(tab)
  }
}
