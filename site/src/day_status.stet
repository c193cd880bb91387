// Where a day stands, in one line.
import ../../src/agenda { Progress }
import ./wording

// Whether there's anything to say beyond how many have answered.
pub fn has_news(progress: Progress) -> Bool { progress.awaits_me or progress.plan is not none }

pub view DayStatus(day_name: Str, progress: Progress) {
  if progress.awaits_me {
    <span class="status warning">"{day_name}: your limits are needed"</span>
  } else if progress.plan is some(plan) {
    if plan.is_on {
      <span class="status success">
        "{day_name}: {plan.saved.route.name} at {wording.clock(plan.timetable.start * 60)}"
      </span>
    } else {
      <span class="status danger">"{day_name}: the plan is on hold"</span>
    }
  } else {
    <span class="status">
      "{day_name}: {progress.answer_count} of {progress.coming_count} answered"
    </span>
  }
}
