// Why everyone is asked to answer again for a day. The server sends two facts, which can both be
// true, and the cards give one reason.
import ../../src/days { DayView }

pub type Reason = someone_went | someone_came

// If both are true, the reason that's given is that someone went.
pub fn reason(day: DayView) -> Reason? {
  if day.has_shrunk { return :someone_went }
  if day.is_asked_again { return :someone_came }
  none
}
