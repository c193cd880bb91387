// The three questions. No choice is made for the paddler, so an answer is always their own.
import calls { Seen }
import editing { Draft }
import time { Date }
import ../../src/answers
import ../../src/days { OwnAnswer }
import ./wording

// Having few choices is quick on a phone, and makes it likely that several people give the same
// one.
const winds = [3, 6, 8, 10, 12, 14, 16, 20, 25, 35]
const distances = [25, 50, 100, 200, 400, 800, 1_500, 3_000, 5_000, 15_000]
const times_afloat = [60, 90, 120, 180, 240, 300, 360, 480, 600, 720]

// What the sea looks like, by the Beaufort scale.
table sea_state(knots: Int) -> Str {
  0..=3   => "Light air: ripples at most."
  4..=6   => "Light breeze: small wavelets that don't break."
  7..=10  => "Gentle breeze: large wavelets, and a few whitecaps."
  11..=16 => "Moderate breeze: small waves and frequent whitecaps. Hard work to paddle into."
  17..=21 => "Fresh breeze: moderate waves and spray. Rescues are difficult."
  22..=27 => "Strong breeze: large waves, with foam everywhere."
  else    => "Around gale force: the sea heaps up, and you can barely make headway."
}

// At an ordinary touring pace of 80 meters a minute.
fn time_to_land(meters: Int) -> Text {
  "About {wording.duration(meters.ceil_div(80))} of steady paddling from land."
}

// The children go just above the button, to be read before it's pressed.
pub view LimitsForm(trip_id: Str, date: Date, answer: OwnAnswer, children: view(), on.close) {
  var draft = Draft.of(answer.limits)

  <form
    data-never-store=""
    edits={edit @draft}
    key={date}
    on.submit={
      // allow(unchecked-edit): A send that this screen has heard of is no reason to stop this one.
      await Server.answers.send(trip_id, date, Seen.of(answer.send_count), form)
      on.close()
    }
  >
    if answer.limits is none and answer.day_before is some(earlier) {
      <div>
        <button type="button" class="small" on.click={@draft.set(earlier)}>
          "Start from my last answer"
        </button>
      </div>
    }
    <fieldset>
      <legend>"Strongest wind"</legend>
      <div class="choices">
        for knots in winds {
          <label>
            <input type="radio" name="wind" value={knots} checked={edit @draft.wind}/>"{knots} kn"
          </label>
        }
      </div>
      <small>
        if @draft.wind.value() is some(knots) {
          {sea_state(knots)}
        } else {
          "Choose one to see what the sea is like."
        }
      </small>
    </fieldset>
    <fieldset>
      <legend>"Furthest from shore"</legend>
      <div class="choices">
        for meters in distances {
          <label>
            <input type="radio" name="from_shore" value={meters} checked={edit @draft.from_shore}/>
            {wording.distance(meters)}
          </label>
        }
      </div>
      <small>
        if @draft.from_shore.value() is some(meters) {
          {time_to_land(meters)}
        } else {
          "At any point on the route."
        }
      </small>
    </fieldset>
    <fieldset>
      <legend>"Longest time afloat"</legend>
      <div class="choices">
        for minutes in times_afloat {
          <label>
            <input type="radio" name="afloat" value={minutes} checked={edit @draft.afloat}/>
            "{F64(minutes) / 60.0} h"
          </label>
        }
      </div>
      <small>
        "All the legs of one route together. A second outing that day is counted afresh."
      </small>
    </fieldset>
    children()
    <footer>
      <button class="primary">"Send my limits"</button>
      if answer.is_sent {
        <button type="button" on.click={on.close()}>"Cancel"</button>
      }
    </footer>
  </form>
}
