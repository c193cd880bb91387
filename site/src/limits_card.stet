// Where a paddler gives their limits for a day, and can see or change them afterwards. They can
// sit the day out here too.
import icons { Icon }
import ../../share/paddling { Limits }
import ../../src/days { Answerer, DayView, OwnAnswer }
import ../../src/rest_days
import ./asking_again
import ./limits_form { LimitsForm }
import ./wording

pub view LimitsCard(trip_id: Str, day: DayView, answer: OwnAnswer) {
  if answer.is_sitting_out {
    <SittingOut trip_id={trip_id} day={day}/>
  } else {
    <Coming trip_id={trip_id} day={day} answer={answer}/>
  }
}

view SittingOut(trip_id: Str, day: DayView) {
  <div class="card stack">
    <h2 class="row"><Icon name={icons.tent}/>"You're sitting this day out"</h2>
    <p class="muted">
      "You can change your mind until the day is over. If your guide has found routes by then, everyone answers again."
    </p>
    <div>
      <button on.click={await Server.rest_days.come(trip_id, day.date)}>
        "I'm coming after all"
      </button>
    </div>
  </div>
}

view Coming(trip_id: Str, day: DayView, answer: OwnAnswer) {
  var is_editing = false

  <div class="card stack">
    if answer.limits is some(limits) and answer.is_sent and not @is_editing {
      <SentLimits limits={limits} on.change={@is_editing = true}/>
      <SmallGroupWarning paddlers={day.paddlers}/>
    } else {
      <h2 class="row"><Icon name={icons.lock}/>"What are you comfortable with?"</h2>
      if not answer.is_sent { <WhyAskedAgain day={day} answer={answer}/> }
      <LimitsForm trip_id={trip_id} date={day.date} answer={answer} on.close={@is_editing = false}>
        <SmallGroupWarning paddlers={day.paddlers}/>
      </LimitsForm>
    }
    <HowItsPrivate/>
    <div class="row rest">
      <button on.click={await Server.rest_days.sit_out(trip_id, day.date)}>
        "I'm sitting this day out"
      </button>
      if day.paddlers.any(it => it.has_answered and not it.is_me) {
        <small class="muted">"The others may have to answer again."</small>
      }
    </div>
  </div>
}

view WhyAskedAgain(day: DayView, answer: OwnAnswer) {
  match asking_again.reason(day) {
    some(:someone_went) => <p class="alert">
      "The group has changed, so everyone is asked again. Check under Answers who is still coming before you send your limits."
    </p>
    some(:someone_came) if answer.limits is not none => <p class="alert">
      "Someone has joined or is coming after all, so everyone is asked again. Look over your limits, and send them once more."
    </p>
    else => {}
  }
}

// The figures are hidden until they're asked for, since a campsite has many shoulders to look over.
view SentLimits(limits: Limits, on.change) {
  var is_shown = false

  <h2 class="row"><Icon name={icons.circle_check}/>"Your limits are in"</h2>
  <p class="muted">
    "Had second thoughts? You can change them until the day is over, and nobody is told who did."
  </p>
  if @is_shown {
    <dl class="stats">
      <div><dt>"Wind"</dt><dd>"{limits.wind} kn"</dd></div>
      <div><dt>"From shore"</dt><dd>{wording.distance(limits.from_shore)}</dd></div>
      <div><dt>"Afloat"</dt><dd>{wording.duration(limits.afloat)}</dd></div>
    </dl>
  }
  <div class="row">
    <button on.click={on.change()}>"Change my limits"</button>
    <button class="ghost" on.click={@is_shown = not @is_shown}>
      if @is_shown {
        <Icon name={icons.eye_off}/> "Hide them"
      } else {
        <Icon name={icons.eye}/> "Show them"
      }
    </button>
  </div>
}

view SmallGroupWarning(paddlers: [Answerer]) {
  others = paddlers.filter(it => not it.is_me and not it.is_sitting_out)
  has_sitters = paddlers.any(it => it.is_sitting_out)

  if others.is_empty() {
    <p class="alert warning">
      "You're the only paddler {if has_sitters { "coming" } else { "on the trip" }}. You may be counted with just one other, who could work out your limits, as could a guide whom they help."
    </p>
  } else if others is [other] {
    <p class="alert warning">
      "There are only two paddlers{if has_sitters { " coming" } else { "" }}. {other.name} could work out your limits, and so could your guide if {other.name} helps."
    </p>
  }
}

view HowItsPrivate() {
  <details>
    <summary>"Who can see this?"</summary>
    <div class="stack muted">
      <p>"Only you. The others see that you've answered, and nothing about what you said."</p>
      <p>
        "Once everyone has answered, your guide sees the routes and start times that suit the whole group. From those they can work out roughly where the group's limits lie, but they aren't told whose they are."
      </p>
      <p>
        "Check that you know everyone under Answers. If the others all helped your guide, or were your guide under another name, your limits could be worked out."
      </p>
    </div>
  </details>
}
