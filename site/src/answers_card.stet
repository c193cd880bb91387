// Who has answered for a day. It has nothing about what they said, or when.
import avatar { Avatar }
import icons { Icon }
import ../../src/days { Answerer }

pub view AnswersCard(paddlers: [Answerer]) {
  coming = paddlers.filter(it => not it.is_sitting_out)

  <div class="card stack">
    <div class="row">
      <h2 class="row"><Icon name={icons.users}/>"Answers"</h2>
      <span class="end muted tally">
        "{coming.count(it => it.has_answered)} of {coming.size} in"
      </span>
    </div>
    if paddlers.is_empty() { <p class="muted">"Nobody has joined yet."</p> }
    <ul class="list answers">
      for paddler in paddlers {
        <li>
          <Avatar name={paddler.name}/>
          <div class="name">{paddler.name}</div>
          if paddler.is_sitting_out {
            <span class="badge primary">"Sitting out"</span>
          } else if paddler.has_answered {
            <span class="badge success">"Answered"</span>
          } else {
            <span class="badge">"Not yet"</span>
          }
        </li>
      }
    </ul>
  </div>
}
