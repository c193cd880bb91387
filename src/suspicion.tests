// Plays a guide who forgets nothing, and draws every conclusion. After each step of a made-up day,
// they keep each world that the real exports could be in, given all that they've been shown. The
// proofs in privacy.stet are about one moment, and this is about comparing one with another.
import calls { Edit, Seen }
import server/backend
import server/saved_state
import ../share/paddling { Limits }
import ./access
import ./answers
import ./club { bold, careful, crossing, march, wind_from }
import ./days { DayView }
import ./forecasts
import ./group
import ./itineraries
import ./listing
import ./rest_days
import ./state { State }
import ./trips

type Paddler = ann | bo | cy | di
type Nerve = careful | bold

type Action =
  | join(Paddler)
  | remove(Paddler)
  | sit_out(Paddler)
  | come(Paddler)
  | answer(Paddler, Nerve)
  | open

const now = march(1).start_of_day() + 9h

// By each paddler's place in `Paddler.all`.
type Nerves = List<Nerve?>

data World {
  db: State,
  trip: Text,
  nerves: Nerves = [none, none, none, none],

  // Who wasn't careful after which action, in any history that leads here.
  alibis: Set<(Paddler, Int)> = Set(),
}

fn limits_for(nerve: Nerve) -> Limits {
  if nerve is :bold { bold } else { careful }
}

// The crossing is listed unless someone is careful.
fn World.new() -> World {
  var db = State {}, tx = saved_state.fake_tx("gil", now)
  gil = backend.fake_user("gil")
  trip = trips.start(gil, edit db, edit tx, "Skye", "UTC")
  _ = itineraries.add(gil, edit db, edit tx, trip, crossing)
  forecasts.save(gil, edit db, edit tx, trip, march(2), wind_from(0, []), wind_from(8, [5, 5, 5]))
  World { db, trip }
}

fn World.shown(self) -> DayView {
  days.get(backend.fake_user("gil"), @db, now, @trip, :tomorrow)
}

fn World.apply(edit self, action: Action) {
  user = backend.fake_user(match action {
    :join(who) | :sit_out(who) | :come(who) | :answer(who, _) => who.name
    else => "gil"
  })

  var tx = saved_state.fake_tx(user.id, now)
  (trip, code) = (copy @trip, @db.trips.get(@trip)?.invitation else panic("it isn't deleted"))
  match action {
    :join(_) => _ = group.join(user, edit @db, edit tx, code)
    :remove(who) => group.remove(user, edit @db, edit tx, trip, who.name)
    :sit_out(_) => rest_days.sit_out(user, edit @db, edit tx, trip, march(2))
    :come(_) => rest_days.come(user, edit @db, edit tx, trip, march(2))
    :open => listing.open(user, edit @db, edit tx, trip, march(2))
    :answer(who, nerve) => {
      change = Edit.of(@nerves[Int(who)].map(it => limits_for(it)), limits_for(nerve))
      seen = Seen.of(access.own_send_count(@db, access.paddler(@db, user, trip), march(2)))
      _ = answers.send(user, edit @db, edit tx, trip, march(2), seen, change)
      @nerves[Int(who)] = nerve
    }
  }
}

// A refusal changes nothing.
fn World.after(self, action: Action) -> World {
  var next = copy self
  next.apply(action) catch _ { return copy self }
  next
}

// Adds the worlds that this action leads to, if they look like the real one.
fn imagine(edit found: Map<Nerves, World>, from: [World], action: Action, shown: DayView) {
  for world in from {
    next = world.after(action)
    if next.shown() != shown { continue }
    edit known = found.get_or_insert(next.nerves, copy next)
    for alibi in next.alibis { _ = known.alibis.add(alibi) }
  }
}

// The careful ones come first, since one paddler's caution can hide another's growing bolder.
fn every_answer() -> List<Action> {
  Nerve.all.flat_map(nerve => Paddler.all.map(who => Action.answer(who, nerve)))
}

data Sleuth { real: World, worlds: List<World>, action_count: Int = 0 }

fn Sleuth.watch(edit self, action: Action) {
  @real = @real.after(action)
  shown = @real.shown()
  var found = Map<Nerves, World>()

  // The guide isn't told who sent an answer, or of any that leaves their screen as it was.
  guesses: List<Action> = if action is :answer(_, _) { every_answer() } else { [action] }
  for guess in guesses { imagine(edit found, @worlds, guess, shown) }
  for unseen in every_answer() { imagine(edit found, found.values(), unseen, shown) }

  @worlds = found.values()
  for edit world in @worlds {
    for who in Paddler.all {
      if world.nerves[Int(who)] != :careful { _ = world.alibis.add((who, @action_count)) }
    }
  }

  @action_count += 1
}

// Those who haven't answered are bold if they may be, apart from one, and the guide opens the list.
fn Sleuth.gather(edit self, cautious: Paddler) {
  for who in Paddler.all {
    for nerve in [if who == cautious { Nerve.careful } else { :bold }, :careful] {
      if @real.shown().paddlers.any(it => it.id == who.name and not it.has_answered) {
        @watch(:answer(who, nerve))
      }
    }
  }

  @watch(:open)
}

fn Sleuth.is_sure_of(self, who: Paddler) -> Bool {
  any moment in 0..@action_count { not @worlds.any(world => world.alibis.has((who, moment))) }
}

// One comes and one goes, and then the rest answer. Wholly random actions seldom reopen a list.
data Round { newcomer: Paddler, aside: Action, leaver: Paddler, cautious: Paddler }

test "the guide is never sure that any one paddler was cautious" (rounds: [Round; 2]) {
  set_time_limit(5m)
  var guide = Sleuth { real: World(), worlds: [World()] }
  for who in [Paddler.ann, :bo] { guide.watch(:join(who)) }
  guide.gather(each(Paddler.ann, Paddler.cy))
  answers_early = each(false, true)
  for round in rounds {
    guide.watch(:join(round.newcomer))
    if answers_early { guide.watch(:answer(:ann, :bold)) }
    guide.watch(round.aside)
    guide.watch(:remove(round.leaver))
    guide.gather(round.cautious)
    for who in Paddler.all { guide.watch(:answer(who, :bold)) }
  }

  expect Paddler.all.filter(who => guide.is_sure_of(who)) == []
}

test "nor when paddlers sit out, and come after all" (rounds: [Round; 2]) {
  set_time_limit(5m)
  var guide = Sleuth { real: World(), worlds: [World()] }
  for who in [Paddler.ann, :bo, :cy] { guide.watch(:join(who)) }
  if each(false, true) { guide.watch(:sit_out(:cy)) }
  guide.gather(each(Paddler.ann, Paddler.di))
  for round in rounds {
    guide.watch(:come(round.newcomer))
    guide.watch(round.aside)
    guide.watch(:sit_out(round.leaver))
    guide.gather(round.cautious)
    for who in Paddler.all { guide.watch(:answer(who, :bold)) }
  }

  expect Paddler.all.filter(who => guide.is_sure_of(who)) == []
}

// Cy missed the list's shrinking, and Bo would miss its growing, so only Ann could explain both.
test "nor when the others take turns to sit out" {
  var guide = Sleuth { real: World(), worlds: [World()] }
  for who in [Paddler.ann, :bo, :cy] { guide.watch(:join(who)) }
  guide.gather(:di)
  for action in [Action.sit_out(:cy), :answer(:ann, :careful), :come(:cy)] { guide.watch(action) }
  guide.gather(:ann)
  for action in [Action.sit_out(:bo), :answer(:ann, :bold)] { guide.watch(action) }
  expect guide.real.shown().listing is not none and not guide.is_sure_of(:ann)
}
