// How a forecast that's saved elsewhere is merged into one that the guide is still editing. An hour
// that they haven't edited follows what's saved, and they choose for one that both have changed.
import editing { Draft }
import ../../share/paddling { Forecast, hours_in_day, Knots }

pub type Merge {
  // The form's draft is made from this, which never changes. A draft that followed the saved
  // forecast by itself would stop a save over any change, even to another hour.
  pub readonly opened_with: Forecast,

  // The saved forecast, as it was when it was last taken in.
  pub readonly seen: Forecast,

  // The hours that were edited here and then changed elsewhere, until the guide chooses.
  contested: Set<Int> = Set(),
}

pub data Clash { key hour: Int, mine: Knots?, theirs: Knots? }

pub fn Merge.new(saved: Forecast) -> Merge { Merge { opened_with: saved, seen: saved } }

pub fn Merge.take_in(edit self, saved: Forecast, edit draft: Draft<Forecast>) {
  for hour, wind in saved {
    if wind == @seen[hour] { continue }
    if draft[hour].value() == @seen[hour] {
      draft[hour].set(wind)
    } else if draft[hour].value() != wind {
      _ = @contested.add(hour)
    }
  }

  @seen = saved
}

// What the guide has to choose before saving. An hour is no clash while both have the same wind.
pub fn Merge.clashes(self, draft: Draft<Forecast>) -> List<Clash> {
  var found = List<Clash>()
  for hour in 0..hours_in_day {
    if @contested.has(hour) and draft[hour].value() != @seen[hour] {
      found.push(Clash { hour, mine: draft[hour].value(), theirs: @seen[hour] })
    }
  }

  found
}

pub fn Merge.settle(edit self, hour: Int, wind: Knots?, edit draft: Draft<Forecast>) {
  draft[hour].set(wind)
  _ = @contested.swap_remove(hour)
}
