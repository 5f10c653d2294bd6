// How many units of one item a warehouse has, now and as more come in.
import ./basket { Count }
import ./clock { Minute }

pub type Quantity = Int where it >= 0, "can't be negative"

pub data Restock { quantity: Quantity, at: Minute }

pub type Supply { pub readonly on_hand: Quantity, pub readonly due: List<Restock> }
  claim every later in 0..@due.size {
    every earlier in 0..later { @due[earlier].at <= @due[later].at }
  }

pub fn Supply.new(on_hand: Quantity, due: [Restock]) -> Supply {
  claim every minute: Minute {
    result.units_at(minute)
      == on_hand + due.sum(each => if each.at <= minute { each.quantity } else { 0 })
  }

  Supply { on_hand, due: due.sorted_by(each => each.at) }
}

// No basket can hold more than this.
pub const unlimited = Supply { on_hand: Int.max_value(), due: [] }

// The units that have come in by a minute.
pub spec fn Supply.units_at(self, minute: Int) -> Int {
  @on_hand + @due.sum(each => if each.at <= minute { each.quantity } else { 0 })
}

// Returns how many of the units that are wanted have come in by a minute.
pub fn Supply.available(self, wanted: Count, minute: Minute) -> Size {
  claim result == min(wanted, @units_at(minute))

  var found: Size = min(wanted, @on_hand)
  for each in @due {
    if found == wanted or each.at > minute { break }
    found += min(wanted - found, each.quantity)
  }

  found
}

// Returns the first minute, from `now` on, at which there are enough units, or none if there never
// are.
pub fn Supply.enough_from(self, wanted: Count, now: Minute) -> Minute? {
  claim if result is some(first) { now <= first }
  claim every minute: Minute {
    if now <= minute {
      (@units_at(minute) >= wanted) == (result is some(first) and first <= minute)
    }
  }

  if @on_hand >= wanted { return now }
  var missing = wanted - @on_hand
  for at, each in @due {
    invariant 0 < missing == wanted - @on_hand - @due[..at].sum(one => one.quantity)

    if each.quantity >= missing { return max(now, each.at) }
    missing -= each.quantity
  }

  none
}
