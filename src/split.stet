// Splits a basket so that each item arrives as soon as it can.
import ./clock { Day, Minute }
import ./sources { Parcel, Source, first_arrival }

// Returns the parcels in the order that they arrive, or none if some item can't arrive at all.
// Items that arrive on the same day travel together where they can.
pub fn split(sources: [Source], basket: [Text], ordered: Minute) -> List<Parcel>? {
  // Nothing is lost, and nothing is sent twice.
  claim if result is some(parcels) {
    every item: Text {
      parcels.sum(parcel => parcel.count_of(item)) == basket.count_of(item)
    }
  }

  var waiting = List<Waiting>()
  for at, item in basket {
    invariant every name: Text {
      waiting.count(each => each.item == name) == basket[..at].count_of(name)
    }

    day = try first_arrival(sources, [item], ordered)
    can_send = sources.map(source => source.journey([item], ordered)?.trip.delivered == day)
    waiting.push(Waiting { item, day, can_send })
  }

  var parcels = List<Parcel>()
  while waiting.map(each => each.day).min() is some(day) {
    invariant every name: Text {
      parcels.sum(parcel => parcel.count_of(name)) + waiting.count(each => each.item == name)
        == basket.count_of(name)
    }

    sender = fullest_source(waiting, day, sources.size)
    parcels.push(take_parcel(edit waiting, day, sender))
  }

  parcels
}

// An item that's in no parcel yet, the first day it can arrive, and which sources manage that day.
data Waiting { item: Text, day: Day, can_send: List<Bool> }

// Returns the position of the first source that can send most of a day's items. Choosing that way
// always finds a single parcel if there is one, but otherwise may not find the very fewest.
fn fullest_source(waiting: [Waiting], day: Day, source_count: Size) -> Int {
  due = waiting.filter(each => each.day == day)
  loads = List.filled_by(source_count, sender => due.count(each => each.can_send[sender]))
  loads.find_min_by(load => -load) else panic("an item that can arrive has a source")
}

// Removes the items that one source can deliver on their first day, and returns their names.
fn take_parcel(edit waiting: List<Waiting>, day: Day, sender: Int) -> List<Text> {
  claim every name: Text {
    result.count_of(name) + waiting.count(each => each.item == name)
      == (old waiting).count(each => each.item == name)
  }

  var parcel = List<Text>(), rest = List<Waiting>()
  for next in waiting {
    if next.day == day and next.can_send[sender] { parcel.push(next.item) } else { rest.push(next) }
  }

  waiting = rest
  parcel
}
