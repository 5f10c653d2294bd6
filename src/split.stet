// Splits a basket so that each item arrives as soon as it can.
import ./clock { Day, Minute }
import ./sources { Parcel, Source, can_arrive_by, first_arrival, is_first_day }

// Whether `day` is the first on which each item could arrive alone, and one warehouse can deliver
// them all by then.
pub spec fn delays_nothing(sources: [Source], parcel: [Text], ordered: Minute, day: Day) -> Bool {
  can_arrive_by(sources, parcel, ordered, day)
    and every item in parcel { is_first_day(sources, [item], ordered, day) }
}

// Returns the parcels in the order that they arrive, or none if some item can't arrive at all.
// Items that arrive on the same day travel together where they can.
pub fn split(sources: [Source], basket: [Text], ordered: Minute) -> List<Parcel>? {
  // Nothing is lost, and nothing is sent twice.
  claim if result is some(parcels) {
    every item: Text {
      parcels.sum(parcel => parcel.count_of(item)) == basket.count_of(item)
    }
  }

  claim (result is not none)
    == every item in basket { can_arrive_by(sources, [item], ordered, clock.last_day) }
  claim if result is some(parcels) {
    every parcel in parcels {
      any due: Day { delays_nothing(sources, parcel, ordered, due) }
    }
  }

  var waiting = List<Waiting>()
  for at, item in basket {
    invariant every each in waiting { each.is_right(sources, ordered) }
    invariant every name: Text {
      waiting.count(each => each.item == name) == basket[..at].count_of(name)
    }

    day = try first_arrival(sources, [item], ordered)
    can_send = sources.map(source => source.can_send([item], ordered, day))
    waiting.push(Waiting { item, day, can_send })
  }

  var parcels = List<Parcel>()
  while waiting.map(each => each.day).min() is some(day) {
    decreases waiting.size
    invariant every each in waiting { each.is_right(sources, ordered) }
    invariant every parcel in parcels {
      any due: Day { delays_nothing(sources, parcel, ordered, due) }
    }

    invariant every name: Text {
      parcels.sum(parcel => parcel.count_of(name)) + waiting.count(each => each.item == name)
        == basket.count_of(name)
    }

    sender = fullest_source(waiting, day, sources.size)
    parcel = take_parcel(edit waiting, day, sender)
    prove every item in parcel {
      is_first_day(sources, [item], ordered, day) and sources[sender].sends_by([item], ordered, day)
    }

    prove sources[sender].sends_by(parcel, ordered, day)
    prove delays_nothing(sources, parcel, ordered, day)
    parcels.push(parcel)
  }

  parcels
}

// An item that's in no parcel yet, the first day it can arrive, and which sources manage that day.
data Waiting { item: Text, day: Day, can_send: List<Bool> }

spec fn Waiting.is_right(self, sources: [Source], ordered: Minute) -> Bool {
  is_first_day(sources, [@item], ordered, @day)
    and @can_send.size == sources.size
    and @can_send.has(true)
    and every at, source in sources { @can_send[at] == source.sends_by([@item], ordered, @day) }
}

// Returns the position of the first source that can send most of a day's items. Choosing that way
// always finds a single parcel if there is one, but otherwise may not find the very fewest.
fn fullest_source(waiting: [Waiting], day: Day, source_count: Size) -> Int {
  proved require every each in waiting { each.can_send.size == source_count }
  proved require any each in waiting { each.day == day and each.can_send.has(true) }
  claim never panics
  claim 0 <= result < source_count
  claim any each in waiting { each.day == day and each.can_send[result] }

  due = waiting.filter(each => each.day == day)
  loads = List.filled_by(source_count, sender => due.count(each => each.can_send[sender]))
  loads.find_min_by(load => -load) else panic("an item that can arrive has a source")
}

// Removes the items that one source can deliver on their first day, and returns their names.
fn take_parcel(edit waiting: List<Waiting>, day: Day, sender: Int) -> List<Text> {
  proved require every each in waiting { 0 <= sender < each.can_send.size }
  proved require any each in waiting { each.day == day and each.can_send[sender] }
  claim never panics
  claim result.size > 0 and waiting.size < (old waiting).size
  claim every name: Text {
    result.count_of(name) + waiting.count(each => each.item == name)
      == (old waiting).count(each => each.item == name)
  }

  claim every name in result {
    any each in old waiting {
      each.item == name and each.day == day and each.can_send[sender]
    }
  }

  claim every each in waiting { (old waiting).has(each) }

  var parcel = List<Text>(), rest = List<Waiting>()
  for at, next in waiting {
    invariant parcel.size + rest.size == at
    invariant parcel.size > 0
      or every each in waiting[..at] { not (each.day == day and each.can_send[sender]) }

    if next.day == day and next.can_send[sender] { parcel.push(next.item) } else { rest.push(next) }
  }

  waiting = rest
  parcel
}
