// The schedule that both versions follow.

// The C model keeps its sizes and counts in 32 bits.
pub type Count = u32 where it >= 1

// The report can show all of a name, exactly as it was written.
pub type Name = Text where not it.chars.any(char => char.is_unsafe_to_print() or is_invisible(char))

pub fn is_invisible(char: Char) -> Bool { char is '\u{ad}' | '\u{200b}' | '\u{2060}' | '\u{feff}' }

pub data Mission { areas: List<Area> = [], events: List<Event> = [] }

pub data Area { name: Name, size: Count }

pub type Event = observe(Observation) | contact(Contact) | resize(Resize)

// `area` is a position in the mission's areas. With a deadline, it's due `within` that many
// contacts.
pub data Observation {
  name: Name,
  area: Size,
  size: Count,
  is_protected: Bool,
  within: Count? = none,
}

// Observations are numbered in the order that they're made, and their blocks too. Both start at 0.
pub data Block { observation: u32, index: u32 }

// A contact has `capacity` slots, numbered from 1, and each can carry one block.
pub data Contact { name: Name, capacity: u32, is_missed: Bool = false, lost: List<Slots> = [] }

pub data Slots { first: Count, last: Count } where first <= last

// From this line on, the area at this position in the mission's areas has this size.
pub data Resize { area: Size, size: Count, line_number: Int }

pub fn Mission.observations(self) -> List<Observation> {
  claim result.size == @events.count(event => event is :observe(_))
  claim every at, event in @events {
    if event is :observe(observation) {
      result.get(@events[..at].count(earlier => earlier is :observe(_))) == observation
    }
  }

  @events.filter_map(event => if event is :observe(observation) { observation } else { none })
}

pub fn Mission.contacts(self) -> List<Contact> {
  claim result.size == @events.count(event => event is :contact(_))
  claim every at, event in @events {
    if event is :contact(contact) {
      result.get(@events[..at].count(earlier => earlier is :contact(_))) == contact
    }
  }

  @events.filter_map(event => if event is :contact(contact) { contact } else { none })
}

pub fn Mission.resizes(self) -> List<Resize> {
  claim result.size == @events.count(event => event is :resize(_))
  claim every at, event in @events {
    if event is :resize(resize) {
      result.get(@events[..at].count(earlier => earlier is :resize(_))) == resize
    }
  }

  @events.filter_map(event => if event is :resize(resize) { resize } else { none })
}

pub fn Mission.has_deadlines(self) -> Bool {
  @events.any(event => event is :observe(observation) and observation.within is not none)
}

// The C model stops the program if it's given an area that it doesn't have.
pub spec fn Mission.has_its_areas(self) -> Bool {
  every event in @events {
    match event {
      :observe(observation) => observation.area < @areas.size
      :resize(resize) => resize.area < @areas.size
      :contact(_) => true
    }
  }
}

pub spec fn Contact.acknowledges(self, slot: Int) -> Bool {
  not @is_missed and every slots in @lost { slot < slots.first or slot > slots.last }
}

// Says, for each of the contact's first `count` slots, whether its acknowledgment arrives.
pub fn Contact.acknowledgments(self, count: Size) -> List<Bool> {
  claim result.size == count
  claim every at in 0..count { result[at] == @acknowledges(at + 1) }

  // For each slot, the end of the longest lost range that starts there. This way, ranges that
  // overlap don't multiply the work.
  var ends = List.filled(count, u32(0))
  for done, slots in @lost {
    invariant every other in @lost[..done] {
      if other.first <= count { ends[other.first - 1] >= other.last }
    }

    invariant every at, end in ends {
      end == 0 or any other in @lost { other.first == at + 1 and other.last == end }
    }

    if slots.first <= count {
      ends[slots.first - 1] = max(ends[slots.first - 1], slots.last)
    }
  }

  var arrived = List.filled(count, false), lost_until = 0
  for at, end in ends {
    invariant every earlier in 0..at { ends[earlier] <= lost_until }
    invariant lost_until == 0
      or any other in @lost { other.first <= at and other.last == lost_until }

    lost_until = max(lost_until, Int(end))
    arrived[at] = not @is_missed and at + 1 > lost_until
  }

  arrived
}
