// Keeps a trace's gaps in order, so that the best can be found without looking at them all.
import sorted { SortedMap }
import ./nets { Pair }
import ./standings { Rank }

// Holds each gap's floor, which is a rank that none of its pairs can beat. A gap is named by its
// ends, and those whose floors tie are in the order that they were added.
pub type Agenda {
  places: Map<Pair, Place> = Map(),
  in_order: SortedMap<Place, Pair> = SortedMap.new(),
  added: Int = 0,
}
  claim @in_order.is_valid()
  claim every ends, place in @places { place.1 < @added and @in_order.get(place) == ends }
  claim every a, first in @places {
    every b, second in @places { a == b or first.1 != second.1 }
  }
  claim every entry in @in_order.entries() { @places.get(entry.value) == entry.key }

// A gap's floor, and how many gaps were added before it.
type Place = (Rank, Int)

pub fn Agenda.new() -> Agenda { Agenda {} }

pub spec fn Agenda.floor_of(self, ends: Pair) -> Rank? {
  if @places.get(ends) is some(place) { place.0 } else { none }
}

// Returns the gap with the lowest floor, and that floor.
pub fn Agenda.first(self) -> (Pair, Rank)? {
  claim if result is some((ends, floor)) { @floor_of(ends) == floor }
  claim every other: Pair {
    if @floor_of(other) is some(floor) { result is some((_, lowest)) and lowest <= floor }
  }

  entry = try @in_order.first()
  (entry.value, entry.key.0)
}

pub fn Agenda.set(edit self, ends: Pair, floor: Rank) {
  claim @floor_of(ends) == floor
  claim every other: Pair {
    other == ends or @floor_of(other) == (old self).floor_of(other)
  }

  var number = @added
  if @places.get(ends) is some(place) {
    number = place.1
    _ = @in_order.remove(place)
  } else {
    @added += 1
  }

  @places[ends] = (floor, number)
  _ = @in_order.put((floor, number), ends)
}

pub fn Agenda.remove(edit self, ends: Pair) {
  claim @floor_of(ends) is none
  claim every other: Pair {
    other == ends or @floor_of(other) == (old self).floor_of(other)
  }

  if @places.swap_remove(ends) is some(place) { _ = @in_order.remove(place) }
}
