// Keeps a trace's gaps in order, so that the best can be found without looking at them all.
import sorted { SortedMap }
import ../nets { Pair }
import ../preferences { Rank }

// Holds each gap's floor, which is a rank that none of its pairs can beat. A gap is named by its
// leaders, and those whose floors tie are in the order that they were added.
pub type Agenda {
  places: Map<Pair, Place> = Map(),
  in_order: SortedMap<Place, Pair> = SortedMap.new(),
  added: Int = 0,
}
  claim @in_order.is_valid()
  claim every leaders, place in @places {
    place.number < @added and @in_order.get(place) == leaders
  }
  claim every a, first in @places {
    every b, second in @places { a == b or first.number != second.number }
  }
  claim every entry in @in_order.entries() { @places.get(entry.value) == entry.key }

// A gap's floor, and how many gaps were added before it.
data Place { floor: Rank, number: Int }

Place is Ordered

pub data Item { leaders: Pair, floor: Rank }

pub fn Agenda.new() -> Agenda { Agenda {} }

pub spec fn Agenda.floor_of(self, leaders: Pair) -> Rank? {
  if @places.get(leaders) is some(place) { place.floor } else { none }
}

// Returns the gap with the lowest floor, and that floor.
pub fn Agenda.first(self) -> Item? {
  claim if result is some(item) { @floor_of(item.leaders) == item.floor }
  claim every other: Pair {
    if @floor_of(other) is some(floor) { result is some(item) and item.floor <= floor }
  }

  entry = try @in_order.first()
  Item { leaders: entry.value, floor: entry.key.floor }
}

pub fn Agenda.set(edit self, leaders: Pair, floor: Rank) {
  claim @floor_of(leaders) == floor
  claim every other: Pair {
    other == leaders or @floor_of(other) == (old self).floor_of(other)
  }

  var number = @added
  if @places.get(leaders) is some(place) {
    number = place.number
    _ = @in_order.remove(place)
  } else {
    @added += 1
  }

  @places[leaders] = Place { floor, number }
  _ = @in_order.put(Place { floor, number }, leaders)
}

pub fn Agenda.remove(edit self, leaders: Pair) {
  claim @floor_of(leaders) is none
  claim every other: Pair {
    other == leaders or @floor_of(other) == (old self).floor_of(other)
  }

  if @places.swap_remove(leaders) is some(place) { _ = @in_order.remove(place) }
}
