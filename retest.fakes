// A probe head for tests. A test that says `with retest` gets one, and scripts the board's faults
// through the port's name, as in `retest.ProbeHead.cut([3, 4])`.

// Any two pads are connected until the test says otherwise. The fixture's path is ignored.
pub shared type FakeProbeHead {
  cuts: List<Set<Pad>> = [],
  dirt: Map<Pad, Size> = Map(),  // How many more measurements each dirty pad will spoil.
  blocked: Set<Pad> = Set(),
  position: Pair? = none,
  pub readonly measured: List<Pair> = [],  // Every pair that was measured, in order.
}

pub fn FakeProbeHead.new() -> FakeProbeHead { FakeProbeHead {} }

// Scripts a real open. These pads stay connected to each other, and to nothing else.
pub fn FakeProbeHead.cut(edit self, pads: [Pad]) { @cuts.push(Set.of(pads)) }

// Scripts a false open. The next `times` measurements on this pad read open, as when a probe misses
// it, or it's dirty until the probes have scraped it clean.
pub fn FakeProbeHead.spoil(edit self, pad: Pad, times: Size = 1) { @dirt[pad] = times }

// Puts a pad out of the head's reach.
pub fn FakeProbeHead.block(edit self, pad: Pad) { @blocked.add(pad) }

pub FakeProbeHead is ProbeHead {
  fn move(edit self, _fixture: Path, pair: Pair) -> ProbeHead.move {
    is_blocked = @blocked.has(pair.low) or @blocked.has(pair.high)
    @position = if is_blocked { none } else { pair }
    if is_blocked { :blocked } else { :placed }
  }

  fn measure(edit self, _fixture: Path) -> ProbeHead.measure {
    pair = @position else return :not_placed
    @measured.push(pair)

    var is_open = @cuts.any(cut => cut.has(pair.low) != cut.has(pair.high))
    for pad in [pair.low, pair.high] {
      if edit @dirt.get(pad) is some(times) and times > 0 {
        times -= 1
        is_open = true
      }
    }

    if is_open { :open } else { :connected }
  }
}

with ProbeHead = replaceable(FakeProbeHead.new())
