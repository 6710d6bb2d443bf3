// Describes a suspect net, as the sweep left it.

// A pad's number on the fixture.
pub type Pad = Int

// Two different pads. They're kept in order, so the way that they were given makes no difference.
pub type Pair { pub readonly low: Pad, pub readonly high: Pad } where low < high

Pair is Shown {
  fn text(self) -> Text { "{@low}-{@high}" }
}

pub fn Pair.new(a: Pad, b: Pad) -> Pair {
  require a != b
  claim (result.low == a and result.high == b) or (result.low == b and result.high == a)

  Pair { low: min(a, b), high: max(a, b) }
}

pub proof fn pairs_are_unordered(a: Pad, b: Pad) {
  require a != b
  claim Pair(a, b) == Pair(b, a)
}

pub fn has_different_pairs(pairs: [Pair]) -> Bool {
  claim result == any a in pairs {
    any b in pairs { a != b }
  }

  pairs.any(pair => pair != pairs[0])
}

// A net that failed continuity in the sweep.
pub data Suspect {
  net: Text,
  pads: List<Pad>,
  failed: List<Pair>,  // The pairs that the sweep found open.
  passed: List<Pair>,  // The pairs that the sweep found connected.
  limit: Size,         // The most retests that this net may have.
}

// Returns a pad that the sweep measured for this net, though it isn't one of the net's.
pub fn Suspect.stray_pad(self) -> Pad? {
  claim (result is none) == @has_no_stray_pad()
  claim if result is some(pad) { @is_stray(pad) }

  pads = Set.of(@pads)
  for pair in @failed + @passed {
    if not pads.has(pair.low) { return pair.low }
    if not pads.has(pair.high) { return pair.high }
  }

  none
}

// Returns whether the sweep left any pair of the net's pads untried.
pub fn Suspect.has_untried_pair(self) -> Bool {
  claim result == not @has_tried_all()

  pads = Set.of(@pads)
  tried = Set.of(@failed + @passed)
  pads.any(a => pads.any(b => a != b and not tried.has(Pair(a, b))))
}

pub spec fn Suspect.is_stray(self, pad: Pad) -> Bool {
  not @pads.has(pad) and any pair in @failed + @passed { pad == pair.low or pad == pair.high }
}

pub spec fn Suspect.has_no_stray_pad(self) -> Bool {
  every pair in @failed + @passed { @pads.has(pair.low) and @pads.has(pair.high) }
}

// Whether both pads are on this net, and the sweep didn't measure them as a pair.
pub spec fn Suspect.is_untried(self, pair: Pair) -> Bool {
  @pads.has(pair.low) and @pads.has(pair.high) and not @failed.has(pair) and not @passed.has(pair)
}

pub spec fn Suspect.has_tried_all(self) -> Bool {
  every pair: Pair { not @is_untried(pair) }
}

// Whether two different pairs failed in the sweep.
pub spec fn failed_on_two_pairs(suspect: Suspect) -> Bool {
  any a in suspect.failed {
    any b in suspect.failed { a != b }
  }
}
