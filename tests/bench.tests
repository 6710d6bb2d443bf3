// A small test program, which sees only what an importer would.
import retest { Finding, Mode, Pad, Pair, ProbeHead, Reading, Suspect }

pub fn probe(pair: Pair) -> Reading {
  fixture: Path = "fixture0"
  :placed = ProbeHead.move(fixture, pair) else return :no_reading
  retest.reading_of(ProbeHead.measure(fixture))
}

// Measures each of these pairs. Returns none if they all pass.
pub fn sweep(pads: [Pad], pairs: [Pair], limit: Size) -> Suspect? {
  var suspect = Suspect { net: "N", pads, failed: [], passed: [], limit }
  for pair in pairs {
    match probe(pair) {
      :passed => suspect.passed.push(pair)
      :failed => suspect.failed.push(pair)
      :no_reading => {}
    }
  }

  if suspect.failed.is_empty() { none } else { suspect }
}

pub fn retest_one(suspect: Suspect, second_look: Bool = false) -> Finding {
  retest.run((edit queue) => queue.defer(suspect, probe, :ordinary, second_look))[0]
}

pub fn trace_one(suspect: Suspect, second_look: Bool = false) -> Finding {
  retest.run((edit queue) => queue.defer(suspect, probe, :traced, second_look))[0]
}

// Retests the net with an action that answers by how many retests came before.
pub fn scripted(
  suspect: Suspect,
  mode: Mode,
  second_look: Bool,
  reading_at: fn(Size) -> Reading,
) -> Finding {
  with Counter = (Tally {}) {
    retest.run((edit queue) => {
      queue.defer(suspect, _ => reading_at(Counter.next()), mode, second_look)
    })[0]
  }
}

port Counter {
  next() -> Size
}

shared type Tally { count: Size = 0 }

Tally is Counter {
  fn next(edit self) -> Size {
    @count += 1
    @count - 1
  }
}
