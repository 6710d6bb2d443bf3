// A small test program for the tests and scripts, which sees only what an importer would.
import retest { Finding, Mode, Pad, Pair, ProbeHead, Reading, Suspect }
import tasks

pub fn probe(pair: Pair) -> Reading {
  fixture: Path = "fixture0"
  :placed = ProbeHead.move(fixture, pair) else return :no_reading
  retest.reading_of(ProbeHead.measure(fixture))
}

// Measures each of these pairs. Returns none if they all pass.
pub fn sweep(pads: [Pad], pairs: [Pair], limit: Size) -> Suspect? {
  var suspect = Suspect { net: "N", pads, failed: [], passed: [], limit }
  for pair in pairs {
    match probe(pair) {
      :passed => suspect.passed.push(pair)
      :failed => suspect.failed.push(pair)
      :no_reading => {}
    }
  }

  if suspect.failed.is_empty() { none } else { suspect }
}

// Queues just this net, and retests it on the probe head.
pub fn probed(suspect: Suspect, mode: Mode, second_look: Bool = false) -> Finding {
  retest.run((edit queue) => queue.defer(suspect, probe, mode, second_look))[0]
}

// The same with no head. The action answers by how many retests came before, so the first is 0.
pub fn scripted(
  suspect: Suspect,
  mode: Mode,
  reading_at: fn(Size) -> Reading,
  second_look: Bool = false,
) -> Finding {
  with Counter = (Tally {}) {
    retest.run((edit queue) => {
      queue.defer(suspect, _ => reading_at(Counter.next()), mode, second_look)
    })[0]
  }
}

port Counter {
  next() -> Size
}

shared type Tally { count: Size = 0 }

Tally is Counter {
  fn next(edit self) -> Size {
    @count += 1
    @count - 1
  }
}

// Does the work in a task that has already been canceled.
pub fn after_cancel<T: Owned>(work: concurrent fn() -> T) -> T {
  tasks.cancel_when(
    () => {
      _ = tasks.sleep(1s)
      work()
    },
    () => {},
  )
}
