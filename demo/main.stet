// A test program for a small board, on a simulated fixture.
import retest { Pad, Pair, ProbeHead, Reading, Suspect }

data Net { name: Text, pads: List<Pad> }

const board: List<Net> = [
  Net { name: "GND", pads: [1, 2, 3] },
  Net { name: "CLK", pads: [4, 5, 6] },
  Net { name: "RST", pads: [7, 8, 9, 10] },
  Net { name: "TX", pads: [11, 12] },
]

fn probe(fixture: Path, pair: Pair) -> Reading {
  :placed = ProbeHead.move(fixture, pair) else return :no_reading
  retest.reading_of(ProbeHead.measure(fixture))
}

data SweepStopped { pair: Pair }

// Measures each pad against the next, and queues the net if any of those fail.
fn sweep_net(fixture: Path, net: Net, edit queue: retest.Queue) {
  var suspect = Suspect { net: net.name, pads: net.pads, failed: [], passed: [], limit: 3 }
  for i in 1..net.pads.size {
    pair = Pair(net.pads[i - 1], net.pads[i])
    match probe(fixture, pair) {
      :passed => suspect.passed.push(pair)
      :failed => suspect.failed.push(pair)
      :no_reading => fail SweepStopped { pair }
    }
  }

  if not suspect.failed.is_empty() { queue.defer(suspect, pair => probe(fixture, pair)) }
}

fn main() {
  fixture: Path = "fixture0"
  findings = with ProbeHead = (Simulator {}) {
    retest.run((edit queue) => {
      for net in board { sweep_net(fixture, net, edit queue) }
    })
  }

  for finding in findings { Console.print("{finding}") }
}

// Stands in for a driver. Its probe misses pad 6 once, and pads 10 and 12 are really cut off.
shared type Simulator { position: Pair? = none, has_missed: Bool = false }

Simulator is ProbeHead {
  fn move(edit self, _fixture: Path, pair: Pair) -> ProbeHead.move {
    @position = pair
    :placed
  }

  fn measure(edit self, _fixture: Path) -> ProbeHead.measure {
    pair = @position else return :not_placed
    if pair.high == 6 and not @has_missed {
      @has_missed = true
      return :open
    }

    if pair.high is 10 | 12 { :open } else { :connected }
  }
}
