// Tests a board as an isolated job, whose deadline passes during the trace of a ground net. The
// runtime stops a job that goes on trying to wait, and every finding would be lost with it.
import retest { Pair, ProbeHead }
import tasks
import ./bench { probe }
import ./checks { check }
import ./samples { chain, named }

// A head on a good board.
type SlowHead {}

SlowHead is ProbeHead {
  fn move(self, _fixture: Path, _pair: Pair) -> ProbeHead.move {
    if tasks.sleep(20ms) == :woke { :placed } else { :device_error }
  }

  fn measure(self, _fixture: Path) -> ProbeHead.measure { :connected }
}

fn main() {
  start = Clock.monotonic()
  findings = tasks.isolated(() => with ProbeHead = (SlowHead {}) {
    tasks.limit_waits(1s, () => retest.run((edit queue) => {
      queue.defer(named("CLK", chain(3, [2])), probe)
      queue.defer(named("GND", samples.ground(limit: 39_800)), probe, :traced)
    }))
  })

  check("the job ends within 3 s", Clock.monotonic() - start < 3s)
  check("both nets are reported", findings.size == 2)
  check("CLK is clean", findings[0].verdict == :clean)

  ground = findings[1]
  check("GND has no readings", ground.verdict == :unresolved(:no_readings))
  check("GND's trace isn't finished", ground.trace?.is_finished == false)

  readings = ground.retests.map(retest => retest.reading)
  check("50 retests gave no reading", readings.count(reading => reading == :no_reading) == 50)
  check("those came last", readings.last_items(50).all(reading => reading == :no_reading))
}
