// Tests a board as an isolated job, whose deadline passes during the trace of a ground net. The
// runtime stops a job that goes on trying to wait, and every finding would be lost with it.
import retest { Pair, ProbeHead, Reading, Suspect }
import tasks
import ./bench { probe }
import ./samples { chain, named }

// A head on a good board.
type SlowHead {}

SlowHead is ProbeHead {
  fn move(self, _fixture: Path, _pair: Pair) -> ProbeHead.move {
    if tasks.sleep(20ms) == :woke { :placed } else { :device_error }
  }

  fn measure(self, _fixture: Path) -> ProbeHead.measure { :connected }
}

fn main() -> u8 {
  start = Clock.monotonic()
  findings = tasks.isolated(() => with ProbeHead = (SlowHead {}) {
    tasks.limit_waits(1s, () => retest.run((edit queue) => {
      queue.defer(named("CLK", chain(3, [2])), probe)
      queue.defer(named("GND", samples.ground(limit: 39_800)), probe, :traced)
    }))
  })

  [clock, ground] = findings else return 1
  is_right = Clock.monotonic() - start < 3s
    and clock.verdict == :clean
    and ground.verdict == :unresolved(:no_readings)
    and ground.trace?.is_finished == false
    and ground.retests.count(retest => retest.reading == :no_reading) == 50
    and ground.retests.last_items(50).all(retest => retest.reading == :no_reading)

  if is_right { 0 } else { 1 }
}
