// Runs traces of tens of thousands of retests on small nets. Choosing a pair has to take time in
// proportion to the net's size, however many retests have run.
import retest { Pair, Suspect }

// Pads 1 to 300 were swept as a chain, and are all cut off from each other.
fn a_missing_plane_is_traced() -> Bool {
  suspect = Suspect {
    net: "GND",
    pads: List.filled_by(300, i => i + 1),
    failed: List.filled_by(299, i => Pair(i + 1, i + 2)),
    passed: [],
    limit: 89_700,
  }

  start = Clock.monotonic()
  finding = retest.run((edit queue) => queue.defer(suspect, _ => :failed, :traced))[0]
  time = Clock.monotonic() - start
  Console.print("a missing plane: {finding.retests.size} retests in {time}")

  time < 10s
    and finding.verdict == :confirmed_open
    and finding.retests.size == 44_551
    and finding.trace is some(found)
    and found.is_finished
    and found.groups.size == 300
}

fn main() -> u8 {
  if a_missing_plane_is_traced() { 0 } else { 1 }
}
