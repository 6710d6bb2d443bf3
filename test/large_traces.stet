// Traces very large nets. Looking at every pair of pads, or of groups, would take hours here.
import retest { Finding, Pair, Reading, Suspect }
import ./samples { Layout, ground, swept_as }

fn traced(suspect: Suspect, reading: Reading, second_look: Bool = false) -> Finding {
  retest.run((edit queue) => queue.defer(suspect, _ => reading, :traced, second_look))[0]
}

port Counter {
  next() -> Int
}

shared type Tally { count: Int = 0 }

Tally is Counter {
  fn next(edit self) -> Int {
    @count += 1
    @count
  }
}

// Traces the net with an action that answers by the retest's number, from 1.
fn traced_by(suspect: Suspect, reading_at: fn(Int) -> Reading) -> Finding {
  with Counter = (Tally {}) {
    retest.run((edit queue) => queue.defer(suspect, _ => reading_at(Counter.next()), :traced))[0]
  }
}

fn group_count(finding: Finding) -> Int? { finding.trace.map(found => found.groups.size) }

// A good ground net, whose every hundredth link was missed. It takes about a second in a test
// build, and the rest of the time is for a slow or busy machine.
fn ground_is_cleared() -> Bool {
  start = Clock.monotonic()
  finding = traced(ground(limit: 1_000), :passed)
  finding.verdict == :clean and finding.retests.size == 199 and Clock.monotonic() - start < 10s
}

fn ground_survives_a_miss() -> Bool {
  finding = traced_by(ground(limit: 39_800), number => if number == 1 { :failed } else { :passed })
  finding.verdict == :clean and finding.retests.size == 200
}

// Every pair of the sweep failed, so each pad starts in a group of its own.
fn scattered_pads_are_traced(layout: Layout) -> Bool {
  suspect = swept_as(layout, 100_000, 10, _ => true)
  findings = Reading.all.map(reading => traced(suspect, reading))
  findings.all(finding => finding.verdict == :unresolved(:limit_reached))
    and findings.all(finding => finding.retests.size == 10)
    and findings.map(group_count) == [99_990, 100_000, 100_000]
}

// Pad 1 failed against every other, and those are all linked.
fn hub() -> Suspect {
  rim = List.filled_by(99_998, i => Pair(i + 2, i + 3))
  Suspect { ..swept_as(:star, 100_000, 10, _ => true), passed: rim }
}

// Finding that nothing is left has to rule out each of the hub's pairs.
fn a_hub_is_left_apart() -> Bool {
  finding = traced(hub(), :failed)
  finding.verdict == :unresolved(:no_spanning_pair) and group_count(finding) == 2
}

// All of them compete for a second look, and one pass or two failures settle the net.
fn a_hub_gets_a_second_look() -> Bool {
  findings = Reading.all.map(reading => traced(hub(), reading, second_look: true))
  findings.map(finding => (finding.verdict, finding.retests.size))
    == [(:clean, 1), (:confirmed_open, 2), (:unresolved(:limit_reached), 10)]
}

// A good net failed on every pair, so each of its retests is a second look.
fn a_mesh_is_cleared() -> Bool {
  suspect = swept_as(:mesh, 200, 199, _ => true)
  traced(suspect, :passed, second_look: true).verdict == :clean
}

fn main() -> u8 {
  is_right = ground_is_cleared()
    and ground_survives_a_miss()
    and scattered_pads_are_traced(:chain)
    and scattered_pads_are_traced(:star)
    and a_hub_is_left_apart()
    and a_hub_gets_a_second_look()
    and a_mesh_is_cleared()

  if is_right { 0 } else { 1 }
}
