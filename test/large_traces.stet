// Traces very large nets. Looking at every pair of pads, or of groups, would take hours here.
import retest { Finding, Pair, Reading, Suspect }
import ./bench { scripted }
import ./checks { check }
import ./samples { Layout, ground, swept_as }

fn group_count(finding: Finding) -> Int? { finding.trace.map(found => found.groups.size) }

// A good ground net, whose every hundredth link was missed. It takes about a second in a test
// build, and the rest of the time is for a slow or busy machine.
fn check_the_ground_net() {
  start = Clock.monotonic()
  finding = scripted(ground(limit: 1_000), :traced, _ => :passed)
  check("the ground net is cleared", finding.verdict == :clean and finding.retests.size == 199)
  check("the ground net takes under 10 s", Clock.monotonic() - start < 10s)
}

fn ground_survives_a_miss() -> Bool {
  finding = scripted(ground(limit: 39_800), :traced, at => if at == 0 { :failed } else { :passed })
  finding.verdict == :clean and finding.retests.size == 200
}

// Every pair of the sweep failed, so each pad starts in a group of its own.
fn scattered_pads_are_traced(layout: Layout) -> Bool {
  suspect = swept_as(layout, 100_000, 10, _ => true)
  findings = Reading.all.map(reading => scripted(suspect, :traced, _ => reading))
  findings.all(finding => finding.verdict == :unresolved(:limit_reached))
    and findings.all(finding => finding.retests.size == 10)
    and findings.map(group_count) == [99_990, 100_000, 100_000]
}

// Pad 1 failed against every other, and those are all linked.
fn hub() -> Suspect {
  rim = List.filled_by(99_998, i => Pair(i + 2, i + 3))
  Suspect { ..swept_as(:star, 100_000, 10, _ => true), passed: rim }
}

// Finding that nothing is left has to rule out each of the hub's pairs.
fn a_hub_is_left_apart() -> Bool {
  finding = scripted(hub(), :traced, _ => :failed)
  finding.verdict == :unresolved(:no_spanning_pair) and group_count(finding) == 2
}

// All of them compete for a second look, and one pass or two failures settle the net.
fn a_hub_gets_a_second_look() -> Bool {
  findings = Reading.all.map(reading => scripted(hub(), :traced, _ => reading, second_look: true))
  findings.map(finding => (finding.verdict, finding.retests.size))
    == [(:clean, 1), (:confirmed_open, 2), (:unresolved(:limit_reached), 10)]
}

// A good net failed on every pair, so each of its retests is a second look.
fn a_mesh_is_cleared() -> Bool {
  suspect = swept_as(:mesh, 200, 199, _ => true)
  scripted(suspect, :traced, _ => :passed, second_look: true).verdict == :clean
}

fn main() {
  check_the_ground_net()
  check("the ground net survives a miss", ground_survives_a_miss())
  check("the scattered pads of a chain are traced", scattered_pads_are_traced(:chain))
  check("the scattered pads of a star are traced", scattered_pads_are_traced(:star))
  check("a hub is left apart", a_hub_is_left_apart())
  check("a hub gets a second look", a_hub_gets_a_second_look())
  check("a mesh is cleared", a_mesh_is_cleared())
}
