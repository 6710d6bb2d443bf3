// Runs a board far larger than a real one. Work that grew with the square of the number of nets, or
// of a net's pads, would take hours here.
import retest { Pair, Suspect }
import ./checks { check }
import ./samples { Layout, chain, named, swept_as }

const net_count = 100_000
const plane_pads = 100_000
const mesh_pads = 1_000

fn large_net(net: Str, layout: Layout, has_failed: fn(Pair) -> Bool) -> Suspect {
  pad_count = if layout == :mesh { mesh_pads } else { plane_pads }
  named(net, swept_as(layout, pad_count, 3, has_failed))
}

// The same net, from a program that lists both pads of each pair that it measures.
fn with_repeated_pads(suspect: Suspect) -> Suspect {
  pairs = suspect.failed + suspect.passed
  Suspect { ..suspect, pads: pairs.flat_map(pair => [pair.low, pair.high].list()) }
}

fn main() {
  findings = retest.run((edit queue) => {
    queue.defer(large_net("one break", :chain, pair => pair.high == 500), _ => :no_reading)
    queue.defer(large_net("every link", :chain, _ => true), _ => :failed)
    queue.defer(large_net("hub cut off", :star, _ => true), _ => :failed)
    queue.defer(with_repeated_pads(large_net("hub repeated", :star, _ => true)), _ => :failed)
    queue.defer(large_net("many breaks", :star, pair => pair.high % 2 == 1), _ => :failed)
    queue.defer(large_net("mesh", :mesh, pair => pair.low == 1), _ => :failed)
    queue.defer(
      large_net("one miss", :mesh, pair => pair == Pair(1, 2)),
      _ => :passed,
      second_look: true,
    )
    for number in 0..net_count {
      queue.defer(named("N{number}", chain(3, [2], limit: 3)), _ => :passed)
    }
  })

  check("every net is reported", findings.size == net_count + 7)

  one_break = findings[0]
  check("one break reaches its limit", one_break.verdict == :unresolved(:limit_reached))
  check("one break has three retests", one_break.retests.size == 3)
  check("each spans it", one_break.retests.all(done => done.pair.low < 500 <= done.pair.high))

  for finding in findings[1..4] {
    check("{finding.net} has no spanning pair", finding.verdict == :unresolved(:no_spanning_pair))
  }

  check("many breaks is confirmed open", findings[4].verdict == :confirmed_open)
  check("many breaks has one retest", findings[4].retests.size == 1)
  check("the mesh has no untried pair", findings[5].verdict == :unresolved(:no_untried_pair))
  for finding in findings[6..] { check("{finding.net} is clean", finding.verdict == :clean) }
}
