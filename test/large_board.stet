// Runs a board far larger than a real one. Work that grew with the square of the number of nets, or
// of a net's pads, would take hours here.
import retest { Pair, Suspect }
import ./samples { Layout, chain, named, swept_as }

const net_count = 100_000
const plane_pads = 100_000
const mesh_pads = 1_000

fn large_net(net: Str, layout: Layout, has_failed: fn(Pair) -> Bool) -> Suspect {
  pad_count = if layout == :mesh { mesh_pads } else { plane_pads }
  named(net, swept_as(layout, pad_count, 3, has_failed))
}

// The same net, from a program that lists both pads of each pair that it measures.
fn with_repeated_pads(suspect: Suspect) -> Suspect {
  pairs = suspect.failed + suspect.passed
  Suspect { ..suspect, pads: pairs.flat_map(pair => [pair.low, pair.high].list()) }
}

fn main() -> u8 {
  findings = retest.run((edit queue) => {
    queue.defer(large_net("one break", :chain, pair => pair.high == 500), _ => :no_reading)
    queue.defer(large_net("every link", :chain, _ => true), _ => :failed)
    queue.defer(large_net("hub cut off", :star, _ => true), _ => :failed)
    queue.defer(with_repeated_pads(large_net("hub repeated", :star, _ => true)), _ => :failed)
    queue.defer(large_net("many breaks", :star, pair => pair.high % 2 == 1), _ => :failed)
    queue.defer(large_net("mesh", :mesh, pair => pair.low == 1), _ => :failed)
    queue.defer(
      large_net("one miss", :mesh, pair => pair == Pair(1, 2)),
      _ => :passed,
      second_look: true,
    )
    for number in 0..net_count {
      queue.defer(named("N{number}", chain(3, [2], limit: 3)), _ => :passed)
    }
  })

  is_right = findings.size == net_count + 7
    and findings[0].verdict == :unresolved(:limit_reached)
    and findings[0].retests.size == 3
    and findings[0].retests.all(retest => retest.pair.low < 500 <= retest.pair.high)
    and findings[1..4].all(finding => finding.verdict == :unresolved(:no_spanning_pair))
    and findings[4].verdict == :confirmed_open
    and findings[4].retests.size == 1
    and findings[5].verdict == :unresolved(:no_untried_pair)
    and findings[6..].all(finding => finding.verdict == :clean)

  if is_right { 0 } else { 1 }
}
