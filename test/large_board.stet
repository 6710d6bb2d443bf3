// Runs a board far larger than a real one. Work that grew with the square of the number of nets, or
// of a net's pads, would take hours here.
import retest { Pair, Suspect }

const net_count = 100_000
const plane_pads = 100_000
const mesh_pads = 1_000

// A ground plane that was swept as a chain, or as a star from pad 0.
fn plane(name: Str, is_star: Bool, has_failed: fn(Int) -> Bool) -> Suspect {
  pads = List.filled_by(plane_pads, i => i)
  var suspect = Suspect { net: name, pads, failed: [], passed: [], limit: 3 }
  for pad in 1..plane_pads {
    pair = Pair(if is_star { 0 } else { pad - 1 }, pad)
    if has_failed(pad) { suspect.failed.push(pair) } else { suspect.passed.push(pair) }
  }

  suspect
}

// The same net, from a program that lists both pads of each pair that it measures.
fn with_repeated_pads(suspect: Suspect) -> Suspect {
  pairs = suspect.failed + suspect.passed
  Suspect { ..suspect, pads: pairs.flat_map(pair => [pair.low, pair.high].list()) }
}

// A net that was swept on every pair, and whose pad 0 failed against all the others.
fn mesh() -> Suspect {
  pads = List.filled_by(mesh_pads, i => i)
  pairs = pads.flat_map(high => List.filled_by(high, low => Pair(low, high)))
  failed = pairs.filter(pair => pair.low == 0)
  Suspect { net: "mesh", pads, failed, passed: pairs.filter(pair => pair.low != 0), limit: 3 }
}

// The same net, if just one of its pairs had failed.
fn mesh_with_one_miss() -> Suspect {
  swept = mesh()
  passed = swept.failed[1..] + swept.passed
  Suspect { ..swept, net: "one miss", failed: swept.failed[..1], passed }
}

fn signal(number: Int) -> Suspect {
  Suspect {
    net: "N{number}",
    pads: [1, 2, 3],
    failed: [Pair(2, 3)],
    passed: [Pair(1, 2)],
    limit: 3,
  }
}

fn main() -> u8 {
  findings = retest.run((edit queue) => {
    queue.defer(plane("one break", false, pad => pad == 500), _ => :no_reading)
    queue.defer(plane("every link", false, _ => true), _ => :failed)
    queue.defer(plane("hub cut off", true, _ => true), _ => :failed)
    queue.defer(with_repeated_pads(plane("hub repeated", true, _ => true)), _ => :failed)
    queue.defer(plane("many breaks", true, pad => pad % 2 == 0), _ => :failed)
    queue.defer(mesh(), _ => :failed)
    queue.defer(mesh_with_one_miss(), _ => :passed, second_look: true)
    for number in 0..net_count { queue.defer(signal(number), _ => :passed) }
  })

  is_right = findings.size == net_count + 7
    and findings[0].verdict == :unresolved(:limit_reached)
    and findings[0].retests.size == 3
    and findings[0].retests.all(retest => retest.pair.low < 500 <= retest.pair.high)
    and findings[1..4].all(finding => finding.verdict == :unresolved(:no_spanning_pair))
    and findings[4].verdict == :confirmed_open
    and findings[4].retests.size == 1
    and findings[5].verdict == :unresolved(:no_untried_pair)
    and findings[6..].all(finding => finding.verdict == :clean)

  if is_right { 0 } else { 1 }
}
