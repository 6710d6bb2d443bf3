// Tries the package on generated nets, and judges it by what the head really measured.
import random
import retest { Pad, Pair, ProbeHead, Reading, Retest, Suspect }
import /test/bench { probed, sweep }
import /test/samples { all_pairs }

with retest

type SmallPad = Int where 0 <= it <= 4
type SmallLimit = Int where 0 <= it <= 4

// Links pad i + 1 to an earlier pad. That gives chains, stars and every tree between them.
fn tree(parents: [u8]) -> List<Pair> {
  List.filled_by(parents.size, i => Pair(Int(parents[i]) % (i + 1), i + 1))
}

fn numbered(count: Size) -> List<Pad> { List.filled_by(count, i => i) }

// The harm that matters most is a broken board that's shipped.
test "a real open is confirmed if the sweep linked every pad, and any pair passed" (
  parents: List<u8>,
  cuts: List<List<u8>>,
) {
  pads = numbered(parents.size + 1)
  for cut in cuts { ProbeHead.cut(cut.map(pad => Int(pad) % pads.size)) }
  suspect = sweep(pads, tree(parents), 1) else return

  verdict = probed(suspect, :ordinary).verdict
  if pads.size == 2 {
    expect verdict == :unresolved(:no_untried_pair)
  } else if suspect.passed.is_empty() {
    expect verdict == :unresolved(:no_spanning_pair)
  } else {
    expect verdict == :confirmed_open
  }
}

test "pads out of reach never get a real open cleared" (
  parents: List<u8>,
  cut: List<u8>,
  blocked: List<u8>,
  limit: SmallLimit,
) {
  pads = numbered(parents.size + 1)
  ProbeHead.cut(cut.map(pad => Int(pad) % pads.size))
  suspect = sweep(pads, tree(parents), limit) else return
  for pad in blocked { ProbeHead.block(Int(pad) % pads.size) }

  expect probed(suspect, :ordinary, second_look: each(false, true)).verdict != :clean
}

// The next is a good board that's scrapped.
test "one missed probe is cleared if the sweep linked every pad" (parents: List<u8>, missed: u8) {
  pads = numbered(parents.size + 1)
  ProbeHead.spoil(Int(missed) % pads.size)
  suspect = sweep(pads, tree(parents), 1) else return

  expect probed(suspect, :ordinary).verdict
    == if pads.size == 2 { :unresolved(:no_untried_pair) } else { :clean }
}

test "with a second look, one missed probe is cleared on a net of any size" (
  parents: List<u8>,
  missed: u8,
) {
  pads = numbered(parents.size + 1)
  ProbeHead.spoil(Int(missed) % pads.size)
  pairs = each(tree(parents), all_pairs(pads.first_items(5)) + tree(parents))
  suspect = sweep(pads, pairs, 1) else return

  expect probed(suspect, :ordinary, second_look: true).verdict == :clean
}

data Swept { a: SmallPad, b: SmallPad, has_passed: Bool }

// The sweep here may repeat a pair, reverse it, contradict itself or leave pads out, and the meter
// may answer anything. Pairs are compared as plain numbers, so that nothing rests on Pair's `==`.
test "the spec's rules hold for any sweep and any readings" (
  spare_pads: List<SmallPad>,
  swept: List<Swept>,
  readings: [Reading; 4],
  limit: SmallLimit,
) {
  rows = swept.first_items(8).filter(row => row.a != row.b)
  failures = Set.of(rows.filter(row => not row.has_passed).map(row => code(row.a, row.b)))
  if failures.is_empty() { return }

  for reading in readings {
    ProbeHead.measure.answer_next(match reading {
      :passed => :connected
      :failed => :open
      :no_reading => :device_error
    })
  }

  pads = spare_pads.map(pad => Int(pad)) + rows.flat_map(row => [Int(row.a), row.b].list())
  failed = rows.filter(row => not row.has_passed).map(row => Pair(row.a, row.b))
  passed = rows.filter(row => row.has_passed).map(row => Pair(row.a, row.b))
  finding = probed(Suspect { net: "CLK", pads, failed, passed, limit }, :ordinary)

  tried = Set.of(rows.map(row => code(row.a, row.b)))
  chosen = ProbeHead.move.calls.map(call => call.args.pair)
  expect chosen.size <= limit and finding.retests.map(each_one => each_one.pair) == chosen
  for at, pair in chosen {
    expect pads.has(pair.low) and pads.has(pair.high) and not tried.has(code(pair.low, pair.high))
    expect finding.retests[at].reading == readings[at]
  }

  has_untried = pads.any(a => pads.any(b => a != b and not tried.has(code(a, b))))
  if readings[..chosen.size].has(:passed) {
    expect finding.verdict == :clean
  } else if readings[..chosen.size].has(:failed) {
    expect finding.verdict == :confirmed_open
  } else if not has_untried {
    expect finding.verdict == :unresolved(:no_untried_pair)
  } else if failures.size >= 2 and spanning_pairs(5, failed, passed).is_empty() {
    expect finding.verdict == :unresolved(:no_spanning_pair) and chosen.is_empty()
  } else {
    expect finding.verdict == :unresolved(:limit_reached) and chosen.size == limit
  }
}

// This tries every sweep of up to four pads, in which each pair is left out, passes or fails.
test "a second look changes only a net that was swept on every pair and failed on one" {
  pads = numbered(each(2..=4))
  var failed = List<Pair>(), passed = List<Pair>()
  for pair in all_pairs(pads) {
    match each(Reading.all) {
      :passed => passed.push(pair)
      :failed => failed.push(pair)
      :no_reading => {}
    }
  }

  if failed.is_empty() { return }

  suspect = Suspect { net: "CLK", pads, failed, passed, limit: 3 }
  for reading in Reading.all {
    plain = retest.run((edit queue) => queue.defer(suspect, _ => reading))[0]
    asked = retest.run((edit queue) => queue.defer(suspect, _ => reading, second_look: true))[0]

    if failed.size == 1 and passed.size == all_pairs(pads).size - 1 {
      count = if reading == :no_reading { 3 } else { 1 }
      expect plain.retests.is_empty()
      expect asked.retests == List.filled(count, Retest { pair: failed[0], reading })
      expect asked.verdict
        == if reading == :passed { :clean } else { :unresolved(:no_untried_pair) }
    } else {
      expect asked == plain
    }
  }
}

fn code(a: Int, b: Int) -> Int { min(a, b) * 10 + max(a, b) }

// For each pad, the pads that a chain of these passes links it to.
fn groups_of(pad_count: Size, passed: [Pair]) -> List<Set<Pad>> {
  List.filled_by(pad_count, start => {
    var group = Set.of([start])
    for _ in 0..pad_count {
      for pair in passed {
        if group.has(pair.low) or group.has(pair.high) { group.extend([pair.low, pair.high]) }
      }
    }

    group
  })
}

// The untried pairs that span a failure. A disproved one doesn't count while another isn't.
fn spanning_pairs(pad_count: Size, failed: [Pair], passed: [Pair]) -> List<Pair> {
  groups = groups_of(pad_count, passed)
  between = failed.filter(failure => not groups[failure.low].has(failure.high))
  to_span = if between.is_empty() { failed } else { between }
  all_pairs(numbered(pad_count)).filter(
    pair => not failed.has(pair)
      and not passed.has(pair)
      and to_span.any(
        failure => (groups[failure.low].has(pair.low) and groups[failure.high].has(pair.high))
          or (groups[failure.low].has(pair.high) and groups[failure.high].has(pair.low))
      )
  )
}

fn trouble_of(pair: Pair, unread: [Pair], failed: Set<Pair>) -> (Bool, Int, Int) {
  (
    unread.has(pair),
    unread.sum(other => shared_pads(pair, other)),
    failed.keys().sum(other => shared_pads(pair, other)),
  )
}

fn shared_pads(a: Pair, b: Pair) -> Int {
  [a.low, a.high].count(pad => pad == b.low or pad == b.high)
}

// This model of NOTES.md's rules for choosing looks at every pair of the net.
test "each retest takes the least troubled pair that spans a failure" (seed: Int) {
  var rng = random.new(seed)
  pads = numbered(8)
  pairs = all_pairs(pads)
  failed = List.filled_by(1 + rng.below(5), _ => pairs[rng.below(pairs.size)])
  passed = List.filled_by(rng.below(9), _ => pairs[rng.below(pairs.size)])

  spanning = spanning_pairs(pads.size, failed, passed)
  if spanning.is_empty() { return }

  for pad in pads { ProbeHead.block(pad) }
  finding = probed(Suspect { net: "CLK", pads, failed, passed, limit: 6 }, :ordinary)
  chosen = finding.retests.map(retest => retest.pair)
  expect chosen.size == 6
  for at, pair in chosen {
    least = spanning.map(other => trouble_of(other, chosen[..at], Set.of(failed))).min()
    expect spanning.has(pair) and trouble_of(pair, chosen[..at], Set.of(failed)) == least
  }
}
