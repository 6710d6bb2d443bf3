// Checks traces of generated nets against a slow model of NOTES.md's rules, and against the board.
import random
import retest { Finding, Pad, Pair, ProbeHead, Reading, Retest, Suspect, Trace, Verdict }
import /test/bench { probed, scripted, sweep }
import /test/samples { all_pairs }

with retest

// What's known of a net after some retests. It looks at every pair, each time that it's asked.
data Model { suspect: Suspect, second_look: Bool, retests: List<Retest> }

fn Model.retested(self, reading: Reading) -> List<Pair> {
  @retests.filter(done => done.reading == reading).map(done => done.pair)
}

fn Model.failed(self) -> List<Pair> { Set.of(@suspect.failed + @retested(:failed)).keys() }

fn Model.group_of(self, pad: Pad) -> List<Pad> {
  var group = Set.of([pad])
  for _ in @suspect.pads {
    for pair in @suspect.passed + @retested(:passed) {
      if group.has(pair.low) or group.has(pair.high) { group.extend([pair.low, pair.high]) }
    }
  }

  group.keys().sorted()
}

// The failed pairs between the groups of this pair's pads.
fn Model.failed_between(self, pair: Pair) -> List<Pair> {
  (left, right) = (@group_of(pair.low), @group_of(pair.high))
  @failed().filter(
    other => (left.has(other.low) and right.has(other.high))
      or (left.has(other.high) and right.has(other.low))
  )
}

fn Model.is_shown_apart(self, pair: Pair) -> Bool {
  between = @failed_between(pair)
  between.size >= 2 and between.any(other => @retested(:failed).has(other))
}

fn Model.failed_retests_between(self, pair: Pair) -> Int {
  between = @failed_between(pair)
  @retested(:failed).count(other => between.has(other))
}

fn Model.joining_pairs(self) -> List<Pair> {
  all_pairs(@suspect.pads).filter(pair => not @group_of(pair.low).has(pair.high))
}

fn Model.worth_measuring(self) -> List<Pair> {
  undecided = @joining_pairs().filter(pair => @failed_retests_between(pair) < 2)
  fresh = undecided.filter(pair => not @failed().has(pair))
  if not fresh.is_empty() or not @second_look { return fresh }

  undecided.filter(
    pair => @suspect.failed.has(pair)
      and @retests.all(done => done.pair != pair or done.reading == :no_reading)
  )
}

fn Model.rank(self, pair: Pair) -> (Bool, Int, Bool, Int) {
  (
    @retests.any(done => done.pair == pair),
    times_in(@retested(:no_reading), pair),
    @failed_between(pair).is_empty(),
    times_in(@failed(), pair),
  )
}

fn Model.trace(self) -> Trace {
  groups = Set.of(@suspect.pads.sorted().map(pad => @group_of(pad))).keys()
  Trace { groups, is_finished: @worth_measuring().is_empty() }
}

fn Model.verdict(self) -> Verdict {
  swept = @suspect.failed + @suspect.passed
  if @joining_pairs().is_empty() { return :clean }
  if @joining_pairs().any(pair => @is_shown_apart(pair)) { return :confirmed_open }

  joining_failures = @retested(:failed).count(pair => @joining_pairs().has(pair))
  if @worth_measuring().is_empty() and joining_failures >= 2 { return :confirmed_open }
  if all_pairs(@suspect.pads).all(pair => swept.has(pair)) { return :unresolved(:no_untried_pair) }
  if @worth_measuring().is_empty() { return :unresolved(:no_spanning_pair) }
  if @retests.size == @suspect.limit { return :unresolved(:limit_reached) }

  :unresolved(:no_readings)
}

fn Model.has_to_stop(self) -> Bool {
  unread_in_a_row =
    @retests.reversed().find_where(done => done.reading != :no_reading) else @retests.size
  @retests.size == @suspect.limit or unread_in_a_row == 50
}

fn times_in(pairs: [Pair], pair: Pair) -> Int {
  pairs.sum(other => [other.low, other.high].count(pad => pad == pair.low or pad == pair.high))
}

fn some_of(pairs: [Pair], count: Size, edit rng: random.Rng) -> List<Pair> {
  List.filled_by(count, _ => pairs[rng.below(pairs.size)])
}

// The pads come in any order and may repeat. The sweep may repeat a pair, contradict itself or
// leave pads out, and the meter may answer anything.
test "a trace follows the model, for any sweep and any readings" (seed: Int) {
  second_look = each(false, true)
  var rng = random.new(seed)
  for _ in 0..5 {
    var pads = List.filled_by(rng.below(7), _ => rng.below(12) - 3) + [2, 5]
    rng.shuffle(edit pads)
    failed = some_of(all_pairs(pads), 1 + rng.below(7), edit rng)
    passed = some_of(all_pairs(pads), rng.below(6), edit rng)
    suspect = Suspect { net: "CLK", pads, failed, passed, limit: rng.below(16) }

    answers = List.filled_by(suspect.limit, _ => Reading.all[rng.below(3)])
    check_against_the_model(suspect, second_look, answers)
  }
}

test "a trace follows the model when readings are scarce" (seed: Int) {
  var rng = random.new(seed)
  pads = copy eight_pads[..2 + rng.below(4)]
  failed = some_of(all_pairs(pads), 1 + rng.below(4), edit rng)
  passed = some_of(all_pairs(pads), rng.below(2), edit rng)

  var answers = List<Reading>()
  for _ in 0..3 {
    answers.grow_by([0, 49, 50][rng.below(3)], :no_reading)
    answers.push(if rng.below(2) == 0 { :passed } else { :failed })
  }

  suspect = Suspect { net: "CLK", pads, failed, passed, limit: answers.size - rng.below(2) }
  check_against_the_model(suspect, rng.below(2) == 0, answers)
}

fn check_against_the_model(suspect: Suspect, second_look: Bool, answers: [Reading]) {
  finding = trace_with(suspect, second_look, answers)
  expect finding.retests.size <= suspect.limit

  var model = Model { suspect, second_look, retests: [] }
  for at, done in finding.retests {
    worth = model.worth_measuring()
    expect not model.has_to_stop() and worth.has(done.pair) and done.reading == answers[at]
    expect model.rank(done.pair) == worth.map(pair => model.rank(pair)).min()
    model.retests.push(done)
  }

  expect finding.verdict == model.verdict() and finding.trace == model.trace()
  expect model.trace().is_finished or model.has_to_stop()
  expect trace_with(suspect, second_look, answers) == finding
}

// README.md's advice on the limit rests on this.
test "the sweep's groups bound the retests that a trace needs" (seed: Int) {
  second_look = each(false, true)
  var rng = random.new(seed)
  failed = some_of(all_pairs(eight_pads), 1 + rng.below(7), edit rng)
  passed = some_of(all_pairs(eight_pads), rng.below(12), edit rng)
  swept = Suspect { net: "CLK", pads: eight_pads, failed, passed, limit: 0 }
  count = Model { suspect: swept, second_look, retests: [] }.trace().groups.size

  passes = List.filled(count - 1, Reading.passed)
  good = trace_with(Suspect { ..swept, limit: count - 1 }, second_look, passes)
  expect good.verdict == :clean and good.retests.size == count - 1

  limit = count * (count - 1)
  answers = List.filled_by(limit, _ => if rng.below(5) == 0 { Reading.passed } else { :failed })
  expect trace_with(Suspect { ..swept, limit }, second_look, answers).trace?.is_finished == true
}

// Most of the pairs fail here, so that second looks do most of the work.
test "with a second look, the same bounds hold however many pairs failed" (seed: Int) {
  second_look = true
  var rng = random.new(seed)
  pads = copy eight_pads[..2 + rng.below(7)]
  failed = some_of(all_pairs(pads), 1 + rng.below(60), edit rng)
  passed = some_of(all_pairs(pads), rng.below(3), edit rng)
  swept = Suspect { net: "CLK", pads, failed, passed, limit: pads.size - 1 }
  count = Model { suspect: swept, second_look, retests: [] }.trace().groups.size

  good = trace_with(swept, second_look, List.filled(swept.limit, Reading.passed))
  expect good.verdict == :clean and good.retests.size == count - 1

  limit = count * (count - 1)
  answers = List.filled_by(limit, _ => if rng.below(5) == 0 { Reading.passed } else { :failed })
  expect trace_with(Suspect { ..swept, limit }, second_look, answers).trace?.is_finished == true
}

// Traces the net with a meter that gives these answers in turn.
fn trace_with(suspect: Suspect, second_look: Bool, answers: [Reading]) -> Finding {
  scripted(suspect, :traced, at => answers[at], second_look)
}

const eight_pads: List<Pad> = [0, 1, 2, 3, 4, 5, 6, 7]

// The harm that matters most is a broken board that's shipped.
test "a broken net is never clean, whatever was swept, missed or out of reach" (seed: Int) {
  var rng = random.new(seed)
  last_before_break = rng.below(7)
  ProbeHead.cut(eight_pads[..=last_before_break])
  for pad in eight_pads { ProbeHead.spoil(pad, times: rng.below(6) / 4) }
  pairs = some_of(all_pairs(eight_pads), 1 + rng.below(12), edit rng)
  suspect = sweep(eight_pads, pairs, rng.below(30)) else return
  for _ in 0..rng.below(3) { ProbeHead.block(rng.below(8)) }

  expect probed(suspect, :traced, second_look: each(false, true)).verdict != :clean
}

// The next is a good board that's scrapped.
test "one missed retest never condemns a good net that asks for a second look" (seed: Int) {
  var rng = random.new(seed)
  pads = copy eight_pads[..2 + rng.below(7)]
  failed = some_of(all_pairs(pads), 1 + rng.below(12), edit rng)
  passed = some_of(all_pairs(pads), rng.below(8), edit rng)
  suspect = Suspect { net: "CLK", pads, failed, passed, limit: pads.size }

  for missed in 0..suspect.limit {
    answers =
      List.filled_by(suspect.limit, at => if at == missed { Reading.failed } else { :passed })
    finding = trace_with(suspect, true, answers)
    expect finding.verdict != :confirmed_open and finding.trace?.is_finished == true
  }
}

// The last is a repair that's sent to the wrong pads.
test "with true readings and a retest for every pair, the groups are the copper" (seed: Int) {
  var rng = random.new(seed)
  piece_of = eight_pads.map(_ => rng.below(4))
  pieces = eight_pads.group_by(pad => piece_of[pad]).values()
  for piece in pieces { ProbeHead.cut(piece) }
  pairs = some_of(all_pairs(eight_pads), 1 + rng.below(12), edit rng)
  suspect = sweep(eight_pads, pairs, all_pairs(eight_pads).size) else return

  finding = probed(suspect, :traced, second_look: each(false, true))
  expect finding.trace == Trace { groups: pieces, is_finished: true }
}

// Nor is an operator sent to look at a board that the tester could have judged.
test "with true readings and a second look, a broken net of three or more pads is confirmed open" (
  seed: Int,
) {
  var rng = random.new(seed)
  pads = copy eight_pads[..3 + rng.below(6)]
  piece_of = pads.map(_ => rng.below(12))
  pieces = pads.group_by(pad => piece_of[pad]).values()
  for piece in pieces { ProbeHead.cut(piece) }
  pairs = some_of(all_pairs(pads), 1 + rng.below(30), edit rng)
  suspect = sweep(pads, pairs, all_pairs(pads).size) else return

  expect probed(suspect, :traced, second_look: true).verdict == :confirmed_open
}
