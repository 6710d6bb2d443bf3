// Holds the retests of nets that failed continuity, and runs them once the sweep has ended.
//
//     findings = retest.run((edit queue) => {
//       …  // Sweep the board, and for each net that fails:
//       queue.defer(suspect, pair => probe(fixture, pair))
//     })

pub module

import runs
import ./findings
import ./nets
import ./ordinary/ordinary
import ./readings
import ./traced/tracing

pub type Pad = nets.Pad
pub type Pair = nets.Pair
pub type Suspect = nets.Suspect
pub type Reading = readings.Reading
pub type Retest = readings.Retest
pub type Verdict = findings.Verdict
pub type Reason = findings.Reason
pub type Finding = findings.Finding
pub type Trace = findings.Trace

// The tester's probe head, on the fixture device at this path. A program provides it, and calls it
// from its sweep and its actions. The package never does, so it needs no access to the device.
pub port ProbeHead {
  // Puts a probe on each pad of the pair.
  move(fixture: Path, pair: Pair) writes fixture within 10s -> placed | blocked | device_error

  // Measures continuity between the pads that the probes are on. It writes as well as reads, since
  // a driver has to tell the meter to start.
  measure(fixture: Path) reads fixture, writes fixture within 2s
    -> connected | open | not_placed | device_error
}

// Only a complete answer from the meter is a pass or a failure. A fault in the tester says nothing
// about the board.
pub table reading_of(answer: ProbeHead.measure) -> Reading {
  :connected                   => :passed
  :open                        => :failed
  :not_placed or :device_error => :no_reading
  :timed_out or :canceled      => :no_reading
  :malformed or :cut_short(_)  => :no_reading
}

claim every answer: ProbeHead.measure { (reading_of(answer) == :passed) == (answer is :connected) }
claim every answer: ProbeHead.measure { (reading_of(answer) == :failed) == (answer is :open) }

// The retests that are waiting for the sweep to end. Only `run` can make a queue or run its
// retests. It's unique so that a net can't be added to a copy, and never be reported.
pub unique type Queue { entries: List<Entry> = [], names: Set<Text> = Set() }
  claim every name: Text {
    @names.has(name) == any entry in @entries { entry.suspect.net == name }
  }
  claim every entry in @entries {
    not entry.suspect.failed.is_empty() and entry.suspect.has_no_stray_pad()
  }
  // No net is queued twice, which would give it two limits and two verdicts.
  claim every i in 0..@entries.size {
    every j in 0..i { @entries[i].suspect.net != @entries[j].suspect.net }
  }

// An ordinary net is settled by its first reading. A traced one is retested until every pad is
// accounted for.
pub type Mode = ordinary | traced

type Entry { suspect: Suspect, mode: Mode, second_look: Bool, action: later fn(Pair) -> Reading }

// Why a net wasn't queued.
pub data Refused { net: Text, problem: Problem }
pub type Problem = already_queued | no_failed_pair | pad_not_on_net(Pad)

Refused is Shown {
  fn text(self) -> Text {
    match @problem {
      :already_queued => "net {@net} is already queued"
      :no_failed_pair => "net {@net} has no failed pair"
      :pad_not_on_net(pad) => "net {@net} was measured at pad {pad}, which isn't one of its pads"
    }
  }
}

// Calls `sweep`, and once it has returned, retests the nets that it queued. Returns a finding for
// each, in the order that they were queued. If the sweep fails, no retest runs.
pub fn run<E>(sweep: scope fn(edit Queue) fails E) -> List<Finding> fails E {
  claim before readings.run_action(_) { collect returned _ }
  claim if succeeds {
    result.map(finding => some(finding)) == settle.calls.map(call => call.result)
  }

  claim every settle(suspect, mode, second_look, _) returned finding {
    keeps_the_rules(finding, suspect, mode, second_look)
  }

  runs.keeping(() => collect(sweep).retest_all())
}

// Queues a net. After the sweep, `action` is called with each pair that's chosen for a retest, and
// has to measure that pair. To trace the net, pass `:traced`. With `second_look: true`, a pair that
// failed in the sweep may be retested when there's no other to try.
pub fn Queue.defer(
  edit self,
  take suspect: Suspect,
  take action: later fn(Pair) -> Reading,
  mode: Mode = :ordinary,
  second_look: Bool = false,
) fails Refused {
  claim fails
    == ((old @names).has(old suspect.net)
      or (old suspect).failed.is_empty()
      or not (old suspect).has_no_stray_pad())
  claim if fails Refused { net, problem } {
    net == (old suspect).net and match problem {
      :already_queued => (old @names).has(net)
      :no_failed_pair => (old suspect).failed.is_empty()
      :pad_not_on_net(pad) => (old suspect).is_stray(pad)
    }
  }

  claim @suspects()
    == if succeeds { (old self).suspects() + [old suspect] } else { (old self).suspects() }
  claim @modes() == if succeeds { (old self).modes() + [mode] } else { (old self).modes() }
  claim @second_looks()
    == if succeeds { (old self).second_looks() + [second_look] } else { (old self).second_looks() }
  claim never uses readings.run_action

  net = suspect.net
  if @names.has(net) { fail Refused { net, problem: :already_queued } }
  if suspect.failed.is_empty() { fail Refused { net, problem: :no_failed_pair } }
  if suspect.stray_pad() is some(pad) { fail Refused { net, problem: :pad_not_on_net(pad) } }

  @names.add(net)
  @entries.push(Entry { suspect, mode, second_look, action })
}

fn collect<E>(sweep: fn(edit Queue) fails E) -> Queue fails E {
  var queue = Queue {}
  sweep(edit queue)
  queue
}

fn Queue.retest_all(self) -> List<Finding> {
  claim result.size == @entries.size
  claim every i, entry in @entries {
    keeps_the_rules(result[i], entry.suspect, entry.mode, entry.second_look)
  }

  claim settle.calls.size == @entries.size

  var findings = List<Finding>()
  for entry in @entries {
    findings.push(settle(entry.suspect, entry.mode, entry.second_look, pair => entry.action(pair)))
  }

  findings
}

fn settle(suspect: Suspect, mode: Mode, second_look: Bool, action: fn(Pair) -> Reading) -> Finding {
  proved require not suspect.failed.is_empty(), suspect.has_no_stray_pad()
  claim keeps_the_rules(result, suspect, mode, second_look)

  match mode {
    :ordinary => ordinary.settle(suspect, action, second_look)
    :traced => tracing.settle(suspect, action, second_look)
  }
}

// The nets that are queued, in order.
pub spec fn Queue.suspects(self) -> [Suspect] { @entries.map(entry => entry.suspect) }

// How each of them is to be retested.
pub spec fn Queue.modes(self) -> [Mode] { @entries.map(entry => entry.mode) }

// Whether each of them asked for a second look.
pub spec fn Queue.second_looks(self) -> [Bool] { @entries.map(entry => entry.second_look) }

// Whether the finding keeps the rules for its kind of net.
pub spec fn keeps_the_rules(
  finding: Finding,
  suspect: Suspect,
  mode: Mode,
  second_look: Bool,
) -> Bool {
  match mode {
    :ordinary => ordinary.is_sound(finding, suspect, second_look)
    :traced => tracing.is_sound(finding, suspect, second_look)
  }
}
