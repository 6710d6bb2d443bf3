// Claims about the package as an importer calls it. Nothing imports this file.

part proofs/chains, proofs/failures, proofs/merges, proved_traces

import ./groups { are_linked, joins, spans }
import ./nets { failed_on_two_pairs }
import ./ordinary/ordinary { gets_a_second_look, is_sound }
import ./ordinary/pairing
import ./ordinary/spanning { can_span, spans_a_failure }
import ./readings { has_been_read, read_as }
import ./retest { Finding, Mode, Pad, Pair, Queue, Reading, Retest, Suspect }
import ./traced/surveys
import ./traced/terms {
  are_on_net, failed_retests_between, failures, is_shown_apart, joins_two_groups, passes,
}
import ./traced/tracing

// Nothing provides this, so the proofs cover any readings, and not just those of the demo.
pub port Meter {
  read(net: Str, pair: Pair) -> Reading
}

// Stands for any test program, since all that a sweep can do with the queue is to add nets to it.
pub fn test_board(suspects: [Suspect], modes: [Mode], second_looks: [Bool]) -> List<Finding> {
  require modes.size == suspects.size, second_looks.size == suspects.size
  claim succeeds == are_acceptable(suspects)
  claim if succeeds {
    result.size == suspects.size and every at, suspect in suspects {
      retest.keeps_the_rules(result[at], suspect, modes[at], second_looks[at])
    }
  }

  retest.run((edit queue) => defer_all(edit queue, suspects, modes, second_looks))
}

fn defer_all(edit queue: Queue, suspects: [Suspect], modes: [Mode], second_looks: [Bool]) {
  require modes.size == suspects.size, second_looks.size == suspects.size
  claim if succeeds { queue.modes() == (old queue).modes() + modes }
  claim if succeeds {
    queue.second_looks() == (old queue).second_looks() + second_looks
  }

  claim if succeeds { queue.suspects() == (old queue).suspects() + suspects }
  claim if (old queue).suspects().is_empty() { succeeds == are_acceptable(suspects) }

  for at, suspect in suspects {
    invariant queue.suspects() == (old queue).suspects() + suspects[..at]

    queue.defer(suspect, pair => Meter.read(suspect.net, pair), modes[at], second_looks[at])
  }
}

// A finding lists just what its action was asked to measure, and what the action answered. This is
// claimed of one net and not of `run`, since a proof can't follow an action through the queue.
pub fn retest_net(suspect: Suspect, second_look: Bool) -> Finding {
  proved require not suspect.failed.is_empty(), suspect.has_no_stray_pad()
  claim Meter.read.calls.size == result.retests.size
  claim every at, retest in result.retests {
    Meter.read.calls[at].args.pair == retest.pair and Meter.read.calls[at].result == retest.reading
  }

  ordinary.settle(suspect, pair => Meter.read(suspect.net, pair), second_look)
}

// The same holds of a traced net.
pub fn trace_net(suspect: Suspect, second_look: Bool) -> Finding {
  proved require not suspect.failed.is_empty(), suspect.has_no_stray_pad()
  claim Meter.read.calls.size == result.retests.size
  claim every at, retest in result.retests {
    Meter.read.calls[at].args.pair == retest.pair and Meter.read.calls[at].result == retest.reading
  }

  tracing.settle(suspect, pair => Meter.read(suspect.net, pair), second_look)
}

spec fn are_acceptable(suspects: [Suspect]) -> Bool {
  every at, suspect in suspects {
    not suspect.failed.is_empty()
      and suspect.has_no_stray_pad()
      and every earlier in 0..at { suspects[earlier].net != suspect.net }
  }
}

// A tester that has stopped answering isn't asked for long, whatever the net's kind or limit. Of
// any 50 retests that another follows, one gave a reading.
pub proof fn a_silent_tester_is_left_alone(
  finding: Finding,
  suspect: Suspect,
  mode: Mode,
  second_look: Bool,
) {
  require retest.keeps_the_rules(finding, suspect, mode, second_look)
  claim every at in 50..finding.retests.size {
    any earlier in at - 50..at { finding.retests[earlier].reading != :no_reading }
  }
}

// The rest says what an ordinary net's sound finding means for the board. It's worded from the side
// of whoever ships or scraps it, in case a rule in `is_sound` is wrong, or is loosened later.

// A net as it really is: the piece of copper that each pad is on.
pub type Copper = Map<Pad, Int>

spec fn is_connected(pair: Pair, copper: Copper) -> Bool {
  copper.get(pair.low) == copper.get(pair.high)
}

// A net isn't reported clean if it has a real failure, the sweep's passes disprove any false ones,
// and no measurement passes across a break.
pub proof fn a_broken_net_is_not_cleared(
  finding: Finding,
  suspect: Suspect,
  second_look: Bool,
  copper: Copper,
) {
  require is_sound(finding, suspect, second_look), suspect.has_no_stray_pad()
  require any pair in suspect.failed { not is_connected(pair, copper) }
  require every pair in suspect.failed {
    not is_connected(pair, copper) or are_linked(suspect.passed, pair.low, pair.high)
  }

  require every pair in suspect.passed { is_connected(pair, copper) }
  require every retest in finding.retests {
    if retest.reading == :passed { is_connected(retest.pair, copper) }
  }

  claim if can_span(suspect) or links_every_pad(suspect) or failed_on_two_pairs(suspect) {
    finding.verdict != :clean
  }

  linked_pads_share_copper(suspect.passed, copper)
  prove every pair: Pair {
    if spans_a_failure(suspect, pair) { not is_connected(pair, copper) }
  }

  if links_every_pad(suspect)
      and not failed_on_two_pairs(suspect)
      and not gets_a_second_look(suspect, second_look) {
    prove every retest in finding.retests { can_span(suspect) } by {
      one_real_failure_can_be_spanned(suspect, copper, retest.pair)
    }
  }
}

// A board isn't scrapped on the sweep's word, however wrong that is. If no retest fails between
// pads that are connected, a net that's confirmed open is really broken.
pub proof fn a_good_net_is_not_condemned(
  finding: Finding,
  suspect: Suspect,
  second_look: Bool,
  copper: Copper,
) {
  require is_sound(finding, suspect, second_look)
  require every retest in finding.retests {
    if retest.reading == :failed { not is_connected(retest.pair, copper) }
  }

  claim if finding.verdict == :confirmed_open {
    any a in suspect.pads {
      any b in suspect.pads { copper.get(a) != copper.get(b) }
    }
  }
}

// A broken tester, a canceled program or a limit of 0 gets a board neither scrapped nor shipped.
pub proof fn a_net_with_no_reading_is_unresolved(
  finding: Finding,
  suspect: Suspect,
  second_look: Bool,
) {
  require is_sound(finding, suspect, second_look)
  require suspect.limit == 0 or every retest in finding.retests { retest.reading == :no_reading }
  claim finding.verdict is :unresolved(_)
}

// A net is confirmed open exactly when a retest failed, and that's never the sweep's word repeated.
// So a second look can't confirm one.
pub proof fn an_open_is_a_failed_retest(finding: Finding, suspect: Suspect, second_look: Bool) {
  require is_sound(finding, suspect, second_look)
  claim (finding.verdict == :confirmed_open)
    == (not gets_a_second_look(suspect, second_look)
      and any retest in finding.retests { retest.reading == :failed })
  claim if finding.verdict == :confirmed_open {
    not suspect.failed.is_empty()
      and every retest in finding.retests { not suspect.failed.has(retest.pair) }
  }
}

// A pair that the sweep tried is retested only if the net asked, and it's the one pair that failed.
// A reading ends the retests, so the net isn't probed until it happens to pass.
pub proof fn one_pass_excuses_one_failure(finding: Finding, suspect: Suspect, second_look: Bool) {
  require is_sound(finding, suspect, second_look)
  claim every retest in finding.retests {
    suspect.is_untried(retest.pair)
      or (second_look
        and suspect.failed.has(retest.pair)
        and every pair in suspect.failed { pair == retest.pair })
  }

  claim every at in 0..finding.retests.size - 1 { finding.retests[at].reading == :no_reading }
}

// The limit isn't spent on pairs out of reach while one that might be in reach is left. A pair is
// retested again only when every pair that a retest may take has had its turn.
pub proof fn every_pair_has_its_turn(finding: Finding, suspect: Suspect, second_look: Bool) {
  spec retests = finding.retests

  require is_sound(finding, suspect, second_look)

  claim every at, retest in retests {
    if was_retested(retest.pair, retests[..at]) {
      every other: Pair {
        if pairing.may_take(other, suspect) { was_retested(other, retests[..at]) }
      }
    }
  }
}

spec fn was_retested(pair: Pair, retests: [Retest]) -> Bool {
  any retest in retests { retest.pair == pair }
}

// An operator who's told that there's no pair to try would gain nothing from another limit, unless
// the net gets a second look.
pub proof fn no_limit_makes_up_for_a_pair(
  first: Finding,
  second: Finding,
  suspect: Suspect,
  second_look: Bool,
  limit: Size,
) {
  require is_sound(first, suspect, second_look),
    is_sound(second, Suspect { ..suspect, limit }, second_look)
  require not gets_a_second_look(suspect, second_look)
  claim if first.verdict is :unresolved(:no_untried_pair) | :unresolved(:no_spanning_pair) {
    second.verdict == first.verdict and second.retests.is_empty()
  }
}

// Whether the sweep's measurements, passed or failed, join all of the net's pads.
pub spec fn links_every_pad(suspect: Suspect) -> Bool {
  every a in suspect.pads {
    every b in suspect.pads { are_linked(suspect.passed + suspect.failed, a, b) }
  }
}
