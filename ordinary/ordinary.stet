// Retests an ordinary net, until it gets a reading or has to stop.
import ../findings { Finding, Reason, Verdict, first_reason }
import ../nets { Pair, Suspect, failed_on_two_pairs }
import ../readings { Reading, Retest, run_action }
import ./pairing
import ./spanning { can_span }

pub fn settle(suspect: Suspect, action: fn(Pair) -> Reading, second_look: Bool = false) -> Finding {
  proved require not suspect.failed.is_empty(), suspect.has_no_stray_pad()
  claim is_sound(result, suspect, second_look)

  // The finding lists just the retests that ran.
  claim run_action.calls.map(call => call.result) == result.retests.map(retest => some(retest))

  second_look_choice = if second_look { pairing.choose_second_look(suspect) } else { none }
  prove (second_look_choice is not none) == gets_a_second_look(suspect, second_look)

  var retests = List<Retest>()
  loop {
    decreases suspect.limit - retests.size
    invariant are_well_chosen(retests, suspect, second_look)
    invariant every done in retests { done.reading == :no_reading }
    invariant readings.stopped_in_time(suspect, retests)

    choice = second_look_choice else pairing.choose(suspect, retests.map(retest => retest.pair))
    if choice.pair is some(pair) and readings.may_retest(suspect, retests) {
      retest = run_action(pair, action)
      retests.push(retest)

      // Any reading ends the retests. If it doesn't settle the net, it was a failed second look.
      if retest.reading == :no_reading { continue }
    }

    reason = first_reason(
      has_untried_pair: choice.has_untried_pair,
      has_next_pair: choice.pair is not none,
      is_at_limit: retests.size == suspect.limit,
    )

    verdict = judge(suspect, retests) else :unresolved(reason)
    return Finding { net: suspect.net, verdict, retests }
  }
}

// Returns the verdict that the retests support, or none if they don't settle it. Failures in the
// sweep never do, however many there are, since one dirty pad can cause them all.
fn judge(suspect: Suspect, retests: [Retest]) -> Verdict? {
  claim (result == :clean) == has_pass(retests)
  claim (result == :confirmed_open) == (has_new_failure(suspect, retests) and not has_pass(retests))
  claim result is not some(:unresolved(_))

  if retests.any(retest => retest.reading == :passed) { return :clean }

  is_confirmed = retests.any(
    retest => retest.reading == :failed and suspect.failed.any(pair => pair != retest.pair)
  )

  if is_confirmed { :confirmed_open } else { none }
}

// The rules that the finding of an ordinary net keeps.
pub spec fn is_sound(finding: Finding, suspect: Suspect, second_look: Bool) -> Bool {
  finding.net == suspect.net
    and finding.trace is none
    and are_well_chosen(finding.retests, suspect, second_look)
    and ran_when_due(finding.retests, suspect, second_look)
    and is_supported(finding.verdict, finding.retests, suspect)
}

// Whether the net asked for a second look, and its sweep allows one.
pub spec fn gets_a_second_look(suspect: Suspect, second_look: Bool) -> Bool {
  second_look and pairing.allows_a_second_look(suspect)
}

spec fn are_well_chosen(retests: [Retest], suspect: Suspect, second_look: Bool) -> Bool {
  every at, retest in retests {
    if gets_a_second_look(suspect, second_look) {
      suspect.failed.has(retest.pair)
    } else {
      pairing.is_well_chosen(retest.pair, suspect, retests[..at].map(earlier => earlier.pair))
    }
  }
}

// A net that's worth retesting is retested until it gets a reading or has to stop, and no other is.
spec fn ran_when_due(retests: [Retest], suspect: Suspect, second_look: Bool) -> Bool {
  is_due = pairing.is_worth_retesting(suspect) or gets_a_second_look(suspect, second_look)
  if not is_due { return retests.is_empty() }

  readings.stopped_in_time(suspect, retests)
    and (every at in 0..retests.size - 1 { retests[at].reading == :no_reading })
    and (readings.has_to_stop(suspect, retests)
      or any retest in retests { retest.reading != :no_reading })
}

// The only reading that can leave a net unresolved is a failure in a second look.
spec fn is_supported(verdict: Verdict, retests: [Retest], suspect: Suspect) -> Bool {
  (verdict == :clean) == has_pass(retests) and match verdict {
    :clean => true
    :confirmed_open => has_new_failure(suspect, retests)
    :unresolved(reason) => retests.all(
      retest => retest.reading == :no_reading or suspect.failed.has(retest.pair)
    ) and is_first_reason(reason, retests, suspect)
  }
}

// Whether this is the first of the reasons that's true of the net.
spec fn is_first_reason(reason: Reason, retests: [Retest], suspect: Suspect) -> Bool {
  if suspect.has_tried_all() {
    reason == :no_untried_pair
  } else if failed_on_two_pairs(suspect) and not can_span(suspect) {
    reason == :no_spanning_pair
  } else if retests.size == suspect.limit {
    reason == :limit_reached
  } else {
    reason == :no_readings and readings.have_readings_stopped(retests)
  }
}

spec fn has_pass(retests: [Retest]) -> Bool {
  any retest in retests { retest.reading == :passed }
}

// Whether a retest failed, on a different pair from one that failed in the sweep.
spec fn has_new_failure(suspect: Suspect, retests: [Retest]) -> Bool {
  any retest in retests {
    retest.reading == :failed and any pair in suspect.failed { pair != retest.pair }
  }
}
