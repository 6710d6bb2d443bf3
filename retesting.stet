// Retests an ordinary net, until it gets a reading or has to stop.
import ./nets { Pad, Pair, Suspect }
import ./pairing
import ./spanning { can_span }
import ./verdicts { Reading, Reason, Retest, Verdict }

// What became of a net, with its retests in the order that they ran.
pub data Finding {
  net: Text,
  verdict: Verdict,
  retests: List<Retest>,
  trace: Trace? = none,  // Only a traced net has one.
}

// How far a net was traced.
pub data Trace {
  groups: List<List<Pad>>,  // The pads that passes link, rising, in order of their lowest pads.
  is_finished: Bool,        // Whether no pair is left that's worth measuring.
}

Trace is Shown {
  fn text(self) -> Text {
    groups = @groups.map(group => group.map(pad => "{pad}").join(" "))
    "{if @is_finished { "groups" } else { "groups so far" }}: {groups.join(" | ")}"
  }
}

Finding is Shown {
  fn text(self) -> Text {
    retests = @retests.map(retest => " ({retest.pair} {retest.reading})")
    groups = if @trace is some(traced) and @verdict != :clean { " {traced}" } else { "" }
    "{@net}: {@verdict}{retests.join("")}{groups}"
  }
}

pub fn settle(suspect: Suspect, action: fn(Pair) -> Reading, second_look: Bool = false) -> Finding {
  proved require not suspect.failed.is_empty(), suspect.has_no_stray_pad()
  claim is_sound(result, suspect, second_look)

  // The finding lists just the retests that ran.
  claim run_action.calls.map(call => call.result) == result.retests.map(retest => some(retest))

  second_look_pair = if second_look { pairing.choose_second_look(suspect) } else { none }

  // A second look means that the sweep tried every pair, which comes first among the reasons.
  var reason: Reason = :no_untried_pair
  var retests = List<Retest>()
  prove (second_look_pair is not none) == gets_a_second_look(suspect, second_look)
  loop {
    decreases suspect.limit - retests.size
    invariant are_well_chosen(retests, suspect, second_look)
    invariant every done in retests { done.reading == :no_reading }
    invariant verdicts.stopped_in_time(suspect, retests)

    unread = retests.map(retest => retest.pair)
    pair = (second_look_pair else pairing.choose(suspect, unread)) catch no_pair {
      reason = no_pair
      break
    }

    if verdicts.reason_to_stop(suspect, retests) is some(stop) {
      if second_look_pair is none { reason = stop }
      break
    }

    retest = run_action(pair, action)
    retests.push(retest)

    // A failure on a new pair settles the net, and one in a second look leaves no pair to try.
    if retest.reading != :no_reading { break }
  }

  verdict = verdicts.judge(suspect, retests) else :unresolved(reason)
  Finding { net: suspect.net, verdict, retests }
}

// This is a function of its own so that claims can count its calls.
pub fn run_action(pair: Pair, action: fn(Pair) -> Reading) -> Retest {
  Retest { pair, reading: action(pair) }
}

// The rules that the finding of an ordinary net keeps.
pub spec fn is_sound(finding: Finding, suspect: Suspect, second_look: Bool) -> Bool {
  finding.net == suspect.net
    and finding.trace is none
    and are_well_chosen(finding.retests, suspect, second_look)
    and ran_when_due(finding.retests, suspect, second_look)
    and is_supported(finding.verdict, finding.retests, suspect)
}

// Whether the net asked for a second look, and its sweep allows one.
pub spec fn gets_a_second_look(suspect: Suspect, second_look: Bool) -> Bool {
  second_look and pairing.allows_a_second_look(suspect)
}

spec fn are_well_chosen(retests: [Retest], suspect: Suspect, second_look: Bool) -> Bool {
  every at, retest in retests {
    if gets_a_second_look(suspect, second_look) {
      suspect.failed.has(retest.pair)
    } else {
      pairing.is_well_chosen(retest.pair, suspect, retests[..at].map(earlier => earlier.pair))
    }
  }
}

// A net that's worth retesting is retested until it gets a reading or has to stop, and no other is.
spec fn ran_when_due(retests: [Retest], suspect: Suspect, second_look: Bool) -> Bool {
  is_due = pairing.is_worth_retesting(suspect) or gets_a_second_look(suspect, second_look)
  if not is_due { return retests.is_empty() }

  verdicts.stopped_in_time(suspect, retests)
    and (every at in 0..retests.size - 1 { retests[at].reading == :no_reading })
    and (verdicts.has_to_stop(suspect, retests)
      or any retest in retests { retest.reading != :no_reading })
}

// The only reading that can leave a net unresolved is a failure in a second look.
spec fn is_supported(verdict: Verdict, retests: [Retest], suspect: Suspect) -> Bool {
  (verdict == :clean) == verdicts.has_pass(retests) and match verdict {
    :clean => true
    :confirmed_open => verdicts.has_new_failure(suspect, retests)
    :unresolved(reason) => retests.all(
      retest => retest.reading == :no_reading or suspect.failed.has(retest.pair)
    ) and is_first_reason(reason, retests, suspect)
  }
}

// Whether this is the first of the reasons that's true of the net.
spec fn is_first_reason(reason: Reason, retests: [Retest], suspect: Suspect) -> Bool {
  if suspect.has_tried_all() {
    reason == :no_untried_pair
  } else if verdicts.failed_on_two_pairs(suspect) and not can_span(suspect) {
    reason == :no_spanning_pair
  } else if retests.size == suspect.limit {
    reason == :limit_reached
  } else {
    reason == :no_readings and verdicts.have_readings_stopped(retests)
  }
}
