// Lemmas that count the failed retests which join two groups.

part of proved

proof fn reported_groups_give_the_same_count(
  finding: Finding,
  suspect: Suspect,
  second_look: Bool,
) {
  require tracing.is_sound(finding, suspect, second_look)
  claim failed_retests_between_groups(finding)
    == tracing.failed_retests_joining_groups(suspect, finding.retests)

  prove every retest in finding.retests {
    joins_two_groups(retest.pair, suspect, finding.retests)
      == (not share_a_group(finding, retest.pair.low, retest.pair.high))
  }
}

// Two groups that are shown apart have another failed pair between them. Unless that one failed in
// a retest too, it's still worth a second look.
proof fn second_looks_fail_twice(suspect: Suspect, retests: [Retest], pair: Pair) {
  spec passed = passes(suspect, retests)

  require suspect.has_no_stray_pad(), are_on_net(retests, suspect)
  require surveys.is_finished(suspect, retests, second_look: true)
  require joins_two_groups(pair, suspect, retests), is_shown_apart(pair, suspect, retests)

  claim tracing.failed_retests_joining_groups(suspect, retests) >= 2

  prove every retested in read_as(retests, :failed) {
    every other in failures(suspect, retests) {
      if other != retested and spans(pair, retested, passed) and spans(pair, other, passed) {
        tracing.failed_retests_joining_groups(suspect, retests) >= 2
      }
    }
  } by {
    spanning_pairs_join_groups(suspect, retests, pair)
    if read_as(retests, :failed).has(other) {
      two_failures_count_twice(suspect, retests, retested, other)
    } else {
      a_pass_links_its_pads(passed, other)
      prove not surveys.is_worth_measuring(other, suspect, retests, second_look: true)

      // It has had no second look, and only two failed retests between its groups can excuse that.
      prove failed_retests_between(other, suspect, retests) >= 2
      spanning_pairs_join_groups(suspect, retests, other)
    }
  }
}

proof fn spanning_pairs_join_groups(suspect: Suspect, retests: [Retest], pair: Pair) {
  require suspect.has_no_stray_pad(), are_on_net(retests, suspect)
  require joins_two_groups(pair, suspect, retests)
  claim every failure in failures(suspect, retests) {
    if spans(pair, failure, passes(suspect, retests)) {
      joins_two_groups(failure, suspect, retests)
    }
  }

  claim failed_retests_between(pair, suspect, retests)
    <= tracing.failed_retests_joining_groups(suspect, retests)

  leaders_name_the_groups(passes(suspect, retests), suspect.pads)

  prove every retest in retests {
    if spans(pair, retest.pair, passes(suspect, retests)) {
      joins_two_groups(retest.pair, suspect, retests)
    }
  }
}

proof fn two_failures_count_twice(suspect: Suspect, retests: [Retest], a: Pair, b: Pair) {
  require a != b, read_as(retests, :failed).has(a), read_as(retests, :failed).has(b)
  require joins_two_groups(a, suspect, retests), joins_two_groups(b, suspect, retests)
  claim tracing.failed_retests_joining_groups(suspect, retests) >= 2
}

proof fn two_failures_have_places(retests: [Retest]) {
  claim if retests.count(retest => retest.reading == :failed) >= 2 {
    any j in 0..retests.size {
      any i in 0..j {
        retests[i].reading == :failed and retests[j].reading == :failed
      }
    }
  }

  if not retests.is_empty() { two_failures_have_places(retests[..retests.size - 1]) }
}
