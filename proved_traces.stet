// What a traced net's sound finding means for whoever ships, scraps or repairs the board. It's here
// in case a rule in `tracing.is_sound` is wrong, or is loosened later.

part of proved

spec fn groups_of(finding: Finding) -> [List<Pad>] {
  if finding.trace is some(found) { found.groups } else { [] }
}

spec fn share_a_group(finding: Finding, a: Pad, b: Pad) -> Bool {
  any group in groups_of(finding) { group.has(a) and group.has(b) }
}

// Every pad is in exactly one group, and two share a group exactly when passes link them.
pub proof fn every_pad_is_accounted_for(finding: Finding, suspect: Suspect, second_look: Bool) {
  spec listed = groups_of(finding)

  require tracing.is_sound(finding, suspect, second_look)

  claim every pad: Pad {
    suspect.pads.has(pad) == any group in listed { group.has(pad) }
  }

  claim every j in 0..listed.size {
    every i in 0..j {
      every pad in listed[i] { not listed[j].has(pad) }
    }
  }

  claim every a in suspect.pads {
    every b in suspect.pads {
      share_a_group(finding, a, b) == are_linked(passes(suspect, finding.retests), a, b)
    }
  }

  prove every j in 0..listed.size {
    every i in 0..j { not listed[j].has(listed[i][0]) }
  }
}

// If nothing passes across a break, a broken net is never clean, whatever false opens it had and
// whichever pairs were swept. Nor does a group hide a break.
pub proof fn a_traced_break_is_never_missed(
  finding: Finding,
  suspect: Suspect,
  second_look: Bool,
  copper: Copper,
) {
  require tracing.is_sound(finding, suspect, second_look)
  require every pair in suspect.passed { is_connected(pair, copper) }
  require every retest in finding.retests {
    if retest.reading == :passed { is_connected(retest.pair, copper) }
  }

  claim every a in suspect.pads {
    every b in suspect.pads {
      if copper.get(a) != copper.get(b) {
        finding.verdict != :clean and not share_a_group(finding, a, b)
      }
    }
  }

  linked_pads_share_copper(passes(suspect, finding.retests), copper)
}

// A confirmed open has two different failed pairs, and one of them was a retest.
pub proof fn a_traced_open_has_two_failed_pairs(
  finding: Finding,
  suspect: Suspect,
  second_look: Bool,
) {
  spec retests = finding.retests

  require tracing.is_sound(finding, suspect, second_look)

  claim if finding.verdict == :confirmed_open {
    any retested in read_as(retests, :failed) {
      any other in failures(suspect, retests) { other != retested }
    }
  }

  if tracing.failed_retests_joining_groups(suspect, retests) >= 2 {
    swept_pairs_get_one_second_look(finding, suspect, second_look)
    prove retests.count(retest => retest.reading == :failed) >= 2
    two_failures_have_places(retests)
  }
}

// This says where they failed. They're between the same two reported groups, unless the trace
// finished with two failed retests that each join two groups.
pub proof fn a_traced_open_failed_between_reported_groups(
  finding: Finding,
  suspect: Suspect,
  second_look: Bool,
) {
  require tracing.is_sound(finding, suspect, second_look), suspect.has_no_stray_pad()
  claim if finding.verdict == :confirmed_open {
    (finding.trace is some(found)
        and found.is_finished
        and failed_retests_between_groups(finding) >= 2)
      or any left in groups_of(finding) {
        any right in groups_of(finding) {
          left != right and failed_twice_between(left, right, finding, suspect)
        }
      }
  }

  swept_pairs_get_one_second_look(finding, suspect, second_look)
  reported_groups_give_the_same_count(finding, suspect, second_look)
  passed = passes(suspect, finding.retests)
  prove every pair: Pair {
    if joins_two_groups(pair, suspect, finding.retests)
        and is_shown_apart(pair, suspect, finding.retests) {
      every left in groups_of(finding) {
        every right in groups_of(finding) {
          if left.has(pair.low) and right.has(pair.high) {
            left != right and failed_twice_between(left, right, finding, suspect)
          }
        }
      }
    }
  } by {
    prove every failure in failures(suspect, finding.retests) {
      suspect.pads.has(failure.low) and suspect.pads.has(failure.high)
    }
  }
}

spec fn failed_twice_between(
  left: [Pad],
  right: [Pad],
  finding: Finding,
  suspect: Suspect,
) -> Bool {
  any retested in read_as(finding.retests, :failed) {
    joins(retested, left, right) and any other in failures(suspect, finding.retests) {
      other != retested and joins(other, left, right)
    }
  }
}

// A finished trace is confirmed open if two or more of its failed retests join different reported
// groups. If it asked for a second look, nothing less will do.
pub proof fn two_failed_retests_confirm_an_open(
  finding: Finding,
  suspect: Suspect,
  second_look: Bool,
) {
  require tracing.is_sound(finding, suspect, second_look), suspect.has_no_stray_pad()
  require finding.trace is some(found) and found.is_finished
  claim if failed_retests_between_groups(finding) >= 2 { finding.verdict == :confirmed_open }
  claim if second_look and finding.verdict == :confirmed_open {
    failed_retests_between_groups(finding) >= 2
  }

  reported_groups_give_the_same_count(finding, suspect, second_look)
  swept_pairs_get_one_second_look(finding, suspect, second_look)
  prove every pair: Pair {
    if second_look
        and joins_two_groups(pair, suspect, finding.retests)
        and is_shown_apart(pair, suspect, finding.retests) {
      tracing.failed_retests_joining_groups(suspect, finding.retests) >= 2
    }
  } by {
    second_looks_fail_twice(suspect, finding.retests, pair)
  }
}

spec fn failed_retests_between_groups(finding: Finding) -> Int {
  finding.retests.count(
    retest => retest.reading == :failed
      and not share_a_group(finding, retest.pair.low, retest.pair.high)
  )
}

// A board isn't scrapped on the sweep's word, or for a broken tester. If no retest fails between
// pads that are connected, a net that's confirmed open is really broken.
pub proof fn a_good_traced_net_is_not_condemned(
  finding: Finding,
  suspect: Suspect,
  second_look: Bool,
  copper: Copper,
) {
  require tracing.is_sound(finding, suspect, second_look)
  require every retest in finding.retests {
    if retest.reading == :failed { not is_connected(retest.pair, copper) }
  }

  claim if finding.verdict == :confirmed_open {
    any a in suspect.pads {
      any b in suspect.pads { copper.get(a) != copper.get(b) }
    }
  }

  swept_pairs_get_one_second_look(finding, suspect, second_look)
  prove if finding.verdict == :confirmed_open {
    any retest in finding.retests { retest.reading == :failed }
  }
}

// If a trace finishes with at most one failed retest, every pair that joins two of its groups has
// failed, and a net that asked for a second look isn't confirmed open. One miss can still condemn a
// net whose trace stops first, or that didn't ask.
pub proof fn a_trace_measures_on_after_one_miss(
  finding: Finding,
  suspect: Suspect,
  second_look: Bool,
) {
  spec retests = finding.retests

  require tracing.is_sound(finding, suspect, second_look),
    finding.trace is some(found) and found.is_finished
  require suspect.has_no_stray_pad()
  require retests.count(retest => retest.reading == :failed) <= 1

  claim every pair: Pair {
    if joins_two_groups(pair, suspect, retests) { failures(suspect, retests).has(pair) }
  }

  claim if second_look { finding.verdict != :confirmed_open }

  two_failed_retests_confirm_an_open(finding, suspect, second_look)
  prove failed_retests_between_groups(finding) <= 1
}

// Repair isn't sent after a break that's not there. If every reading is true, the groups of a
// finished trace are on different pieces of copper.
pub proof fn a_finished_trace_finds_the_copper(
  finding: Finding,
  suspect: Suspect,
  second_look: Bool,
  copper: Copper,
) {
  require tracing.is_sound(finding, suspect, second_look),
    finding.trace is some(found) and found.is_finished
  require every pair in passes(suspect, finding.retests) { is_connected(pair, copper) }
  require every pair in failures(suspect, finding.retests) { not is_connected(pair, copper) }
  claim every pair: Pair {
    if suspect.pads.has(pair.low) and suspect.pads.has(pair.high) {
      share_a_group(finding, pair.low, pair.high) == is_connected(pair, copper)
    }
  } by {
    prove not surveys.is_worth_a_first_look(pair, suspect, finding.retests)
    prove failed_retests_between(pair, suspect, finding.retests) < 2
      or any failure in failures(suspect, finding.retests) {
        spans(pair, failure, passes(suspect, finding.retests))
      }
  }

  linked_pads_share_copper(passes(suspect, finding.retests), copper)
}

// With a second look, a good net needs no operator, whatever the sweep reported.
pub proof fn passing_retests_clear_a_traced_net(finding: Finding, suspect: Suspect) {
  spec retests = finding.retests
  spec pads = SpecSet.of(suspect.pads).keys()

  require tracing.is_sound(finding, suspect, second_look: true), suspect.has_no_stray_pad()
  require every retest in retests { retest.reading == :passed }
  require suspect.limit >= pads.size - 1

  claim finding.verdict == :clean

  each_pass_merges_two_groups(suspect, retests, pads)

  // A pair that still joined two groups would be worth measuring, with a retest to spare for it.
  prove every pair: Pair { not joins_two_groups(pair, suspect, retests) } by {
    if joins_two_groups(pair, suspect, retests) {
      a_merge_leaves_one_group_fewer(passes(suspect, retests), pair, pads)
      prove surveys.is_finished(suspect, retests, second_look: true)
      a_pass_links_its_pads(passes(suspect, retests), pair)
      prove not is_shown_apart(pair, suspect, retests)
      prove not surveys.is_worth_measuring(pair, suspect, retests, second_look: true)
    }
  }

  prove every a in suspect.pads {
    every b in suspect.pads { are_linked(passes(suspect, retests), a, b) }
  } by {
    leaders_name_the_groups(passes(suspect, retests), pads)
    if a != b { prove not joins_two_groups(Pair(a, b), suspect, retests) }
  }
}

// A retest uses two pads of its own net. If the sweep tried that pair, the net asked for a second
// look, and the pair failed there. No pair is retested once a retest of it has given a reading.
pub proof fn swept_pairs_get_one_second_look(
  finding: Finding,
  suspect: Suspect,
  second_look: Bool,
) {
  spec retests = finding.retests

  require tracing.is_sound(finding, suspect, second_look)

  claim are_on_net(retests, suspect)
  claim every retest in retests {
    suspect.is_untried(retest.pair) or (second_look and suspect.failed.has(retest.pair))
  }

  claim every at, retest in retests {
    every earlier in retests[..at] {
      earlier.pair != retest.pair or earlier.reading == :no_reading
    }
  }

  prove every at, retest in retests {
    suspect.pads.has(retest.pair.low)
      and suspect.pads.has(retest.pair.high)
      and (suspect.is_untried(retest.pair) or (second_look and suspect.failed.has(retest.pair)))
      and not has_been_read(retest.pair, retests[..at])
  } by {
    a_pass_links_its_pads(passes(suspect, retests[..at]), retest.pair)
  }
}

// A pair is retested again only when every pair that's worth measuring has had its turn.
pub proof fn every_traced_pair_has_its_turn(finding: Finding, suspect: Suspect, second_look: Bool) {
  spec retests = finding.retests

  require tracing.is_sound(finding, suspect, second_look)

  claim every at, retest in retests {
    if was_retested(retest.pair, retests[..at]) {
      every other: Pair {
        if surveys.is_worth_measuring(other, suspect, retests[..at], second_look) {
          was_retested(other, retests[..at])
        }
      }
    }
  } by {
    prove every other: Pair {
      surveys.rank(other, suspect, retests[..at]).is_repeat
        == read_as(retests[..at], :no_reading).has(other)
    }
  }

  swept_pairs_get_one_second_look(finding, suspect, second_look)
}
