// Traces a net, until every pad is accounted for or it reaches its limit.
import ./groups { Groups }
import ./nets { Pair, Suspect }
import ./retesting { Finding, Trace, run_action }
import ./surveys { survey }
import ./verdicts { Reading, Retest, Verdict }

pub fn settle(suspect: Suspect, action: fn(Pair) -> Reading) -> Finding {
  var retests = List<Retest>()
  loop {
    decreases suspect.limit - retests.size

    (groups, next) = survey(suspect, retests)
    if next is some(pair) and retests.size < suspect.limit {
      retests.push(run_action(pair, action))
      continue
    }

    is_finished = next is none
    return Finding {
      net: suspect.net,
      verdict: judge(suspect, groups, is_finished),
      retests,
      trace: Trace { groups: groups.in_order(), is_finished },
    }
  }
}

fn judge(suspect: Suspect, groups: Groups, is_finished: Bool) -> Verdict {
  if groups.members.size == 1 { return :clean }
  if not groups.apart.is_empty() { return :confirmed_open }
  if not suspect.has_untried_pair() { return :unresolved(:no_untried_pair) }

  :unresolved(if is_finished { :no_spanning_pair } else { :limit_reached })
}
