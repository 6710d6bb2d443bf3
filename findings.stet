// Describes what became of a net of either kind, and prints it.
import ./nets { Pad }
import ./readings { Retest }

// What became of a net, with its retests in the order that they ran.
pub data Finding {
  net: Text,
  verdict: Verdict,
  retests: List<Retest>,
  trace: Trace? = none,  // Only a traced net has one.
}

pub type Verdict = clean | confirmed_open | unresolved(Reason)
pub type Reason = no_untried_pair | limit_reached | no_spanning_pair | no_readings

// Why a net is unresolved, if it's neither clean nor confirmed open. The first row that fits wins.
pub table first_reason(has_untried_pair: Bool, has_next_pair: Bool, is_at_limit: Bool) -> Reason {
  false | _     | _     => :no_untried_pair
  true  | false | _     => :no_spanning_pair
  true  | true  | true  => :limit_reached
  true  | true  | false => :no_readings
}

// How far a net was traced.
pub data Trace {
  groups: List<List<Pad>>,  // The pads that passes link, rising, in order of their lowest pads.
  is_finished: Bool,        // Whether no pair is left that's worth measuring.
}

Trace is Shown {
  fn text(self) -> Text {
    groups = @groups.map(group => group.map(pad => "{pad}").join(" "))
    "{if @is_finished { "groups" } else { "groups so far" }}: {groups.join(" | ")}"
  }
}

Finding is Shown {
  fn text(self) -> Text {
    retests = @retests.map(retest => " ({retest.pair} {retest.reading})")
    groups = if @trace is some(traced) and @verdict != :clean { " {traced}" } else { "" }
    "{@net}: {@verdict}{retests.join("")}{groups}"
  }
}
