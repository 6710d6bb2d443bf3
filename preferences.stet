// Gives the order of preference among a net's pads, and among its pairs.
//
// Each of these records compares by its fields, from first to last, and the lesser is preferred. So
// a Bool is worded for false to be better.

pub data PadTrouble {
  unread: Int,  // Its retests with no reading. It may be out of reach.
  failed: Int,  // Its failed pairs. It may be dirty, but is likelier to give a reading.
}

PadTrouble is Ordered

// The pair itself comes before its pads, since a pad in reach goes unread whenever it's tried with
// one that isn't.
pub data PairTrouble {
  is_repeat: Bool,  // Whether a retest of this very pair gave no reading.
  unread: Int,      // This and `failed` add up the trouble of its two pads.
  failed: Int,
}

PairTrouble is Ordered

// A trace also prefers a pair whose groups already have a failed pair between them.
pub data Rank { is_repeat: Bool, unread: Int, has_no_failure_between: Bool, failed: Int }

Rank is Ordered

// Claims state the rules for choosing with these two, whose sums can't overflow. They keep their
// own order of fields, so a slip in a record above fails a proof.
pub spec data ExactTrouble { is_repeat: Bool, unread: Int, failed: Int }

ExactTrouble is Ordered

pub spec data ExactRank { is_repeat: Bool, unread: Int, has_no_failure_between: Bool, failed: Int }

ExactRank is Ordered

pub spec fn Rank.exact(self) -> ExactRank {
  Rank { is_repeat, unread, has_no_failure_between, failed } = self
  ExactRank { is_repeat, unread, has_no_failure_between, failed }
}
