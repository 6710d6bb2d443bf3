// Holds the retests of nets that failed continuity, and runs them once the sweep has ended.

pub module

import ./nets
import ./verdicts

pub type Pad = nets.Pad
pub type Pair = nets.Pair
pub type Suspect = nets.Suspect
pub type Reading = verdicts.Reading
pub type Retest = verdicts.Retest
pub type Verdict = verdicts.Verdict
pub type Reason = verdicts.Reason
