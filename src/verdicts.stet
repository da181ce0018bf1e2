// An overflow is a run that doesn't fit, and its verdict says what's to blame.
part proofs/verdicts

import ./history { History }
import ./runs { Run }
import ./truth { has_reading, reading_at }

pub data Overflow { run: Run, verdict: Verdict }

pub type Verdict =
  | impossible
  | odd_reading(before: Size, at: Size, after: Size)  // a typo between readings that agree
  | unclear(suspects: List<Size>)  // a typo in any one of these would explain it
  | this_or_earlier(Size)  // it would fit without an earlier purchase that's already in doubt

// Whether the purchase's fuel is refused. No typo makes room for it, so it may all have gone
// elsewhere, and it mustn't crowd out later purchases.
pub fn Verdict.is_refusal(self) -> Bool {
  claim result == @refuses()

  match self {
    :impossible | :this_or_earlier(_) => true
    :odd_reading(_, _, _) | :unclear(_) => false
  }
}

pub fn Verdict.suspects(self) -> List<Size> {
  match self {
    :impossible | :this_or_earlier(_) => []
    :odd_reading(_, at, _) => [at]
    :unclear(suspects) => suspects
  }
}
