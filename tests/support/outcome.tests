// How a run ended, as one value that a test can compare.

import fieldplan { GaveUp, Interrupted, Refusal }

pub type Ending = done | gave_up | interrupted

// `stopped_after` is the number of steps done, unless the run finished.
pub data Outcome {
  ending: Ending,
  values: List<u64>,
  stopped_after: Size? = none,
  gave_up_on: Text? = none,
}

// A refusal isn't an ending, so it's passed on.
pub fn outcome_of(run: fn() -> List<u64> fails Refusal | Interrupted | GaveUp) -> Outcome {
  values = run() catch failure {
    return match failure {
      GaveUp(it) => Outcome {
        ending: :gave_up,
        values: it.values,
        stopped_after: it.steps_done,
        gave_up_on: it.field,
      }
      Interrupted(it) => Outcome {
        ending: :interrupted,
        values: it.values,
        stopped_after: it.steps_done,
      }
      Refusal(refusal) => fail refusal
    }
  }

  Outcome { ending: :done, values }
}
