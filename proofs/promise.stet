// What `run`, `apply` and `carry_out` all promise: the bus gets the plan's steps, in order, until
// one fails or gives up, and the caller is told truly how far they got.
//
// There's one definition for each kind of step, and one for each way that a run can end. A `before`
// or a `never uses` has to be a whole claim, so each of those functions cites them one by one.
// Their `never uses` claims leave no other way to the bus, and list its own operations so that its
// provider may use a bus of its own.

part of fieldplan

// A read has to be the plan's next step, and have the driver's retries.
spec fn Driver.may_read(
  self,
  plan: Plan,
  exchange: Exchange,
  masks: Masks,
  width: Int,
  retries: u64,
  confirms: Bool,
) -> Bool {
  @is_next_read(plan, exchange, masks, width, confirms) and retries == @retries
}

// A write has to be the plan's next step, and only have retries if it's safe to repeat.
spec fn Driver.may_write(
  self,
  plan: Plan,
  address: u64,
  width: Int,
  value: u64,
  retries: u64,
) -> Bool {
  @is_next_write(plan, address, width, value)
    and @limits_write_retries(plan, address, value, retries)
}

// A pause has to be the plan's next step.
spec fn may_pause(plan: Plan, microseconds: u64) -> Bool {
  microseconds > 0 and any at, stage in plan.stages {
    has_made(plan.stages[..at]) and stage == :pause(microseconds)
  }
}

// A run that succeeds has made every step, and returns all that was read.
spec fn has_finished(plan: Plan, values: [u64]) -> Bool {
  has_made(plan.stages) and values == values_read(plan, read_word.calls)
}

// A run that ends early says how far it got, and leaves no unconfirmed reset believed.
spec fn Driver.was_interrupted(self, plan: Plan, interrupted: Interrupted) -> Bool {
  interrupted.tells_of(plan) and @believes_no_unconfirmed_reset(plan, interrupted.steps_done)
}

spec fn Driver.has_given_up(self, plan: Plan, gave_up: GaveUp) -> Bool {
  gave_up.tells_of(plan) and @believes_no_unconfirmed_reset(plan, gave_up.steps_done)
}

// A run that's refused has made no step, and has left the memories as they were.
spec fn Driver.has_done_nothing(self, memories: [Memory]) -> Bool {
  bus_is_unused() and memories == @memories
}
