// When a reset awaits the wait that confirms it, as resetting.stet's claims and a run's mean it.
// The lemmas are at the end.

part of fieldplan

// Whether a run that stopped after this many steps has left nothing remembered, if it stopped
// between a reset and the end of the wait that confirms it.
spec fn Driver.believes_no_unconfirmed_reset(self, plan: Plan, steps_done: Int) -> Bool {
  not plan.is_for(@layout)
    or not ends_unconfirmed(plan.stages, steps_done, @layout)
    or @knows_nothing()
}

spec fn ends_unconfirmed(stages: [Stage], steps_done: Int, layout: Layout) -> Bool {
  opaque
  any at in 0..stages.size {
    ends_in(stages, at, steps_done) and awaits_confirmation(stages, at, layout)
  }
}

// Whether the step that follows those that are done is this stage's.
spec fn ends_in(stages: [Stage], at: Int, steps_done: Int) -> Bool {
  0 <= at < stages.size and step_count(stages[..at]) <= steps_done < step_count(stages[..at + 1])
}

// Whether the last access before this stage is a reset, and the next is a wait's.
spec fn awaits_confirmation(stages: [Stage], at: Int, layout: Layout) -> Bool {
  opaque
  0 <= at <= stages.size
    and ends_with_a_reset(stages[..at], layout)
    and begins_with_a_wait(stages[at..])
}

spec fn ends_with_a_reset(stages: [Stage], layout: Layout) -> Bool {
  last = stages.last() else return false
  :exchange(exchange) = last else return ends_with_a_reset(stages[..stages.size - 1], layout)
  layout.masks.get(exchange.visit.word) is some(masks) and exchange.visit.resets(masks)
}

spec fn begins_with_a_wait(stages: [Stage]) -> Bool {
  first = stages.first() else return false
  :exchange(exchange) = first else return begins_with_a_wait(stages[1..])
  exchange.wait is not none
}

// Says how stage `at` changes whether a reset awaits confirmation, and that a run which ends in it
// only leaves one unconfirmed if it did before.
proof fn confirmation_across_a_stage(plan: Plan, at: Size, layout: Layout) {
  require at < plan.stages.size

  spec stages = plan.stages
  spec stage = stages[at]
  spec awaits = awaits_confirmation(stages, at, layout)
  spec done = step_count(stages[..at])

  claim if not awaits and (makes_a_read(stage) or makes_a_write(stage) or makes_a_pause(stage)) {
    not ends_unconfirmed(stages, done, layout)
  }

  claim if not awaits and makes_a_read(stage) and makes_a_write(stage) {
    not ends_unconfirmed(stages, done + 1, layout)
  }

  claim if awaits and plan.is_for(layout) and stage is :exchange(exchange) {
    exchange.reads and not exchange.visit.writes()
  }

  claim awaits_confirmation(stages, at + 1, layout) == match stage {
    :pause(_) => awaits
    :exchange(exchange) => layout.masks.get(exchange.visit.word) is some(masks)
      and exchange.visit.writes()
      and exchange.visit.resets(masks)
      and begins_with_a_wait(stages[at + 1..])
  }

  prove every i in 0..=stages.size {
    every j in i..=stages.size { step_count(stages[..i]) <= step_count(stages[..j]) }
  } by {
    prove stages[..j] == stages[..i] + stages[i..j]
  }
}

proof fn only_reset_values_are_known(plan: Plan, at: Size, start: Driver) {
  require at <= plan.stages.size
  claim every word in 0..start.memories.size {
    if ends_with_a_reset(plan.stages[..at], start.layout) {
      plans.known_by(plan.visits()[..at], word, start.layout, start.memories)
        == plans.known_after_reset(start.layout, word)
    }
  }

  if at > 0 { only_reset_values_are_known(plan, at - 1, start) }
}
