// Carries out a plan that has been accepted, a step at a time.

part of fieldplan

fn Driver.carry_out(edit self, plan: Plan) -> List<u64> fails Interrupted | GaveUp {
  spec is_accepted = plan.is_for(old @layout) and plan.is_safe(old @layout, old @memories)

  claim before read_word(stop, masks, width, _, confirms) {
    (old self).may_read(plan, stop, masks, width, confirms)
  }

  claim before send_word(address, width, value, _) {
    (old self).may_write(plan, address, width, value)
  }

  claim before read_word(_, _, _, retries, _) { retries == old @retries }
  claim before send_word(address, _, value, retries) {
    (old self).may_retry(plan, address, value, retries)
  }

  claim before pause_step(microseconds) { may_pause(plan, microseconds) }
  claim if succeeds { has_finished(plan, result) }
  claim if fails Interrupted(interrupted) { interrupted.tells_of(plan) }
  claim if fails GaveUp(gave_up) { gave_up.tells_of(plan) }
  claim if fails Interrupted(it) { @believes_no_unconfirmed_reset(plan, it.steps_done) }
  claim if fails GaveUp(it) { @believes_no_unconfirmed_reset(plan, it.steps_done) }
  claim if plan.is_for(old @layout) { (old self).stays_true_as(@memories) }

  // A plan that was accepted never turns out to lack a neighbor once it has begun.
  claim before write_word(stop, _, _, _, memory) {
    if is_accepted { (stop.kept & ~memory.known) == 0 }
  }

  var values = List<u64>(), steps_done = 0

  // From a reset until the wait that confirms it has matched, nothing is remembered.
  var is_unconfirmed = false
  for at, stage in plan.stages {
    invariant identical(@layout, old @layout), @retries == old @retries, has_made(plan.stages[..at])
    invariant values == values_read(plan, read_word.calls)
    invariant steps_done == steps_begun(), steps_done == step_count(plan.stages[..at])
    invariant are_steady(@memories, @layout.masks)
    invariant if plan.is_for(old @layout) { (old self).stays_true_as(@memories) }
    invariant if plan.is_for(old @layout) {
      is_unconfirmed == awaits_confirmation(plan.stages, at, @layout)
        and (not is_unconfirmed or @knows_nothing() and has_just_reset(@layout))
    }

    invariant if is_accepted and not is_unconfirmed {
      (old self).has_learned(plan.visits()[..at], @memories)
    }

    proof one_more_stage(plan, at, @layout)
    stop = match stage {
      :stop(stop) => stop
      :pause(0) => continue
      :pause(microseconds) => {
        if not pause_step(microseconds) { fail Interrupted { steps_done, values } }
        steps_done += 1
        continue
      }
    }

    proof plans.safe_unless_forgotten(stop, plan.visits()[..at], @layout, old @memories)
    spec var before = @memories
    masks = @layout.masks[stop.visit.word]
    width = @layout.words[stop.visit.word].width

    if stop.reads {
      reading = read_word(stop, masks, width, @retries, confirms: is_unconfirmed)
      proof next_reading_stage(plan.stages, at)

      // However the step ended, this may be the only record of the flags that it cleared.
      if reading.shown() is some(shown) {
        report(plan.reports, stop.report_count, shown, edit values)
      }

      word = match reading {
        :done(shown) => shown
        :gave_up(_, field) => fail GaveUp { field, steps_done, values }
        :failed(_) => fail Interrupted { steps_done, values }
      }

      if is_unconfirmed {
        @believe_reset()
        is_unconfirmed = false
        spec before = @memories
        proof only_reset_values_are_known(plan, at, old self)
        prove if plan.is_for(old @layout) { (old self).stays_true_as(@memories) }
      }

      edit memory = @memories[stop.visit.word]
      prove (learnable_bits(masks) & ~steady_bits(masks)) == 0
      memory.learn(learnable_bits(masks), word)
      prove memory.is_steady(masks)
      steps_done += 1
    }

    if stop.visit.writes() {
      if is_too_late() { fail Interrupted { steps_done, values } }

      proof if plan.is_for(old @layout) { resets_as_planned(stop, @layout) }
      is_done = if stop.visit.resets(masks) {
        @write_reset(stop, masks, width)
      } else {
        write_word(stop, masks, width, @retries, edit @memories[stop.visit.word])
      }

      if not is_done { fail Interrupted { steps_done, values } }
      steps_done += 1
      if stop.visit.resets(masks) {
        is_unconfirmed = waits_first(plan.stages[at + 1..])
        if not is_unconfirmed { @believe_reset() }
      }
    }

    proof if is_accepted and not is_unconfirmed {
      one_more_stop(old self, plan, at, stop, before, @memories)
    }
  }

  values
}

// Whether the first access that these stages make is a wait's.
fn waits_first(stages: [Stage]) -> Bool {
  claim result == begins_with_a_wait(stages)

  for stage in stages {
    if stage is :stop(stop) { return stop.wait is not none }
  }

  false
}

// Whether the deadline has passed or the work has been canceled. It's asked before each write,
// since `:canceled` wouldn't say whether the bus had been given that write.
fn is_too_late() -> Bool { tasks.is_canceled() }

// Makes a pause that's a step of the plan, and not part of a wait. Returns false if it was cut
// short.
fn pause_step(microseconds: u64) -> Bool {
  claim Bus.pause.calls.size == 1 and Bus.pause(microseconds) called and Bus.read never called
  claim result == (Bus.pause returned :done)

  Bus.pause(microseconds) is :done
}

// Adds the values of the next `count` fields to be reported, which are all in this word.
fn report(reports: [Place], count: Size, word: u64, edit values: List<u64>) {
  claim values == with_reports(old values, reports, count, word)

  for _ in 0..count { values.push(reports[values.size].extract(word)) }
}

// Makes a write that resets the block, and forgets everything. Returns false if the bus failed.
fn Driver.write_reset(edit self, stop: Stop, masks: Masks, width: Int) -> Bool {
  claim @knows_nothing()

  var before = copy @memories[stop.visit.word]

  // Until the bus answers, the block may or may not have been reset.
  @forget()
  prove every forgotten in @memories {
    every held: u64 { forgotten.is_true_of(held) }
  }

  write_word(stop, masks, width, @retries, edit before)
}

// Takes the reset values as true, after a reset that the run has fired.
fn Driver.believe_reset(edit self) {
  claim every word, memory in @memories { memory.known == plans.known_after_reset(@layout, word) }
  claim every unseen: Unseen {
    every write_number: Int {
      if unseen.word < @memories.size {
        @memories[unseen.word].is_true_of(unseen.after_reset(@layout, write_number))
      }
    }
  } by {
    reset_values_fit(@layout, @memories[unseen.word], unseen, write_number)
  }

  @assume_reset()
}
