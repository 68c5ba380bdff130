// Carries out a plan that has been accepted, a step at a time. The helpers here and in
// resetting.stet that are `inline` made a run measurably slower as calls.

part of fieldplan

// Makes the plan's steps in order, and ends at the first that doesn't get through or gives up.
fn Driver.carry_out(edit self, plan: Plan) -> List<u64> fails Interrupted | GaveUp {
  spec is_accepted = plan.is_for(old @layout) and plan.is_safe(old @layout, old @memories)

  // It refuses nothing, so its callers have to have accepted the plan.
  claim if plan.is_for(old @layout) { (old self).stays_true_as(@memories) }
  claim before word_to_send(exchange, _, memory) {
    if is_accepted { has_its_neighbors(exchange, memory) }
  }

  // The rest is the promise in proofs/promise.stet.
  claim before read_word(exchange, masks, width, retries, confirms) {
    (old self).may_read(plan, exchange, masks, width, retries, confirms)
  }

  claim before send_word(address, width, value, retries) {
    (old self).may_write(plan, address, width, value, retries)
  }

  claim before pause_step(microseconds) { may_pause(plan, microseconds) }
  claim if succeeds { has_finished(plan, result) }
  claim if fails Interrupted(it) { @was_interrupted(plan, it) }
  claim if fails GaveUp(it) { @has_given_up(plan, it) }

  var values = List<u64>(), steps_done = 0
  for at, stage in plan.stages {
    invariant identical(@layout, old @layout), @retries == old @retries, has_made(plan.stages[..at])
    invariant values == values_read(plan, read_word.calls)
    invariant steps_done == steps_begun(), steps_done == step_count(plan.stages[..at])
    invariant are_steady(@memories, @layout.masks)
    invariant if plan.is_for(old @layout) { (old self).stays_true_as(@memories) }
    invariant if plan.is_for(old @layout) and awaits_confirmation(plan.stages, at, @layout) {
      @knows_nothing() and has_just_reset(@layout)
    }

    invariant if is_accepted and not awaits_confirmation(plan.stages, at, @layout) {
      (old self).has_learned(plan.visits()[..at], @memories)
    }

    proof confirmation_across_a_stage(plan, at, @layout)
    if stage is :pause(microseconds) and microseconds > 0 {
      if not pause_step(microseconds) { fail Interrupted { steps_done, values } }
      steps_done += 1
    }

    :exchange(exchange) = stage else continue
    proof plans.safe_unless_forgotten(exchange, plan.visits()[..at], @layout, old @memories)
    proof only_reset_values_are_known(plan, at, old self)
    proof only_reset_values_are_known(plan, at + 1, old self)
    spec before = @memories

    if exchange.reads {
      proof next_reading_stage(plan.stages, at)
      match @read_step(plan, at, exchange, edit values) {
        :done(_) => steps_done += 1
        :gave_up(_, field) => fail GaveUp { field, steps_done, values }
        :failed(_) => fail Interrupted { steps_done, values }
      }

      prove if plan.is_for(old @layout) { (old self).stays_true_as(@memories) }
    }

    if exchange.visit.writes() {
      proof if plan.is_for(old @layout) { resets_as_planned(exchange, @layout) }
      if not @write_step(plan, at, exchange) { fail Interrupted { steps_done, values } }
      steps_done += 1
      prove if plan.is_for(old @layout) { (old self).stays_true_as(@memories) }
    }

    proof if is_accepted
        and not awaits_confirmation(plan.stages, at, @layout)
        and not exchange.visit.resets(@layout.masks[exchange.visit.word]) {
      one_more_exchange(old self, plan, at, exchange, before, @memories)
    }
  }

  values
}

// Makes the read or the wait of the plan's stage `at`, adds its values, and learns from it.
inline fn Driver.read_step(
  edit self,
  plan: Plan,
  at: Size,
  exchange: Exchange,
  edit values: List<u64>,
) -> Reading {
  masks = @layout.masks[exchange.visit.word]
  width = @layout.words[exchange.visit.word].width
  reading = if is_reset_unconfirmed(plan.stages, at, @layout) {
    @confirm_reset(exchange, masks, width)
  } else {
    read_word(exchange, masks, width, @retries, confirms: false)
  }

  // However the step ended, this may be the only record of the flags that it cleared.
  if reading.shown() is some(shown) {
    report(plan.reports, exchange.report_count, shown, edit values)
  }

  if reading is :done(word) {
    edit memory = @memories[exchange.visit.word]
    prove (learnable_bits(masks) & ~steady_bits(masks)) == 0
    memory.learn(learnable_bits(masks), word)
    prove memory.is_steady(masks)
  }

  reading
}

// Makes the write of the plan's stage `at`. Returns false if it was too late, or the bus failed.
inline fn Driver.write_step(edit self, plan: Plan, at: Size, exchange: Exchange) -> Bool {
  if is_too_late() { return false }

  masks = @layout.masks[exchange.visit.word]
  width = @layout.words[exchange.visit.word].width
  if exchange.visit.resets(masks) {
    @fire_reset(exchange, masks, width, later: plan.stages[at + 1..])
  } else {
    write_word(exchange, masks, width, @retries, edit @memories[exchange.visit.word])
  }
}

// Whether the deadline has passed or the work has been canceled. It's asked before each write,
// since `:canceled` wouldn't say whether the bus had been given that write.
fn is_too_late() -> Bool { tasks.is_canceled() }

// Makes a pause that's a step of the plan, and not part of a wait. Returns false if it was cut
// short.
fn pause_step(microseconds: u64) -> Bool {
  claim Bus.pause.calls.size == 1 and Bus.pause(microseconds) called and Bus.read never called
  claim result == (Bus.pause returned :done)

  Bus.pause(microseconds) is :done
}

// Adds the values of the next `count` fields to be reported, which are all in this word.
fn report(reports: [Place], count: Size, word: u64, edit values: List<u64>) {
  claim values == with_reports(old values, reports, count, word)

  for _ in 0..count { values.push(reports[values.size].extract(word)) }
}
