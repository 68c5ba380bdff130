// How a run's steps are counted, which one is next, and what those so far have read. Each is one
// call of `read_word`, `send_word` or `pause_step`, and those have their own claims about the bus.

part of fieldplan

spec fn bus_is_unused() -> Bool {
  Bus.read never called and Bus.write never called and Bus.pause never called
}

spec fn makes_a_read(stage: Stage) -> Bool { stage is :exchange(exchange) and exchange.reads }

spec fn makes_a_write(stage: Stage) -> Bool {
  stage is :exchange(exchange) and exchange.visit.writes()
}

spec fn makes_a_pause(stage: Stage) -> Bool { stage is :pause(microseconds) and microseconds > 0 }

spec fn read_count(stages: [Stage]) -> Int { stages.count(stage => makes_a_read(stage)) }
spec fn write_count(stages: [Stage]) -> Int { stages.count(stage => makes_a_write(stage)) }
spec fn pause_count(stages: [Stage]) -> Int { stages.count(stage => makes_a_pause(stage)) }

spec fn step_count(stages: [Stage]) -> Int {
  read_count(stages) + write_count(stages) + pause_count(stages)
}

spec fn steps_begun() -> Int {
  read_word.calls.size + send_word.calls.size + pause_step.calls.size
}

spec fn has_made(stages: [Stage]) -> Bool {
  read_word.calls.size == read_count(stages)
    and send_word.calls.size == write_count(stages)
    and pause_step.calls.size == pause_count(stages)
    and none_has_failed()
}

// A wait that gave up counts as having failed.
spec fn none_has_failed() -> Bool {
  (every read_word returned reading { reading is :done(_) })
    and (every send_word returned sent { sent.is_done })
    and every pause_step returned is_done { is_done }
}

// Whether this read is the plan's next step, and is told rightly whether it confirms a reset.
spec fn Driver.is_next_read(
  self,
  plan: Plan,
  exchange: Exchange,
  masks: Masks,
  width: Int,
  confirms: Bool,
) -> Bool {
  not plan.is_for(@layout) or any at, stage in plan.stages {
    has_made(plan.stages[..at])
      and stage == :exchange(exchange)
      and exchange.reads
      and @reaches(exchange, exchange.address, width)
      and masks == @layout.masks[exchange.visit.word]
      and confirms == awaits_confirmation(plan.stages, at, @layout)
  }
}

// Whether a write has the driver's retries if it's safe to repeat, and otherwise none.
spec fn Driver.limits_write_retries(
  self,
  plan: Plan,
  address: u64,
  value: u64,
  retries: u64,
) -> Bool {
  not plan.is_for(@layout) or any index, word in @layout.words {
    word.address == address
      and retries == if @layout.masks[index].only_stores(value) { @retries } else { 0 }
  }
}

// Whether this write is the plan's next step, and carries what its neighbors really hold.
spec fn Driver.is_next_write(self, plan: Plan, address: u64, width: Int, value: u64) -> Bool {
  not plan.is_for(@layout) or any at, stage in plan.stages {
    read_word.calls.size == read_count(plan.stages[..at + 1])
      and send_word.calls.size == write_count(plan.stages[..at])
      and pause_step.calls.size == pause_count(plan.stages[..at])
      and none_has_failed()
      and stage is :exchange(exchange)
      and exchange.visit.writes()
      and @reaches(exchange, address, width)
      and @is_composed(exchange, value)
  }
}

spec fn Driver.is_composed(self, exchange: Exchange, value: u64) -> Bool {
  (value & ~exchange.carried) == exchange.bits and every unseen: Unseen {
    unseen.word != exchange.visit.word
      or not @could_face(unseen)
      or value == compose(
        @layout.masks[unseen.word],
        exchange.visit.patch,
        unseen.stored(@layout, send_word.calls),
      )
  }
}

spec fn Driver.reaches(self, exchange: Exchange, address: u64, width: Int) -> Bool {
  @layout.words.get(exchange.visit.word) is some(word)
    and address == word.address
    and width == word.width
}

// The value of each `:get` and `:wait`, taken from what its own exchange's reads showed, however
// they ended.
spec fn values_read(plan: Plan, reads: [CallOf<read_word>]) -> [u64] {
  last = reads.last() else return []
  earlier = values_read(plan, reads[..reads.size - 1])
  some(:exchange(exchange)) = reading_stage(plan.stages, reads.size - 1) else return earlier
  reading = last.result else return earlier
  word = reading.shown() else return earlier
  with_reports(earlier, plan.reports, exchange.report_count, word)
}

spec fn reading_stage(stages: [Stage], read_number: Int) -> Stage? {
  opaque
  stages.filter(stage => makes_a_read(stage)).get(read_number)
}

spec fn with_reports(values: [u64], reports: [Place], count: Int, word: u64) -> [u64] {
  if count <= 0 { return values }
  earlier = with_reports(values, reports, count - 1, word)
  place = reports.get(earlier.size) else return earlier
  earlier + [place.extract(word)]
}

// Whether the bus really failed or the work was canceled, and this counts the steps that got
// through, and has all that was read.
spec fn Interrupted.tells_of(self, plan: Plan) -> Bool {
  (not none_has_failed() or last is_too_late returned true)
    and (every read_word returned reading { reading is not :gave_up(_, _) })
    and @steps_done == (if none_has_failed() { steps_begun() } else { steps_begun() - 1 })
    and @values == values_read(plan, read_word.calls)
}

// The same, for a wait that really gave up.
spec fn GaveUp.tells_of(self, plan: Plan) -> Bool {
  (last read_word returned :gave_up(_, field) and field == @field)
    and @steps_done == steps_begun() - 1
    and @values == values_read(plan, read_word.calls)
}

proof fn next_reading_stage(stages: [Stage], at: Size) {
  require at < stages.size, makes_a_read(stages[at])
  claim reading_stage(stages, read_count(stages[..at])) == stages[at]

  prove stages == stages[..at] + [stages[at]] + stages[at + 1..]
}
