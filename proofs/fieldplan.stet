// What the driver's claims mean, in terms of its steps. Each is one call of `read_word`,
// `send_word` or `pause_step`, and those have their own claims about the bus.

part of fieldplan

spec fn are_steady(memories: [Memory], masks: [Masks]) -> Bool {
  memories.size == masks.size and every word, memory in memories { memory.is_steady(masks[word]) }
}

spec fn Driver.knows_nothing(self) -> Bool {
  every memory in @memories { memory.known == 0 }
}

// Whether the driver already remembers all that these memories say of `must_keep` bits.
spec fn Driver.knows_the_kept_bits_in(self, memories: [Memory]) -> Bool {
  memories.size == @memories.size and every word, memory in @memories {
    memory.includes(memories[word], @layout.masks[word].must_keep)
  }
}

spec fn can_assume(place: Place, value: u64) -> Bool {
  place.kind is :setting | :write_only and (value & ~(place.mask >> place.shift)) == 0
}

// What the driver can't see of one word: what it held when the run began, whether a write that
// failed reached it, and what each reset left in the bits that the layout doesn't vouch for. The
// claims hold for every such case.
spec data Unseen { word: Size, start: u64, failed_write_lands: Bool, left_by_resets: [u64] }

// What the word's settings, write-only fields and kept bits hold after these writes. A write's
// attempts all send one value, so it's the same whether one of them lands or several.
spec fn Unseen.stored(self, layout: Layout, writes: [CallOf<send_word>]) -> u64 {
  call = writes.last() else return @start
  last = call.result else return @start
  lands = last.is_done or @failed_write_lands
  if lands and layout.is_reset_by(last.address, last.value) {
    @after_reset(layout, writes.size)
  } else if lands and last.address == layout.words.get(@word)?.address {
    last.value
  } else {
    @stored(layout, writes[..writes.size - 1])
  }
}

// Only fields take a reset value. The other bits could hold anything, and differ each time.
spec fn Unseen.after_reset(self, layout: Layout, write_number: Int) -> u64 {
  opaque
  left = @left_by_resets.get(write_number) else 0
  reset = layout.words.get(@word)?.reset else return left
  masks = layout.masks.get(@word) else return left
  blend(masks.setting | masks.write_only, reset, left)
}

spec fn blend(mask: u64, inside: u64, outside: u64) -> u64 {
  opaque
  (inside & mask) | (outside & ~mask)
}

// Whether each read of the word gave what its settings and kept bits held at the time. Of a wait's
// reads that's only asked of the one that matched, so the others may give anything. Inside the
// `after`, the calls are only those that followed that read.
spec fn Unseen.reads_back(
  self,
  layout: Layout,
  address: u64,
  masks: Masks,
  writes: [CallOf<send_word>],
) -> Bool {
  after read_word(stop, _, _, _, _) returned :done(value) {
    stop.address != address
      or send_word.calls.size <= writes.size
        and agree_where_readable(
          masks,
          value,
          @stored(layout, writes[..writes.size - send_word.calls.size]),
        )
  }
}

spec fn agree_where_readable(masks: Masks, a: u64, b: u64) -> Bool {
  ((a ^ b) & (masks.setting | masks.must_keep)) == 0
}

// All that's assumed of the block: what the driver remembered at the start was true, and settings
// read back as they were left.
spec fn Driver.could_face(self, unseen: Unseen) -> Bool {
  unseen.word < @memories.size
    and @memories[unseen.word].is_true_of(unseen.start)
    and unseen.reads_back(
      @layout,
      @layout.words[unseen.word].address,
      @layout.masks[unseen.word],
      send_word.calls,
    )
}

spec fn Driver.stays_true_as(self, memories: [Memory]) -> Bool {
  memories.size == @memories.size and every unseen: Unseen {
    not @could_face(unseen)
      or memories[unseen.word].is_true_of(unseen.stored(@layout, send_word.calls))
  }
}

spec fn Driver.has_learned(self, visits: [Visit?], memories: [Memory]) -> Bool {
  memories.size == @memories.size and every word, memory in memories {
    memory.known == plans.known_by(visits, word, @layout, @memories)
  }
}

spec fn bus_is_unused() -> Bool {
  Bus.read never called and Bus.write never called and Bus.pause never called
}

// A write can only be composed if all the neighbors that it carries are remembered.
spec fn has_its_neighbors(stop: Stop, memory: Memory) -> Bool { (stop.kept & ~memory.known) == 0 }

spec fn is_read(stage: Stage) -> Bool { stage is :stop(stop) and stop.reads }
spec fn is_write(stage: Stage) -> Bool { stage is :stop(stop) and stop.visit.writes() }
spec fn is_pause(stage: Stage) -> Bool { stage is :pause(microseconds) and microseconds > 0 }

spec fn read_count(stages: [Stage]) -> Int { stages.count(stage => is_read(stage)) }
spec fn write_count(stages: [Stage]) -> Int { stages.count(stage => is_write(stage)) }
spec fn pause_count(stages: [Stage]) -> Int { stages.count(stage => is_pause(stage)) }

spec fn step_count(stages: [Stage]) -> Int {
  read_count(stages) + write_count(stages) + pause_count(stages)
}

spec fn steps_begun() -> Int {
  read_word.calls.size + send_word.calls.size + pause_step.calls.size
}

spec fn has_made(stages: [Stage]) -> Bool {
  read_word.calls.size == read_count(stages)
    and send_word.calls.size == write_count(stages)
    and pause_step.calls.size == pause_count(stages)
    and none_has_failed()
}

// A wait that gave up counts as having failed.
spec fn none_has_failed() -> Bool {
  (every read_word returned reading { reading is :done(_) })
    and (every send_word returned sent { sent.is_done })
    and every pause_step returned is_done { is_done }
}

// Whether this read is the plan's next step, and is told rightly whether it confirms a reset.
spec fn Driver.is_next_read(
  self,
  plan: Plan,
  stop: Stop,
  masks: Masks,
  width: Int,
  confirms: Bool,
) -> Bool {
  not plan.is_for(@layout) or any at, stage in plan.stages {
    has_made(plan.stages[..at])
      and stage == :stop(stop)
      and stop.reads
      and @reaches(stop, stop.address, width)
      and masks == @layout.masks[stop.visit.word]
      and confirms == awaits_confirmation(plan.stages, at, @layout)
  }
}

// Whether a write has the driver's retries if it's safe to repeat, and otherwise none.
spec fn Driver.may_retry(self, plan: Plan, address: u64, value: u64, retries: u64) -> Bool {
  not plan.is_for(@layout) or any index, word in @layout.words {
    word.address == address
      and retries == if @layout.masks[index].only_stores(value) { @retries } else { 0 }
  }
}

// Whether this write is the plan's next step, and carries what its neighbors really hold.
spec fn Driver.is_next_write(self, plan: Plan, address: u64, width: Int, value: u64) -> Bool {
  not plan.is_for(@layout) or any at, stage in plan.stages {
    read_word.calls.size == read_count(plan.stages[..at + 1])
      and send_word.calls.size == write_count(plan.stages[..at])
      and pause_step.calls.size == pause_count(plan.stages[..at])
      and none_has_failed()
      and stage is :stop(stop)
      and stop.visit.writes()
      and @reaches(stop, address, width)
      and @is_composed(stop, value)
  }
}

spec fn Driver.is_composed(self, stop: Stop, value: u64) -> Bool {
  (value & ~stop.kept) == stop.bits and every unseen: Unseen {
    unseen.word != stop.visit.word
      or not @could_face(unseen)
      or value == compose(
        @layout.masks[unseen.word],
        stop.visit.patch,
        unseen.stored(@layout, send_word.calls),
      )
  }
}

spec fn Driver.reaches(self, stop: Stop, address: u64, width: Int) -> Bool {
  @layout.words.get(stop.visit.word) is some(word)
    and address == word.address
    and width == word.width
}

// The value of each `:get` and `:wait`, taken from what its own stop's reads showed, however they
// ended.
spec fn values_read(plan: Plan, reads: [CallOf<read_word>]) -> [u64] {
  last = reads.last() else return []
  earlier = values_read(plan, reads[..reads.size - 1])
  some(:stop(stop)) = reading_stage(plan.stages, reads.size - 1) else return earlier
  reading = last.result else return earlier
  word = reading.shown() else return earlier
  with_reports(earlier, plan.reports, stop.report_count, word)
}

spec fn reading_stage(stages: [Stage], read_number: Int) -> Stage? {
  opaque
  stages.filter(stage => is_read(stage)).get(read_number)
}

spec fn with_reports(values: [u64], reports: [Place], count: Int, word: u64) -> [u64] {
  if count <= 0 { return values }
  earlier = with_reports(values, reports, count - 1, word)
  place = reports.get(earlier.size) else return earlier
  earlier + [place.extract(word)]
}

// Whether the bus really failed or the work was canceled, and this counts the steps that got
// through, and has all that was read.
spec fn Interrupted.tells_of(self, plan: Plan) -> Bool {
  (not none_has_failed() or last is_too_late returned true)
    and (every read_word returned reading { reading is not :gave_up(_, _) })
    and @steps_done == (if none_has_failed() { steps_begun() } else { steps_begun() - 1 })
    and @values == values_read(plan, read_word.calls)
}

// The same, for a wait that really gave up.
spec fn GaveUp.tells_of(self, plan: Plan) -> Bool {
  (last read_word returned :gave_up(_, field) and field == @field)
    and @steps_done == steps_begun() - 1
    and @values == values_read(plan, read_word.calls)
}

// Whether a run that stopped after this many steps has left nothing remembered, if it stopped
// between a reset and the end of the wait that confirms it.
spec fn Driver.believes_no_unconfirmed_reset(self, plan: Plan, steps_done: Int) -> Bool {
  not plan.is_for(@layout)
    or not stops_unconfirmed(plan.stages, steps_done, @layout)
    or @knows_nothing()
}

spec fn stops_unconfirmed(stages: [Stage], steps_done: Int, layout: Layout) -> Bool {
  opaque
  any at in 0..stages.size {
    stops_in(stages, at, steps_done) and awaits_confirmation(stages, at, layout)
  }
}

// Whether the step that follows those that are done is this stage's.
spec fn stops_in(stages: [Stage], at: Int, steps_done: Int) -> Bool {
  0 <= at < stages.size and step_count(stages[..at]) <= steps_done < step_count(stages[..at + 1])
}

// Whether the last access before this stage is a reset, and the next is a wait's.
spec fn awaits_confirmation(stages: [Stage], at: Int, layout: Layout) -> Bool {
  opaque
  0 <= at <= stages.size
    and ends_with_a_reset(stages[..at], layout)
    and begins_with_a_wait(stages[at..])
}

spec fn ends_with_a_reset(stages: [Stage], layout: Layout) -> Bool {
  last = stages.last() else return false
  :stop(stop) = last else return ends_with_a_reset(stages[..stages.size - 1], layout)
  layout.masks.get(stop.visit.word) is some(masks) and stop.visit.resets(masks)
}

spec fn begins_with_a_wait(stages: [Stage]) -> Bool {
  first = stages.first() else return false
  :stop(stop) = first else return begins_with_a_wait(stages[1..])
  stop.wait is not none
}

spec fn has_just_reset(layout: Layout) -> Bool {
  every unseen: Unseen {
    unseen.stored(layout, send_word.calls) == unseen.after_reset(layout, send_word.calls.size)
  }
}

proof fn one_more_stage(plan: Plan, at: Size, layout: Layout) {
  require at < plan.stages.size

  spec stages = plan.stages
  spec stage = stages[at]
  spec awaits = awaits_confirmation(stages, at, layout)
  spec done = step_count(stages[..at])

  claim if not awaits and (is_read(stage) or is_write(stage) or is_pause(stage)) {
    not stops_unconfirmed(stages, done, layout)
  }

  claim if not awaits and is_read(stage) and is_write(stage) {
    not stops_unconfirmed(stages, done + 1, layout)
  }

  claim if awaits and plan.is_for(layout) and stage is :stop(stop) {
    stop.reads and not stop.visit.writes()
  }

  claim awaits_confirmation(stages, at + 1, layout) == match stage {
    :pause(_) => awaits
    :stop(stop) => layout.masks.get(stop.visit.word) is some(masks)
      and stop.visit.writes()
      and stop.visit.resets(masks)
      and begins_with_a_wait(stages[at + 1..])
  }

  prove every i in 0..=stages.size {
    every j in i..=stages.size { step_count(stages[..i]) <= step_count(stages[..j]) }
  } by {
    prove stages[..j] == stages[..i] + stages[i..j]
  }
}

proof fn only_reset_values_are_known(plan: Plan, at: Size, start: Driver) {
  require at <= plan.stages.size
  claim every word in 0..start.memories.size {
    if ends_with_a_reset(plan.stages[..at], start.layout) {
      plans.known_by(plan.visits()[..at], word, start.layout, start.memories)
        == plans.known_after_reset(start.layout, word)
    }
  }

  if at > 0 { only_reset_values_are_known(plan, at - 1, start) }
}

proof fn next_reading_stage(stages: [Stage], at: Size) {
  require at < stages.size, is_read(stages[at])
  claim reading_stage(stages, read_count(stages[..at])) == stages[at]

  prove stages == stages[..at] + [stages[at]] + stages[at + 1..]
}

spec fn known_after(stop: Stop, masks: Masks, known: u64) -> u64 {
  after_read = if stop.reads { known | learnable_bits(masks) } else { known }
  if stop.visit.writes() {
    after_read | (stop.visit.patch.set & steady_bits(masks))
  } else {
    after_read
  }
}

proof fn one_more_stop(
  start: Driver,
  plan: Plan,
  at: Size,
  stop: Stop,
  before: [Memory],
  after: [Memory],
) {
  spec visits = plan.visits()
  spec word = stop.visit.word
  spec masks = start.layout.masks[word]

  require at < plan.stages.size,
    plan.stages[at] == :stop(stop),
    plan.is_for(start.layout),
    plan.is_safe(start.layout, start.memories)
  require start.has_learned(visits[..at], before), after.size == before.size
  require if stop.visit.resets(masks) {
    every other, memory in after { memory.known == plans.known_after_reset(start.layout, other) }
  } else {
    after[word].known == known_after(stop, masks, before[word].known)
      and every other, memory in before { other == word or after[other] == memory }
  }

  claim start.has_learned(visits[..at + 1], after)

  a_safe_stop_is_learned(stop, masks, before[word].known)
}

proof fn a_safe_stop_is_learned(stop: Stop, masks: Masks, known: u64) {
  require stop.visit.is_safe(masks, known, stop.reads),
    stop.visit.fetched != 0 or stop.visit.writes()
  claim known_after(stop, masks, known) == (known | plans.settles(stop.visit, masks))
}

// The word that's sent resets the block just when its stop is meant to.
proof fn resets_as_planned(stop: Stop, layout: Layout) {
  spec masks = layout.masks[stop.visit.word]

  require stop.is_sound(layout), stop.visit.writes()

  claim every value: u64 {
    if (value & ~stop.kept) == stop.bits {
      layout.is_reset_by(stop.address, value) == stop.visit.resets(masks)
    }
  } by {
    only_pulses_fire(stop, masks, value)
  }
}

proof fn only_pulses_fire(stop: Stop, masks: Masks, value: u64) {
  require is_planned_for(stop, masks), masks.covers(:trigger, masks.resets)
  claim if (value & ~stop.kept) == stop.bits {
    (value & masks.resets) == (stop.visit.patch.pulses & masks.resets)
  }
}

proof fn reset_values_fit(layout: Layout, memory: Memory, unseen: Unseen, write_number: Int) {
  require unseen.word < layout.words.size
  require memory.known == plans.known_after_reset(layout, unseen.word)
  require if layout.words[unseen.word].reset is some(reset) { memory.is_true_of(reset) }
  claim memory.is_true_of(unseen.after_reset(layout, write_number))

  left = unseen.left_by_resets.get(write_number) else 0
  if layout.words[unseen.word].reset is some(reset) { only_known_bits_count(memory, reset, left) }
}

proof fn only_known_bits_count(memory: Memory, held: u64, other: u64) {
  require memory.is_true_of(held)
  claim memory.is_true_of(blend(memory.known, held, other))
}
