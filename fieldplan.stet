// Turns named field changes into safe word writes, for control blocks where reading or writing a
// neighboring field has consequences.

pub module

part proofs/fieldplan

import tasks
import ./change { locate, positioned }
import ./compose { compose, neighbors }
import ./layout as layouts { Place }
import ./masks as word_masks { Masks }
import ./memory { Memory, known_bits_are_held, learnable_bits, steady_bits }
import ./plan as plans { Stage, Stop }
import ./reading { Reading, read_word }
import ./visit { Visit }
import ./writing { send_word }

pub type Kind = word_masks.Kind
pub type Field = layouts.Field
pub type Word = layouts.Word
pub type Layout = layouts.Layout
pub type LayoutError = layouts.LayoutError
pub type Change = change.Change
pub type Refusal = change.Refusal
pub type Plan = plans.Plan
pub type Step = plans.Step

// Reaches a control block, a whole word at a time. `width` is the word's, in bits.
//
// A provider sets its own time limits. It mustn't retry an access that may have reached the block,
// since that could fire a trigger twice or lose a flag. A write that fails has to take effect
// either whole, before the next access, or not at all.
//
// The driver does the retrying, where that's safe. Answer `:failed` for an access that was dropped
// or took too long, since `:canceled` and `:timed_out` are never retried.
//
// A pause lets at least that much time pass, and can't fail. If a deadline or a cancel cuts its
// sleep short, it answers `:canceled`, as any provider may.
pub port Bus {
  read(address: u64, width: Int) within forever -> value(u64) | failed
  write(address: u64, width: Int, value: u64) within forever -> done | failed
  pause(microseconds: u64) within forever -> done
}

// One control block's layout, and what's remembered of its words. It has to be the block's only
// writer. It can't be copied, since a copy's memory would go stale.
pub unique type Driver { layout: Layout, memories: List<Memory>, retries: u64 = 0 }
  claim @memories.size == @layout.words.size
  // Nothing that the block can change by itself is ever remembered.
  claim are_steady(@memories, @layout.masks)
  claim every method { identical(@layout, old @layout) }
  claim every method except [set_retries] { @retries == old @retries }
  claim every pub method except [run, apply] { bus_is_unused() }
  // Only the block can say what its `must_keep` bits hold.
  claim every pub method except [run, apply] { (old self).knows_the_kept_bits_in(@memories) }

// Makes a driver that remembers nothing yet, and has no retries.
pub fn Driver.new(take layout: Layout) -> Driver {
  claim identical(result.layout, layout) and result.knows_nothing() and result.retries == 0

  memories = List.filled(layout.words.size, Memory {})
  Driver { layout, memories }
}

// Says how many more times each access that fails may be tried. One that fires a trigger, clears a
// flag or sets a live field is never tried again, since it may have reached the block.
pub fn Driver.set_retries(edit self, retries: u64) {
  claim @retries == retries and @memories == old @memories

  @retries = retries
}

// Tells the driver that the block has just been reset. It then remembers its fields' reset values,
// and nothing else.
pub fn Driver.assume_reset(edit self) {
  claim every index, word in @layout.words {
    if word.reset is some(reset) {
      @memories[index].is_true_of(reset)
        and @memories[index].known
          == (@layout.masks[index].setting | @layout.masks[index].write_only)
    } else {
      @memories[index].known == 0
    }
  }

  for index, word in @layout.words {
    @memories[index] = Memory.after_reset(@layout.masks[index], word.reset)
  }
}

// Tells the driver what a setting or a write-only field holds, as when a boot loader has set it.
pub fn Driver.assume(edit self, field: Str, value: u64) fails Refusal {
  claim if fails { @memories == old @memories } else { @remembered(field) == value }
  claim succeeds == (@layout.places.get(field) is some(place) and can_assume(place, value))

  // Nothing else is forgotten or learned.
  claim if succeeds and @layout.places.get(field) is some(place) {
    every word, memory in old @memories {
      @memories[word].known
        == if word == place.word { memory.known | place.mask } else { memory.known }
    }
  }

  // If the caller is right, the memory stays true.
  claim if succeeds and @layout.places.get(field) is some(place) {
    every word, memory in old @memories {
      every held: u64 {
        if memory.is_true_of(held)
            and (word != place.word
              or ((positioned(field, place, value) ^ held) & place.mask) == 0) {
          @memories[word].is_true_of(held)
        }
      }
    }
  }

  place = locate(@layout, field)
  if place.kind is not :setting | :write_only { fail :wrong_kind(field, place.kind) }
  prove (place.mask & ~steady_bits(@layout.masks[place.word])) == 0
  proof word_masks.no_field_is_kept(@layout.masks[place.word], place.kind, place.mask)
  @memories[place.word].learn(place.mask, positioned(field, place, value))
}

// Forgets everything. Call it when something else may have written to the block.
pub fn Driver.forget(edit self) {
  claim @knows_nothing()

  @memories.fill(Memory {})
}

// Returns what's remembered of a field, without touching the block.
pub fn Driver.remembered(self, field: Str) -> u64? fails Refusal {
  claim if succeeds and result is some(value) and @layout.places.get(field) is some(place) {
    every held: u64 {
      if @memories[place.word].is_true_of(held) { place.extract(held) == value }
    }
  }

  place = locate(@layout, field)
  memory = @memories[place.word]
  proof known_bits_are_held(memory, place.mask)
  if (place.mask & ~memory.known) == 0 { place.extract(memory.bits) } else { none }
}

// Plans the changes in the order given, without touching the block. Changes to one word that are
// next to each other share an access.
pub fn Driver.plan(self, changes: [Change]) -> Plan fails Refusal uses nothing {
  claim if succeeds { result.is_for(@layout) and result.fulfills(@layout, changes) }
  claim if succeeds { result.is_safe(@layout, @memories) }
  claim succeeds == (plans.make_plan(@layout, @memories, changes) succeeds)

  plans.make_plan(@layout, @memories, changes)
}

// Reorders changes so that those to one word are together, for a shorter plan. Use it only if the
// order between words doesn't matter. The change that's listed last stays last, and none moves
// across a trigger, a `:then`, a pause or a wait. Values come back in the order of the new list.
pub fn Driver.group_by_word(self, changes: [Change]) -> List<Change> fails Refusal {
  from changes

  plans.group_by_word(@layout, changes)
}

// The bus failed partway through a plan, or a deadline or a cancel ended it. The first `steps_done`
// steps took effect, the next one may have, and the rest weren't tried. `values` has what had been
// read, which may be the only record of a flag that was cleared.
pub data Interrupted { steps_done: Size, values: List<u64> }

pub Interrupted is Shown {
  fn text(self) -> Text {
    "the bus failed after {@steps_done.with_noun("step", "steps")}"
  }
}

// A wait for `field` ran out of tries. The `steps_done` steps before it took effect, and those
// after it weren't tried. `values` has what had been read, and ends with those of the wait and its
// gets. If its reads were the next accesses after a reset, the driver has forgotten everything.
pub data GaveUp { field: Text, steps_done: Size, values: List<u64> }

pub GaveUp is Shown {
  fn text(self) -> Text {
    "gave up waiting for {@field} after {@steps_done.with_noun("step", "steps")}"
  }
}

// Runs a plan, and returns a value for each `:get` and `:wait` in it, in order.
pub fn Driver.run(edit self, plan: Plan) -> List<u64> fails Refusal | Interrupted | GaveUp
    uses Bus, tasks {
  claim if fails Refusal(_) { bus_is_unused() }
  claim if fails Refusal { @memories == old @memories }
  claim before write_word(stop, _, _, _, memory) {
    if plan.is_for(old @layout) { (stop.kept & ~memory.known) == 0 }
  }

  claim if not plan.has_digest_of(old @layout) { fails Refusal }
  claim if plan.is_for(old @layout) {
    (fails Refusal) == (not plan.is_safe(old @layout, old @memories))
  }

  // The bus gets the plan's steps, in order, until one fails or gives up, and the memory stays
  // true. The bus's operations are listed so that its provider may use a bus of its own.
  claim never uses Bus.read except [read_word, pause_step, Bus.write]
  claim never uses Bus.pause except [read_word, pause_step, Bus.write]
  claim never uses Bus.write except [send_word, Bus.read, Bus.pause]
  claim before read_word(stop, masks, width, _, confirms) {
    (old self).may_read(plan, stop, masks, width, confirms)
  }

  claim before send_word(address, width, value, _) {
    (old self).may_write(plan, address, width, value)
  }

  claim before read_word(_, _, _, retries, _) { retries == old @retries }
  claim before send_word(address, _, value, retries) {
    (old self).may_retry(plan, address, value, retries)
  }

  claim before pause_step(microseconds) { may_pause(plan, microseconds) }
  claim if succeeds { has_finished(plan, result) }
  claim if fails Interrupted(interrupted) { interrupted.tells_of(plan) }
  claim if fails GaveUp(gave_up) { gave_up.tells_of(plan) }
  claim if fails Interrupted(it) { @believes_no_unconfirmed_reset(plan, it.steps_done) }
  claim if fails GaveUp(it) { @believes_no_unconfirmed_reset(plan, it.steps_done) }
  claim if plan.is_for(old @layout) { (old self).stays_true_as(@memories) }

  plan.check(@layout, @memories)
  @carry_out(plan)
}

// Plans the changes and runs them.
pub fn Driver.apply(edit self, changes: [Change]) -> List<u64> fails Refusal | Interrupted | GaveUp
    uses Bus, tasks {
  claim if fails Refusal(_) { bus_is_unused() }
  claim if fails Refusal { @memories == old @memories }
  claim before write_word(stop, _, _, _, memory) { (stop.kept & ~memory.known) == 0 }

  // It keeps to its plan as `run` does.
  claim never uses Bus.read except [read_word, pause_step, Bus.write]
  claim never uses Bus.pause except [read_word, pause_step, Bus.write]
  claim never uses Bus.write except [send_word, Bus.read, Bus.pause]
  claim before read_word(stop, masks, width, _, confirms) {
    (old self).may_read((old self).plan(changes), stop, masks, width, confirms)
  }

  claim before send_word(address, width, value, _) {
    (old self).may_write((old self).plan(changes), address, width, value)
  }

  claim before read_word(_, _, _, retries, _) { retries == old @retries }
  claim before send_word(address, _, value, retries) {
    (old self).may_retry((old self).plan(changes), address, value, retries)
  }

  claim before pause_step(microseconds) { may_pause((old self).plan(changes), microseconds) }
  claim (fails Refusal) == (not (old self).plan(changes) succeeds)
  claim if succeeds { has_finished((old self).plan(changes), result) }
  claim if fails Interrupted(interrupted) { interrupted.tells_of((old self).plan(changes)) }
  claim if fails GaveUp(gave_up) { gave_up.tells_of((old self).plan(changes)) }
  claim if fails Interrupted(it) {
    @believes_no_unconfirmed_reset((old self).plan(changes), it.steps_done)
  }

  claim if fails GaveUp(it) {
    @believes_no_unconfirmed_reset((old self).plan(changes), it.steps_done)
  }

  claim (old self).stays_true_as(@memories)

  @carry_out(@plan(changes))
}

fn Driver.carry_out(edit self, plan: Plan) -> List<u64> fails Interrupted | GaveUp {
  spec is_accepted = plan.is_for(old @layout) and plan.is_safe(old @layout, old @memories)

  claim before read_word(stop, masks, width, _, confirms) {
    (old self).may_read(plan, stop, masks, width, confirms)
  }

  claim before send_word(address, width, value, _) {
    (old self).may_write(plan, address, width, value)
  }

  claim before read_word(_, _, _, retries, _) { retries == old @retries }
  claim before send_word(address, _, value, retries) {
    (old self).may_retry(plan, address, value, retries)
  }

  claim before pause_step(microseconds) { may_pause(plan, microseconds) }
  claim if succeeds { has_finished(plan, result) }
  claim if fails Interrupted(interrupted) { interrupted.tells_of(plan) }
  claim if fails GaveUp(gave_up) { gave_up.tells_of(plan) }
  claim if fails Interrupted(it) { @believes_no_unconfirmed_reset(plan, it.steps_done) }
  claim if fails GaveUp(it) { @believes_no_unconfirmed_reset(plan, it.steps_done) }
  claim if plan.is_for(old @layout) { (old self).stays_true_as(@memories) }

  // A plan that was accepted never turns out to lack a neighbor once it has begun.
  claim before write_word(stop, _, _, _, memory) {
    if is_accepted { (stop.kept & ~memory.known) == 0 }
  }

  var values = List<u64>(), steps_done = 0

  // From a reset until the wait that confirms it has matched, nothing is remembered.
  var is_unconfirmed = false
  for at, stage in plan.stages {
    invariant identical(@layout, old @layout), @retries == old @retries, has_made(plan.stages[..at])
    invariant values == values_read(plan, read_word.calls)
    invariant steps_done == steps_begun(), steps_done == step_count(plan.stages[..at])
    invariant are_steady(@memories, @layout.masks)
    invariant if plan.is_for(old @layout) { (old self).stays_true_as(@memories) }
    invariant if plan.is_for(old @layout) {
      is_unconfirmed == awaits_confirmation(plan.stages, at, @layout)
        and (not is_unconfirmed or @knows_nothing() and has_just_reset(@layout))
    }

    invariant if is_accepted and not is_unconfirmed {
      (old self).has_learned(plan.visits()[..at], @memories)
    }

    proof one_more_stage(plan, at, @layout)
    stop = match stage {
      :stop(stop) => stop
      :pause(0) => continue
      :pause(microseconds) => {
        if not pause_step(microseconds) { fail Interrupted { steps_done, values } }
        steps_done += 1
        continue
      }
    }

    proof plans.safe_unless_forgotten(stop, plan.visits()[..at], @layout, old @memories)
    spec var before = @memories
    masks = @layout.masks[stop.visit.word]
    width = @layout.words[stop.visit.word].width

    if stop.reads {
      reading = read_word(stop, masks, width, @retries, confirms: is_unconfirmed)
      proof next_reading_stage(plan.stages, at)

      // However the step ended, this may be the only record of the flags that it cleared.
      if reading.shown() is some(shown) {
        report(plan.reports, stop.report_count, shown, edit values)
      }

      word = match reading {
        :done(shown) => shown
        :gave_up(_, field) => fail GaveUp { field, steps_done, values }
        :failed(_) => fail Interrupted { steps_done, values }
      }

      if is_unconfirmed {
        @believe_reset()
        is_unconfirmed = false
        spec before = @memories
        proof only_reset_values_are_known(plan, at, old self)
        prove if plan.is_for(old @layout) { (old self).stays_true_as(@memories) }
      }

      edit memory = @memories[stop.visit.word]
      prove (learnable_bits(masks) & ~steady_bits(masks)) == 0
      memory.learn(learnable_bits(masks), word)
      prove memory.is_steady(masks)
      steps_done += 1
    }

    if stop.visit.writes() {
      if is_too_late() { fail Interrupted { steps_done, values } }

      proof if plan.is_for(old @layout) { resets_as_planned(stop, @layout) }
      is_done = if stop.visit.resets(masks) {
        @write_reset(stop, masks, width)
      } else {
        write_word(stop, masks, width, @retries, edit @memories[stop.visit.word])
      }

      if not is_done { fail Interrupted { steps_done, values } }
      steps_done += 1
      if stop.visit.resets(masks) {
        is_unconfirmed = waits_first(plan.stages[at + 1..])
        if not is_unconfirmed { @believe_reset() }
      }
    }

    proof if is_accepted and not is_unconfirmed {
      one_more_stop(old self, plan, at, stop, before, @memories)
    }
  }

  values
}

// Whether the first access that these stages make is a wait's.
fn waits_first(stages: [Stage]) -> Bool {
  claim result == begins_with_a_wait(stages)

  for stage in stages {
    if stage is :stop(stop) { return stop.wait is not none }
  }

  false
}

// Whether the deadline has passed or the work has been canceled. It's asked before each write,
// since `:canceled` wouldn't say whether the bus had been given that write.
fn is_too_late() -> Bool { tasks.is_canceled() }

// Makes a pause that's a step of the plan, and not part of a wait. Returns false if it was cut
// short.
fn pause_step(microseconds: u64) -> Bool {
  claim Bus.pause.calls.size == 1 and Bus.pause(microseconds) called and Bus.read never called
  claim result == (Bus.pause returned :done)

  Bus.pause(microseconds) is :done
}

// Adds the values of the next `count` fields to be reported, which are all in this word.
fn report(reports: [Place], count: Size, word: u64, edit values: List<u64>) {
  claim values == with_reports(old values, reports, count, word)

  for _ in 0..count { values.push(reports[values.size].extract(word)) }
}

// Makes a write that resets the block, and forgets everything. Returns false if the bus failed.
fn Driver.write_reset(edit self, stop: Stop, masks: Masks, width: Int) -> Bool {
  claim @knows_nothing()

  var before = copy @memories[stop.visit.word]

  // Until the bus answers, the block may or may not have been reset.
  @forget()
  prove every forgotten in @memories {
    every held: u64 { forgotten.is_true_of(held) }
  }

  write_word(stop, masks, width, @retries, edit before)
}

// Takes the reset values as true, after a reset that the run has fired.
fn Driver.believe_reset(edit self) {
  claim every word, memory in @memories { memory.known == plans.known_after_reset(@layout, word) }
  claim every unseen: Unseen {
    every write_number: Int {
      if unseen.word < @memories.size {
        @memories[unseen.word].is_true_of(unseen.after_reset(@layout, write_number))
      }
    }
  } by {
    reset_values_fit(@layout, @memories[unseen.word], unseen, write_number)
  }

  @assume_reset()
}

// Returns false if the bus failed.
fn write_word(stop: Stop, masks: Masks, width: Int, retries: u64, edit memory: Memory) -> Bool {
  require (stop.kept & ~memory.known) == 0
  claim if (old memory).is_steady(masks) { memory.is_steady(masks) }
  claim if result and (old memory).is_steady(masks) {
    memory.known == (old memory.known | (stop.visit.patch.set & steady_bits(masks)))
  }

  // What's remembered afterward is true of the word that was sent. If the bus failed, it's also
  // true of what was there before.
  claim every send_word(_, _, value, _) returned _ {
    if is_planned_for(stop, masks) and (old memory).is_steady(masks) { memory.is_true_of(value) }
  }

  claim every held: u64 {
    if not result and (old memory).is_true_of(held) { memory.is_true_of(held) }
  }

  word = stop.bits | (memory.bits & stop.kept)
  proof a_write_carries_what_is_held(stop, masks, memory, word)
  proof a_write_keeps_memory_true(stop, masks, memory, word)
  proof repeats_if_it_only_stores(stop, masks, memory, word)

  // Until the bus answers, the fields being set could hold either their old values or their new.
  memory.forget(stop.visit.patch.set)
  allowed = if stop.visit.can_repeat_write(masks) { retries } else { 0 }
  if not send_word(stop.address, width, word, allowed).is_done { return false }
  memory.learn(stop.visit.patch.set & steady_bits(masks), word)
  prove if is_planned_for(stop, masks) and (old memory).is_steady(masks) { memory.is_true_of(word) }
  true
}
