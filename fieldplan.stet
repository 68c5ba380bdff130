// Turns named field changes into safe word writes, for control blocks where reading or writing a
// neighboring field has consequences.

pub module

part running, resetting
part proofs/promise, proofs/steps, proofs/block, proofs/remembering, proofs/confirming

import tasks
import ./change { locate, positioned }
import ./compose { compose, neighbors }
import ./layout as layouts { Place }
import ./masks as word_masks { Masks }
import ./memory { Memory, known_bits_are_held, learnable_bits, steady_bits }
import ./plan as plans { Stage, Exchange }
import ./reading { Reading, read_word }
import ./visit { Visit }
import ./writing { is_planned_for, send_word, word_to_send, write_word }

pub type Kind = word_masks.Kind
pub type Field = layouts.Field
pub type Word = layouts.Word
pub type Layout = layouts.Layout
pub type LayoutError = layouts.LayoutError
pub type Change = change.Change
pub type Refusal = change.Refusal
pub type Plan = plans.Plan
pub type Step = plans.Step

// Reaches a control block, a whole word at a time. `width` is the word's, in bits.
//
// A provider sets its own time limits. It mustn't retry an access that may have reached the block,
// since that could fire a trigger twice or lose a flag. A write that fails has to take effect
// either whole, before the next access, or not at all.
//
// The driver does the retrying, where that's safe. Answer `:failed` for an access that was dropped
// or took too long, since `:canceled` and `:timed_out` are never retried. A write that's answered
// so mustn't land later, or it can undo later writes.
//
// A pause lets at least that much time pass, and can't fail. If a deadline or a cancel cuts its
// sleep short, it answers `:canceled`, as any provider may.
pub port Bus {
  read(address: u64, width: Int) within forever -> value(u64) | failed
  write(address: u64, width: Int, value: u64) within forever -> done | failed
  pause(microseconds: u64) within forever -> done
}

// One control block's layout, and what's remembered of its words. It has to be the block's only
// writer. It can't be copied, since a copy's memory would go stale.
pub unique type Driver { layout: Layout, memories: List<Memory>, retries: u64 = 0 }
  claim @memories.size == @layout.words.size
  // Nothing that the block can change by itself is ever remembered.
  claim are_steady(@memories, @layout.masks)
  claim every method { identical(@layout, old @layout) }
  claim every method except [set_retries] { @retries == old @retries }
  claim every pub method except [run, apply] { bus_is_unused() }
  // Only the block can say what its `must_keep` bits hold.
  claim every pub method except [run, apply] { (old self).knows_the_must_keep_bits_in(@memories) }

// Makes a driver that remembers nothing yet, and has no retries.
pub fn Driver.new(take layout: Layout) -> Driver {
  claim identical(result.layout, layout) and result.knows_nothing() and result.retries == 0

  memories = List.filled(layout.words.size, Memory {})
  Driver { layout, memories }
}

// Says how many more times each access that fails may be tried. One that fires a trigger, clears a
// flag or sets a live field is never tried again, since it may have reached the block.
pub fn Driver.set_retries(edit self, retries: u64) {
  claim @retries == retries and @memories == old @memories

  @retries = retries
}

// Tells the driver that the block has just been reset. It then remembers its fields' reset values,
// and nothing else.
pub fn Driver.assume_reset(edit self) {
  claim every index, word in @layout.words {
    if word.reset is some(reset) {
      @memories[index].is_true_of(reset)
        and @memories[index].known
          == (@layout.masks[index].setting | @layout.masks[index].write_only)
    } else {
      @memories[index].known == 0
    }
  }

  for index, word in @layout.words {
    @memories[index] = Memory.after_reset(@layout.masks[index], word.reset)
  }
}

// Tells the driver what a setting or a write-only field holds, as when a boot loader has set it.
pub fn Driver.assume(edit self, field: Str, value: u64) fails Refusal {
  claim if fails { @memories == old @memories } else { @remembered(field) == value }
  claim succeeds == (@layout.places.get(field) is some(place) and can_assume(place, value))

  // Nothing else is forgotten or learned.
  claim if succeeds and @layout.places.get(field) is some(place) {
    every word, memory in old @memories {
      @memories[word].known
        == if word == place.word { memory.known | place.mask } else { memory.known }
    }
  }

  // If the caller is right, the memory stays true.
  claim if succeeds and @layout.places.get(field) is some(place) {
    every word, memory in old @memories {
      every held: u64 {
        if memory.is_true_of(held)
            and (word != place.word
              or ((positioned(field, place, value) ^ held) & place.mask) == 0) {
          @memories[word].is_true_of(held)
        }
      }
    }
  }

  place = locate(@layout, field)
  if place.kind is not :setting | :write_only { fail :wrong_kind(field, place.kind) }
  prove (place.mask & ~steady_bits(@layout.masks[place.word])) == 0
  proof word_masks.no_field_has_must_keep_bits(@layout.masks[place.word], place.kind, place.mask)
  @memories[place.word].learn(place.mask, positioned(field, place, value))
}

// Forgets everything. Call it when something else may have written to the block.
pub fn Driver.forget(edit self) {
  claim @knows_nothing()

  @memories.fill(Memory {})
}

// Returns what's remembered of a field, without touching the block.
pub fn Driver.remembered(self, field: Str) -> u64? fails Refusal {
  claim if succeeds and result is some(value) and @layout.places.get(field) is some(place) {
    every held: u64 {
      if @memories[place.word].is_true_of(held) { place.extract(held) == value }
    }
  }

  place = locate(@layout, field)
  memory = @memories[place.word]
  proof known_bits_are_held(memory, place.mask)
  if (place.mask & ~memory.known) == 0 { place.extract(memory.bits) } else { none }
}

// Plans the changes in the order given, without touching the block. Changes to one word that are
// next to each other share an access.
pub fn Driver.plan(self, changes: [Change]) -> Plan fails Refusal uses nothing {
  claim if succeeds { result.is_for(@layout) and result.fulfills(@layout, changes) }
  claim if succeeds { result.is_safe(@layout, @memories) }
  claim succeeds == (plans.make_plan(@layout, @memories, changes) succeeds)

  plans.make_plan(@layout, @memories, changes)
}

// Reorders changes so that those to one word are together, for a shorter plan. Use it only if the
// order between words doesn't matter. The change that's listed last stays last, and none moves
// across a trigger, a `:then`, a pause or a wait. Values come back in the order of the new list.
pub fn Driver.group_by_word(self, changes: [Change]) -> List<Change> fails Refusal {
  from changes

  plans.group_by_word(@layout, changes)
}

// The bus failed partway through a plan, or a deadline or a cancel ended it. The first `steps_done`
// steps took effect, the next one may have, and the rest weren't tried. `values` has what had been
// read, which may be the only record of a flag that was cleared.
pub data Interrupted { steps_done: Size, values: List<u64> }

pub Interrupted is Shown {
  fn text(self) -> Text {
    "the bus failed after {@steps_done.with_noun("step", "steps")}"
  }
}

// A wait for `field` ran out of tries. The `steps_done` steps before it took effect, and those
// after it weren't tried. `values` has what had been read, and ends with those of the wait and its
// gets. If its reads were the next accesses after a reset, the driver has forgotten everything.
pub data GaveUp { field: Text, steps_done: Size, values: List<u64> }

pub GaveUp is Shown {
  fn text(self) -> Text {
    "gave up waiting for {@field} after {@steps_done.with_noun("step", "steps")}"
  }
}

// Runs a plan, and returns a value for each `:get` and `:wait` in it, in order.
pub fn Driver.run(edit self, plan: Plan) -> List<u64> fails Refusal | Interrupted | GaveUp
    uses Bus, tasks {
  // It checks the plan, and can only vouch for one that was made for this layout.
  claim if not plan.has_digest_of(old @layout) { fails Refusal }
  claim if plan.is_for(old @layout) {
    (fails Refusal) == (not plan.is_safe(old @layout, old @memories))
      and (old self).stays_true_as(@memories)
  }

  claim before word_to_send(exchange, _, memory) {
    if plan.is_for(old @layout) { has_its_neighbors(exchange, memory) }
  }

  // The rest is the promise in proofs/promise.stet.
  claim before read_word(exchange, masks, width, retries, confirms) {
    (old self).may_read(plan, exchange, masks, width, retries, confirms)
  }

  claim before send_word(address, width, value, retries) {
    (old self).may_write(plan, address, width, value, retries)
  }

  claim before pause_step(microseconds) { may_pause(plan, microseconds) }
  claim if succeeds { has_finished(plan, result) }
  claim if fails Interrupted(it) { @was_interrupted(plan, it) }
  claim if fails GaveUp(it) { @has_given_up(plan, it) }
  claim if fails Refusal(_) { (old self).has_done_nothing(@memories) }
  claim never uses Bus.read except [read_word, pause_step, Bus.write]
  claim never uses Bus.pause except [read_word, pause_step, Bus.write]
  claim never uses Bus.write except [send_word, Bus.read, Bus.pause]

  plan.check(@layout, @memories)
  @carry_out(plan)
}

// Plans the changes and runs them.
pub fn Driver.apply(edit self, changes: [Change]) -> List<u64> fails Refusal | Interrupted | GaveUp
    uses Bus, tasks {
  spec plan = (old self).plan(changes)

  // It makes its own plan, which always suits this layout.
  claim (fails Refusal) == (not (old self).plan(changes) succeeds)
  claim (old self).stays_true_as(@memories)
  claim before word_to_send(exchange, _, memory) { has_its_neighbors(exchange, memory) }

  // The rest is the promise in proofs/promise.stet.
  claim before read_word(exchange, masks, width, retries, confirms) {
    (old self).may_read(plan, exchange, masks, width, retries, confirms)
  }

  claim before send_word(address, width, value, retries) {
    (old self).may_write(plan, address, width, value, retries)
  }

  claim before pause_step(microseconds) { may_pause(plan, microseconds) }
  claim if succeeds { has_finished(plan, result) }
  claim if fails Interrupted(it) { @was_interrupted(plan, it) }
  claim if fails GaveUp(it) { @has_given_up(plan, it) }
  claim if fails Refusal(_) { (old self).has_done_nothing(@memories) }
  claim never uses Bus.read except [read_word, pause_step, Bus.write]
  claim never uses Bus.pause except [read_word, pause_step, Bus.write]
  claim never uses Bus.write except [send_word, Bus.read, Bus.pause]

  @carry_out(@plan(changes))
}
