// Long sessions on random blocks, while the hardware raises flags, triggers reset it and the bus
// fails.

import fieldplan { Change, Field, Layout, Plan, Step, Word }
import random
import fieldplan/simulator { Block, BusFault, Event }
import ./support/model {
  Access, accesses_for, awaits_confirmation, can_repeat, confirms_a_reset, fires_a_reset, is_gap,
  is_reset, known_after_reset, look_up, name_of, reads_needed, reserved_name, value_in,
  words_of_ones,
}
import ./support/outcome { outcome_of }
import ./support/random_blocks { Style, random_bits, random_trims, random_words }
import ./support/rig { Rig, expect_memory_is_true }

// A trigger acts on the block as its write leaves it, so `held` has each field's value then.
data Firing { trigger: Text, code: u64, held: Map<Text, u64> }

// All that a caller can observe of a request.
data Observed {
  fields: Map<Text, u64>,
  fired: List<Firing> = [],
  values: List<u64> = [],
  gave_up_on: Text? = none,
}

fn fields_of(words: [Word]) -> List<Field> { words.flat_map(word => word.fields) }

fn snapshot(block: Block, words: [Word]) -> Map<Text, u64> {
  Map.of(fields_of(words), field => (field.name, block.peek(field.name) else panic("no field")))
}

fn fields_after_reset(words: [Word]) -> Map<Text, u64> {
  Map.of_pairs(
    words.flat_map(
      word => word.fields.map(field => (field.name, value_in(word.reset else 0, field)))
    )
  )
}

// What would happen if each field could be reached alone, and the changes were made one by one.
// Nothing else changes a field during these runs, so a wait's field has its value at once or never.
// `ones` has the words that read as all ones after a reset.
fn ideal_outcome(
  words: [Word],
  ones: Set<u64>,
  take fields: Map<Text, u64>,
  changes: [Change],
) -> Observed {
  var outcome = Observed { fields }
  for at, change in changes {
    match change {
      :set(name, value) => outcome.fields[name] = value
      :clear(name) => outcome.fields[name] = 0
      :clear_bits(name, bits) => outcome.fields[name] &= ~bits
      :fire(trigger) => outcome.fired.push(Firing { trigger, code: 1, held: outcome.fields })
      :fire_with(trigger, code) =>
        outcome.fired.push(Firing { trigger, code, held: outcome.fields })
      :get(name) | :wait(name, _, _, _) => {
        outcome.values.push(outcome.fields[name])
        (word, field) = look_up(words, name)
        if field.kind is :clear_on_read { outcome.fields[name] = 0 }
        :wait(_, value, tries, _) = change else continue
        only_reads_ones = ones.has(word.address)
          and confirms_a_reset(words, changes[..at + 1])
          and (tries == 1 or not word.fields.any(other => other.kind is :clear_on_read))
        if outcome.values.last() != value or only_reads_ones {
          outcome.gave_up_on = name
          break
        }
      }
      :then | :pause(_) => continue
    }

    if is_reset(words, change) { outcome.fields = fields_after_reset(words) }
  }

  // Triggers that share a write fire together, so they have no order.
  outcome.fired.sort_by(firing => firing.trigger[..])
  outcome
}

// `held` is what the fields held before these events.
fn fired_in(words: [Word], events: [Event], take held: Map<Text, u64>) -> List<Firing> {
  var fired = List<Firing>()
  for effects in events.split_where(event => access_of(event) is not none) {
    for effect in effects {
      if effect is :changed(name, _, value) { held[name] = value }
      if effect is :cleared(name, bits) { held[name] &= ~bits }
    }

    for effect in effects {
      if effect is :fired(trigger, code) { fired.push(Firing { trigger, code, held }) }
    }

    if effects.has(:reset) { held = fields_after_reset(words) }
  }

  fired.sorted_by(firing => firing.trigger[..])
}

fn access_of(event: Event) -> Access? {
  match event {
    :read(address, _) => :read(address)
    :wrote(address, _) => :write(address)
    :paused(microseconds) => :pause(microseconds)
    else => none
  }
}

fn access_for(step: Step) -> Access {
  match step {
    :read(address) | :wait(address, _, _, _, _) => :read(address)
    :write(address, _, _) => :write(address)
    :pause(microseconds) => :pause(microseconds)
  }
}

// Whether the block saw the access that a plan showed its caller.
fn is_step(event: Event, step: Step) -> Bool {
  match (event, step) {
    (:read(address, _), :read(shown)) => address == shown
    (:wrote(address, value), :write(shown, bits, kept)) =>
      address == shown and (value & ~kept) == bits
    (:paused(microseconds), :pause(shown)) => microseconds == shown
    else => false
  }
}

// What a step sends to the block. A wait that never matches sends all its tries.
fn sent_by(step: Step, matches_at: Int?) -> List<Step> {
  :wait(address, _, _, tries, pause) = step else return [step]
  var sent: List<Step> = [:read(address)]
  for _ in 1..(matches_at else Int(tries)) {
    if pause > 0 { sent.push(:pause(pause)) }
    sent.push(:read(address))
  }

  sent
}

// `known_trims` names the `must_keep` bits that the driver should know, since it can't be asked
// about those. `ones` has the words that read as all ones after a reset.
data Session {
  words: List<Word>,
  trims: Map<u64, u64>,
  rig: Rig,
  known_trims: Set<Text> = Set(),
  ones: Set<u64> = Set(),
}

fn Session.install_new_block(edit self) {
  @rig.block = Block(Layout(@words))
  for address, bits in @trims { @rig.block.poke_kept(address, bits) }
  @ones = words_of_ones(@words, @rig.block)
}

fn Session.known(self) -> Set<Text> {
  fields = fields_of(@words)
  expect_memory_is_true(@rig.driver, @rig.block, fields)

  var known = copy @known_trims
  for field in fields {
    if @rig.driver.remembered(field.name) is not none { known.add(field.name) }
  }

  known
}

// The model is told what the driver remembers, so it wouldn't notice if a run forgot too much, or
// too little at a reset.
fn Session.check_memory(
  edit self,
  known_before: Set<Text>,
  changes: [Change],
  done: [Step],
  rest: [Step],
) {
  failed = rest.first()
  may_have_reset = failed is some(step) and fires_a_reset(@words, step)
  if may_have_reset or awaits_confirmation(@words, done, rest) {
    @known_trims = Set()
    expect @known().is_empty()
    return
  }

  last_reset = done.find_last_where(step => fires_a_reset(@words, step))
  (start, steps) = if last_reset is some(at) {
    @known_trims = Set()
    (known_after_reset(@words), done[at + 1..])
  } else {
    (known_before, done)
  }

  for word in @words {
    if steps.has(:read(word.address)) { @known_trims.add(reserved_name(word)) }
  }

  for name in start.difference(@known()) {
    expect changes.any(change => change is :set(field, _) and field == name)
    expect failed is some(:write(address, _, _)) and address == look_up(@words, name).0.address
  }

  for name in @known().difference(start).difference(@known_trims) {
    address = look_up(@words, name).0.address
    expect steps.any(step => step is :read(reached) | :write(reached, _, _) and reached == address)
  }
}

// Runs a plan and checks its effects. `expected` has the accesses that it makes if it finishes.
fn Session.run(edit self, plan: Plan, changes: [Change], expected: [Access]) -> Fate {
  before = snapshot(@rig.block, @words)
  known_before = @known()
  outcome = outcome_of(() => @rig.run(plan))
  after = snapshot(@rig.block, @words)
  events = @rig.block.take_events()
  fired = fired_in(@words, events, before)

  // These hold even if the run was cut short.
  named = changes.filter(change => not is_gap(change)).map(change => name_of(change))
  unnamed = if events.has(:reset) { fields_after_reset(@words) } else { before }
  expect after.all((name, value) => named.has(name) or unnamed[name] == value)
  expect fired.all(firing => named.has(firing.trigger))
  expect not events.any(event => event is :broke_reserved(_, _))

  steps = plan.steps()
  steps_done = outcome.stopped_after else steps.size
  var done = List<Step>()
  for at, step in steps[..steps_done] {
    done.append(sent_by(step, matches_at: reads_needed(@words, @ones, steps, at)))
  }

  sent = done
    + if steps.get(steps_done) is some(step) { sent_by(step, matches_at: none) } else { [] }
  accesses = events.filter_map(access_of)
  for index, event in events.filter(event => access_of(event) is not none) {
    expect is_step(event, sent[index])
  }

  // The block is left as some first part of the request would leave it.
  expect any count in 0..=changes.size {
    ideal = ideal_outcome(@words, @ones, before, changes[..count])
    ideal.fields == after and ideal.fired == fired
  }

  @check_memory(known_before, changes, done, steps[steps_done..])
  if outcome.ending is :interrupted { return :interrupted }
  expect accesses.size == sent.size
  expect Observed { fields: after, fired, values: outcome.values, gave_up_on: outcome.gave_up_on }
    == ideal_outcome(@words, @ones, before, changes)
  if outcome.ending is :gave_up { return :gave_up }
  expect steps.map(access_for) == expected
  :done
}

// What became of a request.
type Fate = done | restarted | refused | interrupted | gave_up | repeated | forgotten

// Checks a request against the plain planner, and runs it if it's accepted.
fn Session.request(edit self, changes: [Change]) -> Fate {
  expected = accesses_for(@words, @known(), changes)
  plan = @rig.driver.plan(changes) catch _ {
    expect expected is none
    return :refused
  }

  fate = @run(plan, changes, expected else panic("it should have been refused"))
  if fate is :done and changes.any(change => is_reset(@words, change)) { :restarted } else { fate }
}

data Saved { plan: Plan, changes: List<Change>, accesses: List<Access> }

// Returns none if the request would be refused now.
fn Session.save(self, changes: [Change]) -> Saved? {
  from changes

  accesses = try accesses_for(@words, @known(), changes)
  Saved { plan: @rig.driver.plan(changes), changes, accesses }
}

// An old plan has to be as harmless as a new one. It's refused just when it lacks a neighbor.
fn Session.repeat(edit self, saved: Saved) -> Fate {
  if not can_repeat(@words, @known(), saved.changes, saved.accesses) {
    expect @rig.run(saved.plan) fails :forgotten(_)
    expect @rig.block.take_events() == []
    return :forgotten
  }

  fate = @run(saved.plan, saved.changes, saved.accesses)
  if fate is :done { :repeated } else { fate }
}

fn Session.reset(edit self) {
  @install_new_block()
  @rig.driver.assume_reset()
  @known_trims = Set()
}

// Changes a field behind the driver's back, as a boot loader might, and then tells the driver.
fn Session.set_from_outside(edit self, field: Field, value: u64) {
  @rig.block.poke(field.name, value)
  @rig.driver.assume(field.name, value)
}

fn play(seed: Int, style: Style) -> List<Fate> {
  var rng = random.new(seed), fates = List<Fate>()
  words = random_words(edit rng)
  fields = fields_of(words)
  if fields.is_empty() { return [] }

  var session = Session { words, trims: random_trims(edit rng, words), rig: Rig(Layout(words)) }
  if rng.below(2) == 0 {
    session.reset()
  } else {
    session.install_new_block()
    for field in fields {
      session.rig.block.poke(field.name, random_bits(edit rng, field.width))
    }
  }

  var saved = List<Saved>()
  for _ in 0..30 {
    if rng.below(30) == 0 { session.reset() }
    chosen = fields[rng.below(fields.size)]
    if chosen.kind is :setting | :write_only and rng.below(4) == 0 {
      session.set_from_outside(chosen, random_bits(edit rng, chosen.width))
    }

    for field in fields {
      if field.kind is not :setting | :write_only | :trigger {
        session.rig.block.poke(field.name, random_bits(edit rng, field.width))
      }
    }

    if rng.below(6) == 0 {
      session.rig.block.fail_after(rng.below(3), BusFault.all[rng.below(2)])
    }

    if rng.below(20) == 0 {
      session.rig.driver.forget()
      session.known_trims = Set()
    }

    // A value that's drawn at random would seldom match a wide field.
    var changes = style.draw(edit rng, fields)
    for edit change in changes {
      if edit change is :wait(name, value, _, _) and rng.below(3) > 0 {
        value = session.rig.block.peek(name) else panic("no field")
      }
    }

    beforehand = session.save(changes)
    fate = session.request(changes)
    fates.push(fate)

    // A plan that's made afterward relies on more, but a reset may have lost what it would need.
    if fate is :done | :restarted {
      reusable = if fate is :done { session.save(changes) } else { beforehand }
      saved.push(reusable else panic("the request was just carried out"))
    }

    if rng.choice(saved) is some(earlier) { fates.push(session.repeat(earlier)) }
  }

  fates
}

test "a session on any block keeps the rules" (seed: Int) { _ = play(seed, each(Style.all)) }

test "sessions often end in each way" {
  style = each(Style.all)
  var fates = List<Fate>()
  for seed in 0..500 { fates.append(play(seed, style)) }
  for kind in Fate.all {
    if (kind, style) != (:gave_up, :plain) { expect fates.count(fate => fate == kind) > 500 }
  }
}
