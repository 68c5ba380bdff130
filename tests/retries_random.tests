// Random requests on a bus that drops accesses, beside a twin whose bus drops none.

import fieldplan { Bus, Driver, Layout, Step, Word }
import random
import fieldplan/simulator { Block, BusFault, Event }
import ./support/model { reads_needed, words_of_ones }
import ./support/outcome { Ending, Outcome, outcome_of }
import ./support/random_blocks { Style, largest, random_bits, random_words }
import ./support/rig { expect_memory_is_true, is_traffic }
import ./support/scripted_bus { ScriptedBus }

// Whether an access fires no trigger, clears no flag and sets no live field.
fn is_repeatable(words: [Word], step: Step) -> Bool {
  :read(address) | :write(address, _, _) | :wait(address, _, _, _, _) = step else return false
  word = words.first_where(word => word.address == address) else panic("no word")
  :write(_, bits, _) = step else return not word.fields.any(field => field.kind is :clear_on_read)
  word.fields.all(field => {
    written = (bits >> field.at) & largest(field.width)
    match field.kind {
      :trigger | :clear_on_one => written == 0
      :clear_on_zero => written == largest(field.width)
      :live => false
      else => true
    }
  })
}

// How a run should end, after how many steps and how many attempts. Nothing else changes a field
// during these runs, so a wait matches as soon as it can or never, as it did for the twin.
fn predict(
  words: [Word],
  ones: Set<u64>,
  steps: [Step],
  twin: Outcome,
  faults: [BusFault?],
  retries: Int,
) -> (Ending, Size?, Size) {
  var attempts: Size = 0
  for at, step in steps {
    if step is :pause(_) { continue }
    allowed = if is_repeatable(words, step) { retries } else { 0 }
    var tries_left = if step is :wait(_, _, _, tries, _) { Int(tries) } else { allowed + 1 }
    var failures = 0, reads_left = reads_needed(words, ones, steps, at)
    loop {
      has_failed = faults.get(attempts) is some(some(_))
      attempts += 1
      tries_left -= 1
      failures = if has_failed { failures + 1 } else { 0 }
      if has_failed and (failures > allowed or tries_left == 0) {
        return (:interrupted, at, attempts)
      }

      if not has_failed { reads_left -= 1 }
      if reads_left == 0 and twin.stopped_after != at { break }
      if tries_left == 0 { return (:gave_up, at, attempts) }
    }
  }

  (:done, none, attempts)
}

fn take_effects(edit block: Block) -> List<Event> {
  block.take_events().filter(event => not is_traffic(event))
}

// Plays until a run is interrupted, since the twins then differ. Returns how each run that met a
// failure ended.
fn play(seed: Int, style: Style) -> List<Ending> {
  var rng = random.new(seed), endings = List<Ending>()
  words = random_words(edit rng)
  fields = words.flat_map(word => word.fields)
  if fields.is_empty() { return [] }

  layout = Layout(words)
  ones = words_of_ones(words, Block(layout))
  var driver = Driver(layout), bus = ScriptedBus { block: Block(layout) }
  var twin = Driver(layout), twin_block = Block(layout)
  driver.assume_reset()
  twin.assume_reset()
  for _ in 0..30 {
    for field in fields.filter(field => field.kind is not :setting | :write_only | :trigger) {
      value = random_bits(edit rng, field.width)
      bus.block.poke(field.name, value)
      twin_block.poke(field.name, value)
    }

    retries = rng.below(4)
    driver.set_retries(u64(retries))
    bus.faults = List.filled_by(20, _ => BusFault.all.get(rng.below(7)))
    bus.attempts = 0

    plan = driver.plan(style.draw(edit rng, fields)) catch _ { continue }
    ideal = with Bus = edit twin_block { outcome_of(() => twin.run(plan)) }
    outcome = with Bus = edit bus { outcome_of(() => driver.run(plan)) }
    expect (outcome.ending, outcome.stopped_after, bus.attempts)
      == predict(words, ones, plan.steps(), ideal, bus.faults, retries)
    if bus.faults.first_items(bus.attempts).any(fault => fault is not none) {
      endings.push(outcome.ending)
    }

    // However it ends, nothing happens to the block that wouldn't have, and the memory is true.
    effects = take_effects(edit bus.block)
    ideal_effects = take_effects(edit twin_block)
    expect effects == ideal_effects.first_items(effects.size)
    expect outcome.values == ideal.values.first_items(outcome.values.size)
    expect_memory_is_true(driver, bus.block, fields)

    if outcome.ending is :interrupted { break }
    expect outcome == ideal and effects == ideal_effects
    for field in fields {
      expect bus.block.peek(field.name) == twin_block.peek(field.name)
      expect driver.remembered(field.name) == twin.remembered(field.name)
    }
  }

  endings
}

test "a run that rides out failures does just what it would have with none" (seed: Int) {
  _ = play(seed, each(Style.all))
}

test "runs that meet a failure often end in each way" {
  endings = List.filled_by(3000, seed => play(seed, :sequence)).flat_map(played => played)
  for kind in Ending.all { expect endings.count(ending => ending == kind) > 100 }
}
