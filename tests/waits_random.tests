// Waits on random words, whose fields read back anything until the block is ready.

import fieldplan { Change, Field, Layout }
import random
import fieldplan/simulator { BusFault, Event }
import ./support/outcome { Ending, Outcome, outcome_of }
import ./support/random_blocks { largest, random_words }
import ./support/rig { Rig }

// A field's value after reads that showed these. For a clear-on-read field that's every bit that
// any of them showed, and for any other it's the last read's.
fn collected(field: Field, shown: [u64]) -> u64 {
  if field.kind is not :clear_on_read { return shown[shown.size - 1] }
  var bits: u64 = 0
  for value in shown { bits |= value }
  bits
}

// Returns how the wait ended, and how many of its reads succeeded.
fn play(seed: Int) -> (Ending, Int)? {
  var rng = random.new(seed)
  word = random_words(edit rng)[0]
  fields = word.fields.filter(field => field.kind is not :write_only | :trigger)
  awaited = try fields.last()
  tries = 1 + rng.below(5)
  pause = u64(rng.below(3))

  // Each field has a value for each try. They're kept small, so that they often match.
  var rig = Rig(Layout([word])), shown = Map<Text, List<u64>>()
  for field in fields {
    shown[field.name] = List.filled_by(tries, _ => u64(rng.below(4)) & largest(field.width))
    for at, value in shown[field.name] { rig.block.poke_before_read(field.name, value, at + 1) }
  }

  value = u64(rng.below(4)) & largest(awaited.width)
  reads_that_work = rng.below(8)
  rig.block.fail_after(reads_that_work, BusFault.all[rng.below(2)])

  var expected: Ending = :gave_up, reads = 0
  while reads < tries and expected is :gave_up {
    if reads == reads_that_work {
      expected = :interrupted
    } else {
      reads += 1
      if collected(awaited, shown[awaited.name][..reads]) == value { expected = :done }
    }
  }

  var changes = fields[..fields.size - 1].map(field => Change.get(field.name))
  changes.extend([:wait(awaited.name, value, u64(tries), pause), :pause(99)])
  Outcome { ending, values, .. } = outcome_of(() => rig.apply(changes))
  expect ending == expected
  expect values
    == if reads == 0 {
      []
    } else {
      fields.map(field => collected(field, shown[field.name][..reads]))
    }

  for field in fields {
    is_learned = ending is :done and field.kind is :setting
    expect rig.driver.remembered(field.name)
      == if is_learned { some(shown[field.name][reads - 1]) } else { none }
  }

  attempts = if ending is :interrupted { reads + 1 } else { reads }
  var pauses = List.filled(if pause == 0 { 0 } else { attempts - 1 }, Event.paused(pause))
  if ending is :done { pauses.push(:paused(99)) }
  events = rig.block.take_events()
  expect events.filter(event => event is :paused(_)) == pauses
  expect events.count(event => event is :read(_, _)) <= attempts
  (ending, reads)
}

test "a wait hands back every flag, and learns only from the read that matches" (seed: Int) {
  _ = play(seed)
}

test "waits often end in each way, after several reads" {
  outcomes = List.filled_by(2000, seed => play(seed))
  for kind in Ending.all {
    expect outcomes.count(
      outcome => outcome is some((ending, reads)) and ending == kind and reads > 1
    ) > 50
  }
}
