// Sharing accesses in another way would save no request from refusal, and shorten no plan. That's
// tried on every small request, and on random ones, where grouping mustn't lengthen a plan either.

import fieldplan { Change, Driver, Field, Kind, Layout, Word }
import random
import ./support/model { fewest_accesses }
import ./support/random_blocks { Style, random_words }

fn changes_to(field: Field) -> List<Change> {
  match field.kind {
    :setting | :live => [:set(field.name, 1), :get(field.name)]
    :write_only => [:set(field.name, 1)]
    :status | :clear_on_read => [:get(field.name)]
    :clear_on_one | :clear_on_zero => [:clear(field.name), :get(field.name)]
    :trigger => [:fire(field.name)]
  }
}

// The planner and the model both share an access whenever they can, which might have been a
// mistake.
test "a request is only refused if no way of sharing accesses would be safe" {
  set_time_limit(120s)
  kinds = [each(Kind.all), each(Kind.all), each(Kind.all)]
  var word = Word { address: 0, width: 3, fields: [] }
  for at, kind in kinds {
    resets = kind is :trigger and each(false, true)
    word.fields.push(Field { name: "field_{at}", kind, at, resets })
  }

  if word.fields.any(field => field.resets) and each(false, true) { word.reset = 0 }
  words: List<Word> = [word]
  driver = Driver(Layout(words))
  choices = word.fields.flat_map(changes_to)

  // Each number stands for a request of four changes, one for each of its digits.
  for number in 0..choices.size.pow(4) {
    changes = List.filled_by(4, at => choices[number / choices.size.pow(at) % choices.size])
    if fewest_accesses(words, Set(), changes) is not none {
      expect driver.plan(changes) succeeds
    } else {
      expect driver.plan(changes) fails _
    }
  }
}

test "whatever is remembered, no other way of sharing accesses is safe and shorter" (seed: Int) {
  var rng = random.new(seed)
  words = random_words(edit rng)
  fields = words.flat_map(word => word.fields)
  if fields.is_empty() { return }

  var driver = Driver(Layout(words)), known = Set<Text>()
  for field in fields {
    if field.kind is :setting | :write_only and rng.below(2) == 0 {
      driver.assume(field.name, 0)
      known.add(field.name)
    }
  }

  style = each(Style.all)
  for _ in 0..10 {
    changes = style.draw(edit rng, fields)
    if fewest_accesses(words, known, changes) is some(fewest) {
      expect driver.plan(changes).steps().size == fewest
      expect driver.plan(driver.group_by_word(changes)).steps().size <= fewest
    } else {
      expect driver.plan(changes) fails _
    }
  }
}
