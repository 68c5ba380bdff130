// How changes are gathered into shared accesses.

import fieldplan { Change, Driver, Field, Kind, Layout, Word }
import random
import ./model { fewest_accesses, is_gap, look_up, name_of }
import ./random_blocks { Style, random_words }
import ./slow_drive { slow_rig }

fn changes_to(field: Field) -> List<Change> {
  match field.kind {
    :setting | :live => [:set(field.name, 1), :get(field.name)]
    :write_only => [:set(field.name, 1)]
    :status | :clear_on_read => [:get(field.name)]
    :clear_on_one | :clear_on_zero => [:clear(field.name), :get(field.name)]
    :trigger => [:fire(field.name)]
  }
}

// The planner and the model both share an access whenever they can, which might have been a
// mistake.
test "a request is only refused if no way of sharing accesses would be safe" {
  set_time_limit(120s)
  kinds = [each(Kind.all), each(Kind.all), each(Kind.all)]
  var word = Word { address: 0, width: 3, fields: [] }
  for at, kind in kinds {
    resets = kind is :trigger and each(false, true)
    word.fields.push(Field { name: "field_{at}", kind, at, resets })
  }

  if word.fields.any(field => field.resets) and each(false, true) { word.reset = 0 }
  words: List<Word> = [word]
  driver = Driver(Layout(words))
  choices = word.fields.flat_map(changes_to)

  // Each number stands for a request of four changes, one for each of its digits.
  for number in 0..choices.size.pow(4) {
    changes = List.filled_by(4, at => choices[number / choices.size.pow(at) % choices.size])
    if fewest_accesses(words, Set(), changes) is not none {
      expect driver.plan(changes) succeeds
    } else {
      expect driver.plan(changes) fails _
    }
  }
}

test "whatever is remembered, no other way of sharing accesses is safe and shorter" (seed: Int) {
  var rng = random.new(seed)
  words = random_words(edit rng)
  fields = words.flat_map(word => word.fields)
  if fields.is_empty() { return }

  var driver = Driver(Layout(words)), known = Set<Text>()
  for field in fields {
    if field.kind is :setting | :write_only and rng.below(2) == 0 {
      driver.assume(field.name, 0)
      known.add(field.name)
    }
  }

  style = each(Style.all)
  for _ in 0..10 {
    changes = style.draw(edit rng, fields)
    if fewest_accesses(words, known, changes) is some(fewest) {
      expect driver.plan(changes).steps().size == fewest
      expect driver.plan(driver.group_by_word(changes)).steps().size <= fewest
    } else {
      expect driver.plan(changes) fails _
    }
  }
}

fn is_trigger(change: Change) -> Bool { change is :fire(_) | :fire_with(_, _) }

fn expect_grouped(words: [Word], changes: [Change], grouped: [Change]) {
  expect grouped.last() == changes.last()
  for word in words {
    own = changes.filter(change => not is_gap(change) and look_up(words, name_of(change)).0 == word)
    first = own.first() else continue
    start = grouped.find(first) else panic("a change was lost")
    expect grouped[start..start + own.size] == own
  }
}

test "between barriers, grouping loses no change, and keeps each word's order and the last change" (
  seed: Int,
) {
  var rng = random.new(seed)
  words = random_words(edit rng)
  fields = words.flat_map(word => word.fields)
  if fields.is_empty() { return }

  style = each(Style.all)
  changes = style.draw(edit rng, fields) + style.draw(edit rng, fields)
  grouped = Driver(Layout(words)).group_by_word(changes)
  expect grouped.size == changes.size
  var start = 0
  for end in 1..=changes.size {
    last = changes[end - 1]
    if end == changes.size or is_trigger(last) or is_gap(last) or last is :wait(_, _, _, _) {
      expect_grouped(words, changes[start..end], grouped[start..end])
      start = end
    }
  }
}

fn are_the_same_changes(changes: [Change], others: [Change]) -> Bool {
  changes.map(change => "{change}").sorted() == others.map(change => "{change}").sorted()
}

test "grouping leaves every trigger with the same changes before it and after it" (seed: Int) {
  var rng = random.new(seed)
  words = random_words(edit rng)
  fields = words.flat_map(word => word.fields)
  if fields.is_empty() { return }

  style = each(Style.all)
  changes = List.filled_by(4, _ => style.draw(edit rng, fields)).flat_map(request => request)
  grouped = Driver(Layout(words)).group_by_word(changes)
  for at, change in changes {
    if not is_trigger(change) { continue }
    expect grouped[at] == change
    expect are_the_same_changes(grouped[..at], changes[..at])
    expect are_the_same_changes(grouped[at + 1..], changes[at + 1..])
  }
}

test "grouping moves no setting past a trigger" {
  changes: List<Change> = each(
    [:fire("stop"), :set("gain", 5), :fire("start")],
    [:set("gain", 4), :fire("start"), :set("gain", 5)],
  )

  expect slow_rig().driver.group_by_word(changes) == changes
}

test "the changes on each side of a trigger are still grouped" {
  expect slow_rig().driver.group_by_word([
    :set("mode", 2),
    :set("gain", 4),
    :set("fan", 1),
    :set("limit", 3),
    :fire("start"),
    :set("gain", 5),
    :set("fan", 2),
    :set("limit", 6),
  ])
    == [
      :set("fan", 1),
      :set("gain", 4),
      :set("limit", 3),
      :set("mode", 2),
      :fire("start"),
      :set("fan", 2),
      :set("gain", 5),
      :set("limit", 6),
    ]
}

test "values come back in the order of the grouped list" {
  var rig = slow_rig()
  rig.block.poke("level", 9)
  grouped = rig.driver.group_by_word([:get("level"), :get("limit"), :get("fan")])
  expect rig.apply(grouped) == [2, 9, 0]
}
