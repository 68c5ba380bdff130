// What `group_by_word` keeps, on random requests.

import fieldplan { Change, Driver, Layout, Word }
import random
import ./support/model { is_gap, look_up, name_of }
import ./support/random_blocks { Style, random_words }

fn is_trigger(change: Change) -> Bool { change is :fire(_) | :fire_with(_, _) }

fn expect_grouped(words: [Word], changes: [Change], grouped: [Change]) {
  expect grouped.last() == changes.last()
  for word in words {
    own = changes.filter(change => not is_gap(change) and look_up(words, name_of(change)).0 == word)
    first = own.first() else continue
    start = grouped.find(first) else panic("a change was lost")
    expect grouped[start..start + own.size] == own
  }
}

test "between barriers, grouping loses no change, and keeps each word's order and the last change" (
  seed: Int,
) {
  var rng = random.new(seed)
  words = random_words(edit rng)
  fields = words.flat_map(word => word.fields)
  if fields.is_empty() { return }

  style = each(Style.all)
  changes = style.draw(edit rng, fields) + style.draw(edit rng, fields)
  grouped = Driver(Layout(words)).group_by_word(changes)
  expect grouped.size == changes.size
  var start = 0
  for end in 1..=changes.size {
    last = changes[end - 1]
    if end == changes.size or is_trigger(last) or is_gap(last) or last is :wait(_, _, _, _) {
      expect_grouped(words, changes[start..end], grouped[start..end])
      start = end
    }
  }
}

fn are_the_same_changes(changes: [Change], others: [Change]) -> Bool {
  changes.map(change => "{change}").sorted() == others.map(change => "{change}").sorted()
}

test "grouping leaves every trigger with the same changes before it and after it" (seed: Int) {
  var rng = random.new(seed)
  words = random_words(edit rng)
  fields = words.flat_map(word => word.fields)
  if fields.is_empty() { return }

  style = each(Style.all)
  changes = List.filled_by(4, _ => style.draw(edit rng, fields)).flat_map(request => request)
  grouped = Driver(Layout(words)).group_by_word(changes)
  for at, change in changes {
    if not is_trigger(change) { continue }
    expect grouped[at] == change
    expect are_the_same_changes(grouped[..at], changes[..at])
    expect are_the_same_changes(grouped[at + 1..], changes[at + 1..])
  }
}
