// Random layouts, and requests that suit them.

import fieldplan { Change, Field, Kind, Word }
import random { Rng }

pub fn largest(width: Int) -> u64 { u64.max_value() >> (64 - width) }

pub fn random_bits(edit rng: Rng, width: Int) -> u64 {
  ((u64(rng.below(1 << 32)) << 32) | u64(rng.below(1 << 32))) & largest(width)
}

// There are few words and few fields, so that requests often meet in one word.
pub fn random_words(edit rng: Rng) -> List<Word> {
  List.filled_by(1 + rng.below(3), index => random_word(edit rng, address: u64(index) * 8))
}

fn random_word(edit rng: Rng, address: u64) -> Word {
  width = [3, 8, 16, 32, 64][rng.below(5)]
  var word = Word { address, width, fields: [] }, at = 0
  if rng.below(2) == 0 { word.reset = random_bits(edit rng, width) }

  while at < width {
    size = if rng.below(3) == 0 { 1 } else { 1 + rng.below(width - at) }
    mask = largest(size) << at
    match rng.below(12) {
      0 => word.must_be_zero |= mask
      1 => word.must_be_one |= mask
      2 => word.must_keep |= mask
      else => {
        kind: Kind = if rng.below(4) == 0 { :setting } else { Kind.all[rng.below(Kind.all.size)] }
        resets = kind is :trigger and rng.below(2) == 0
        word.fields.push(Field { name: "field_{address}_{at}", kind, at, width: size, resets })
      }
    }

    at += size
  }

  word
}

// A unit's own `must_keep` bits, by address. They never match a reset value.
pub fn random_trims(edit rng: Rng, words: [Word]) -> Map<u64, u64> {
  var trims = Map<u64, u64>()
  for word in words {
    bits = random_bits(edit rng, word.width) & word.must_keep
    is_as_reset = word.reset is some(reset) and bits == (reset & word.must_keep)
    trims[word.address] = if is_as_reset { bits ^ word.must_keep } else { bits }
  }

  trims
}

pub fn random_change(edit rng: Rng, field: Field) -> Change {
  value = random_bits(edit rng, field.width)
  if field.kind is not :write_only | :trigger and rng.below(4) == 0 { return :get(field.name) }

  match field.kind {
    :setting | :write_only | :live => :set(field.name, value)
    :status => :get(field.name)
    :clear_on_read => :clear(field.name)
    :clear_on_one | :clear_on_zero => if rng.below(2) == 0 {
      :clear(field.name)
    } else {
      :clear_bits(field.name, value)
    }
    :trigger => if field.width == 1 {
      :fire(field.name)
    } else {
      :fire_with(field.name, max(value, 1))
    }
  }
}

fn random_request(edit rng: random.Rng, fields: [Field]) -> List<Change> {
  var changes = List<Change>()
  for _ in 0..=rng.below(5) {
    changes.push(random_change(edit rng, fields[rng.below(fields.size)]))
  }

  changes
}

// A request with thens and pauses, where some of the gets have become waits.
fn random_sequence(edit rng: Rng, fields: [Field]) -> List<Change> {
  var changes = List<Change>()
  for change in random_request(edit rng, fields) {
    if rng.below(10) == 0 { changes.push(:then) }
    if change is :get(name) and rng.below(2) == 0 {
      field = fields.first_where(field => field.name == name) else panic("it was just drawn")
      value = random_bits(edit rng, field.width)
      changes.push(:wait(field.name, value, u64(1 + rng.below(3)), u64(rng.below(3))))
    } else {
      changes.push(change)
    }

    if rng.below(10) == 0 { changes.push(:pause(u64(rng.below(3)))) }
  }

  changes
}

// Plain requests are drawn on their own too, since they share more accesses.
pub type Style = plain | sequence

pub fn Style.draw(self, edit rng: Rng, fields: [Field]) -> List<Change> {
  match self {
    :plain => random_request(edit rng, fields)
    :sequence => random_sequence(edit rng, fields)
  }
}
