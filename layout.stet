// A control block's layout, as its data sheet gives it, checked once and indexed for planning.

part proofs/layout

import json { Json }
import sha256
import ./masks { Kind, Masks }

pub data Field {
  name: Text,
  kind: Kind,
  // The field's lowest bit, where bit 0 is the word's least significant.
  at: Int,
  width: Int = 1,
  // Marks a trigger that resets the whole block, whichever code it's fired with.
  resets: Bool = false,
}

// Each bit of a word has to be in exactly one field or one of the three masks of reserved bits.
// There's no default, since a field that was left out by mistake would be overwritten.
pub data Word {
  address: u64,
  width: Int,
  fields: List<Field>,
  must_be_zero: u64 = 0,
  must_be_one: u64 = 0,
  // These are kept by writing back what was read, and are never taken from `reset`.
  must_keep: u64 = 0,
  // What the word holds after a reset, if the data sheet says.
  reset: u64? = none,
}

// This is only for a layout's digest.
Word is Json

pub type LayoutError =
  | bad_word_width(address: u64)
  | duplicate_address(address: u64)
  | duplicate_field(field: Text)
  | field_outside_word(field: Text)
  | field_overlaps(field: Text)
  | bad_reserved_bits(address: u64, bits: u64)
  | undescribed_bits(address: u64, bits: u64)
  | reset_too_large(address: u64)
  | only_triggers_reset(field: Text)

pub LayoutError is Shown {
  fn text(self) -> Text {
    match self {
      :bad_word_width(address) => "word {hex(address)} has to be 1 to 64 bits wide"
      :duplicate_address(address) => "two words have the address {hex(address)}"
      :duplicate_field(field) => "two fields are named {field}"
      :field_outside_word(field) => "{field} is empty or doesn't fit in its word"
      :field_overlaps(field) => "{field} overlaps another field or reserved bits"
      :bad_reserved_bits(address, bits) =>
        "bits {hex(bits)} of word {hex(address)} are reserved twice or lie outside it"
      :undescribed_bits(address, bits) =>
        "bits {hex(bits)} of word {hex(address)} are neither in a field nor reserved"
      :reset_too_large(address) => "the reset value of word {hex(address)} doesn't fit in it"
      :only_triggers_reset(field) => "{field} isn't a trigger, so it can't reset the block"
    }
  }
}

pub fn hex(number: u64) -> Text { "0x{number.hex(2)}" }

// Where a field is. `word` is a position in the layout's list of words.
pub data Place { word: Size, kind: Kind, shift: Shift, mask: u64 }

pub type Shift = Int where 0 <= it < 64

// Returns the field's value, given its word's.
pub fn Place.extract(self, word: u64) -> u64 { (word & @mask) >> @shift }

pub type Layout {
  pub readonly words: List<Word>,
  internal readonly masks: List<Masks>,
  internal readonly places: Map<Text, Place>,
  // Ties a plan to its layout, without comparing every word on each run.
  internal readonly digest: [u8; 32],
}
  // The masks and places say just what the words declare.
  claim masks_match(@masks, @words)
  claim has_every_field(@places, @words)
  claim has_only_fields(@places, @words)
  claim all_match(@places, @masks)
  // Nothing can be reached by way of something else.
  claim are_apart(@places)
  claim have_own_addresses(@words)

// Whether a field has a bit where it starts, and all its bits are in its word's mask for its kind.
pub spec fn Place.matches(self, masks: [Masks]) -> Bool {
  has_bit(@mask, @shift) and @word < masks.size and masks[@word].covers(@kind, @mask)
}

pub fn Layout.new(words: [Word]) -> Layout fails LayoutError {
  claim if succeeds { result.words == words }

  var masks = List<Masks>(), places = Map<Text, Place>(), addresses = Set<u64>()
  for index, word in words {
    invariant masks_match(masks, words[..index]), all_match(places, masks), are_apart(places)
    invariant has_every_field(places, words[..index]), has_only_fields(places, words)
    invariant have_own_addresses(words[..index])
    invariant every earlier in words[..index] { addresses.has(earlier.address) }

    if addresses.has(word.address) { fail :duplicate_address(word.address) }
    addresses.add(word.address)
    masks.push(word.masks())

    for at, field in word.fields {
      invariant all_match(places, masks), are_apart(places)
      invariant has_every_field(places, words[..index]), has_only_fields(places, words)
      invariant every earlier in word.fields[..at] { has_field(places, index, earlier) }

      if places.has(field.name) { fail :duplicate_field(field.name) }
      places[field.name] = Place {
        word: index,
        kind: field.kind,
        shift: field.at,
        mask: field.mask(),
      }
    }
  }

  Layout { words: copy words, masks, places, digest: sha256.sha256(json.encode(words)) }
}

// Names whatever holds the lowest of the given bits, for a message.
internal fn Layout.name_at(self, word: Size, bits: u64) -> Text {
  bit = bits.trailing_zeros()
  for field in @words[word].fields {
    if field.at <= bit < field.at + field.width { return field.name }
  }

  "reserved bit {bit} of word {hex(@words[word].address)}"
}

fn Word.masks(self) -> Masks fails LayoutError {
  claim if succeeds { @is_described_by(result) and have_own_bits(@fields) }
  claim if succeeds {
    every field in @fields {
      has_bit(field.bits(), field.at) and result.covers(field.kind, field.bits())
    }
  }

  if not 1 <= @width <= 64 { fail :bad_word_width(@address) }
  whole = low_bits(@width)
  if @reset is some(reset) and reset > whole { fail :reset_too_large(@address) }

  var masks = Masks {
    must_be_zero: @must_be_zero,
    must_be_one: @must_be_one,
    must_keep: @must_keep,
  }

  twice = (@must_be_zero & @must_be_one) | ((@must_be_zero | @must_be_one) & @must_keep)
  bad = twice | (masks.described() & ~whole)
  if bad != 0 { fail :bad_reserved_bits(@address, bad) }

  for at, field in @fields {
    invariant masks == @masks_with(@fields[..at]), masks.are_disjoint()
    invariant every earlier in @fields[..at] { masks.marks(earlier.bits(), earlier.resets) }
    invariant every earlier in @fields[..at] {
      has_bit(earlier.bits(), earlier.at) and masks.covers(earlier.kind, earlier.bits())
    }

    if not (1 <= field.width <= @width and 0 <= field.at <= @width - field.width) {
      fail :field_outside_word(field.name)
    }

    if field.resets and field.kind is not :trigger { fail :only_triggers_reset(field.name) }
    mask = field.mask()
    if (mask & masks.described()) != 0 { fail :field_overlaps(field.name) }
    prove every earlier in @fields[..at] { (earlier.bits() & mask) == 0 } by {
      free_bits_are_in_no_field(masks, earlier.kind, earlier.bits(), mask)
    }

    spec before = masks
    masks.add(field.kind, mask)
    if field.resets { masks.resets |= mask }
    proof marking_free_bits(before, masks, mask, field.resets)
  }

  if masks.described() != whole { fail :undescribed_bits(@address, whole & ~masks.described()) }
  masks
}

fn Field.mask(self) -> u64 {
  require 1 <= @width <= 64, 0 <= @at <= 64 - @width
  claim result == @bits(), has_bit(result, @at)

  low_bits(@width) << @at
}

fn low_bits(count: Int) -> u64 {
  require 1 <= count <= 64
  claim result == bits_below(count)

  u64.max_value() >> (64 - count)
}
