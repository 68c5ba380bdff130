// What a layout declares, in the terms that the planner's masks and places are checked against.

part of layout

pub spec fn bits_below(bit: Int) -> u64 {
  if bit <= 0 { 0 } else if bit >= 64 { u64.max_value() } else { ~(u64.max_value() <<% bit) }
}

pub spec fn Field.bits(self) -> u64 {
  opaque
  bits_below(@at + @width) & ~bits_below(@at)
}

spec fn bits_of_kind(fields: [Field], kind: Kind) -> u64 {
  last = fields.last() else return 0
  earlier = bits_of_kind(fields[..fields.size - 1], kind)
  if last.kind == kind { earlier | last.bits() } else { earlier }
}

spec fn bits_that_reset(fields: [Field]) -> u64 {
  last = fields.last() else return 0
  earlier = bits_that_reset(fields[..fields.size - 1])
  if last.resets { earlier | last.bits() } else { earlier }
}

// The masks that the word would have, with just these fields.
spec fn Word.masks_with(self, fields: [Field]) -> Masks {
  Masks {
    setting: bits_of_kind(fields, :setting),
    write_only: bits_of_kind(fields, :write_only),
    live: bits_of_kind(fields, :live),
    status: bits_of_kind(fields, :status),
    clear_on_read: bits_of_kind(fields, :clear_on_read),
    clear_on_one: bits_of_kind(fields, :clear_on_one),
    clear_on_zero: bits_of_kind(fields, :clear_on_zero),
    trigger: bits_of_kind(fields, :trigger),
    must_be_zero: @must_be_zero,
    must_be_one: @must_be_one,
    must_keep: @must_keep,
    resets: bits_that_reset(fields),
  }
}

// Whether each of the word's bits is in the one mask that it was declared to be in.
spec fn Word.is_described_by(self, masks: Masks) -> Bool {
  masks == @masks_with(@fields)
    and masks.are_disjoint()
    and masks.covers(:trigger, masks.resets)
    and (every field in @fields { masks.marks(field.bits(), field.resets) })
    and masks.described() == bits_below(@width)
}

spec fn masks_match(masks: [Masks], words: [Word]) -> Bool {
  masks.size == words.size and every index, word in words { word.is_described_by(masks[index]) }
}

// Whether writing this value to this address fires a trigger that resets the block.
pub spec fn Layout.is_reset_by(self, address: u64, value: u64) -> Bool {
  opaque
  any index, word in @words {
    word.address == address and (value & @masks[index].resets) != 0
  }
}

spec fn Place.is_of(self, field: Field) -> Bool {
  @kind == field.kind and @shift == field.at and @mask == field.bits()
}

spec fn has_field(places: Map<Text, Place>, word: Int, field: Field) -> Bool {
  places.get(field.name) is some(place) and place.word == word and place.is_of(field)
}

spec fn has_every_field(places: Map<Text, Place>, words: [Word]) -> Bool {
  every index, word in words {
    every field in word.fields { has_field(places, index, field) }
  }
}

spec fn has_only_fields(places: Map<Text, Place>, words: [Word]) -> Bool {
  every name, place in places {
    place.word < words.size
      and any field in words[place.word].fields { field.name == name and place.is_of(field) }
  }
}

spec fn all_match(places: Map<Text, Place>, masks: [Masks]) -> Bool {
  every _, place in places { place.matches(masks) }
}

spec fn are_apart(places: Map<Text, Place>) -> Bool {
  every name, place in places {
    every other_name, other in places {
      name == other_name or place.word != other.word or (place.mask & other.mask) == 0
    }
  }
}

spec fn have_own_bits(fields: [Field]) -> Bool {
  every j in 0..fields.size {
    every i in 0..j { (fields[i].bits() & fields[j].bits()) == 0 }
  }
}

spec fn have_own_addresses(words: [Word]) -> Bool {
  every j in 0..words.size {
    every i in 0..j { words[i].address != words[j].address }
  }
}

proof fn free_bits_are_in_no_field(masks: Masks, kind: Kind, bits: u64, free: u64) {
  require masks.covers(kind, bits), (free & masks.described()) == 0
  claim (bits & free) == 0
}

proof fn marking_free_bits(before: Masks, after: Masks, free: u64, resets: Bool) {
  require before.covers(:trigger, before.resets), (free & before.described()) == 0
  require after.resets == if resets { before.resets | free } else { before.resets }
  claim after.marks(free, resets)
  claim every bits: u64 {
    every marked: Bool {
      if (bits & free) == 0 and before.marks(bits, marked) { after.marks(bits, marked) }
    }
  }
}
