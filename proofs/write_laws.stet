// The laws that a composed word obeys, stated against what the hardware does with it, and against
// what the caller declared and asked for. No code uses them, so they're a part of writing.stet to
// have them proved wherever the package is.

part of writing

// What a word holds after `written` is written to it, and before any reset that it fires.
spec fn after_write(masks: Masks, held: u64, written: u64) -> u64 {
  stored = masks.setting | masks.write_only | masks.live | masks.must_keep
  cleared = (masks.clear_on_one & written) | (masks.clear_on_zero & ~written)
  (written & stored) | (held & ~stored & ~cleared)
}

// `held` is what the word really holds as the write arrives, and `believed` is what the driver
// thinks it holds. They need only agree on the neighbors, so a flag may be raised at any moment.
pub proof fn a_write_does_only_what_was_asked(
  masks: Masks,
  patch: Patch,
  held: u64,
  believed: u64,
) {
  require masks.are_disjoint(), patch.suits(masks)
  require ((held ^ believed) & neighbors(masks, patch)) == 0

  spec written = compose(masks, patch, believed)
  spec after = after_write(masks, held, written)

  // A plan composes the word without its neighbors, and the driver adds them as it runs.
  claim written == (compose(masks, patch, 0) | (believed & neighbors(masks, patch)))

  // No other bit is cleared or altered.
  claim ((after ^ held) & ~(patch.set | patch.pulses)) == 0

  // The triggers that were asked for fire, and no others.
  claim (written & masks.trigger) == (patch.pulses & masks.trigger)

  // The new values are stored, and the flags that were named are cleared.
  claim (after & patch.set) == patch.values
  claim (after & patch.pulses & ~masks.trigger) == 0

  // Reserved bits are written as the layout demands.
  claim (written & masks.must_be_zero) == 0
  claim (written & masks.must_be_one) == masks.must_be_one
  claim (written & masks.must_keep) == (held & masks.must_keep)
  claim (written & ~masks.described()) == 0
}

// The driver is proved to repeat only a write that `only_stores`. Whatever the block does to its
// flags and status after the first, the second changes nothing and fires nothing.
pub proof fn a_second_write_does_nothing(masks: Masks, held: u64, written: u64, later: u64) {
  spec steady = masks.setting | masks.write_only | masks.must_keep

  require masks.are_disjoint(), masks.only_stores(written)
  require ((later ^ after_write(masks, held, written)) & steady) == 0

  claim after_write(masks, later, written) == later
  claim (written & masks.trigger) == 0
}

// The laws below are about any exchange of an accepted plan, and this is the word that `Driver.run`
// is proved to write for it.
spec fn word_for(exchange: Exchange, layout: Layout, held: u64) -> u64 {
  compose(layout.masks.get(exchange.visit.word) else Masks {}, exchange.visit.patch, held)
}

pub proof fn reserved_bits_are_written_as_declared(layout: Layout, exchange: Exchange, held: u64) {
  require exchange.is_sound(layout)

  spec word = layout.words[exchange.visit.word]
  spec written = word_for(exchange, layout, held)

  claim (written & word.must_be_zero) == 0
  claim (written & word.must_be_one) == word.must_be_one
  claim (written & word.must_keep) == (held & word.must_keep)
  claim (written & ~bits_below(word.width)) == 0

  a_write_does_only_what_was_asked(
    layout.masks[exchange.visit.word],
    exchange.visit.patch,
    held,
    held,
  )
}

// The bits that have no effect when they're written to a field of this kind.
spec fn harmless(kind: Kind, held: u64) -> u64 {
  match kind {
    :setting | :write_only | :live => held
    :clear_on_zero => u64.max_value()
    :clear_on_one | :trigger | :status | :clear_on_read => 0
  }
}

pub proof fn an_unnamed_field_is_left_alone(
  layout: Layout,
  exchange: Exchange,
  field: Field,
  held: u64,
) {
  require exchange.is_sound(layout), exchange.does_its_changes(layout)
  require layout.words[exchange.visit.word].fields.has(field)
  require every change in exchange.changes { change.field() != field.name }

  claim (word_for(exchange, layout, held) & field.bits())
    == (harmless(field.kind, held) & field.bits())
  claim not (exchange.reads and field.kind is :clear_on_read)

  place = layout.places[field.name]
  effects.nothing_is_asked_unless_named(field.name, place, exchange.changes)
  untouched_bits_are_harmless(layout.masks[place.word], exchange.visit, place, held)
}

pub proof fn each_change_is_made(
  layout: Layout,
  exchange: Exchange,
  name: Str,
  change: Change,
  place: Place,
  effect: Effect,
  held: u64,
) {
  require exchange.is_sound(layout), exchange.does_its_changes(layout), exchange.changes.has(change)
  require change.field() == name,
    layout.places.get(name) == place,
    asked_by(change, place).has(effect)

  claim exchange.address == layout.words[place.word].address
  claim if effect is :fetch {
    exchange.reads
  } else {
    exchange.visit.writes() and has_effect(word_for(exchange, layout, held), place, effect)
  }

  effects.each_change_is_asked(name, change, place, exchange.changes, effect)
  touched_bits_take_effect(layout.masks[place.word], exchange.visit, place, effect, held)
}

spec fn has_effect(written: u64, place: Place, effect: Effect) -> Bool {
  match effect {
    :store(_, value) => place.extract(written) == value
    :pulse(value) =>
      place.extract(if place.kind is :clear_on_zero { ~written } else { written }) == value
    :fetch => false
  }
}

proof fn touched_bits_take_effect(
  masks: Masks,
  visit: Visit,
  place: Place,
  effect: Effect,
  held: u64,
) {
  spec patch = visit.patch
  spec written = compose(masks, patch, held)

  require masks.are_disjoint(), masks.covers(place.kind, place.mask)
  require done_by_visit(visit, place).has(effect), place.word != visit.word or patch.suits(masks)
  require if effect is :store(bits, _) { bits == place.mask }

  claim place.word == visit.word
  claim if effect is :fetch {
    visit.fetched != 0
  } else {
    visit.writes() and has_effect(written, place, effect)
  }

  prove place.word == visit.word
  touched_bits_are_written(masks, patch, place.kind, place.mask, held)
}

proof fn touched_bits_are_written(masks: Masks, patch: Patch, kind: Kind, mask: u64, held: u64) {
  spec written = compose(masks, patch, held)

  require masks.are_disjoint(), masks.covers(kind, mask), patch.suits(masks)

  claim if (patch.set & mask) == mask { (written & mask) == (patch.values & mask) }
  claim if (patch.pulses & mask) != 0 { kind is :clear_on_one | :clear_on_zero | :trigger }
  claim if kind is :clear_on_one | :trigger { (written & mask) == (patch.pulses & mask) }
  claim if kind is :clear_on_zero { (~written & mask) == (patch.pulses & mask) }
}

proof fn untouched_bits_are_harmless(masks: Masks, visit: Visit, place: Place, held: u64) {
  require masks.are_disjoint(), masks.covers(place.kind, place.mask), visit.patch.suits(masks)
  require place.word == visit.word, done_by_visit(visit, place).is_empty()
  claim (compose(masks, visit.patch, held) & place.mask)
    == (harmless(place.kind, held) & place.mask)
  claim (visit.fetched & place.mask) == 0

  prove ((visit.patch.set | visit.patch.pulses | visit.fetched) & place.mask) == 0
}
