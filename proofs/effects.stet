// What a request asks of each field, and what an access does to it, in terms that can be compared.

import ../change { Action, Change }
import ../compose { Patch }
import ../layout { Place }
import ../masks { Masks }
import ../visit { Visit }

pub spec type Effect =
  // These bits of the word are overwritten, so that the field holds the value.
  | store(bits: u64, value: u64)
  // These of the field's flags are cleared, or it's fired with this code.
  | pulse(value: u64)
  // The field is read on purpose.
  | fetch

// Whether a field takes this change, as the README's table has it.
pub spec fn is_valid(change: Change, place: Place) -> Bool {
  largest = place.mask >> place.shift
  match change {
    :set(_, value) => place.kind is :setting | :write_only | :live and (value & ~largest) == 0
    :clear(_) => place.kind is :clear_on_read | :clear_on_one | :clear_on_zero
    :clear_bits(_, bits) => place.kind is :clear_on_one | :clear_on_zero and (bits & ~largest) == 0
    :fire(_) => place.kind is :trigger and place.mask.is_power_of_two()
    :fire_with(_, code) => place.kind is :trigger and code != 0 and (code & ~largest) == 0
    :get(_) => place.kind is not :write_only | :trigger
    :wait(_, value, tries, _) =>
      place.kind is not :write_only | :trigger and (value & ~largest) == 0 and tries > 0
    :then | :pause(_) => false
  }
}

// What a change asks of the field that it names.
pub spec fn asked_by(change: Change, place: Place) -> [Effect] {
  match change {
    :set(_, value) => [:store(place.mask, value)]
    :clear(_) if place.kind is :clear_on_read => [:fetch]
    :clear(_) => [:pulse(place.mask >> place.shift)]
    :clear_bits(_, 0) => []
    :clear_bits(_, value) | :fire_with(_, value) => [:pulse(value)]
    :fire(_) => [:pulse(1)]
    :get(_) | :wait(_, _, _, _) => [:fetch]
    :then | :pause(_) => []
  }
}

// All that some changes ask of one field, in order. That's nothing if they don't name it.
pub spec fn asked_of(name: Str, place: Place, changes: [Change]) -> [Effect] {
  last = changes.last() else return []
  earlier = asked_of(name, place, changes[..changes.size - 1])
  if last.field() == name { earlier + asked_by(last, place) } else { earlier }
}

spec fn done_by_patch(patch: Patch, place: Place) -> [Effect] {
  overwritten = patch.set & place.mask
  stores: [Effect] = if overwritten == 0 {
    []
  } else {
    [:store(overwritten, place.extract(patch.values))]
  }

  pulses: [Effect] = if (patch.pulses & place.mask) == 0 {
    []
  } else {
    [:pulse(place.extract(patch.pulses))]
  }

  stores + pulses
}

pub spec fn done_by_action(action: Action, place: Place) -> [Effect] {
  if action is :write(patch) { done_by_patch(patch, place) } else { [:fetch] }
}

// All that a visit's read and write do to one field, in order.
pub spec fn done_by_visit(visit: Visit, place: Place) -> [Effect] {
  opaque
  if place.word != visit.word { return [] }
  fetches: [Effect] = if (visit.fetched & place.mask) == 0 { [] } else { [:fetch] }
  fetches + done_by_patch(visit.patch, place)
}

pub spec fn merged(visit: Visit, place: Place, action: Action) -> Visit {
  fires = visit.fires or place.kind is :trigger
  :write(patch) = action else return Visit { ..visit, fetched: visit.fetched | place.mask, fires }
  Visit { ..visit, patch: joined(visit.patch, patch), fires }
}

spec fn joined(a: Patch, b: Patch) -> Patch {
  Patch { set: a.set | b.set, values: a.values | b.values, pulses: a.pulses | b.pulses }
}

// An action that joins a visit comes after all that the visit already did to its field.
pub proof fn merging_appends(visit: Visit, masks: Masks, place: Place, action: Action) {
  require visit.can_add(masks, place, action), action.suits(place), place.mask != 0
  require (visit.patch.values & ~visit.patch.set) == 0
  claim done_by_visit(merged(visit, place, action), place)
    == done_by_visit(visit, place) + done_by_action(action, place)

  if action is :write(patch) {
    only_own_bits_count(visit.patch, Patch {}, place)
    only_own_bits_count(joined(visit.patch, patch), patch, place)
  }
}

pub proof fn merging_spares_others(visit: Visit, place: Place, action: Action, other: Place) {
  require place.word == visit.word, action.suits(place)
  require other.word != place.word or (other.mask & place.mask) == 0
  claim done_by_visit(merged(visit, place, action), other) == done_by_visit(visit, other)

  if other.word == place.word and action is :write(patch) {
    only_own_bits_count(joined(visit.patch, patch), visit.patch, other)
  }
}

proof fn only_own_bits_count(a: Patch, b: Patch, place: Place) {
  require (a.set & place.mask) == (b.set & place.mask)
  require (a.values & place.mask) == (b.values & place.mask)
  require (a.pulses & place.mask) == (b.pulses & place.mask)
  claim done_by_patch(a, place) == done_by_patch(b, place)
}

pub proof fn nothing_is_asked_unless_named(name: Str, place: Place, changes: [Change]) {
  require every change in changes { change.field() != name }
  claim asked_of(name, place, changes).is_empty()
}

pub proof fn each_change_is_asked(
  name: Str,
  change: Change,
  place: Place,
  changes: [Change],
  effect: Effect,
) {
  require change.field() == name, changes.has(change), asked_by(change, place).has(effect)
  claim asked_of(name, place, changes).has(effect)

  if changes[changes.size - 1] != change {
    each_change_is_asked(name, change, place, changes[..changes.size - 1], effect)
  }
}
