// What a caller can ask for, and what each request means in bits.

import ./compose { Patch }
import ./proofs/effects { asked_by, done_by_action, is_valid }
import ./layout { Layout, Place }
import ./masks { Kind }

pub type Change =
  // Stores a value in a setting, or in a write-only or live field.
  | set(field: Str, value: u64)
  // Clears all of a field's flags, in whichever way they're cleared.
  | clear(field: Str)
  // Clears just some of them, such as those that were seen. They have to be cleared by writing.
  | clear_bits(field: Str, bits: u64)
  // Fires a trigger of one bit.
  | fire(field: Str)
  // Fires a trigger by writing a code, which can't be zero.
  | fire_with(field: Str, code: u64)
  // Returns a field's value. If its flags clear when read, this clears them.
  | get(field: Str)
  // A `:get` that repeats until the field has the value, with a pause of that many microseconds
  // between tries. A clear-on-read field's value is every bit that any of the reads has shown. If
  // they're the next accesses after a reset, one that shows the whole word as ones never matches.
  | wait(field: Str, value: u64, tries: u64, pause: u64)
  // Keeps changes apart: nothing before it shares an access with anything after it.
  | then
  // Does the same, and has the bus let some time pass.
  | pause(microseconds: u64)

internal fn Change.field(self) -> Str? {
  match self {
    :set(field, _) | :clear_bits(field, _) | :fire_with(field, _) => field
    :clear(field) | :fire(field) | :get(field) | :wait(field, _, _, _) => field
    :then | :pause(_) => none
  }
}

// Why a request wasn't carried out. Nothing has been read or written.
pub type Refusal =
  | unknown_field(field: Text)
  | wrong_kind(field: Text, kind: Kind)
  | too_large(field: Text, value: u64)
  | needs_code(field: Text)
  | no_tries(field: Text)
  // A read that was asked for would clear a flag that wasn't named with it.
  | would_clear(flag: Text)
  // A write needs a neighbor that isn't remembered, and reading it would clear the flag.
  | unsafe_to_read(neighbor: Text, flag: Text)
  // A write needs a write-only neighbor that isn't remembered.
  | unreadable_neighbor(neighbor: Text)
  // A write needs a neighbor that the block may change at any moment.
  | live_neighbor(neighbor: Text)
  // The plan relies on a value that this driver doesn't remember. A new plan may read it.
  | forgotten(neighbor: Text)
  // The plan was made for another layout.
  | wrong_layout

pub Refusal is Shown {
  fn text(self) -> Text {
    match self {
      :unknown_field(field) => "there's no field named {field}"
      :wrong_kind(field, kind) => "that can't be done to {field}, whose kind is {kind.name}"
      :too_large(field, value) => "{value} doesn't fit in {field}"
      :needs_code(field) => "{field} has to be fired with a code other than zero"
      :no_tries(field) => "a wait for {field} needs at least one try"
      :would_clear(flag) => "the read would also clear {flag}"
      :unsafe_to_read(neighbor, flag) =>
        "{neighbor} isn't remembered, and reading it would clear {flag}"
      :unreadable_neighbor(neighbor) => "{neighbor} isn't remembered, and can't be read back"
      :live_neighbor(neighbor) =>
        "the block changes {neighbor} by itself, so each write to its word has to set it"
      :forgotten(neighbor) => "the plan relies on {neighbor}, which isn't remembered now"
      :wrong_layout => "the plan was made for another layout"
    }
  }
}

// How a change is made. A `report` is a read whose value the caller gets.
pub type Action = write(Patch) | report | clear_by_reading

pub fn locate(layout: Layout, field: Str) -> Place fails Refusal {
  claim succeeds == layout.places.has(field)
  claim if succeeds {
    layout.places.get(field) == result and result.matches(layout.masks)
  }

  layout.places.get(field) else fail :unknown_field(field)
}

pub fn action_for(change: Change, place: Place) -> Action fails Refusal {
  claim succeeds == is_valid(change, place)
  claim if succeeds {
    result.suits(place) and (result is :report) == (change is :get(_) | :wait(_, _, _, _))
  }

  claim if succeeds and has_bit(place.mask, place.shift) {
    done_by_action(result, place) == asked_by(change, place)
  }

  match (change, place.kind) {
    (:set(field, value), :setting | :write_only | :live) =>
      :write(Patch { set: place.mask, values: positioned(field, place, value) })
    (:clear(_), :clear_on_one | :clear_on_zero) => :write(Patch { pulses: place.mask })
    (:clear(_), :clear_on_read) => :clear_by_reading
    (:clear_bits(field, bits), :clear_on_one | :clear_on_zero) =>
      :write(Patch { pulses: positioned(field, place, bits) })
    (:fire(_), :trigger) if place.mask.is_power_of_two() => :write(Patch { pulses: place.mask })
    (:fire(field) | :fire_with(field, 0), :trigger) => fail :needs_code(field)
    (:fire_with(field, code), :trigger) => :write(Patch { pulses: positioned(field, place, code) })
    (:get(_), kind) if kind is not :write_only | :trigger => :report
    (:wait(field, value, tries, _), kind) if kind is not :write_only | :trigger => {
      _ = positioned(field, place, value)
      if tries == 0 { fail :no_tries(field) }
      :report
    }
    else => fail :wrong_kind(change.field() else panic("only a field has a place"), place.kind)
  }
}

// Moves a value to its field's bits.
pub fn positioned(field: Str, place: Place, value: u64) -> u64 fails Refusal {
  claim if succeeds {
    (result & ~place.mask) == 0 and place.extract(result) == value
  }

  if (value & ~(place.mask >> place.shift)) != 0 { fail :too_large(field, value) }
  value << place.shift
}

// Whether a write stays inside its own field, and is made in the way that its kind calls for.
pub spec fn Action.suits(self, place: Place) -> Bool {
  :write(patch) = self else return true

  ((patch.set | patch.pulses) & ~place.mask) == 0
    and (patch.values & ~patch.set) == 0
    and (patch.set == 0 or place.kind is :setting | :write_only | :live)
    and (patch.pulses == 0 or place.kind is :clear_on_one | :clear_on_zero | :trigger)
}
