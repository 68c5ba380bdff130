// A simulated control block, which stands in for the bus and records what each access does.
//
// It works a field at a time from the layout as it was declared, and shares none of the planner's
// masks, so that it can show the planner's mistakes.

pub module

import ./change { Refusal }
import ./fieldplan { Bus }
import ./layout { Field, Layout, Word, hex }

// An access, one of the effects that follow it, or a pause.
pub type Event =
  | read(address: u64, value: u64)
  | wrote(address: u64, value: u64)
  | changed(field: Text, from: u64, to: u64)
  | cleared(field: Text, bits: u64)
  | fired(field: Text, code: u64)
  // A trigger has reset the block. This follows the other effects of its write.
  | reset
  | broke_reserved(address: u64, bits: u64)
  | bus_failed(address: u64)
  | paused(microseconds: u64)

pub Event is Shown {
  fn text(self) -> Text {
    match self {
      :read(address, value) => "read {hex(address)} -> {hex(value)}"
      :wrote(address, value) => "write {hex(address)} <- {hex(value)}"
      :changed(field, from, to) => "{field} changed from {from} to {to}"
      :cleared(field, bits) => "{field} cleared (bits {hex(bits)})"
      :fired(field, code) => "{field} fired (code {code})"
      :reset => "the block was reset"
      :broke_reserved(address, bits) =>
        "reserved bits {hex(bits)} of {hex(address)} written wrongly"
      :bus_failed(address) => "bus failed at {hex(address)}"
      :paused(microseconds) => "pause {microseconds} us"
    }
  }
}

// An access fails either before it reaches the block, or after it has taken effect.
pub type BusFault = request_lost | reply_lost

pub type Block {
  words: Map<u64, Word>,
  values: Map<Text, FieldValue>,
  // What each word's `must_keep` bits hold, by its address.
  kept: Map<u64, u64>,
  outage: Outage? = none,
  events: List<Event> = [],
}

// Some accesses will still succeed, and then some will fail.
data Outage { successes_left: Size, failures_left: Size, fault: BusFault }

data FieldValue {
  value: u64,
  largest: u64,
  initial: u64,
  // The values that it's still to be given, in the order that they were asked for.
  planned_pokes: List<PlannedPoke> = [],
}

// `reads_left` counts the reads of the field's word, up to the one that's to show the value.
data PlannedPoke { reads_left: Int, value: u64 }

// What a word's `must_keep` bits hold until they're poked. With no reset value they're mixed, so
// that a write of all zeros or all ones shows.
fn default_kept_bits(word: Word) -> u64 { word.must_keep & (word.reset else 0xa5a5_a5a5_a5a5_a5a5) }

// Makes a block that has just been reset. Fields with no reset value start at zero.
pub fn Block.new(layout: Layout) -> Block {
  var values = Map<Text, FieldValue>()
  for word in layout.words {
    for field in word.fields {
      value = extract(field, word.reset else 0)
      values[field.name] = FieldValue {
        value,
        largest: extract(field, u64.max_value()),
        initial: value,
      }
    }
  }

  Block {
    words: Map.of(layout.words, word => (word.address, word)),
    values,
    kept: Map.of(layout.words, word => (word.address, default_kept_bits(word))),
  }
}

// Returns what a field holds, with no side effects, or none if there's no such field.
pub fn Block.peek(self, field: Str) -> u64? { @values.get(field)?.value }

// Changes a field from the hardware's side, as when a fault is raised.
pub fn Block.poke(edit self, field: Str, value: u64) fails Refusal {
  edit held = @values.get(field) else fail :unknown_field(field)
  if value > held.largest { fail :too_large(field, value) }
  held.value = value
}

// Pokes a field just before the `nth` read of its word from now, where 1 is the next to reach the
// block. Several such orders can be pending, and they survive a reset.
pub fn Block.poke_before_read(edit self, field: Str, value: u64, nth: Int) fails Refusal {
  require nth >= 1

  edit held = @values.get(field) else fail :unknown_field(field)
  if value > held.largest { fail :too_large(field, value) }
  held.planned_pokes.push(PlannedPoke { reads_left: nth, value })
}

// There's no word at the address, or some of the bits are outside its `must_keep` mask.
pub data NotKept { address: u64, bits: u64 }

pub NotKept is Shown {
  fn text(self) -> Text {
    "there's no word at {hex(@address)} that keeps bits {hex(@bits)}"
  }
}

// Gives a word's `must_keep` bits this unit's own value, such as a factory trim. `bits` has them
// where they are in the word.
pub fn Block.poke_kept(edit self, address: u64, bits: u64) fails NotKept {
  word = @words.get(address) else fail NotKept { address, bits }
  if (bits & ~word.must_keep) != 0 { fail NotKept { address, bits } }
  @kept[address] = bits
}

// Makes `times` accesses in a row fail, after the given number of others.
pub fn Block.fail_after(edit self, accesses: Size, fault: BusFault, times: Size = 1) {
  @outage = Outage { successes_left: accesses, failures_left: times, fault }
}

// Returns what has happened since the last call, in order.
pub fn Block.take_events(edit self) -> List<Event> { replace(edit @events, []) }

pub Block is Bus {
  fn read(edit self, address: u64, width: Int) -> Bus.read {
    fault = @next_fault(address, width)
    if fault is not some(:request_lost) {
      value = @read_word(address)
      if fault is none { return :value(value) }
    }

    @events.push(:bus_failed(address))
    :failed
  }

  fn write(edit self, address: u64, width: Int, value: u64) -> Bus.write {
    fault = @next_fault(address, width)
    if fault is not some(:request_lost) and value.bit_width() <= width {
      @write_word(address, value)
      if fault is none { return :done }
    }

    @events.push(:bus_failed(address))
    :failed
  }

  // No time really passes.
  fn pause(edit self, microseconds: u64) -> Bus.pause {
    @events.push(:paused(microseconds))
    :done
  }
}

// An access that matches no word of the layout never reaches one.
fn Block.next_fault(edit self, address: u64, width: Int) -> BusFault? {
  if @words.get(address)?.width != width { return :request_lost }
  edit outage = @outage else return none
  if outage.successes_left > 0 {
    outage.successes_left -= 1
    return none
  }

  if outage.failures_left == 0 { return none }
  outage.failures_left -= 1
  outage.fault
}

fn Block.read_word(edit self, address: u64) -> u64 {
  word = @words[address]
  var value = word.must_be_one | @kept[address], effects = List<Event>()
  for field in word.fields {
    edit held = @values[field.name]
    held.count_read()

    // What can't be read back comes back inverted, so that relying on it shows.
    is_junk = field.kind is :write_only | :trigger
    value |= (if is_junk { held.largest - held.value } else { held.value }) << field.at
    if field.kind is :clear_on_read and held.value != 0 {
      effects.push(:cleared(field.name, replace(edit held.value, 0)))
    }
  }

  @events.push(:read(address, value))
  @events.append(effects)
  value
}

// Makes the pokes that are due before this read.
fn FieldValue.count_read(edit self) {
  for edit poke in @planned_pokes {
    poke.reads_left -= 1
    if poke.reads_left == 0 { @value = poke.value }
  }

  @planned_pokes.retain(poke => poke.reads_left > 0)
}

fn Block.write_word(edit self, address: u64, value: u64) {
  word = @words[address]
  @events.push(:wrote(address, value))

  wrong = (value & word.must_be_zero)
    | (~value & word.must_be_one)
    | ((value & word.must_keep) ^ @kept[address])
  if wrong != 0 { @events.push(:broke_reserved(address, wrong)) }

  for field in word.fields {
    effect = write_field(field, edit @values[field.name].value, extract(field, value))
    if effect is some(event) { @events.push(event) }
  }

  if word.fields.any(field => field.resets and extract(field, value) != 0) { @reset() }
}

// The `must_keep` bits are the unit's own, and survive.
fn Block.reset(edit self) {
  for _, edit held in @values { held.value = held.initial }
  @events.push(:reset)
}

fn write_field(field: Field, edit held: u64, written: u64) -> Event? {
  match field.kind {
    :setting | :write_only | :live => if written == held {
      none
    } else {
      :changed(field.name, replace(edit held, written), written)
    }
    :status | :clear_on_read => none
    :clear_on_one => clear_flags(field, edit held, written)
    :clear_on_zero => clear_flags(field, edit held, ~written)
    :trigger => if written == 0 { none } else { :fired(field.name, written) }
  }
}

fn clear_flags(field: Field, edit flags: u64, bits: u64) -> Event? {
  cleared = flags & bits
  flags &= ~bits
  if cleared == 0 { none } else { :cleared(field.name, cleared) }
}

fn extract(field: Field, word: u64) -> u64 {
  (word <<% (64 - field.at - field.width)) >> (64 - field.width)
}
