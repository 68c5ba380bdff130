// A plain version of the planner, which knows fields by name and has no masks or bits.

import fieldplan { Bus, Change, Field, Step, Word }
import fieldplan/simulator { Block }
import ./random_blocks { largest }

// A wait counts as one read.
pub type Access = read(address: u64) | write(address: u64) | pause(microseconds: u64)

pub fn is_gap(change: Change) -> Bool { change is :then | :pause(_) }

pub fn name_of(change: Change) -> Str {
  match change {
    :set(name, _) | :clear_bits(name, _) | :fire_with(name, _) => name
    :clear(name) | :fire(name) | :get(name) | :wait(name, _, _, _) => name
    :then | :pause(_) => panic("{change} names no field")
  }
}

pub fn look_up(words: [Word], name: Str) -> (Word, Field) {
  for word in words {
    for field in word.fields {
      if field.name == name { return (word, field) }
    }
  }

  panic("the tests only name fields that exist")
}

// The model treats a word's `must_keep` bits as one more setting, with this name.
pub fn reserved_name(word: Word) -> Text { "reserved {word.address}" }

pub fn is_reset(words: [Word], change: Change) -> Bool {
  not is_gap(change) and look_up(words, name_of(change)).1.resets
}

// All that's known of a block that has just been reset.
pub fn known_after_reset(words: [Word]) -> Set<Text> {
  fields = words.filter(word => word.reset is not none).flat_map(word => word.fields)
  Set.of(fields.filter(field => field.kind is :setting | :write_only).map(field => field.name))
}

// Changes that share a read and a write.
data Group { word: Word, fetched: List<Text> = [], written: List<Text> = [], waits: Bool = false }

type Part = group(Group) | gap(microseconds: u64)

fn Group.resets(self) -> Bool {
  @word.fields.any(field => field.resets and @written.has(field.name))
}

fn parts_of(words: [Word], changes: [Change]) -> List<Part> {
  var parts = List<Part>()
  for change in changes {
    if change is :then { parts.push(:gap(0)) }
    if change is :pause(microseconds) { parts.push(:gap(microseconds)) }
    if is_gap(change) or change is :clear_bits(_, 0) { continue }
    (word, field) = look_up(words, name_of(change))
    waits = change is :wait(_, _, _, _)
    is_read = waits or change is :get(_) or field.kind is :clear_on_read
    shares = parts.last() is some(:group(last))
      and last.word == word
      and not last.waits
      and not last.resets()
      and if is_read {
        last.written.is_empty() and not last.fetched.has(field.name)
      } else {
        follows_a_trigger = last.written.any(name => look_up(words, name).1.kind is :trigger)
        not last.written.has(field.name) and (field.kind is :trigger or not follows_a_trigger)
      }

    if not shares { parts.push(:group(Group { word })) }
    :group(group) = edit parts[parts.size - 1] else panic("there's a group by now")
    group.waits = waits
    if is_read { group.fetched.push(field.name) } else { group.written.push(field.name) }
  }

  parts
}

// Whether the last of these changes is a wait that confirms a reset.
pub fn confirms_a_reset(words: [Word], changes: [Change]) -> Bool {
  accesses = parts_of(words, changes).filter(part => part is :group(_))
  accesses.last_items(2) is [:group(before), :group(last)] and before.resets() and last.waits
}

fn readable_names(word: Word) -> List<Text> {
  var names = word.fields.filter(field => field.kind is :setting).map(field => field.name)
  if word.must_keep != 0 { names.push(reserved_name(word)) }
  names
}

// The neighbors that the group's write has to carry, and that aren't known.
fn Group.missing(self, known: Set<Text>) -> List<Text> {
  if @written.is_empty() { return [] }
  unreadable = @word.fields.filter(field => field.kind is :write_only | :live)
  needed = readable_names(@word) + unreadable.map(field => field.name)
  needed.filter(name => not @written.has(name) and not known.has(name))
}

fn Group.note_written(self, words: [Word], edit known: Set<Text>) {
  for field in @word.fields {
    if field.kind is :setting | :write_only and @written.has(field.name) { known.add(field.name) }
  }

  if @resets() { known = known_after_reset(words) }
}

// Returns the accesses that the changes need, or none if they have to be refused.
pub fn accesses_for(words: [Word], take known: Set<Text>, changes: [Change]) -> List<Access>? {
  accesses_for_parts(words, parts_of(words, changes), known)
}

// Tries every way to divide the changes among accesses, without reordering them, and returns none
// if no way is safe. Each bit of `cuts` says whether a change is kept from sharing with the next.
pub fn fewest_accesses(words: [Word], known: Set<Text>, changes: [Change]) -> Int? {
  var counts = List<Int>()
  for cuts in 0..(1 << changes.size) {
    var parts = List<Part>(), start = 0
    for end in 1..=changes.size {
      if end == changes.size or ((cuts >> (end - 1)) & 1) == 1 {
        parts.append(parts_of(words, changes[start..end]))
        start = end
      }
    }

    if accesses_for_parts(words, parts, known) is some(accesses) { counts.push(accesses.size) }
  }

  counts.min()
}

fn accesses_for_parts(words: [Word], parts: [Part], take known: Set<Text>) -> List<Access>? {
  var accesses = List<Access>()
  for part in parts {
    if part is :gap(microseconds) and microseconds > 0 { accesses.push(:pause(microseconds)) }
    :group(group) = part else continue
    word = group.word
    if not (group.missing(known).is_empty() and group.fetched.is_empty()) {
      if word.fields.any(
        field => field.kind is :clear_on_read and not group.fetched.has(field.name)
      ) {
        return none
      }

      accesses.push(:read(word.address))
      known.extend(readable_names(word))
    }

    if not group.missing(known).is_empty() { return none }
    if not group.written.is_empty() { accesses.push(:write(word.address)) }
    group.note_written(words, edit known)
  }

  accesses
}

// Whether the accesses that were once planned for these changes would have every neighbor now.
pub fn can_repeat(
  words: [Word],
  take known: Set<Text>,
  changes: [Change],
  accesses: [Access],
) -> Bool {
  var next = 0
  for part in parts_of(words, changes) {
    if part is :gap(microseconds) and microseconds > 0 { next += 1 }
    :group(group) = part else continue
    if accesses[next] is :read(_) {
      known.extend(readable_names(group.word))
      next += 1
    }

    if not group.missing(known).is_empty() { return false }
    if not group.written.is_empty() { next += 1 }
    group.note_written(words, edit known)
  }

  true
}

pub fn value_in(word: u64, field: Field) -> u64 { (word >> field.at) & largest(field.width) }

pub fn fires_a_reset(words: [Word], step: Step) -> Bool {
  :write(address, bits, _) = step else return false
  fields = words.filter(word => word.address == address).flat_map(word => word.fields)
  fields.any(field => field.resets and value_in(bits, field) != 0)
}

// Whether the last access that was made is a reset, and the next is a wait's.
pub fn awaits_confirmation(words: [Word], done: [Step], rest: [Step]) -> Bool {
  done.last_where(step => step is not :pause(_)) is some(last)
    and fires_a_reset(words, last)
    and rest.first_where(step => step is not :pause(_)) is some(:wait(_, _, _, _, _))
}

// The addresses at which this block reads as all ones.
pub fn words_of_ones(words: [Word], take block: Block) -> Set<u64> {
  var addresses = Set<u64>()
  for word in words {
    answer = with Bus = edit block { Bus.read(word.address, word.width) }
    if answer == :value(largest(word.width)) { addresses.add(word.address) }
  }

  addresses
}

// How many reads a step needs to get past, if it ever does and nothing else changes a field. `ones`
// has the words that read as all ones after a reset. A wait can only confirm one there by its
// second read, once the first has cleared a flag.
pub fn reads_needed(words: [Word], ones: Set<u64>, steps: [Step], at: Size) -> Int {
  :wait(address, _, _, _, _) = steps[at] else return 1
  if ones.has(address) and awaits_confirmation(words, steps[..at], steps[at..]) { 2 } else { 1 }
}
