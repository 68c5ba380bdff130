// A plain version of the planner, which knows fields by name and has no masks or bits.

import fieldplan { Change, Field, Word }

pub type Access = read(address: u64) | write(address: u64)

pub fn name_of(change: Change) -> Str {
  match change {
    :set(name, _) | :clear_bits(name, _) | :fire_with(name, _) => name
    :clear(name) | :fire(name) | :get(name) => name
  }
}

pub fn look_up(words: [Word], name: Str) -> (Word, Field) {
  for word in words {
    for field in word.fields {
      if field.name == name { return (word, field) }
    }
  }

  panic("the tests only name fields that exist")
}

// The model treats a word's `must_keep` bits as one more setting, with this name.
pub fn reserved_name(word: Word) -> Text { "reserved {word.address}" }

// Changes that share a read and a write.
data Group { word: Word, fetched: List<Text> = [], written: List<Text> = [] }

fn groups_of(words: [Word], changes: [Change]) -> List<Group> {
  var groups = List<Group>()
  for change in changes {
    if change is :clear_bits(_, 0) { continue }
    (word, field) = look_up(words, name_of(change))
    is_read = change is :get(_) or field.kind is :clear_on_read
    shares = groups.last() is some(last)
      and last.word == word
      and if is_read {
        last.written.is_empty() and not last.fetched.has(field.name)
      } else {
        not last.written.has(field.name)
      }

    if not shares { groups.push(Group { word }) }
    edit group = groups[groups.size - 1]
    if is_read { group.fetched.push(field.name) } else { group.written.push(field.name) }
  }

  groups
}

// Returns the accesses that the changes need, or none if they have to be refused.
pub fn accesses_for(words: [Word], take known: Set<Text>, changes: [Change]) -> List<Access>? {
  var accesses = List<Access>()
  for group in groups_of(words, changes) {
    word = group.word
    var readable = word.fields.filter(field => field.kind is :setting).map(field => field.name)
    if word.must_keep != 0 { readable.push(reserved_name(word)) }
    unreadable = word.fields.filter(field => field.kind is :write_only | :live)

    needed: List<Text> = if group.written.is_empty() {
      []
    } else {
      readable + unreadable.map(field => field.name)
    }

    missing = needed.filter(name => not group.written.has(name) and not known.has(name))
    if not missing.all(name => readable.has(name)) { return none }

    if not (missing.is_empty() and group.fetched.is_empty()) {
      if word.fields.any(
        field => field.kind is :clear_on_read and not group.fetched.has(field.name)
      ) {
        return none
      }

      accesses.push(:read(word.address))
      known.extend(readable)
    }

    if not group.written.is_empty() { accesses.push(:write(word.address)) }
    for field in word.fields {
      if field.kind is :setting | :write_only and group.written.has(field.name) {
        known.add(field.name)
      }
    }
  }

  accesses
}
