const quiet = Masks { setting: 0x0f, write_only: 0x30 }
const flagged = Masks { setting: 0x0f, clear_on_read: 0x30 }
const sets_low_bit = Visit { word: 0, patch: Patch { set: 0x01, values: 0x01 } }

test "a word is read only for neighbors that aren't remembered" {
  expect sets_low_bit.needs_read(quiet, known: 0x36)
  expect not sets_low_bit.needs_read(quiet, known: 0x3e)
  expect not sets_low_bit.needs_read(flagged, known: 0x0e)
}

test "a neighbor that can't be read has to be remembered" {
  expect sets_low_bit.needs_read(quiet, known: 0x10) fails :unreadable(0x20)
  expect sets_low_bit.needs_read(flagged, known: 0x06) fails :shielded(0x08, 0x30)
}

test "a read has to name every flag that it clears" {
  expect Visit { word: 0, fetched: 0x10 }.needs_read(flagged, known: 0) fails :clears(0x20)
  expect Visit { ..sets_low_bit, fetched: 0x30 }.needs_read(flagged, known: 0)
}

test "only other fields of the same word can share a write" {
  low = Place { word: 0, kind: :setting, shift: 0, mask: 0x01 }
  next = Place { ..low, shift: 1, mask: 0x02 }
  expect sets_low_bit.can_add(quiet, next, :write(Patch { set: 0x02 }))
  expect not sets_low_bit.can_add(quiet, Place { ..next, word: 1 }, :write(Patch { set: 0x02 }))
  expect not sets_low_bit.can_add(quiet, low, :write(Patch { set: 0x01 }))
  expect not sets_low_bit.can_add(quiet, next, :report)
}
