fn setting(name: Str, at: Int, width: Int) -> Field { Field { name, kind: :setting, at, width } }
fn byte(take fields: List<Field>) -> Word { Word { address: 4, width: 8, fields } }

test "a field is found by its name" {
  fault = Field { name: "fault", kind: :clear_on_one, at: 7 }
  layout = Layout([Word { ..byte([setting("mode", 1, 3), fault]), must_be_zero: 0x71 }])
  expect layout.places.get("mode") == Place { word: 0, kind: :setting, shift: 1, mask: 0x0e }
  expect layout.masks == [Masks { setting: 0x0e, clear_on_one: 0x80, must_be_zero: 0x71 }]
}

test "a field can fill a word of any width" {
  width = each(1..=64)
  layout = Layout([Word { address: 0, width, fields: [setting("all", 0, width)] }])
  expect layout.masks[0].setting.count_ones() == width
  expect layout.masks[0].setting.bit_width() == width
}

test "a word has 1 to 64 bits" {
  expect Layout([Word { ..byte([]), width: each(-1, 0, 65) }]) fails :bad_word_width(4)
}

test "a field has to lie inside its word" {
  (at, width) = each((-1, 2), (0, 0), (0, 9), (8, 1), (Int.max_value(), 1), (1, Int.min_value()))
  expect Layout([byte([setting("a", at, width)])]) fails :field_outside_word("a")
}

test "names and addresses are unique" {
  first = byte([setting("a", 0, 8)])
  expect Layout([first, byte([setting("b", 0, 8)])]) fails :duplicate_address(4)
  expect Layout([first, Word { ..first, address: 5 }]) fails :duplicate_field("a")
}

test "every bit is described exactly once" {
  low = byte([setting("a", 0, 4)])
  expect Layout([low]) fails :undescribed_bits(4, 0xf0)
  expect Layout([byte([setting("a", 0, 5), setting("b", 4, 4)])]) fails :field_overlaps("b")
  expect Layout([Word { ..low, must_keep: 0xf8 }]) fails :field_overlaps("a")
  expect Layout([Word { ..low, must_be_one: 0x1f0 }]) fails :bad_reserved_bits(4, 0x100)

  twice = each(
    Word { ..low, must_be_zero: 0xf0, must_be_one: 0x10 },
    Word { ..low, must_be_zero: 0xf0, must_keep: 0x10 },
    Word { ..low, must_be_one: 0xf0, must_keep: 0x10 },
  )

  expect Layout([twice]) fails :bad_reserved_bits(4, 0x10)
}

test "a reset value has to fit its word" {
  word = byte([setting("a", 0, 8)])
  _ = Layout([Word { ..word, reset: 0xff }])
  expect Layout([Word { ..word, reset: 0x100 }]) fails :reset_too_large(4)
}

test "only a trigger can reset the block" {
  kind = each(Kind.all)
  word = byte([setting("a", 0, 4), Field { name: "b", kind, at: 4, width: 4, resets: true }])
  if kind is :trigger {
    expect Layout([word]).masks == [Masks { setting: 0x0f, trigger: 0xf0, resets: 0xf0 }]
  } else {
    expect Layout([word]) fails :only_triggers_reset("b")
  }
}

test "any words are either accepted or refused with a reason" (words: List<Word>) {
  layout = Layout(words) catch error {
    expect not "{error}".is_empty()
    return
  }

  expect layout.places.size == words.sum(word => word.fields.size)
}
