fn nibble(kind: Kind) -> Place { Place { word: 0, kind, shift: 60, mask: u64(0xf) << 60 } }

fn kinds_that_take(change: Change) -> List<Kind> {
  Kind.all.filter(kind => {
    _ = action_for(change, Place { word: 0, kind, shift: 0, mask: 1 }) catch _ { return false }
    true
  })
}

test "each change suits only some kinds of field" {
  expect kinds_that_take(:set("a", 1)) == [:setting, :write_only, :live]
  expect kinds_that_take(:clear("a")) == [:clear_on_read, :clear_on_one, :clear_on_zero]
  expect kinds_that_take(:clear_bits("a", 1)) == [:clear_on_one, :clear_on_zero]
  expect kinds_that_take(each(:fire("a"), :fire_with("a", 1))) == [:trigger]
  expect kinds_that_take(each(:get("a"), :wait("a", 1, 1, 0)))
    == [:setting, :live, :status, :clear_on_read, :clear_on_one, :clear_on_zero]

  expect action_for(:set("a", 1), nibble(:status)) fails :wrong_kind("a", :status)
}

test "a value that's too large is refused, and not cut down" {
  expect positioned("a", nibble(:setting), 15) == 0xf000_0000_0000_0000
  expect action_for(:set("a", 16), nibble(:setting)) fails :too_large("a", 16)
  expect action_for(:clear_bits("a", 16), nibble(:clear_on_one)) fails :too_large("a", 16)
  expect action_for(:fire_with("a", 16), nibble(:trigger)) fails :too_large("a", 16)
}

test "a wide trigger needs a code" {
  expect action_for(each(:fire("a"), :fire_with("a", 0)), nibble(:trigger)) fails :needs_code("a")
}

expect locate(Layout([]), "a") fails :unknown_field("a")
