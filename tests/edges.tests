// Fields at the edges of a 64-bit word, which the random sessions seldom draw.

import fieldplan { Change, Field, Kind, Layout, Refusal, Word }
import ./support/random_blocks { largest }
import ./support/rig { Rig }

test "any change to a field at the edges of a word is made, or is refused before any access" {
  (at, width) = each((0, 1), (0, 63), (0, 64), (1, 63), (63, 1))
  field = Field { name: "edge", kind: each(Kind.all), at, width }
  top = u64.max_value()
  layout =
    Layout([Word { address: top, width: 64, fields: [field], must_keep: ~(largest(width) << at) }])

  var changes: List<Change> = [:get("edge"), :clear("edge"), :fire("edge"), :get("")]
  for value in [0, 1, 2, top >> 1, (top >> 1) + 1, top] {
    changes.extend([:set("edge", value), :clear_bits("edge", value), :fire_with("edge", value)])
  }

  for change in changes {
    var rig = Rig(layout)
    rig.block.poke("edge", largest(width))
    values = rig.apply([change]) catch Refusal(refusal) {
      expect refusal is :unknown_field(_) | :wrong_kind(_, _) | :too_large(_, _) | :needs_code(_)
      expect rig.block.take_events() == []
      continue
    }

    events = rig.block.take_events()
    expect not events.any(event => event is :broke_reserved(_, _))
    match change {
      :get(_) | :wait(_, _, _, _) => expect values == [largest(width)]
      :set(_, value) => expect rig.block.peek("edge") == value
      :clear(_) => expect rig.block.peek("edge") == 0
      :clear_bits(_, bits) => expect rig.block.peek("edge") == (largest(width) & ~bits)
      :fire(_) => expect events.last() == :fired("edge", 1)
      :fire_with(_, code) => expect events.last() == :fired("edge", code)
      :then | :pause(_) => panic("each change here names a field")
    }
  }
}

test "a wait compares all of a field at the edges of a word" {
  (at, width) = each((0, 1), (0, 63), (0, 64), (1, 63), (63, 1))
  field = Field { name: "edge", kind: each(:status, :clear_on_read), at, width }
  var rig = Rig(Layout([
    Word { address: 0, width: 64, fields: [field], must_keep: ~(largest(width) << at) },
  ]))
  rig.block.poke("edge", largest(width) >> 1)
  rig.block.poke_before_read("edge", largest(width), nth: 2)
  expect rig.apply([:wait("edge", largest(width), 2, 0)]) == [largest(width)]
  if width < 64 {
    expect rig.apply([:wait("edge", largest(width) + 1, 2, 0)]) fails :too_large("edge", _)
  }
}
