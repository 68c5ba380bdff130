// How `must_keep` bits are learned.

import ./support/rig { take_traffic }
import ./support/trimmed_drive { trimmed_rig }

test "a trim is read once, and isn't taken from the reset value" {
  var rig = trimmed_rig()
  expect rig.driver.remembered("gain") == 1
  _ = rig.apply([:set("gain", 3)])
  expect take_traffic(edit rig.block) == [:read(0x20, 0xa1), :wrote(0x20, 0xa3)]
  _ = rig.apply([:set("gain", 4)])
  expect take_traffic(edit rig.block) == [:wrote(0x20, 0xa4)]
}

test "a trim isn't read at the cost of a flag" {
  var rig = trimmed_rig()
  rig.block.poke("hot", 1)
  expect rig.apply([:set("bias", 1)]) fails :unsafe_to_read("reserved bit 4 of word 0x22", "hot")
  expect rig.block.take_events() == []
  expect rig.apply([:get("hot"), :set("bias", 1)]) == [1]
  expect take_traffic(edit rig.block) == [:read(0x22, 0x58), :wrote(0x22, 0x51)]
}

test "a trim has to be read again after a reset, or once it's forgotten" {
  var rig = trimmed_rig()
  _ = rig.apply([:set("gain", 1)])
  plan = rig.driver.plan([:set("gain", 4)])
  if each(true, false) { rig.driver.assume_reset() } else { rig.driver.forget() }
  _ = rig.block.take_events()

  expect rig.run(plan) fails :forgotten("reserved bit 4 of word 0x20")
  _ = rig.apply([:set("gain", 4)])
  expect take_traffic(edit rig.block) == [:read(0x20, 0xa1), :wrote(0x20, 0xa4)]
}
