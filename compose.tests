const mixed = Masks {
  setting: 0x03,
  trigger: 0x04,
  clear_on_one: 0x08,
  clear_on_zero: 0x10,
  must_be_zero: 0x20,
  must_be_one: 0x40,
  must_keep: 0x80,
}

test "flags and triggers are written harmlessly, whatever was read" {
  expect compose(mixed, Patch { set: 0x01, values: 0x00 }, 0xff) == 0b1101_0010
  expect compose(mixed, Patch { set: 0x01, values: 0x01 }, 0x00) == 0b0101_0001
}

test "each kind of pulse flips only its own bit" {
  expect compose(mixed, Patch { pulses: 0x04 }, 0) == 0b0101_0100
  expect compose(mixed, Patch { pulses: 0x08 }, 0) == 0b0101_1000
  expect compose(mixed, Patch { pulses: 0x10 }, 0) == 0b0100_0000
}
