// The control block that the tests share.

import fieldplan { Field, Layout, Word }

pub const control: u64 = 0x00
pub const motion: u64 = 0x02
pub const thermal: u64 = 0x04
pub const tuning: u64 = 0x06
pub const power: u64 = 0x08

pub fn drive_layout() -> Layout {
  Layout([
    Word {
      address: control,
      width: 16,
      fields: [
        Field { name: "mode", kind: :setting, at: 0, width: 2 },
        Field { name: "reverse", kind: :setting, at: 2 },
        Field { name: "start", kind: :trigger, at: 3 },
        Field { name: "faults", kind: :clear_on_one, at: 4, width: 3 },
        Field { name: "stalled", kind: :clear_on_zero, at: 7 },
      ],
      must_keep: 0x0f00,
      must_be_zero: 0x7000,
      must_be_one: 0x8000,
    },
    Word {
      address: motion,
      width: 16,
      fields: [Field { name: "speed", kind: :setting, at: 0, width: 16 }],
    },
    Word {
      address: thermal,
      width: 16,
      fields: [
        Field { name: "fan", kind: :setting, at: 0, width: 4 },
        Field { name: "derating", kind: :setting, at: 4, width: 4 },
        Field { name: "overheated", kind: :clear_on_read, at: 8 },
        Field { name: "fan_failed", kind: :clear_on_read, at: 9 },
        Field { name: "temperature", kind: :status, at: 10, width: 6 },
      ],
    },
    Word {
      address: tuning,
      width: 16,
      reset: 0x0084,
      fields: [
        Field { name: "gain", kind: :write_only, at: 0, width: 4 },
        Field { name: "damping", kind: :write_only, at: 4, width: 4 },
        Field { name: "filter", kind: :setting, at: 8, width: 4 },
        Field { name: "command", kind: :trigger, at: 12, width: 4 },
      ],
    },
    Word {
      address: power,
      width: 8,
      fields: [
        Field { name: "enabled", kind: :live, at: 0 },
        Field { name: "limit", kind: :setting, at: 1, width: 7 },
      ],
    },
  ])
}
