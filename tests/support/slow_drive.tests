// A drive whose data sheet gives sequences, and which takes time to get ready.

import fieldplan { Field, Layout, Word }
import ./rig { Rig }

pub fn slow_layout() -> Layout {
  Layout([
    Word {
      address: 0x10,
      width: 8,
      reset: 0x01,
      fields: [
        Field { name: "mode", kind: :setting, at: 0, width: 2 },
        Field { name: "enable", kind: :setting, at: 2 },
        Field { name: "faults", kind: :clear_on_one, at: 3, width: 2 },
        Field { name: "start", kind: :trigger, at: 5 },
        Field { name: "stop", kind: :trigger, at: 6 },
        Field { name: "restart", kind: :trigger, at: 7, resets: true },
      ],
    },
    Word {
      address: 0x12,
      width: 8,
      fields: [
        Field { name: "ready", kind: :status, at: 0 },
        Field { name: "fan", kind: :setting, at: 1, width: 3 },
        Field { name: "level", kind: :setting, at: 4, width: 4 },
      ],
    },
    Word {
      address: 0x14,
      width: 8,
      reset: 0x00,
      fields: [
        Field { name: "busy", kind: :status, at: 0 },
        Field { name: "alarms", kind: :clear_on_read, at: 1, width: 3 },
        Field { name: "heat", kind: :status, at: 4, width: 4 },
      ],
    },
    Word {
      address: 0x16,
      width: 8,
      fields: [
        Field { name: "speed", kind: :write_only, at: 0, width: 4 },
        Field { name: "ramp", kind: :write_only, at: 4, width: 4 },
      ],
    },
    Word {
      address: 0x18,
      width: 8,
      reset: 0x21,
      fields: [
        Field { name: "gain", kind: :setting, at: 0, width: 4 },
        Field { name: "limit", kind: :setting, at: 4, width: 4 },
      ],
    },
    Word {
      address: 0x1a,
      width: 8,
      reset: 0x00,
      fields: [
        Field { name: "rpm", kind: :write_only, at: 0, width: 7 },
        Field { name: "halt", kind: :trigger, at: 7 },
      ],
    },
    Word {
      address: 0x1c,
      width: 8,
      reset: 0x00,
      fields: [
        Field { name: "run", kind: :live, at: 0 },
        Field { name: "dir", kind: :setting, at: 1 },
      ],
      must_be_zero: 0xfc,
    },
  ])
}

// A new block, and a driver that has been told so.
pub fn slow_rig() -> Rig {
  var rig = Rig(slow_layout())
  rig.driver.assume_reset()
  rig
}
