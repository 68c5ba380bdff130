// A drive that can be restarted, and whose `must_keep` bits hold a factory trim.

import fieldplan { Field, Layout, Word }
import ./rig { Rig }

fn trimmed_layout() -> Layout {
  Layout([
    Word {
      address: 0x10,
      width: 8,
      reset: 0x01,
      fields: [
        Field { name: "mode", kind: :setting, at: 0, width: 2 },
        Field { name: "start", kind: :trigger, at: 2 },
        Field { name: "restart", kind: :trigger, at: 7, resets: true },
      ],
      must_be_zero: 0x78,
    },
    Word {
      address: 0x12,
      width: 16,
      reset: 0x1064,
      fields: [
        Field { name: "speed", kind: :write_only, at: 0, width: 12 },
        Field { name: "ramp", kind: :write_only, at: 12, width: 4 },
      ],
    },
    Word {
      address: 0x14,
      width: 8,
      fields: [
        Field { name: "fan", kind: :setting, at: 0, width: 4 },
        Field { name: "limit", kind: :write_only, at: 4, width: 4 },
      ],
    },
    Word {
      address: 0x20,
      width: 8,
      reset: 0x01,
      fields: [Field { name: "gain", kind: :setting, at: 0, width: 4 }],
      must_keep: 0xf0,
    },
    Word {
      address: 0x22,
      width: 8,
      reset: 0x00,
      fields: [
        Field { name: "bias", kind: :setting, at: 0, width: 3 },
        Field { name: "hot", kind: :clear_on_read, at: 3 },
      ],
      must_keep: 0xf0,
    },
  ])
}

// A new block, and a driver that has been told so.
pub fn trimmed_rig() -> Rig {
  var rig = Rig(trimmed_layout())
  rig.block.poke_kept(0x20, 0xa0)
  rig.block.poke_kept(0x22, 0x50)
  rig.driver.assume_reset()
  rig
}
