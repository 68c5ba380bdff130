// How the bits of a word behave when it's read or written.

// How a field behaves.
pub type Kind =
  | setting  // Keeps what was written, and can be read back.
  | write_only  // Keeps what was written, but a read of it means nothing.
  | live  // Like a setting, but the block changes it too, as a trip turns off an enable bit.
  | status  // Only the block changes it. Writes are ignored.
  | clear_on_read  // Flags that any read of their word clears. Writes are ignored.
  | clear_on_one  // Flags that are cleared by writing a one.
  | clear_on_zero  // Flags that are cleared by writing a zero.
  | trigger  // Writing anything but zero starts an action. A read of it means nothing.

// A word's bits, grouped by how they behave.
pub data Masks {
  setting: u64 = 0,
  write_only: u64 = 0,
  live: u64 = 0,
  status: u64 = 0,
  clear_on_read: u64 = 0,
  clear_on_one: u64 = 0,
  clear_on_zero: u64 = 0,
  trigger: u64 = 0,
  must_be_zero: u64 = 0,
  must_be_one: u64 = 0,
  must_keep: u64 = 0,
  // Those of the triggers that reset the block.
  resets: u64 = 0,
}

pub fn Masks.of_kind(self, kind: Kind) -> edit u64 {
  match kind {
    :setting => @setting
    :write_only => @write_only
    :live => @live
    :status => @status
    :clear_on_read => @clear_on_read
    :clear_on_one => @clear_on_one
    :clear_on_zero => @clear_on_zero
    :trigger => @trigger
  }
}

pub fn Masks.add(edit self, kind: Kind, mask: u64) {
  claim if (old self).are_disjoint() and (mask & (old self).described()) == 0 { @are_disjoint() }
  claim @covers(kind, mask)
  claim every other: Kind {
    every bits: u64 {
      if (old self).covers(other, bits) { @covers(other, bits) }
    }
  }

  @of_kind(kind) |= mask
}

pub fn Masks.described(self) -> u64 {
  @setting | @write_only | @live | @status | @clear_on_read | @clear_on_one | @clear_on_zero
    | @trigger | @must_be_zero | @must_be_one | @must_keep
}

// Whether all of these bits are of the given kind.
pub spec fn Masks.covers(self, kind: Kind, bits: u64) -> Bool { (bits & ~@of_kind(kind)) == 0 }

// Whether all of these bits reset the block, or if `resets` is false, none of them.
pub spec fn Masks.marks(self, bits: u64, resets: Bool) -> Bool {
  (bits & @resets) == if resets { bits } else { 0 }
}

// Whether writing this word fires no trigger, clears no flag and overwrites no live field.
pub spec fn Masks.only_stores(self, written: u64) -> Bool {
  opaque
  (written & (@trigger | @clear_on_one)) == 0 and (~written & @clear_on_zero) == 0 and @live == 0
}

// Whether no bit is in two of the masks.
pub spec fn Masks.are_disjoint(self) -> Bool {
  stored = @setting | @write_only | @live
  ignored = @status | @clear_on_read
  pulsed = @clear_on_one | @clear_on_zero | @trigger
  reserved = @must_be_zero | @must_be_one | @must_keep

  are_apart(@setting, @write_only, @live)
    and are_apart(@clear_on_one, @clear_on_zero, @trigger)
    and are_apart(@must_be_zero, @must_be_one, @must_keep)
    and are_apart(@status, @clear_on_read, reserved)
    and are_apart(stored, pulsed, ignored | reserved)
}

spec fn are_apart(a: u64, b: u64, c: u64) -> Bool { (a & b) == 0 and ((a | b) & c) == 0 }

pub proof fn no_field_has_must_keep_bits(masks: Masks, kind: Kind, bits: u64) {
  require masks.are_disjoint(), masks.covers(kind, bits)
  claim (bits & masks.must_keep) == 0
}
