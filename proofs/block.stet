// The model of the block: what a word holds after a run's writes, and what's assumed of it. The
// lemmas at the end tie a planned reset to the model's.

part of fieldplan

// What the driver can't see of one word: what it held when the run began, whether a write that
// failed reached it, and what each reset left in the bits that the layout doesn't vouch for. The
// claims hold for every such case.
spec data Unseen { word: Size, start: u64, failed_write_lands: Bool, left_by_resets: [u64] }

// What the word's settings, write-only fields and `must_keep` bits hold after these writes. A
// write's attempts all send one value, so it's the same whether one of them lands or several.
spec fn Unseen.stored(self, layout: Layout, writes: [CallOf<send_word>]) -> u64 {
  call = writes.last() else return @start
  last = call.result else return @start
  lands = last.is_done or @failed_write_lands
  if lands and layout.is_reset_by(last.address, last.value) {
    @after_reset(layout, writes.size)
  } else if lands and last.address == layout.words.get(@word)?.address {
    last.value
  } else {
    @stored(layout, writes[..writes.size - 1])
  }
}

// Only fields take a reset value. The other bits could hold anything, and differ each time.
spec fn Unseen.after_reset(self, layout: Layout, write_number: Int) -> u64 {
  opaque
  left = @left_by_resets.get(write_number) else 0
  reset = layout.words.get(@word)?.reset else return left
  masks = layout.masks.get(@word) else return left
  blend(masks.setting | masks.write_only, reset, left)
}

spec fn blend(mask: u64, inside: u64, outside: u64) -> u64 {
  opaque
  (inside & mask) | (outside & ~mask)
}

// Whether each read of the word gave what its settings and `must_keep` bits held at the time. Of a
// wait's reads that's only asked of the one that matched, so the others may give anything. Inside
// the `after`, the calls are only those that followed that read.
spec fn Unseen.reads_back(
  self,
  layout: Layout,
  address: u64,
  masks: Masks,
  writes: [CallOf<send_word>],
) -> Bool {
  after read_word(exchange, _, _, _, _) returned :done(value) {
    exchange.address != address
      or send_word.calls.size <= writes.size
        and agree_where_readable(
          masks,
          value,
          @stored(layout, writes[..writes.size - send_word.calls.size]),
        )
  }
}

spec fn agree_where_readable(masks: Masks, a: u64, b: u64) -> Bool {
  ((a ^ b) & (masks.setting | masks.must_keep)) == 0
}

// All that's assumed of the block: what the driver remembered at the start was true, and settings
// read back as they were left.
spec fn Driver.could_face(self, unseen: Unseen) -> Bool {
  unseen.word < @memories.size
    and @memories[unseen.word].is_true_of(unseen.start)
    and unseen.reads_back(
      @layout,
      @layout.words[unseen.word].address,
      @layout.masks[unseen.word],
      send_word.calls,
    )
}

spec fn Driver.stays_true_as(self, memories: [Memory]) -> Bool {
  memories.size == @memories.size and every unseen: Unseen {
    not @could_face(unseen)
      or memories[unseen.word].is_true_of(unseen.stored(@layout, send_word.calls))
  }
}

spec fn has_just_reset(layout: Layout) -> Bool {
  every unseen: Unseen {
    unseen.stored(layout, send_word.calls) == unseen.after_reset(layout, send_word.calls.size)
  }
}

// The word that's sent resets the block just when its exchange is meant to.
proof fn resets_as_planned(exchange: Exchange, layout: Layout) {
  spec masks = layout.masks[exchange.visit.word]

  require exchange.is_sound(layout), exchange.visit.writes()

  claim every value: u64 {
    if (value & ~exchange.carried) == exchange.bits {
      layout.is_reset_by(exchange.address, value) == exchange.visit.resets(masks)
    }
  } by {
    only_pulses_fire(exchange, masks, value)
  }
}

proof fn only_pulses_fire(exchange: Exchange, masks: Masks, value: u64) {
  require is_planned_for(exchange, masks), masks.covers(:trigger, masks.resets)
  claim if (value & ~exchange.carried) == exchange.bits {
    (value & masks.resets) == (exchange.visit.patch.pulses & masks.resets)
  }
}

proof fn reset_values_fit(layout: Layout, memory: Memory, unseen: Unseen, write_number: Int) {
  require unseen.word < layout.words.size
  require memory.known == plans.known_after_reset(layout, unseen.word)
  require if layout.words[unseen.word].reset is some(reset) { memory.is_true_of(reset) }
  claim memory.is_true_of(unseen.after_reset(layout, write_number))

  left = unseen.left_by_resets.get(write_number) else 0
  if layout.words[unseen.word].reset is some(reset) { only_known_bits_count(memory, reset, left) }
}

proof fn only_known_bits_count(memory: Memory, held: u64, other: u64) {
  require memory.is_true_of(held)
  claim memory.is_true_of(blend(memory.known, held, other))
}
