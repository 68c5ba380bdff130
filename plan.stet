// Turns a list of changes into reads, writes and pauses, or refuses it. Nothing here touches the
// bus.
//
// These are the units of a plan, from the caller's side to the bus's:
// - A *visit* is some changes to one word that can share a read and then a write. It says what's to
//   be done to which bits, whatever is remembered.
// - An *exchange* is a visit and how it's to be made: whether the word is read, any wait that
//   repeats that read, and what's written.
// - A *stage* is an exchange or a pause, and a plan is a list of stages.
// - A *step* is one read, wait, write or pause, as the caller sees and counts them. An exchange
//   makes one or two, a pause makes one, and a `:then` makes none. Retries and a wait's tries are
//   *attempts* within a step.

part proofs/plan

import ./change { Change, Refusal, action_for, locate }
import ./compose { compose, neighbors }
import ./proofs/effects { asked_by, asked_of, done_by_action, done_by_visit, is_valid, merged }
import ./layout { Layout, Place, hex }
import ./masks { Masks }
import ./memory { Memory, learnable_bits, steady_bits }
import ./visit { Hazard, Visit }

// The reads and writes that carry out a request. It holds no neighbor's value, only which
// bits to carry, so it can be run again after they've changed.
pub type Plan {
  layout_digest: [u8; 32],
  internal readonly stages: List<Stage>,
  // The fields whose values are returned, in order.
  internal readonly reports: List<Place>,
}

// A `:then` is a pause of zero, which keeps the exchanges around it apart and makes no step.
pub type Stage = exchange(Exchange) | pause(microseconds: u64)

// A visit, and how it's to be made.
pub data Exchange {
  visit: Visit,
  address: u64,
  // How many of the plan's reports come from this exchange's read.
  report_count: Size = 0,
  reads: Bool = false,
  // If there's a wait, the read is repeated for it. It's the exchange's last change.
  wait: Wait? = none,
  // The word to write is `bits`, with the present values of the neighbors in `carried`.
  bits: u64 = 0,
  carried: u64 = 0,
  // The part of the request that it carries out.
  changes: ProofOnly<List<Change>> = proof_only([]),
}

pub data Wait { field: Text, place: Place, value: u64, tries: u64, pause: u64 } where tries > 0

pub type Step =
  | read(address: u64)
  // Sends `bits`, and in `kept` whatever the word holds by then. That mask has the bits of every
  // neighbor that's written back, and not only the `must_keep` ones.
  | write(address: u64, bits: u64, kept: u64)
  | pause(microseconds: u64)
  | wait(address: u64, field: Text, value: u64, tries: u64, pause: u64)

pub Step is Shown {
  fn text(self) -> Text {
    match self {
      :read(address) => "read {hex(address)}"
      :write(address, bits, 0) => "write {hex(address)} <- {hex(bits)}"
      :write(address, bits, kept) => "write {hex(address)} <- {hex(bits)}, keeping bits {hex(kept)}"
      :pause(microseconds) => "pause {microseconds} us"
      :wait(address, field, value, tries, pause) =>
        "read {hex(address)} until {field} is {value} (tries: {tries}, pause: {pause} us)"
    }
  }
}

pub fn Plan.steps(self) -> List<Step> {
  var steps = List<Step>()
  for stage in @stages {
    match stage {
      :exchange(Exchange { address, wait: some(wait), .. }) =>
        steps.push(:wait(address, wait.field, wait.value, wait.tries, wait.pause))
      :exchange(exchange) => {
        if exchange.reads { steps.push(:read(exchange.address)) }
        if exchange.visit.writes() {
          steps.push(:write(exchange.address, exchange.bits, exchange.carried))
        }
      }
      :pause(0) => {}
      :pause(microseconds) => steps.push(:pause(microseconds))
    }
  }

  steps
}

// `memories` has what's remembered of each of the layout's words.
pub fn make_plan(layout: Layout, memories: [Memory], changes: [Change]) -> Plan fails Refusal {
  require memories.size == layout.words.size
  claim if succeeds {
    are_valid(changes, layout) and result.fulfills(layout, changes)
  }

  claim if succeeds { result.is_for(layout) and result.is_safe(layout, memories) }

  // Valid changes are only refused if a visit would do harm, whether or not its word was read.
  claim if fails and gather(layout, changes) returns draft {
    any at, stage in draft.stages {
      stage is :exchange(Exchange { visit, .. })
        and not is_safe_after(draft.visits()[..at], visit, false, layout, memories)
        and not is_safe_after(draft.visits()[..at], visit, true, layout, memories)
    }
  }

  var plan = gather(layout, changes), outlook = Outlook {}
  spec draft = plan
  spec visits = draft.visits()
  for at, edit stage in plan.stages {
    invariant plan.fills_in(draft), outlook.follows(visits[..at], layout, memories)
    invariant every i in 0..at {
      plan.stages[i].is_sound(layout)
        and plan.stages[i].is_safe_after(visits[..i], layout, memories)
    }

    :exchange(exchange) = edit stage else continue
    word = exchange.visit.word
    masks = layout.masks[word]
    known = outlook.known(layout, memories, word)
    exchange.reads = exchange.visit.needs_read(masks, known) catch hazard {
      fail explain(layout, word, hazard)
    }

    if exchange.visit.writes() {
      exchange.bits = compose(masks, exchange.visit.patch, present: 0)
      exchange.carried = neighbors(masks, exchange.visit.patch)
    }

    spec before = outlook
    outlook.pass(exchange, masks, known)
    proof one_more_visit(before, outlook, visits, at, exchange.visit, layout, memories)
  }

  plan
}

// Refuses a plan that was made earlier, unless it's still safe.
internal fn Plan.check(self, layout: Layout, memories: [Memory]) fails Refusal {
  require memories.size == layout.words.size
  claim if succeeds { @has_digest_of(layout) }
  claim if @is_for(layout) { succeeds == @is_safe(layout, memories) }

  if @layout_digest != layout.digest { fail :wrong_layout }

  // Usually nothing has been forgotten, and it's quicker not to follow what each exchange reveals.
  if @stages.all(stage => stage.can_rely_on(memories, layout)) {
    proof safe_if_all_is_remembered(self, layout, memories)
    return
  }

  var outlook = Outlook {}
  spec visits = @visits()
  for at, stage in @stages {
    invariant if @is_for(layout) {
      outlook.follows(visits[..at], layout, memories)
        and every i in 0..at { @stages[i].is_safe_after(visits[..i], layout, memories) }
    }

    :exchange(exchange) = stage else continue
    word = exchange.visit.word
    masks = layout.masks[word]
    known = outlook.known(layout, memories, word)
    forgotten = exchange.carried & ~(known | exchange.revealed(masks))
    proof safe_unless_forgotten(exchange, visits[..at], layout, memories)
    if forgotten != 0 { fail :forgotten(layout.name_at(word, forgotten)) }

    outlook.pass(exchange, masks, known)
  }
}

// Whether the memories have all the stage's neighbors, and it leaves them for those that follow.
fn Stage.can_rely_on(self, memories: [Memory], layout: Layout) -> Bool {
  :exchange(exchange) = self else return true
  word = exchange.visit.word
  (exchange.carried & ~memories[word].known) == 0 and not exchange.visit.resets(layout.masks[word])
}

// What a plan's earlier exchanges will have added to the memories, or to the reset values if one of
// them resets the block. Once a block has been set up there's nothing left to learn, and this stays
// empty.
data Outlook { was_reset: Bool = false, learned: Map<Size, u64> = Map() }

fn Outlook.known(self, layout: Layout, memories: [Memory], word: Size) -> u64 {
  claim if word < memories.size { result == @foresees(layout, memories[word], word) }

  @learned.get(word)
    else if @was_reset {
      Memory.after_reset(layout.masks[word], layout.words[word].reset).known
    } else {
      memories[word].known
    }
}

// Moves past an exchange. `known` is what's known of its word before it.
fn Outlook.pass(edit self, exchange: Exchange, masks: Masks, known: u64) {
  claim if exchange.visit.is_safe(masks, known, exchange.reads) and not is_idle(exchange.visit) {
    @has_passed(old self, exchange.visit, masks, known)
  }

  if exchange.visit.resets(masks) {
    self = Outlook { was_reset: true }
    return
  }

  known_after = known | exchange.revealed(masks) | (exchange.visit.patch.set & steady_bits(masks))
  proof a_safe_exchange_settles(exchange, masks, known)
  if known_after != known { @learned[exchange.visit.word] = known_after }
}

fn Exchange.revealed(self, masks: Masks) -> u64 {
  if @reads { learnable_bits(masks) } else { 0 }
}

// Gathers each word's changes where its last one stood, and keeps their order. No change moves
// across a trigger, a `:then`, a pause or a wait.
pub fn group_by_word(layout: Layout, changes: [Change]) -> List<Change> fails Refusal {
  from changes

  // Changes belong together if they're to the same word, and follow the same number of barriers.
  var groups = List<(Size, Size)?>(), last_use = Map<(Size, Size), Size>(), barriers: Size = 0
  for index, change in changes {
    field = change.field() else {
      groups.push(none)
      barriers += 1
      continue
    }

    place = locate(layout, field)
    group = (place.word, barriers)
    groups.push(group)
    last_use[group] = index
    if place.kind is :trigger or change is :wait(_, _, _, _) { barriers += 1 }
  }

  var order = List.filled_by(changes.size, index => index)
  order.sort_by_int(index => if groups[index] is some(group) { last_use[group] } else { index })
  order.map(index => changes[index])
}

// Groups each run of changes that can share their accesses into one exchange.
fn gather(layout: Layout, changes: [Change]) -> Plan fails Refusal {
  claim succeeds == are_valid(changes, layout)
  claim if succeeds {
    result.fulfills(layout, changes) and result.layout_digest == layout.digest
  }

  claim if succeeds {
    every stage in result.stages { stage.is_drafted(layout) }
  }

  var stages = List<Stage>(), reports = List<Place>()
  for at, change in changes {
    invariant every stage in stages { stage.is_drafted(layout) and stage.does_its_changes(layout) }
    invariant divide(stages, changes[..at]), reports == places_to_report(layout, changes[..at])

    field = change.field() else {
      stages.push(:pause(if change is :pause(microseconds) { microseconds } else { 0 }))
      continue
    }

    place = locate(layout, field)
    action = action_for(change, place)
    proof only_clearing_no_bits_is_idle(change, place, action)

    // Clearing no flags does nothing, so it mustn't come between the changes around it.
    if action is :write(patch) and patch.touched() == 0 { continue }

    masks = layout.masks[place.word]
    shares = stages.last() is some(:exchange(last))
      and last.wait is none
      and last.visit.can_add(masks, place, action)
    if not shares {
      stages.push(:exchange(Exchange {
        visit: Visit { word: place.word },
        address: layout.words[place.word].address,
      }))
    }

    spec before = stages
    :exchange(exchange) =
      edit stages[stages.size - 1] else panic("the last stage is an exchange by now")
    proof one_more_change(layout, exchange.visit, exchange.changes, change, place, action)
    exchange.visit.add(place, action)
    exchange.changes = proof_only(exchange.changes + [change])
    if action is :report {
      reports.push(place)
      exchange.report_count += 1
    }

    if change is :wait(_, value, tries, pause) {
      exchange.wait = Wait { field, place, value, tries, pause }
    }

    proof last_exchange_grows(before, stages, changes[..at], change)
  }

  Plan { layout_digest: layout.digest, stages, reports }
}

// Puts a hazard in terms of the caller's fields.
fn explain(layout: Layout, word: Size, hazard: Hazard) -> Refusal {
  match hazard {
    :clears(flags) => :would_clear(layout.name_at(word, flags))
    :unreadable(bits) if (bits & layout.masks[word].live) != 0 =>
      :live_neighbor(layout.name_at(word, bits & layout.masks[word].live))
    :unreadable(bits) => :unreadable_neighbor(layout.name_at(word, bits))
    :shielded(bits, flags) =>
      :unsafe_to_read(layout.name_at(word, bits), layout.name_at(word, flags))
  }
}
