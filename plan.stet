// Turns a list of changes into reads, writes and pauses, or refuses it. Nothing here touches the
// bus.

part proofs/plan

import ./change { Change, Refusal, action_for, locate }
import ./compose { compose, neighbors }
import ./proofs/effects { asked_by, asked_of, done_by_action, done_by_visit, is_valid, merged }
import ./layout { Layout, Place, hex }
import ./masks { Masks }
import ./memory { Memory, learnable_bits, steady_bits }
import ./visit { Hazard, Visit }

// The reads and writes that carry out a request. It holds no neighbor's value, only which
// bits to keep, so it can be run again after they've changed.
pub type Plan {
  layout_digest: [u8; 32],
  internal readonly stages: List<Stage>,
  // The fields whose values are returned, in order.
  internal readonly reports: List<Place>,
}

// A `:then` is a pause of zero, which keeps the stops around it apart and makes no step.
pub type Stage = stop(Stop) | pause(microseconds: u64)

// A visit, and how it's to be made.
pub data Stop {
  visit: Visit,
  address: u64,
  // How many of the plan's reports come from this stop's read.
  report_count: Size = 0,
  reads: Bool = false,
  // If there's a wait, the read is repeated for it. It's the stop's last change.
  wait: Wait? = none,
  // The word to write is `bits`, with the present values of the neighbors in `kept`.
  bits: u64 = 0,
  kept: u64 = 0,
  // The part of the request that it carries out.
  changes: ProofOnly<List<Change>> = proof_only([]),
}

pub data Wait { field: Text, place: Place, value: u64, tries: u64, pause: u64 } where tries > 0

pub type Step =
  | read(address: u64)
  // Sends `bits`, and in `kept` whatever the word holds by then.
  | write(address: u64, bits: u64, kept: u64)
  | pause(microseconds: u64)
  | wait(address: u64, field: Text, value: u64, tries: u64, pause: u64)

pub Step is Shown {
  fn text(self) -> Text {
    match self {
      :read(address) => "read {hex(address)}"
      :write(address, bits, 0) => "write {hex(address)} <- {hex(bits)}"
      :write(address, bits, kept) => "write {hex(address)} <- {hex(bits)}, keeping bits {hex(kept)}"
      :pause(microseconds) => "pause {microseconds} us"
      :wait(address, field, value, tries, pause) =>
        "read {hex(address)} until {field} is {value} (tries: {tries}, pause: {pause} us)"
    }
  }
}

pub fn Plan.steps(self) -> List<Step> {
  var steps = List<Step>()
  for stage in @stages {
    match stage {
      :stop(Stop { address, wait: some(wait), .. }) =>
        steps.push(:wait(address, wait.field, wait.value, wait.tries, wait.pause))
      :stop(stop) => {
        if stop.reads { steps.push(:read(stop.address)) }
        if stop.visit.writes() { steps.push(:write(stop.address, stop.bits, stop.kept)) }
      }
      :pause(0) => {}
      :pause(microseconds) => steps.push(:pause(microseconds))
    }
  }

  steps
}

// `memories` has what's remembered of each of the layout's words.
pub fn make_plan(layout: Layout, memories: [Memory], changes: [Change]) -> Plan fails Refusal {
  require memories.size == layout.words.size
  claim if succeeds {
    are_valid(changes, layout) and result.fulfills(layout, changes)
  }

  claim if succeeds { result.is_for(layout) and result.is_safe(layout, memories) }

  // Valid changes are only refused if a visit would do harm, whether or not its word was read.
  claim if fails and gather(layout, changes) returns draft {
    any at, stage in draft.stages {
      stage is :stop(Stop { visit, .. })
        and not is_safe_after(draft.visits()[..at], visit, false, layout, memories)
        and not is_safe_after(draft.visits()[..at], visit, true, layout, memories)
    }
  }

  var plan = gather(layout, changes), outlook = Outlook {}
  spec draft = plan
  spec visits = draft.visits()
  for at, edit stage in plan.stages {
    invariant plan.fills_in(draft), outlook.follows(visits[..at], layout, memories)
    invariant every i in 0..at {
      plan.stages[i].is_sound(layout)
        and plan.stages[i].is_safe_after(visits[..i], layout, memories)
    }

    :stop(stop) = edit stage else continue
    word = stop.visit.word
    masks = layout.masks[word]
    known = outlook.known(layout, memories, word)
    stop.reads = stop.visit.needs_read(masks, known) catch hazard {
      fail explain(layout, word, hazard)
    }

    if stop.visit.writes() {
      stop.bits = compose(masks, stop.visit.patch, present: 0)
      stop.kept = neighbors(masks, stop.visit.patch)
    }

    spec before = outlook
    outlook.pass(stop, masks, known)
    proof one_more_visit(before, outlook, visits, at, stop.visit, layout, memories)
  }

  plan
}

// Refuses a plan that was made earlier, unless it's still safe.
internal fn Plan.check(self, layout: Layout, memories: [Memory]) fails Refusal {
  require memories.size == layout.words.size
  claim if succeeds { @has_digest_of(layout) }
  claim if @is_for(layout) { succeeds == @is_safe(layout, memories) }

  if @layout_digest != layout.digest { fail :wrong_layout }

  // Usually nothing has been forgotten, and it's quicker not to follow what each stop reveals.
  if @stages.all(stage => stage.can_rely_on(memories, layout)) {
    proof safe_if_all_is_remembered(self, layout, memories)
    return
  }

  var outlook = Outlook {}
  spec visits = @visits()
  for at, stage in @stages {
    invariant if @is_for(layout) {
      outlook.follows(visits[..at], layout, memories)
        and every i in 0..at { @stages[i].is_safe_after(visits[..i], layout, memories) }
    }

    :stop(stop) = stage else continue
    word = stop.visit.word
    masks = layout.masks[word]
    known = outlook.known(layout, memories, word)
    forgotten = stop.kept & ~(known | stop.revealed(masks))
    proof safe_unless_forgotten(stop, visits[..at], layout, memories)
    if forgotten != 0 { fail :forgotten(layout.name_at(word, forgotten)) }

    outlook.pass(stop, masks, known)
  }
}

// Whether the memories have all the stage's neighbors, and it leaves them for those that follow.
fn Stage.can_rely_on(self, memories: [Memory], layout: Layout) -> Bool {
  :stop(stop) = self else return true
  word = stop.visit.word
  (stop.kept & ~memories[word].known) == 0 and not stop.visit.resets(layout.masks[word])
}

// What a plan's earlier stops will have added to the memories, or to the reset values if one of
// them resets the block. Once a block has been set up there's nothing left to learn, and this stays
// empty.
data Outlook { was_reset: Bool = false, learned: Map<Size, u64> = Map() }

fn Outlook.known(self, layout: Layout, memories: [Memory], word: Size) -> u64 {
  claim if word < memories.size { result == @foresees(layout, memories[word], word) }

  @learned.get(word)
    else if @was_reset {
      Memory.after_reset(layout.masks[word], layout.words[word].reset).known
    } else {
      memories[word].known
    }
}

// Moves past a stop. `known` is what's known of its word before it.
fn Outlook.pass(edit self, stop: Stop, masks: Masks, known: u64) {
  claim if stop.visit.is_safe(masks, known, stop.reads) and not is_idle(stop.visit) {
    @has_passed(old self, stop.visit, masks, known)
  }

  if stop.visit.resets(masks) {
    self = Outlook { was_reset: true }
    return
  }

  known_after = known | stop.revealed(masks) | (stop.visit.patch.set & steady_bits(masks))
  proof a_safe_stop_settles(stop, masks, known)
  if known_after != known { @learned[stop.visit.word] = known_after }
}

fn Stop.revealed(self, masks: Masks) -> u64 {
  if @reads { learnable_bits(masks) } else { 0 }
}

// Gathers each word's changes where its last one stood, and keeps their order. No change moves
// across a trigger, a `:then`, a pause or a wait.
pub fn group_by_word(layout: Layout, changes: [Change]) -> List<Change> fails Refusal {
  from changes

  // Changes belong together if they're to the same word, and follow the same number of barriers.
  var groups = List<(Size, Size)?>(), last_use = Map<(Size, Size), Size>(), barriers: Size = 0
  for index, change in changes {
    field = change.field() else {
      groups.push(none)
      barriers += 1
      continue
    }

    place = locate(layout, field)
    group = (place.word, barriers)
    groups.push(group)
    last_use[group] = index
    if place.kind is :trigger or change is :wait(_, _, _, _) { barriers += 1 }
  }

  var order = List.filled_by(changes.size, index => index)
  order.sort_by_int(index => if groups[index] is some(group) { last_use[group] } else { index })
  order.map(index => changes[index])
}

// Groups each run of changes that can share their accesses into one stop.
fn gather(layout: Layout, changes: [Change]) -> Plan fails Refusal {
  claim succeeds == are_valid(changes, layout)
  claim if succeeds {
    result.fulfills(layout, changes) and result.layout_digest == layout.digest
  }

  claim if succeeds {
    every stage in result.stages { stage.is_drafted(layout) }
  }

  var stages = List<Stage>(), reports = List<Place>()
  for at, change in changes {
    invariant every stage in stages { stage.is_drafted(layout) and stage.does_its_changes(layout) }
    invariant divide(stages, changes[..at]), reports == places_to_report(layout, changes[..at])

    field = change.field() else {
      stages.push(:pause(if change is :pause(microseconds) { microseconds } else { 0 }))
      continue
    }

    place = locate(layout, field)
    action = action_for(change, place)
    proof only_clearing_no_bits_is_idle(change, place, action)

    // Clearing no flags does nothing, so it mustn't come between the changes around it.
    if action is :write(patch) and patch.touched() == 0 { continue }

    masks = layout.masks[place.word]
    shares = stages.last() is some(:stop(last))
      and last.wait is none
      and last.visit.can_add(masks, place, action)
    if not shares {
      stages.push(:stop(Stop {
        visit: Visit { word: place.word },
        address: layout.words[place.word].address,
      }))
    }

    spec before = stages
    :stop(stop) = edit stages[stages.size - 1] else panic("the last stage is a stop by now")
    proof one_more_change(layout, stop.visit, stop.changes, change, place, action)
    stop.visit.add(place, action)
    stop.changes = proof_only(stop.changes + [change])
    if action is :report {
      reports.push(place)
      stop.report_count += 1
    }

    if change is :wait(_, value, tries, pause) {
      stop.wait = Wait { field, place, value, tries, pause }
    }

    proof last_stop_grows(before, stages, changes[..at], change)
  }

  Plan { layout_digest: layout.digest, stages, reports }
}

// Puts a hazard in terms of the caller's fields.
fn explain(layout: Layout, word: Size, hazard: Hazard) -> Refusal {
  match hazard {
    :clears(flags) => :would_clear(layout.name_at(word, flags))
    :unreadable(bits) if (bits & layout.masks[word].live) != 0 =>
      :live_neighbor(layout.name_at(word, bits & layout.masks[word].live))
    :unreadable(bits) => :unreadable_neighbor(layout.name_at(word, bits))
    :shielded(bits, flags) =>
      :unsafe_to_read(layout.name_at(word, bits), layout.name_at(word, flags))
  }
}
