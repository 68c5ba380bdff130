// What the planner's claims mean.

part of plan

pub spec fn are_valid(changes: [Change], layout: Layout) -> Bool {
  every change in changes {
    change is :then | :pause(_)
      or place_of(change, layout) is some(place) and is_valid(change, place)
  }
}

spec fn place_of(change: Change, layout: Layout) -> Place? { layout.places.get(try change.field()) }

// Whether the plan makes each change once, in order, and does nothing else to any field.
internal spec fn Plan.fulfills(self, layout: Layout, changes: [Change]) -> Bool {
  divide(@stages, changes)
    and @reports == places_to_report(layout, changes)
    and every stage in @stages { stage.does_its_changes(layout) }
}

// Whether the stages' changes, end to end, are the request. Each `:then` and pause is a stage of
// its own, so no exchange has changes from both sides of one.
spec fn divide(stages: [Stage], changes: [Change]) -> Bool {
  stages.flat_map(stage => stage.changes()) == changes.flat_map(change => as_planned(change))
}

spec fn Stage.changes(self) -> [Change] {
  match self {
    :exchange(exchange) => exchange.changes
    :pause(microseconds) => [:pause(microseconds)]
  }
}

spec fn as_planned(change: Change) -> [Change] {
  match change {
    :clear_bits(_, 0) => []
    :then => [:pause(0)]
    else => [change]
  }
}

spec fn places_to_report(layout: Layout, changes: [Change]) -> [Place] {
  changes.filter_map(change => if is_reported(change) { place_of(change, layout) } else { none })
}

spec fn is_reported(change: Change) -> Bool { change is :get(_) | :wait(_, _, _, _) }

spec fn Stage.does_its_changes(self, layout: Layout) -> Bool {
  if self is :exchange(exchange) { exchange.does_its_changes(layout) } else { true }
}

pub spec fn Exchange.does_its_changes(self, layout: Layout) -> Bool {
  not @changes.is_empty()
    and (every change in @changes { change is not :then | :pause(_) })
    and does_just(@visit, @changes, layout)
    and reads_come_first(@visit, @changes, layout)
    and triggers_come_last(@visit, @changes)
    and resets_come_last(@visit, @changes, layout)
    and waits_come_last(@wait, @changes, layout)
    and @report_count == @changes.count(change => is_reported(change))
}

spec fn does_just(visit: Visit, changes: [Change], layout: Layout) -> Bool {
  every name, place in layout.places {
    done_by_visit(visit, place) == asked_of(name, place, changes)
  }
}

// A visit reads before it writes, so its changes have to be listed that way.
spec fn reads_come_first(visit: Visit, changes: [Change], layout: Layout) -> Bool {
  (visit.writes() or every change in changes { is_made_by_reading(change, layout) })
    and every at in 1..changes.size {
      if is_made_by_reading(changes[at], layout) { is_made_by_reading(changes[at - 1], layout) }
    }
}

spec fn is_made_by_reading(change: Change, layout: Layout) -> Bool {
  opaque
  place_of(change, layout) is some(place) and asked_by(change, place) == [:fetch]
}

// A trigger acts on all that's written with it, so none of that may be listed after it.
spec fn triggers_come_last(visit: Visit, changes: [Change]) -> Bool {
  (visit.fires or every change in changes { not fires(change) }) and every at in 1..changes.size {
    if fires(changes[at - 1]) { fires(changes[at]) }
  }
}

spec fn fires(change: Change) -> Bool { change is :fire(_) | :fire_with(_, _) }

// Whatever is listed after a reset is meant for the block as it leaves it, so can't share its
// write.
spec fn resets_come_last(visit: Visit, changes: [Change], layout: Layout) -> Bool {
  opaque
  masks = layout.masks.get(visit.word) else return false
  every at, change in changes {
    if is_reset(change, layout) { at == changes.size - 1 and visit.resets(masks) }
  }
}

spec fn is_reset(change: Change, layout: Layout) -> Bool {
  opaque
  place_of(change, layout) is some(place) and (place.mask & layout.masks[place.word].resets) != 0
}

// Nothing shares the reads of a wait that's listed before it, and the exchange waits just as it was
// asked.
spec fn waits_come_last(wait: Wait?, changes: [Change], layout: Layout) -> Bool {
  opaque
  last = changes.last() else return wait is none
  is_wait_for(wait, last, layout)
    and every change in changes[..changes.size - 1] { change is not :wait(_, _, _, _) }
}

spec fn is_wait_for(wait: Wait?, change: Change, layout: Layout) -> Bool {
  :wait(field, value, tries, pause) = change else return wait is none
  wait is some(planned)
    and planned.field == field
    and layout.places.get(field) == planned.place
    and planned.value == value
    and planned.tries == tries
    and planned.pause == pause
}

spec fn Stage.is_drafted(self, layout: Layout) -> Bool {
  if self is :exchange(exchange) { exchange.suits(layout) and exchange.carried == 0 } else { true }
}

spec fn Exchange.suits(self, layout: Layout) -> Bool {
  @visit.word < layout.masks.size
    and @address == layout.words[@visit.word].address
    and @visit.patch.suits(layout.masks[@visit.word])
    and not is_idle(@visit)
    and (@wait is none or not @visit.writes())
}

spec fn is_idle(visit: Visit) -> Bool { visit.fetched == 0 and not visit.writes() }

// Whether the exchange reads what it fetches and clears no other flag, and its write is one that
// the law in write_laws.stet covers.
pub spec fn Exchange.is_sound(self, layout: Layout) -> Bool {
  if not @suits(layout) { return false }
  masks = layout.masks[@visit.word]

  (if @reads { (masks.clear_on_read & ~@visit.fetched) == 0 } else { @visit.fetched == 0 })
    and if @visit.writes() {
      @bits == compose(masks, @visit.patch, 0) and @carried == neighbors(masks, @visit.patch)
    } else {
      @carried == 0
    }
}

spec fn Stage.is_sound(self, layout: Layout) -> Bool {
  if self is :exchange(exchange) { exchange.is_sound(layout) } else { true }
}

// What's true of any plan that was made for this layout, whatever was remembered then.
internal spec fn Plan.is_for(self, layout: Layout) -> Bool {
  @has_digest_of(layout) and every stage in @stages { stage.is_sound(layout) }
}

internal spec fn Plan.has_digest_of(self, layout: Layout) -> Bool {
  @layout_digest == layout.digest
}

// Whether each write will have its neighbors' values by the time that it's made.
internal spec fn Plan.is_safe(self, layout: Layout, memories: [Memory]) -> Bool {
  every at, stage in @stages { stage.is_safe_after(@visits()[..at], layout, memories) }
}

// Each stage's visit, or none for a pause.
internal spec fn Plan.visits(self) -> [Visit?] { @stages.map(stage => stage.visit()) }

spec fn Stage.visit(self) -> Visit? {
  if self is :exchange(exchange) { exchange.visit } else { none }
}

spec fn Stage.is_safe_after(self, earlier: [Visit?], layout: Layout, memories: [Memory]) -> Bool {
  :exchange(exchange) = self else return true
  is_safe_after(earlier, exchange.visit, exchange.reads, layout, memories)
}

spec fn is_safe_after(
  earlier: [Visit?],
  visit: Visit,
  reads: Bool,
  layout: Layout,
  memories: [Memory],
) -> Bool {
  masks = layout.masks.get(visit.word) else return false
  visit.is_safe(masks, known_by(earlier, visit.word, layout, memories), reads)
}

// The bits of a word whose values are known after these visits. Nothing from before a reset counts.
pub spec fn known_by(visits: [Visit?], word: Int, layout: Layout, memories: [Memory]) -> u64 {
  if visits.is_empty() { return memories.get(word)?.known else 0 }
  earlier = known_by(visits[..visits.size - 1], word, layout, memories)
  last = visits[visits.size - 1] else return earlier
  masks = layout.masks.get(last.word) else return 0
  if last.resets(masks) { return known_after_reset(layout, word) }
  if last.word == word { earlier | settles(last, masks) } else { earlier }
}

pub spec fn known_after_reset(layout: Layout, word: Int) -> u64 {
  masks = layout.masks.get(word) else return 0
  if layout.words[word].reset is none { 0 } else { masks.setting | masks.write_only }
}

// A write settles all the bits that stay as they're written, since it either sets or carries each.
pub spec fn settles(visit: Visit, masks: Masks) -> u64 {
  if visit.writes() {
    masks.setting | masks.must_keep | masks.write_only
  } else if visit.fetched != 0 {
    masks.setting | masks.must_keep
  } else {
    0
  }
}

spec fn Outlook.follows(self, visits: [Visit?], layout: Layout, memories: [Memory]) -> Bool {
  memories.size == layout.masks.size and every word, memory in memories {
    @foresees(layout, memory, word) == known_by(visits, word, layout, memories)
  }
}

spec fn Outlook.foresees(self, layout: Layout, memory: Memory, word: Size) -> u64 {
  @learned.get(word) else if @was_reset { known_after_reset(layout, word) } else { memory.known }
}

// Whether the outlook has moved past a visit, before which `known` was known of its word.
spec fn Outlook.has_passed(self, before: Outlook, visit: Visit, masks: Masks, known: u64) -> Bool {
  if visit.resets(masks) {
    @was_reset and @learned.is_empty()
  } else {
    @was_reset == before.was_reset
      and @extends(before, visit.word, known, known | settles(visit, masks))
  }
}

// Whether just one word's entry has changed, from `known` to `known_after`.
spec fn Outlook.extends(self, before: Outlook, word: Size, known: u64, known_after: u64) -> Bool {
  every other: Size {
    @learned.get(other)
      == if other == word and known_after != known {
        some(known_after)
      } else {
        before.learned.get(other)
      }
  }
}

// Whether the plan differs from the draft only in how its visits are to be made.
spec fn Plan.fills_in(self, draft: Plan) -> Bool {
  @layout_digest == draft.layout_digest
    and @reports == draft.reports
    and @stages.size == draft.stages.size
    and every at, stage in @stages { stage.fills_in(draft.stages[at]) }
}

spec fn Stage.fills_in(self, draft: Stage) -> Bool {
  (:exchange(exchange), :exchange(drafted)) = (self, draft) else return self == draft
  exchange
    == Exchange { ..drafted, reads: exchange.reads, bits: exchange.bits, carried: exchange.carried }
}

proof fn only_clearing_no_bits_is_idle(change: Change, place: Place, action: change.Action) {
  require is_valid(change, place),
    action.suits(place),
    done_by_action(action, place) == asked_by(change, place)
  claim (action is :write(patch) and patch.touched() == 0) == (change is :clear_bits(_, 0))
}

proof fn one_more_change(
  layout: Layout,
  visit: Visit,
  changes: [Change],
  change: Change,
  place: Place,
  action: change.Action,
) {
  require does_just(visit, changes, layout), reads_come_first(visit, changes, layout)
  require visit.can_add(layout.masks[place.word], place, action),
    (visit.patch.values & ~visit.patch.set) == 0
  require place_of(change, layout) == place, change is not :clear_bits(_, 0)
  require action.suits(place), done_by_action(action, place) == asked_by(change, place)
  require triggers_come_last(visit, changes), is_valid(change, place)
  require resets_come_last(visit, changes, layout)
  claim does_just(merged(visit, place, action), changes + [change], layout)
  claim reads_come_first(merged(visit, place, action), changes + [change], layout)
  claim triggers_come_last(merged(visit, place, action), changes + [change])
  claim resets_come_last(merged(visit, place, action), changes + [change], layout)
  claim not is_idle(merged(visit, place, action))

  prove is_made_by_reading(change, layout) == (action is not :write(_))
  prove if is_reset(change, layout) {
    merged(visit, place, action).resets(layout.masks[place.word])
  } by {
    any_code_resets(layout.masks[place.word], visit, change, place, action)
  }

  effects.merging_appends(visit, layout.masks[place.word], place, action)
  prove every name, other in layout.places {
    if name != change.field() {
      done_by_visit(merged(visit, place, action), other) == done_by_visit(visit, other)
    }
  } by {
    effects.merging_spares_others(visit, place, action, other)
  }
}

proof fn any_code_resets(
  masks: Masks,
  visit: Visit,
  change: Change,
  place: Place,
  action: change.Action,
) {
  require masks.are_disjoint(), masks.covers(place.kind, place.mask)
  require masks.covers(:trigger, masks.resets), masks.marks(place.mask, true), place.mask != 0
  require is_valid(change, place), action.suits(place)
  require done_by_action(action, place) == asked_by(change, place)
  claim merged(visit, place, action).resets(masks)

  prove place.kind is :trigger
}

proof fn last_exchange_grows(before: [Stage], after: [Stage], changes: [Change], change: Change) {
  spec last = before.size - 1

  require before.size > 0, after.size == before.size, after[..last] == before[..last]
  require after[last].changes() == before[last].changes() + [change]
  require divide(before, changes), change is not :clear_bits(_, 0) | :then

  claim divide(after, changes + [change])
}

proof fn one_more_visit(
  before: Outlook,
  after: Outlook,
  visits: [Visit?],
  at: Size,
  visit: Visit,
  layout: Layout,
  memories: [Memory],
) {
  spec word = visit.word
  spec known = before.foresees(layout, memories[word], word)

  require at < visits.size,
    visits[at] == visit,
    word < memories.size,
    before.follows(visits[..at], layout, memories)
  require after.has_passed(before, visit, layout.masks[word], known)

  claim after.follows(visits[..at + 1], layout, memories)
}

proof fn a_safe_exchange_settles(exchange: Exchange, masks: Masks, known: u64) {
  claim if exchange.visit.is_safe(masks, known, exchange.reads) and not is_idle(exchange.visit) {
    (known | exchange.revealed(masks) | (exchange.visit.patch.set & steady_bits(masks)))
      == (known | settles(exchange.visit, masks))
  }
}

pub proof fn safe_unless_forgotten(
  exchange: Exchange,
  earlier: [Visit?],
  layout: Layout,
  memories: [Memory],
) {
  spec masks = layout.masks[exchange.visit.word]
  spec known = known_by(earlier, exchange.visit.word, layout, memories)

  require memories.size == layout.words.size

  claim if exchange.is_sound(layout) {
    is_safe_after(earlier, exchange.visit, exchange.reads, layout, memories)
      == ((exchange.carried & ~(known | exchange.revealed(masks))) == 0)
  }
}

proof fn safe_if_all_is_remembered(plan: Plan, layout: Layout, memories: [Memory]) {
  require memories.size == layout.words.size
  claim if plan.is_for(layout)
      and every stage in plan.stages { stage.can_rely_on(memories, layout) } {
    plan.is_safe(layout, memories)
  }

  if plan.is_for(layout) and every stage in plan.stages { stage.can_rely_on(memories, layout) } {
    prove every at, stage in plan.stages {
      stage.is_safe_after(plan.visits()[..at], layout, memories)
    } by {
      if stage is :exchange(exchange) {
        only_a_reset_forgets(
          plan.visits()[..at],
          exchange.visit.word,
          exchange.carried,
          layout,
          memories,
        )
        safe_unless_forgotten(exchange, plan.visits()[..at], layout, memories)
      }
    }
  }
}

proof fn only_a_reset_forgets(
  visits: [Visit?],
  word: Size,
  bits: u64,
  layout: Layout,
  memories: [Memory],
) {
  require word < memories.size, (bits & ~memories[word].known) == 0
  require every entry in visits {
    if entry is some(visit) {
      visit.word < layout.masks.size and not visit.resets(layout.masks[visit.word])
    }
  }

  claim (bits & ~known_by(visits, word, layout, memories)) == 0

  if visits.size > 0 {
    only_a_reset_forgets(visits[..visits.size - 1], word, bits, layout, memories)
  }
}
