// What the planner's claims mean.

part of plan

pub spec fn are_valid(changes: [Change], layout: Layout) -> Bool {
  every change in changes {
    layout.places.get(change.field()) is some(place) and is_valid(change, place)
  }
}

// Whether the plan makes each change once, in order, and does nothing else to any field.
internal spec fn Plan.fulfills(self, layout: Layout, changes: [Change]) -> Bool {
  divide(@stops, changes)
    and @reports == places_to_report(layout, changes)
    and every stop in @stops { stop.does_its_changes(layout) }
}

// Whether the stops' changes, end to end, are the request. Clearing no bits needs no stop.
spec fn divide(stops: [Stop], changes: [Change]) -> Bool {
  stops.flat_map(stop => stop.changes) == changes.filter(change => change is not :clear_bits(_, 0))
}

spec fn places_to_report(layout: Layout, changes: [Change]) -> [Place] {
  changes.filter_map(change => if change is :get(field) { layout.places.get(field) } else { none })
}

spec fn Stop.does_its_changes(self, layout: Layout) -> Bool {
  not @changes.is_empty()
    and does_just(@visit, @changes, layout)
    and reads_come_first(@visit, @changes, layout)
    and @report_count == @changes.count(change => change is :get(_))
}

spec fn does_just(visit: Visit, changes: [Change], layout: Layout) -> Bool {
  every name, place in layout.places {
    done_by_visit(visit, place) == asked_of(name, place, changes)
  }
}

// A visit reads before it writes, so its changes have to be listed that way.
spec fn reads_come_first(visit: Visit, changes: [Change], layout: Layout) -> Bool {
  (visit.writes() or every change in changes { is_read(change, layout) })
    and every at in 1..changes.size {
      if is_read(changes[at], layout) { is_read(changes[at - 1], layout) }
    }
}

spec fn is_read(change: Change, layout: Layout) -> Bool {
  opaque
  layout.places.get(change.field()) is some(place) and asked_by(change, place) == [:fetch]
}

spec fn Stop.suits(self, layout: Layout) -> Bool {
  @visit.word < layout.masks.size
    and @address == layout.words[@visit.word].address
    and @visit.patch.suits(layout.masks[@visit.word])
}

// Whether the stop's read clears only flags that it fetches, and its write is one that the law in
// proved.stet covers.
spec fn Stop.is_sound(self, layout: Layout) -> Bool {
  if not @suits(layout) { return false }
  masks = layout.masks[@visit.word]

  (not @reads or (masks.clear_on_read & ~@visit.fetched) == 0)
    and (not @visit.writes()
      or @bits == compose(masks, @visit.patch, 0) and @kept == neighbors(masks, @visit.patch))
}

proof fn only_clearing_no_bits_is_idle(change: Change, place: Place, action: change.Action) {
  require action.suits(place), done_by_action(action, place) == asked_by(change, place)
  claim (action is :write(patch) and patch.touched() == 0) == (change is :clear_bits(_, 0))
}

proof fn one_more_change(
  layout: Layout,
  visit: Visit,
  changes: [Change],
  change: Change,
  place: Place,
  action: change.Action,
) {
  require does_just(visit, changes, layout), reads_come_first(visit, changes, layout)
  require visit.can_add(place, action), (visit.patch.values & ~visit.patch.set) == 0
  require layout.places.get(change.field()) == place, change is not :clear_bits(_, 0)
  require action.suits(place), done_by_action(action, place) == asked_by(change, place)
  claim does_just(merged(visit, place, action), changes + [change], layout)
  claim reads_come_first(merged(visit, place, action), changes + [change], layout)

  prove is_read(change, layout) == (action is not :write(_))

  effects.merging_appends(visit, place, action)
  prove every name, other in layout.places {
    if name != change.field() {
      done_by_visit(merged(visit, place, action), other) == done_by_visit(visit, other)
    }
  } by {
    effects.merging_spares_others(visit, place, action, other)
  }
}

proof fn last_stop_grows(before: [Stop], after: [Stop], changes: [Change], change: Change) {
  spec last = before.size - 1

  require before.size > 0, after.size == before.size, after[..last] == before[..last]
  require after[last].changes == before[last].changes + [change]
  require divide(before, changes), change is not :clear_bits(_, 0)

  claim divide(after, changes + [change])

  prove before == before[..last] + [before[last]], after == after[..last] + [after[last]]
}
