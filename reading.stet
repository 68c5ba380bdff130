// Makes a plan's reading step, which is one read, or for a wait as many as it takes.

part proofs/reading

import ./fieldplan { Bus }
import ./masks { Masks }
import ./plan { Stop }

// How the step ended. `shown` is the word as it was last read, with every clear-on-read flag that
// any of the step's reads showed.
pub type Reading =
  | done(shown: u64)
  | gave_up(shown: u64, field: Text)
  // The bus failed, perhaps before it had shown anything.
  | failed(shown: u64?)

pub fn Reading.shown(self) -> u64? {
  match self {
    :done(shown) | :gave_up(shown, _) => shown
    :failed(shown) => shown
  }
}

pub fn read_word(stop: Stop, masks: Masks, width: Int) -> Reading {
  // It reads again only while a wait is unmet and has tries left, with one pause in between.
  claim before Bus.read(address, read_width) {
    address == stop.address
      and read_width == width
      and (Bus.read.calls.size == 0 or may_try_again(stop, masks))
      and Bus.pause.calls.size == pauses_between(stop, Bus.read.calls.size + 1)
  }

  claim before Bus.pause(microseconds) {
    microseconds > 0
      and microseconds == stop.wait?.pause
      and may_try_again(stop, masks)
      and Bus.pause.calls.size == Bus.read.calls.size - 1
  }

  claim Bus.read.calls.size <= (stop.wait?.tries else 1)
  claim result.shown() == shown_by(Bus.read.calls, masks)
  claim (result is :failed(_)) == (not bus_has_answered())
  claim if result is not :failed(_) {
    Bus.pause.calls.size == pauses_between(stop, Bus.read.calls.size)
  }

  claim if result is :done(shown) { is_met(stop, shown) }
  claim if result is :gave_up(shown, field) {
    not is_met(stop, shown)
      and field == stop.wait?.field
      and Bus.read.calls.size == stop.wait?.tries
  }

  // No flag that a read has cleared is lost, and the other bits come from the read that matched.
  claim every Bus.read returned answer { has_flags_of(result.shown(), answer, masks) }
  claim if result is :done(shown) {
    last Bus.read returned :value(word) and ((shown ^ word) & ~masks.clear_on_read) == 0
  }

  :value(first) = Bus.read(stop.address, width) else return :failed(none)
  wait = stop.wait else return :done(first)

  var shown = first, tries: u64 = 1
  while wait.place.extract(shown) != wait.value {
    invariant tries == Bus.read.calls.size, 1 <= tries <= wait.tries, bus_has_answered()
    invariant Bus.pause.calls.size == pauses_between(stop, tries)
    invariant shown == shown_by(Bus.read.calls, masks)
    invariant every Bus.read returned answer { has_flags_of(shown, answer, masks) }
    invariant last Bus.read returned :value(latest)
      and ((shown ^ latest) & ~masks.clear_on_read) == 0
    decreases wait.tries - tries

    if tries >= wait.tries { return :gave_up(shown, wait.field) }
    if wait.pause > 0 and Bus.pause(wait.pause) is not :done { return :failed(shown) }
    :value(word) = Bus.read(stop.address, width) else return :failed(shown)
    shown = word | (shown & masks.clear_on_read)
    tries += 1
  }

  :done(shown)
}
