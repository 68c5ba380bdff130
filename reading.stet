// Makes a plan's reading step, which is one read, or for a wait as many as it takes.

import ./fieldplan { Bus }
import ./masks { Masks }
import ./plan { Stop }

// How the step ended. `shown` is the word as it was last read, with every clear-on-read flag that
// any of the step's reads showed.
pub type Reading =
  | done(shown: u64)
  | gave_up(shown: u64, field: Text)
  // The bus failed, perhaps before it had shown anything.
  | failed(shown: u64?)

pub fn Reading.shown(self) -> u64? {
  match self {
    :done(shown) | :gave_up(shown, _) => shown
    :failed(shown) => shown
  }
}

pub fn read_word(stop: Stop, masks: Masks, width: Int) -> Reading {
  :value(first) = Bus.read(stop.address, width) else return :failed(none)
  wait = stop.wait else return :done(first)

  var shown = first, tries: u64 = 1
  while wait.place.extract(shown) != wait.value {
    if tries >= wait.tries { return :gave_up(shown, wait.field) }
    if wait.pause > 0 and Bus.pause(wait.pause) is not :done { return :failed(shown) }
    :value(word) = Bus.read(stop.address, width) else return :failed(shown)
    shown = word | (shown & masks.clear_on_read)
    tries += 1
  }

  :done(shown)
}
