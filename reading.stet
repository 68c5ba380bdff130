// Makes a plan's reading step, which is one read, or for a wait as many as it takes. Each may have
// several attempts.

part proofs/reading

import ./fieldplan { Bus }
import ./masks { Masks }
import ./plan { Exchange }

// How the step ended. `shown` is the word as it was last read, with every clear-on-read flag that
// any of the step's reads showed.
pub type Reading =
  | done(shown: u64)
  | gave_up(shown: u64, field: Text)
  // The bus failed, perhaps before it had shown anything.
  | failed(shown: u64?)

pub fn Reading.shown(self) -> u64? {
  match self {
    :done(shown) | :gave_up(shown, _) => shown
    :failed(shown) => shown
  }
}

// `confirms` says that the step is a wait which confirms a reset.
pub fn read_word(
  exchange: Exchange,
  masks: Masks,
  width: Int,
  retries: u64,
  confirms: Bool,
) -> Reading {
  // It reads again only to retry a failure, or while a wait is unmet. A wait has one pause between
  // any two attempts, and none after the last. Any other step has none.
  claim before Bus.read(address, read_width) {
    address == exchange.address
      and read_width == width
      and (Bus.read.calls.size == 0
        or may_retry_read(exchange, masks, retries)
        or may_try_again(exchange, masks, confirms))
      and Bus.pause.calls.size == pauses_between(exchange, Bus.read.calls.size + 1)
  }

  claim before Bus.pause(microseconds) {
    microseconds > 0
      and microseconds == exchange.wait?.pause
      and (may_retry_read(exchange, masks, retries) or may_try_again(exchange, masks, confirms))
      and Bus.pause.calls.size == Bus.read.calls.size - 1
  }

  claim Bus.read.calls.size <= if exchange.wait is some(wait) { wait.tries } else { retries + 1 }
  claim result.shown() == shown_by(Bus.read.calls, masks)
  claim (result is :failed(_)) == (not bus_has_answered())
  claim if result is :failed(_) {
    Bus.read called and not may_retry_read(exchange, masks, retries)
  } else {
    Bus.pause.calls.size == pauses_between(exchange, Bus.read.calls.size)
  }

  // A read that may have lost a flag is never passed over.
  claim if masks.clear_on_read != 0 and result is not :failed(_) {
    every Bus.read returned answer { answer is :value(_) }
  }

  claim if result is :done(shown) { is_met(exchange, masks, confirms, shown) }
  claim if result is :gave_up(shown, field) {
    not is_met(exchange, masks, confirms, shown)
      and field == exchange.wait?.field
      and Bus.read.calls.size == exchange.wait?.tries
  }

  // No flag that a read has cleared is lost, and the other bits come from the read that matched.
  claim every Bus.read returned answer { has_flags_of(result.shown(), answer, masks) }
  claim if result is :done(shown) {
    last Bus.read returned :value(word) and ((shown ^ word) & ~masks.clear_on_read) == 0
  }

  // A read that fails may still have cleared flags, and another would hide that they were lost.
  allowed = if masks.clear_on_read == 0 { retries } else { 0 }

  var shown: u64? = none, attempts: u64 = 0, retries_left = allowed
  loop {
    invariant attempts == Bus.read.calls.size, pauses_are_done()
    invariant attempts == 0
      or may_retry_read(exchange, masks, retries)
      or may_try_again(exchange, masks, confirms)
    invariant retries_left + failures_in_a_row(Bus.read.calls) == allowed
    invariant if exchange.wait is none { attempts == failures_in_a_row(Bus.read.calls) }
    invariant Bus.pause.calls.size == pauses_between(exchange, attempts + 1)
    invariant shown == shown_by(Bus.read.calls, masks)
    invariant every Bus.read returned answer { has_flags_of(shown, answer, masks) }
    invariant if masks.clear_on_read != 0 {
      every Bus.read returned answer { answer is :value(_) }
    }

    decreases if exchange.wait is some(wait) { wait.tries - attempts } else { retries_left }

    answer = Bus.read(exchange.address, width)
    attempts += 1
    if answer is :value(word) {
      wait = exchange.wait else return :done(word)
      collected = word | ((shown else 0) & masks.clear_on_read)
      proof collecting_keeps_flags(shown, word, collected, masks)

      // A block that's still starting may read as all ones, which can't be told from a true read.
      is_suspect = confirms and (~word & masks.described()) == 0
      if not is_suspect and wait.place.extract(collected) == wait.value { return :done(collected) }
      if attempts == wait.tries { return :gave_up(collected, wait.field) }
      shown = collected
      retries_left = allowed
    } else {
      // A failed attempt may have been a read too, so it uses up one of a wait's tries.
      is_last = retries_left == 0 or attempts == exchange.wait?.tries
      if answer is not :failed | :malformed or is_last { return :failed(shown) }
      retries_left -= 1
    }

    if exchange.wait is some(wait) and wait.pause > 0 {
      if Bus.pause(wait.pause) is not :done { return :failed(shown) }
    }
  }
}
