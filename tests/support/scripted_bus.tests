// A bus that drops just the attempts that a test chooses.

import fieldplan { Bus }
import fieldplan/simulator { Block, BusFault }

// `faults` says what happens to each attempt. Those after it get through.
pub data ScriptedBus { block: Block, faults: List<BusFault?> = [], attempts: Size = 0 }

fn ScriptedBus.begin_attempt(edit self) {
  if @faults.get(@attempts) is some(some(fault)) { @block.fail_after(0, fault) }
  @attempts += 1
}

pub ScriptedBus is Bus {
  fn read(edit self, address: u64, width: Int) -> Bus.read {
    @begin_attempt()
    with Bus = edit @block { Bus.read(address, width) }
  }

  fn write(edit self, address: u64, width: Int, value: u64) -> Bus.write {
    @begin_attempt()
    with Bus = edit @block { Bus.write(address, width, value) }
  }

  fn pause(edit self, microseconds: u64) -> Bus.pause {
    with Bus = edit @block { Bus.pause(microseconds) }
  }
}
