// A bus whose calls take time, so that a deadline or a cancel can come during any of them.

import fieldplan { Bus }
import tasks
import fieldplan/simulator { Block }

const call_time = 100ms

// A time limit that runs out during the bus's nth call, counting from 1. For 0 it already has.
pub fn during_call(nth: Size) -> Duration {
  if nth == 0 { 0s } else { call_time * nth - call_time / 2 }
}

// What the bus answers for a call that's cut short. It may finish it as if nothing had happened.
pub type LateAnswer = finished | canceled | failed

// Each access reaches the block at once, and its answer takes `call_time`, as does each pause.
// `lost_write` is the address of a write that was cut short and not finished.
pub data SlowBus { block: Block, late: LateAnswer, calls: Size = 0, lost_write: u64? = none }

fn SlowBus.wait_to_answer(edit self) -> LateAnswer {
  @calls += 1
  if tasks.sleep(call_time) is :woke { :finished } else { @late }
}

pub SlowBus is Bus {
  fn read(edit self, address: u64, width: Int) -> Bus.read {
    answer = with Bus = edit @block { Bus.read(address, width) }
    match @wait_to_answer() {
      :finished => answer
      :canceled => :canceled
      :failed => :failed
    }
  }

  fn write(edit self, address: u64, width: Int, value: u64) -> Bus.write {
    answer = with Bus = edit @block { Bus.write(address, width, value) }
    late = @wait_to_answer()
    if late is :finished { return answer }
    @lost_write = address
    if late is :failed { :failed } else { :canceled }
  }

  // A pause can't fail, and the block only shows one that was finished.
  fn pause(edit self, microseconds: u64) -> Bus.pause {
    if @wait_to_answer() is not :finished { return :canceled }
    with Bus = edit @block { Bus.pause(microseconds) }
  }
}
