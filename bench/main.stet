// Times planning and running, on a bus that's only memory.

import fieldplan { Bus, Change, Driver, Field, Layout, Word }
import extra/timing

type Ram { words: List<u64> }

Ram is Bus {
  fn read(self, address: u64, _width: Int) -> Bus.read { :value(@words[Int(address)]) }

  fn write(edit self, address: u64, _width: Int, value: u64) -> Bus.write {
    @words[Int(address)] = value
    :done
  }

  // Memory needs no time to settle.
  fn pause(self, _microseconds: u64) -> Bus.pause { :done }
}

fn axis(index: Size) -> Word {
  fields: List<Field> = [
    Field { name: "speed_{index}", kind: :setting, at: 0, width: 16 },
    Field { name: "ramp_{index}", kind: :setting, at: 16, width: 8 },
    Field { name: "faults_{index}", kind: :clear_on_one, at: 24, width: 7 },
    Field { name: "start_{index}", kind: :trigger, at: 31 },
  ]

  Word { address: u64(index), width: 32, fields }
}

fn time_short_requests() {
  var driver = Driver(Layout(List.filled_by(64, axis)))
  _ = driver.apply([:get("speed_1"), :get("speed_2")])
  plan = driver.plan([:set("speed_1", 9), :clear("faults_2"), :fire("start_2")])
  speeds = timing.inputs(List.filled_by(100, index => u64(index)))

  report = timing.run((edit bench) => {
    bench.time("apply 1 change", speeds, speed => driver.apply([:set("speed_1", speed)]))
    bench.time("apply 3 changes", speeds, speed => {
      driver.apply([:set("speed_1", speed), :clear("faults_2"), :fire("start_2")])
    })

    bench.time("run a saved plan of 3", speeds, _ => driver.run(plan))
  })

  Console.print(report.text())
}

fn time_huge_request(word_count: Size) {
  words = List.filled_by(word_count, axis)
  changes = words.map(word => Change.set(word.fields[0].name, 1))

  start = Clock.monotonic()
  var driver = Driver(Layout(words))
  checked = Clock.monotonic()
  _ = driver.apply(driver.group_by_word(changes))
  applied = Clock.monotonic()
  Console.print(
    "{word_count} words: layout {checked - start}, a change to each {applied - checked}"
  )
}

fn main() {
  with Bus = Ram { words: List.filled(1_000_000, u64(0)) } {
    time_short_requests()
    for word_count in [10_000, 1_000_000] { time_huge_request(word_count) }
  }
}
