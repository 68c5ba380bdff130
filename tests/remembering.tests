import ./drive { control, tuning }
import ./rig { Rig }

test "after a reset, write-only neighbors keep their reset values" {
  var rig = Rig()
  rig.driver.assume_reset()
  _ = rig.apply([:set("gain", 1)])
  expect rig.block.take_events() == [:wrote(tuning, 0x81), :changed("gain", 4, 1)]
}

test "a reset forgets the words that have no reset value" {
  var rig = Rig()
  _ = rig.apply([:set("speed", 7)])
  expect rig.driver.remembered("speed") == 7
  rig.driver.assume_reset()
  expect rig.driver.remembered("speed") is none
}

test "a value that the caller knows stands in for a read" {
  var rig = Rig()
  rig.block.poke("damping", 6)
  rig.driver.assume("damping", 6)
  _ = rig.apply([:set("gain", 1)])
  expect rig.block.peek("damping") == 6
}

test "only a value that fits a steady field can be assumed" {
  var rig = Rig()
  expect rig.driver.assume("enabled", 1) fails :wrong_kind("enabled", :live)
  expect rig.driver.assume("gain", 16) fails :too_large("gain", 16)
  expect rig.driver.assume("gian", 1) fails :unknown_field("gian")
  expect rig.driver.remembered("gain") is none
}

test "what the block changes by itself is never remembered" {
  var rig = Rig()
  _ = rig.apply([:set("enabled", 1), :get("enabled"), :get("faults")])
  expect rig.driver.remembered(each("enabled", "faults", "start")) is none
}

test "after forgetting, an old plan is refused and a new one reads again" {
  var rig = Rig()
  _ = rig.apply([:set("mode", 1)])
  plan = rig.driver.plan([:fire("start")])
  expect plan.steps().size == 1
  rig.driver.forget()
  expect rig.run(plan) fails :forgotten("mode")
  expect rig.driver.plan([:fire("start")]).steps().first() == :read(control)
}
