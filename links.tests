fn lamp_at(value: Value, tolerance: Size = 0) -> Link {
  var link = Link(Device { id: "lamp", tolerance })
  link.report(value, 0s)
  link
}

// Sends each value in turn, 200 ms apart.
fn Link.send(edit self, values: [Value], from: Duration = 0s) {
  for turn, value in values {
    now = from + 200ms * turn
    @expire(now)
    @request(value, now)
    expect @send_due(now) == value
  }
}

fn Link.shows(self, value: Value, status: Status) -> Bool {
  @shown() == value and @status() == status
}

test "a request is drawn at once, and confirmed by its report" {
  var lamp = lamp_at(20)
  expect lamp.shows(20, :idle)
  lamp.send([80])
  expect lamp.shows(80, :pending)
  lamp.report(80, 1s)
  expect lamp.shows(80, :confirmed) and lamp.wake_at() is none
}

test "commands are spaced out, and only the newest value waits" {
  var lamp = lamp_at(20)
  lamp.send([30])
  lamp.request(40, 0s)
  lamp.request(50, 0s)
  expect lamp.wake_at() == 200ms
  expect lamp.send_due(199ms) is none
  expect lamp.send_due(200ms) == 50
  expect lamp.send_due(400ms) is none
}

test "an unanswered request fails at its timeout, and a late answer still confirms it" {
  var lamp = lamp_at(20)
  lamp.send([80])
  expect lamp.wake_at() == 3s
  lamp.expire(2999ms)
  expect lamp.shows(80, :pending)
  lamp.expire(3s)
  expect lamp.shows(20, :failed) and lamp.wake_at() is none
  lamp.report(80, 9s)
  expect lamp.shows(80, :confirmed)
}

test "a failure stays until it's dismissed, while the value follows the device" {
  var lamp = lamp_at(20)
  lamp.send([80])
  lamp.report(35, 5s)
  expect lamp.shows(35, :failed)
  lamp.dismiss_failure()
  expect lamp.shows(35, :idle)
}

test "a dismissed request isn't confirmed by a late answer" {
  var lamp = lamp_at(20, tolerance: 2)
  lamp.send([80])
  lamp.expire(3s)
  lamp.dismiss_failure()
  lamp.report(79, 4s)
  expect lamp.shows(79, :idle)
}

test "a request that somebody has overtaken isn't confirmed when they go back to it" {
  var lamp = lamp_at(20, tolerance: 2)
  lamp.send([80])
  lamp.report(80, 1s)
  lamp.report(10, 1100ms)
  lamp.report(79, each(1200ms, 1m))
  expect lamp.shows(79, :idle)
}

test "a device that has never reported has no value to go back to" {
  var lamp = Link(Device { id: "lamp" })
  lamp.send([80])
  lamp.expire(3s)
  expect lamp.shown() is none and lamp.status() == :failed
}

test "a rounded answer confirms a request without moving the control" {
  var lamp = lamp_at(20, tolerance: 2)
  lamp.send([80])
  lamp.report(each(78, 82), 1s)
  expect lamp.shows(80, :confirmed)
}

test "an answer beyond the tolerance confirms nothing" {
  var lamp = lamp_at(20, tolerance: 2)
  lamp.send([80])
  answer: Value = each(77, 83)
  lamp.report(answer, 1s)
  lamp.expire(4s)
  expect lamp.shows(answer, :failed)
}

test "a request for the value that the device has is sent, and needs no answer" {
  var lamp = lamp_at(20)
  lamp.send([20])
  expect lamp.shows(20, :confirmed)
}

test "an outside change just after a confirmation is shown at once" {
  var lamp = lamp_at(20)
  lamp.send([80])
  lamp.report(80, 300ms)
  change: Value = each(5, 20, 50, 100)
  lamp.report(change, 400ms)
  expect lamp.shows(change, :idle)
}

// Reports each value in turn, 100 ms apart, and expects the request to stay pending and in place.
fn Link.report_unmoved(edit self, values: [Value], from: Duration) {
  before = @shown()
  for turn, value in values {
    @report(value, from + 100ms * turn)
    expect @shown() == before and @status() == :pending
  }
}

test "the old value and the echoes of earlier commands don't move the control" {
  var lamp = lamp_at(20, tolerance: 1)
  lamp.send([40, 60, 80])
  lamp.report_unmoved([20, 39, 39, 61], from: 1s)
  lamp.report(79, 2s)
  expect lamp.shows(80, :confirmed)
}

test "on, off, on is only confirmed by the last echo" {
  var switch = lamp_at(0)
  switch.send([1, 0, 1])
  switch.report_unmoved([1, 0], from: 1s)
  switch.report(1, 1200ms)
  expect switch.shows(1, :confirmed)

  // Every echo is in, so this can only be the switch on the wall.
  switch.report(0, 1300ms)
  expect switch.shows(0, :idle)
}

test "on, off, on fails if the last command is lost" {
  var switch = lamp_at(0)
  switch.send([1, 0, 1])
  switch.report_unmoved([1, 0], from: 1s)
  switch.expire(3400ms)
  expect switch.shows(0, :failed)
}

test "on, off, on with a single report is confirmed once no more can come" {
  var switch = lamp_at(0)
  switch.send([1, 0, 1])
  switch.report_unmoved([1], from: 1s)
  switch.expire(3400ms)
  expect switch.shows(1, :confirmed)
}

test "a request for the old value waits if another command is on its way" {
  var switch = lamp_at(0)
  switch.send([1, 0])
  switch.report_unmoved([0, 1], from: 1s)
  switch.report(0, 2s)
  expect switch.shows(0, :confirmed)
}

test "an echo that comes after the confirmation is only believed if it's the last word" {
  var lamp = lamp_at(20)
  lamp.send([40, 80])
  lamp.report(80, 1s)
  expect lamp.shows(80, :confirmed)
  lamp.report_unmoved([40], from: 1100ms)
  is_corrected = each(true, false)
  if is_corrected { lamp.report(80, 2s) }
  lamp.expire(4s)
  expect if is_corrected { lamp.shows(80, :confirmed) } else { lamp.shows(40, :failed) }
}

test "a command's echo is expected for as long as the next one's is" {
  var lamp = lamp_at(20)
  lamp.send([100])
  lamp.send([10], from: 2900ms)
  lamp.report_unmoved([100], from: 5s)
}

test "a command that was never echoed stops explaining reports" {
  var lamp = lamp_at(20)
  lamp.send([40, 80])
  lamp.report(80, 1s)
  lamp.report(40, 3200ms)
  expect lamp.shows(40, :idle)
}

test "an outside change during a request is shown at once, and the request gets its full time" {
  var lamp = lamp_at(20)
  lamp.send([80])
  lamp.report(5, 1s)
  expect lamp.shows(5, :pending)
  arrives = each(true, false)
  if arrives { lamp.report(80, 2s) }
  lamp.expire(3s)
  expect if arrives { lamp.shows(80, :confirmed) } else { lamp.shows(5, :failed) }
}

test "a fade doesn't move the control, even if its steps are out of order" {
  var lamp = lamp_at(20)
  lamp.send([80])
  lamp.report_unmoved([35, 65, 50], from: 1s)
  lamp.report(80, 2s)
  expect lamp.shows(80, :confirmed)
}

test "a fade may take longer than the timeout" {
  var blind = lamp_at(0)
  blind.send([100])
  for step in 1..10 { blind.report_unmoved([step * 10], from: 2s * step) }
  blind.report(100, 20s)
  expect blind.shows(100, :confirmed)
}

test "an early step gets more time even if it's away from the request" {
  var lamp = lamp_at(20)
  lamp.send([80])
  lamp.report_unmoved([50], from: 1s)
  lamp.report_unmoved([35], from: 2500ms)
  expect lamp.wake_at() == 5500ms
}

test "a fade that stalls fails one timeout after its last step" {
  var blind = lamp_at(0)
  blind.send([100])
  blind.report_unmoved([40], from: 2s)
  blind.report_unmoved([40], from: 4s)
  expect blind.wake_at() == 5s
  blind.expire(5s)
  expect blind.shows(40, :failed)
}

test "a device that wobbles doesn't keep a request pending" {
  var lamp = lamp_at(20)
  lamp.send([80])
  for second in 1..=6 {
    lamp.report(if second % 2 == 0 { 50 } else { 40 }, 1s * second)
  }

  expect lamp.shows(50, :failed)
}

test "a slow fade can be turned around" {
  var blind = lamp_at(0)
  blind.send([100])
  for step in 1..=5 { blind.report_unmoved([step * 10], from: 1s * step) }
  blind.send([0], from: 5500ms)
  positions: List<Value> = [60, 70, 60, 50, 40, 30, 20, 10]
  for step, position in positions { blind.report_unmoved([position], from: 6s + 1s * step) }
  blind.report(0, 14s)
  expect blind.shows(0, :confirmed)
}

test "a fade that passes the requested value on an earlier command doesn't move the control" {
  var lamp = lamp_at(0)
  lamp.send([100, 50])
  lamp.report(50, 1s)
  lamp.report_unmoved([75, 100, 75], from: 1100ms)
  lamp.report(50, 2s)
  expect lamp.shows(50, :confirmed)
}

test "asking again for a confirmed value keeps it confirmed, though an echo is missing" {
  var lamp = lamp_at(0)
  lamp.send([100, 50])
  lamp.report(50, 1s)
  lamp.send([50], from: 2s)
  expect lamp.shows(50, :confirmed)
}

test "the rest of somebody else's fade upward doesn't undo a new request" {
  var lamp = lamp_at(20)
  lamp.report(40, 10s)
  lamp.send([10], from: 10100ms)
  lamp.report_unmoved([50, 60, 30], from: 10200ms)
  lamp.report(10, 11s)
  expect lamp.shows(10, :confirmed)
}

test "the rest of somebody else's fade downward doesn't undo a new request" {
  var lamp = lamp_at(80)
  lamp.report(60, 10s)
  lamp.send([90], from: 10100ms)
  lamp.report_unmoved([50, 40, 70], from: 10200ms)
  lamp.report(90, 11s)
  expect lamp.shows(90, :confirmed)
}

test "somebody else's fade only explains reports in its direction, and for one timeout" {
  sign = each(1, -1)
  var lamp = lamp_at(20 * sign)
  lamp.report(40 * sign, 10s)
  is_recent = each(true, false)
  lamp.send([30 * sign], from: if is_recent { 12999ms } else { 13s })

  is_onward = each(true, false)
  change: Value = if is_onward { 90 * sign } else { 25 * sign }
  lamp.report(change, 13100ms)
  expect lamp.shows(if is_recent and is_onward { 30 * sign } else { change }, :pending)
}

test "a device's first report may be from before the request" {
  var lamp = Link(Device { id: "lamp" })
  lamp.send([80])
  lamp.report_unmoved([each(0, 100)], from: 1s)
}

test "a lamp may announce its target, and then fade to it" {
  var lamp = Link(Device { id: "lamp", reports_out_of_order: true })
  lamp.report(20, 0s)
  lamp.send([80])
  lamp.report(80, 100ms)
  for step in 1..=5 { lamp.report_unmoved([20 + step * 10], from: 1s * step) }
  lamp.report(80, 6s)
  expect lamp.shows(80, :confirmed)
}

test "a lamp that has announced one target may still be far from it when it gets the next" {
  var lamp = Link(Device { id: "lamp", reports_out_of_order: true })
  lamp.report(100, 0s)
  lamp.send([10])
  lamp.report(10, 100ms)
  lamp.send([0], from: 1s)
  lamp.report(0, 3100ms)
  for step in 1..=8 {
    lamp.report_unmoved([100 - step * 10], from: 2500ms + 1s * step)
  }
}

test "a lamp that has announced several targets may not have moved yet" {
  var lamp = Link(Device { id: "lamp", reports_out_of_order: true })
  lamp.report(100, 0s)
  targets: List<Value> = [30, 20, 10]
  for turn, target in targets {
    lamp.send([target], from: 2s * turn)
    lamp.report(target, 2s * turn + 100ms)
  }

  lamp.report_unmoved([90], from: 6s)
}

test "a lost request fails even if a slow fade to an earlier one passes through it" {
  var blind = lamp_at(0)
  blind.send([100, 50])
  for step in 1..=10 { blind.report(step * 10, 1s * step) }
  expect blind.shows(100, :failed)
}

test "a fade's step that's near several commands doesn't use up their echoes" {
  var fan = lamp_at(75, tolerance: 12)
  fan.send([28, 40, 30])
  fan.report(35, 1s)
  fan.send([30], from: 1s)
  positions: List<Value> = [25, 45, 50, 40, 25]
  for step, position in positions {
    fan.report(position, 1100ms + 100ms * step)
    expect fan.shown() == 30
  }

  expect fan.status() == :confirmed
}

test "a lost request fails if the device creeps past it, to an earlier one's rounded value" {
  var fan = lamp_at(40, tolerance: 12)
  fan.send([11, 17])
  for step in 1..=20 { fan.report(40 - step * 2, 1s * step) }
  expect fan.shows(0, :failed)
}

test "a device that flickers around its answer doesn't keep the command in mind forever" {
  var lamp = Link(Device { id: "lamp", tolerance: 1, reports_out_of_order: true })
  lamp.report(20, 0s)
  lamp.send([80])
  for second in 1..=20 { lamp.report(79 + second % 3, 1s * second) }
  expect lamp.shows(80, :confirmed)

  // This would pass for a step of the fade, if the command were still remembered.
  lamp.report(50, 20100ms)
  expect lamp.shows(50, :idle)
}

test "a command is kept in mind while the device creeps across its whole tolerance" {
  var lamp = Link(Device { id: "lamp", tolerance: 2, reports_out_of_order: true })
  lamp.report(20, 0s)
  lamp.send([80])
  for step in 1..=5 { lamp.report(77 + step, 2s * step) }
  lamp.report(50, 10100ms)
  expect lamp.status() != :idle
}

test "somebody else's change doesn't keep a lost command in mind" {
  var lamp = lamp_at(20, tolerance: 2)
  lamp.send([80])
  lamp.report(5, 2s)
  lamp.send([5], from: 4s)
  expect lamp.shows(5, :confirmed)
}

test "the end of a fade to a rounded value doesn't answer a later command" {
  var lamp = lamp_at(80, tolerance: 5)
  lamp.send([44, 90, 40])

  // The lamp rounds 44 to 40, and has yet to get the other two.
  positions: List<Value> = [60, 48, 40, 60, 90, 60, 40]
  for step, position in positions {
    lamp.report(position, 1s + 100ms * step)
    expect lamp.shown() == 40
  }

  expect lamp.status() == :confirmed
}

test "the end of a fade to a rounded value doesn't hide that a later command was lost" {
  var lamp = lamp_at(80, tolerance: 5)
  lamp.send([44, 90, 40])
  positions: List<Value> = [60, 48, 40, 60, 90]
  for step, position in positions { lamp.report(position, 1s + 100ms * step) }
  lamp.expire(1m)
  expect lamp.shows(90, :failed)
}

test "a change long after a confirmation is no failure, though the device has flickered since" {
  var lamp = Link(Device { id: "lamp", tolerance: 655, reports_out_of_order: true })
  lamp.report(10_000, 0s)
  lamp.send([50_000])
  for second in 1..=600 { lamp.report(50_000 + second % 2, 1s * second) }
  expect lamp.shows(50_000, :confirmed)
  lamp.report(30_000, 601s)
  expect lamp.shows(30_000, :idle)
}

test "a command is kept in mind though the device crosses its tolerance more than once" {
  var fan = lamp_at(6, tolerance: 1)
  fan.send([4, 1])
  fan.report(5, 2100ms)
  fan.send([3], from: 2500ms)
  for step in 1..=4 { fan.report(5 - step, 2200ms + 300ms * step) }
  fan.send([0], from: 3500ms)
  fan.report(0, 4s)
  fan.report(1, 4400ms)
  fan.send([4], from: 4500ms)

  // The fan is only now obeying the 3 and the 0.
  steps: List<(Value, Duration)> = [(2, 4900ms), (3, 5500ms), (2, 5600ms), (1, 6300ms), (2, 7s)]
  for (position, now) in steps {
    fan.report(position, now)
    expect fan.shown() == 4
  }
}

type Percent = Int where 0 <= it <= 100

test "however wide the tolerance, flickering within it doesn't keep old commands in mind" (
  start: Percent,
  earlier: (Percent, Percent),
  chosen: Percent,
  change: Percent,
  reports_out_of_order: Bool,
) {
  unit = each(1, 10, 655)
  tolerance = unit * each(1, 5, 12)
  var lamp = Link(Device { id: "lamp", tolerance, reports_out_of_order })
  lamp.report(unit * start, 0s)
  lamp.send([unit * earlier.0, unit * earlier.1, unit * chosen])

  // That's over three timeouts.
  swing = each(1, tolerance)
  for second in 1..=10 {
    lamp.report(unit * chosen + swing * (second % 2), 1s * second)
  }

  expect lamp.shows(unit * chosen, :confirmed)

  lamp.report(unit * change, 11s)
  if unit * (change - chosen).abs() > tolerance { expect lamp.shows(unit * change, :idle) }
}

test "a device's first report earns its fade more time, even if it matches an earlier command" {
  var blind = Link(Device { id: "blind" })
  blind.send([10, 30])
  blind.report_unmoved([10], from: 2s)
  blind.report_unmoved([20], from: 4s)
  blind.report(30, 6s)
  expect blind.shows(30, :confirmed)
}

test "the first step after a lamp has announced its target earns its fade more time" {
  var lamp = Link(Device { id: "lamp", reports_out_of_order: true })
  lamp.report(40, 0s)

  // The first two are lost.
  lamp.send([30, 0, 20])
  lamp.report(20, 500ms)
  lamp.report_unmoved([30], from: 2500ms)
  lamp.report_unmoved([25], from: 4500ms)
  lamp.report(20, 6500ms)
  expect lamp.shows(20, :confirmed)
}

test "a lost request fails if a lamp fades through it, to an earlier target that it announced" {
  var lamp = Link(Device { id: "lamp", reports_out_of_order: true })
  lamp.report(60, 0s)
  lamp.send([10, 40])
  positions: List<Value> = [10, 40, 20, 10]
  for step, position in positions { lamp.report(position, 500ms + 2s * step) }
  lamp.expire(1m)
  expect lamp.shows(10, :failed)
}

test "a fade gets more time on its way back from an earlier command's rounded value" {
  var fan = lamp_at(26, tolerance: 12)
  fan.send([40, 20])

  // This agrees with both, but the fan is on its way to 50.
  fan.report(30, 1s)
  fan.report_unmoved([38, 46], from: 2s)
  fan.report_unmoved([42], from: 2800ms)
  fan.report_unmoved([36], from: 3600ms)
  fan.report(30, 4400ms)
  expect fan.shows(20, :confirmed)
}

test "a return to an earlier answer crosses off a lost command, so a change then shows at once" {
  var lamp = lamp_at(20, tolerance: 2)
  lamp.send([40, 60])
  lamp.report(40, 500ms)
  lamp.report(60, 600ms)
  lamp.send([90, 40], from: 1s)
  lamp.report(40, 1500ms)
  lamp.report(75, 1600ms)
  expect lamp.shows(75, :idle)
}

test "a fade's step from near one unanswered command to another crosses off a lost one" {
  var lamp = lamp_at(80, tolerance: 5)
  lamp.send([90, 40, 48])
  lamp.report(50, 1s)
  lamp.report(44, 1100ms)
  lamp.report(70, 1200ms)
  expect lamp.shows(70, :idle)
}

test "a device that doesn't round has nothing left to do after its answer" {
  var lamp = Link(Device { id: "lamp", reports_out_of_order: true })
  lamp.report(20, 0s)
  lamp.send([80])
  lamp.report(80, 2s)
  lamp.report(50, 4s)
  expect lamp.shows(50, :idle)
}

test "a change shows at once where only a command that the device has finished could explain it" {
  var lamp = lamp_at(41, tolerance: 2)
  lamp.send([40, 43, 46, 49, 52, 55])

  // Several steps agree with two commands, and the 40 is forgotten before the 43.
  for step in 0..=15 { lamp.report(40 + step, 1500ms + 200ms * step) }
  lamp.report(39, 5150ms)
  expect lamp.shows(39, :idle)
}

test "a return to an old answer doesn't make the commands since then unfinished again" {
  var lamp = lamp_at(0, tolerance: 2)
  values: List<Value> = [40, 90, 39, 42]
  for turn, value in values {
    lamp.send([value], from: 500ms * turn)
    lamp.report(value, 500ms * turn + 100ms)
  }

  lamp.report(65, 2s)
  expect lamp.shows(65, :idle)
}
