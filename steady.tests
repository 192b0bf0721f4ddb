// Examples of each rule, through a Control's own calls. The helpers come first, and then there's a
// section for each subject. links.tests has most of the examples of echoes and fades.

// ## Helpers that judge an Update

fn Update.shows(self, value: Value, status: Status) -> Bool {
  @value == value and @status == status
}

fn Update.sends(self, values: [Value]) -> Bool { @commands.map(command => command.value) == values }

fn Update.holds_back(self, value: Value) -> Bool {
  @sends([]) and @shows(value, :pending) and @wake_at is none
}

// Reports each value at its time, and expects the control to stay pending and in place.
fn Control.report_unmoved(edit self, reports: [(Value, Duration)]) {
  before = @value()
  for (value, now) in reports {
    update = @report("lamp", value, now)
    expect update.value == before and update.status == :pending
  }
}

// ## Helpers that set up one device

fn dimmer_at(value: Int, tolerance: Size = 0) -> Control {
  var dimmer = slider(0, 100, [Device { id: "lamp", tolerance }])
  _ = dimmer.report("lamp", value, 0s)
  dimmer
}

// A lamp at 50 that has been sent 80 at 1 s.
fn dimmer_sent_80() -> Control {
  var dimmer = dimmer_at(50)
  expect dimmer.release(80, 1s).sends([80])
  dimmer
}

// A lamp that rounds to tens has been sent 30, 20, 80 and 20, and has got as far as the 80.
fn dimmer_faded_to_80() -> Control {
  var dimmer = dimmer_at(0, tolerance: 5)
  _ = dimmer.release(30, 1s)
  _ = dimmer.release(20, 2s)

  // This is a step toward the 30, though it agrees with the 20 too.
  _ = dimmer.report("lamp", 25, 2100ms)
  _ = dimmer.report("lamp", 30, 2200ms)
  _ = dimmer.release(80, 2400ms)
  expect dimmer.release(20, 2700ms).value == 20
  expect dimmer.report("lamp", 20, 3100ms).value == 20
  dimmer.report_unmoved([(45, 3500ms), (70, 3600ms), (80, 3700ms)])
  dimmer
}

// A lamp at 50 that went offline, and has failed a release of 80 at 1 s.
fn dimmer_that_missed_80() -> Control {
  var dimmer = dimmer_at(50)
  expect dimmer.mark_offline("lamp", 500ms).shows(50, :idle)
  released = dimmer.release(80, 1s)
  expect released.sends([80]) and released.shows(80, :pending)
  expect dimmer.tick(4s).shows(50, :failed)
  dimmer
}

// A lamp with a spacing of 1 s, whose catch-up to 80 is waiting until 2 s.
fn dimmer_with_a_catch_up_waiting(catch_up: Duration = 30s) -> Control {
  var dimmer = slider(0, 100, [Device { id: "lamp", spacing: 1s, catch_up }])
  _ = dimmer.report("lamp", 50, 0s)
  expect dimmer.release(80, 1s).sends([80])
  _ = dimmer.mark_offline("lamp", 1100ms)
  back = dimmer.report("lamp", 0, 1500ms)
  expect back.sends([]) and back.shows(80, :pending) and back.wake_at == 2s
  dimmer
}

// A lamp with a spacing of 10 s, which has reached 80 while its catch-up to 80 waits until 11 s.
fn dimmer_that_beat_its_catch_up() -> Control {
  var dimmer = slider(0, 100, [Device { id: "lamp", spacing: 10s, tolerance: 2 }])
  _ = dimmer.mark_offline("lamp", 0s)
  expect dimmer.release(80, 1s).sends([80])
  for (value, now) in [(50, 5s), (79, 7s)] {
    update = dimmer.report("lamp", value, now)
    expect update.sends([]) and update.shows(80, :pending) and update.wake_at == 11s
  }

  dimmer
}

// A plug that last reported off, and has been sent "on" at 1 s.
fn plug_sent_on() -> Control {
  var plug = on_off([Device { id: "plug" }])
  _ = plug.report("plug", 0, 0s)
  expect plug.toggle(1s).sends([1])
  plug
}

// A plug that last reported off, and then didn't answer an "on".
fn dead_plug() -> Control {
  var plug = plug_sent_on()
  expect plug.tick(4s).shows(0, :failed)
  plug
}

// A slider with one device that doesn't follow drags, and has reported 0.
fn blind_at_0(spacing: Duration = 200ms) -> Control {
  var blind = slider(0, 100, [Device { id: "blind", spacing, follows_drags: false }])
  _ = blind.report("blind", 0, 0s)
  blind
}

// ## Helpers that set up a group

fn two_lamps(a: Int, b: Int, blend: Blend = :average) -> Control {
  var group = slider(0, 100, [Device { id: "a" }, Device { id: "b" }], blend)
  _ = group.report("a", a, 0s)
  _ = group.report("b", b, 0s)
  group
}

fn two_switches(a: Int, b: Int) -> Control {
  var group = on_off([Device { id: "a" }, Device { id: "b" }])
  _ = group.report("a", a, 0s)
  _ = group.report("b", b, 0s)
  group
}

// Lamp b went offline, and has missed a release of 20 at 1 s.
fn group_without_b() -> Control {
  var group = two_lamps(100, 100)
  _ = group.mark_offline("b", 500ms)
  _ = group.release(20, 1s)
  _ = group.report("a", 20, 1300ms)
  _ = group.tick(4s)
  group
}

// A quick lamp at 20, and a slow one that rounds at 60.
fn room(blend: Blend = :average) -> Control {
  slow = Device { id: "slow", spacing: 1s, timeout: 10s, tolerance: 5 }
  var group = slider(0, 100, [Device { id: "quick" }, slow], blend)
  _ = group.report("quick", 20, 0s)
  _ = group.report("slow", 60, 0s)
  group
}

fn lamp_and_blind() -> Control {
  var group = slider(0, 100, [Device { id: "lamp" }, Device { id: "blind", follows_drags: false }])
  _ = group.report("lamp", 0, 0s)
  _ = group.report("blind", 0, 0s)
  group
}

// ## Holding

test "an old brightness doesn't pull the slider back in the middle of a drag" {
  var dimmer = dimmer_at(20)
  expect dimmer.press(1s).sends([])
  expect dimmer.drag(40, 1s).commands == [Command { device: "lamp", value: 40 }]
  expect dimmer.drag(70, 1100ms).sends([])
  expect dimmer.report("lamp", 40, 1150ms).shows(70, :pending)
  expect dimmer.release(80, 1160ms).wake_at == 1200ms
  expect dimmer.tick(1200ms).sends([80])
  expect dimmer.report("lamp", 80, 2s).shows(80, :confirmed)
}

test "an outside change waits until the control is let go" {
  var dimmer = dimmer_at(20)
  _ = dimmer.press(1s)
  expect dimmer.report("lamp", 90, 2s).shows(20, :idle)
  update = dimmer.let_go(3s)
  expect update.shows(90, :idle) and update.sends([])
}

test "a control that's pressed before it has a value isn't given one" {
  var dimmer = slider(0, 100, [Device { id: "lamp" }])
  _ = dimmer.press(0s)
  expect dimmer.report("lamp", 90, 1s).value is none
}

test "a failure is marked during a hold, and only gives way afterward" {
  var dimmer = dimmer_at(20)
  _ = dimmer.drag(60, 1s)
  expect dimmer.tick(4s).shows(60, :failed)
  expect dimmer.let_go(5s).shows(20, :failed)
  expect dimmer.dismiss_failure(6s).shows(20, :idle)
}

test "a resting finger sends nothing more, but its release does" {
  var dimmer = dimmer_at(20)
  expect dimmer.drag(60, 1s).sends([60])
  expect dimmer.drag(60, 2s).sends([])
  _ = dimmer.report("lamp", 60, 2s)
  expect dimmer.release(60, 3s).sends([60])
  expect dimmer.tick(1m).shows(60, :confirmed)
}

// ## Spacing and late commands

test "a released value is sent despite a press, an outside change and a very late tick" {
  var dimmer = dimmer_at(20)
  _ = dimmer.drag(40, 1s)
  _ = dimmer.release(50, 1010ms)
  _ = dimmer.press(1020ms)
  _ = dimmer.report("lamp", each(50, 99), 1030ms)
  expect dimmer.tick(24h).sends([50])
}

test "a device that needs no spacing is sent every value at once" {
  var dimmer = slider(0, 100, [Device { id: "lamp", spacing: 0s }])
  expect dimmer.drag(40, 1s).sends([40])
  expect dimmer.release(50, 1s).sends([50])
}

test "each device in a group has its own pace" {
  var group = room()
  _ = group.drag(70, 1s)
  expect group.drag(80, 1200ms).commands == [Command { device: "quick", value: 80 }]
  expect group.release(90, 1300ms).wake_at == 1400ms
  expect group.tick(1400ms).wake_at == 2s
  expect group.tick(2s).commands == [Command { device: "slow", value: 90 }]
}

test "a waiting value never expires, even with a catch-up time of 0" {
  var heater = on_off([Device { id: "heater", catch_up: 0s }])
  _ = heater.report("heater", 1, 0s)
  expect heater.toggle(1s).sends([0])
  expect heater.toggle(1100ms).sends([])
  expect heater.tick(8h).sends([1])

  var blind = slider(0, 100, [Device { id: "blind", catch_up: 0s, follows_drags: false }])
  expect blind.drag(90, 1s).holds_back(90)
  expect blind.let_go(1h).sends([90])
}

// ## Toggling

test "a switch toggles from what it shows" {
  var plug = on_off([Device { id: "plug" }])
  expect plug.toggle(0s).sends([1])
  expect plug.toggle(1s).sends([0])
  expect plug.report("plug", 1, 2s).shows(0, :pending)
  expect plug.tick(5s).shows(1, :failed)
  expect plug.toggle(6s).sends([0])
}

test "a toggle goes between the two ends of any range" {
  low: Value = each(-30, -5, 0, 16)
  high: Value = low + 10
  var control = slider(low, high, [Device { id: "a" }])
  start = each(low..=high)
  _ = control.report("a", start, 0s)
  (first, second) = if start == low { (high, low) } else { (low, high) }
  expect control.toggle(1s).sends([first])
  expect control.toggle(2s).sends([second])
}

test "a toggle ends a hold, and waits for its turn like any release" {
  var dimmer = dimmer_at(0)
  _ = dimmer.drag(40, 1s)
  update = dimmer.toggle(1100ms)
  expect update.shows(0, :pending) and update.sends([]) and not dimmer.is_held()
  expect dimmer.tick(1200ms).sends([0])
}

test "toggling a group that's partly on turns it all off" {
  var group = two_switches(0, 1)
  expect group.toggle(1s).sends([0, 0])
}

test "a dead lamp keeps its group's switch on, but a release still sends either end" {
  var group = on_off([Device { id: "live" }, Device { id: "dead" }])
  _ = group.report("live", 0, 0s)
  _ = group.report("dead", 1, 0s)
  for now in [10s, 20s] {
    expect group.toggle(now).sends([0, 0])
    expect group.tick(now + 3s).shows(1, :failed)
  }

  end: Value = each(0, 1)
  expect group.release(end, 30s).sends([end, end])
}

// ## Time

test "a time that goes backward counts as the latest one" {
  var dimmer = dimmer_at(20)
  _ = dimmer.tick(10s)
  expect dimmer.release(50, 2s).wake_at == 13s
}

test "a step of a fade with an old time gets its timeout from the latest one" {
  var dimmer = dimmer_at(20)
  _ = dimmer.release(80, 10s)
  _ = dimmer.tick(12s)
  update = dimmer.report("lamp", 50, each(1s, 11s))
  expect update.shows(80, :pending) and update.wake_at == 15s
}

test "one time from a clock that's far ahead stalls the control" {
  var dimmer = slider(0, 100, [Device { id: "lamp" }])
  _ = dimmer.report("lamp", 0, 5000s)
  expect dimmer.release(40, 1s).sends([40])
  expect dimmer.release(60, 2s).sends([])
  stalled = dimmer.tick(1m)
  expect stalled.sends([]) and stalled.shows(60, :pending) and stalled.wake_at == 5000s + 200ms
}

// ## Bad settings and input

expect slider(5, 5, [Device { id: "a" }]) fails :empty_range
expect on_off([Device { id: "a", spacing: -1ms }]) fails :negative_spacing("a")
expect on_off([Device { id: "a", timeout: 0s }]) fails :timeout_not_positive("a")
expect on_off([Device { id: "a", tolerance: 1 }]) fails :tolerance_too_wide("a")
expect slider(0, 100, [Device { id: "a", catch_up: -1ms }]) fails :negative_catch_up("a")
expect on_off([]) fails :no_devices
expect on_off([Device { id: "a" }, Device { id: "a" }]) fails :duplicate_device("a")

test "bad input is refused, and changes nothing" {
  var dimmer = dimmer_at(20)
  before = dimmer
  value = each(-1, 101, Int.max_value())
  expect dimmer.drag(value, 1s) fails :out_of_range(_)
  expect dimmer.release(value, 1s) fails :out_of_range(_)
  expect dimmer.report("lamp", value, 1s) fails :out_of_range(_)
  expect dimmer.report("fan", 50, 1s) fails :unknown_device("fan")
  expect dimmer == before
}

test "an unknown device can't go offline, and a refused report brings no device back" {
  var dimmer = dimmer_at(20)
  _ = dimmer.mark_offline("lamp", 1s)
  before = dimmer
  expect dimmer.mark_offline("fan", 2s) fails :unknown_device("fan")
  expect dimmer.report("lamp", 101, 2s) fails :out_of_range(101)
  expect dimmer == before
}

test "a refused report leaves a confirmation standing" {
  var thermostat = slider(100, 300, [Device { id: "thermostat" }])
  _ = thermostat.report("thermostat", 200, 0s)
  _ = thermostat.release(210, 1s)
  _ = thermostat.report("thermostat", 210, 1300ms)
  expect thermostat.report("thermostat", 50, 9s) fails :out_of_range(50)
  expect thermostat.tick(10s).shows(210, :confirmed)
}

// ## Rounding past the range

test "a lamp that rounds full brightness past the range has obeyed" {
  var dimmer = slider(0, 255, [Device { id: "lamp", tolerance: 5 }])
  _ = dimmer.report("lamp", 100, 0s)
  _ = dimmer.release(255, 1s)
  expect dimmer.report("lamp", 260, 1300ms).shows(255, :confirmed)
  expect dimmer.members() == [Member { device: "lamp", reported: 255, status: :confirmed }]
  expect dimmer.report("lamp", 261, 1400ms) fails :out_of_range(261)
  expect dimmer.release(256, 1400ms) fails :out_of_range(256)
  expect dimmer.drag(256, 1400ms) fails :out_of_range(256)
}

test "each device may only report past the range by its own tolerance" {
  var group = slider(155, 300, [Device { id: "a", tolerance: 5 }, Device { id: "b" }])
  expect group.report("a", 150, 0s).shows(155, :idle)
  expect group.report("a", 149, 0s) fails :out_of_range(149)
  expect group.report("b", 154, 0s) fails :out_of_range(154)
}

test "a device may round past the ends of the widest range" {
  (low, high) = (devices.min_value, devices.max_value)
  var control = slider(low, high, [Device { id: "a", tolerance: 5 }])
  expect control.report("a", high + 5, 0s).shows(high, :idle)
  expect control.report("a", low - 5, 0s).shows(low, :idle)
  too_far = each(low - 6, high + 6, Int.min_value(), Int.max_value())
  expect control.report("a", too_far, 0s) fails :out_of_range(_)
}

test "an unknown device has no tolerance, so its report past the range is out of range" {
  var dimmer = slider(0, 255, [Device { id: "lamp", tolerance: 5 }])
  expect dimmer.report("fan", 256, 0s) fails :out_of_range(256)
}

// ## Groups

expect room().value() == 40 and room(:highest).value() == 60 and room(:lowest).value() == 20

test "a group stays still while its devices answer one by one" {
  var group = room(each(Blend.all))
  expect group.tick(0s).is_mixed
  expect group.release(77, 1s).sends([77, 77])
  expect group.report("quick", 77, 2s).shows(77, :pending)
  update = group.report("slow", 80, 8s)
  expect update.shows(77, :confirmed) and not update.is_mixed
}

test "a group says which device didn't take the request" {
  var group = room()
  _ = group.release(80, 1s)
  expect group.tick(4s).shows(50, :failed)
  expect group.report("slow", 80, 5s).shows(50, :failed)
  expect group.members() == [
    Member { device: "quick", reported: 20, status: :failed },
    Member { device: "slow", reported: 80, status: :confirmed },
  ]
}

test "a group is no longer confirmed once somebody changes one of its devices" {
  var group = room()
  _ = group.release(80, 1s)
  _ = group.report("quick", 80, 2s)
  _ = group.report("slow", 80, 2s)
  expect group.report("quick", 0, 3s).shows(40, :idle)
}

test "a device that has never reported is left out of the blend" {
  var group = slider(0, 100, [Device { id: "a" }, Device { id: "b" }], each(Blend.all))
  expect group.report("b", 70, 0s).shows(70, :idle)
}

test "a held group is mixed until it's dragged" {
  var group = two_lamps(20, 80)
  pressed = group.press(1s)
  expect pressed.value == 50 and pressed.is_mixed
  dragged = group.drag(60, 1100ms)
  expect dragged.value == 60 and not dragged.is_mixed
}

test "a group is mixed even if its average rounds to its highest value" {
  var group = two_lamps(50, 51)
  update = group.tick(0s)
  expect update.value == 51 and update.is_mixed
}

// ## Echoes, fades and somebody else's changes

test "a rounding lamp's own fade doesn't move the control on its way to the last value" {
  var dimmer = dimmer_faded_to_80()
  dimmer.report_unmoved([(55, 3800ms), (30, 3900ms)])
  expect dimmer.report("lamp", 20, 4s).value == 20
  expect dimmer.tick(20s).shows(20, :confirmed)
}

test "a rounding lamp's own fade doesn't hide a lost command, or stop its catch-up" {
  var dimmer = dimmer_faded_to_80(), gone = copy dimmer
  expect dimmer.tick(20s).shows(80, :failed)

  _ = gone.mark_offline("lamp", 4s)
  back = gone.report("lamp", 80, 9s)
  expect back.sends([20]) and back.shows(20, :pending) and back.wake_at == 12s
}

test "a lost request fails even if one step of a fade passed for three answers" {
  var dimmer = dimmer_at(0, tolerance: 1)
  _ = dimmer.release(6, 1s)
  _ = dimmer.release(6, 2s)
  _ = dimmer.release(4, 2300ms)
  _ = dimmer.report("lamp", 5, 2300ms)
  _ = dimmer.report("lamp", 6, 2400ms)
  _ = dimmer.release(16, 2600ms)
  _ = dimmer.release(4, 2900ms)
  expect dimmer.report("lamp", 4, 3600ms).value == 4
  dimmer.report_unmoved([(9, 3900ms), (14, 4s), (16, 4100ms)])
  expect dimmer.tick(30s).shows(16, :failed)
}

test "a fade between commands that only seemed answered doesn't move the control, however slow" {
  var dimmer = slider(0, 100, [Device { id: "lamp", tolerance: 2, timeout: 14s }])
  _ = dimmer.report("lamp", 16, 0s)

  // Each report is 12 s behind, and a fade keeps passing for answers to later commands.
  _ = dimmer.release(12, 1s)
  _ = dimmer.release(15, 5s)
  _ = dimmer.release(8, 10s)
  _ = dimmer.report("lamp", 13, 13s)
  _ = dimmer.report("lamp", 10, 14s)
  _ = dimmer.release(16, 15s)
  _ = dimmer.report("lamp", 13, 17s)
  _ = dimmer.report("lamp", 15, 18s)
  _ = dimmer.release(9, 20s)
  _ = dimmer.report("lamp", 12, 22s)
  _ = dimmer.report("lamp", 10, 23s)
  dimmer.report_unmoved([(13, 27s), (15, 28s), (12, 32s)])
  expect dimmer.report("lamp", 10, 33s).shows(9, :confirmed)
}

test "a slow fade through commands that only seemed answered earns them more time" {
  var dimmer = dimmer_at(25, tolerance: 5)
  _ = dimmer.release(35, 1s)
  _ = dimmer.release(25, 1500ms)
  _ = dimmer.report("lamp", 30, 1700ms)
  _ = dimmer.release(45, 2700ms)
  for (value, now) in [(35, 3200ms), (20, 5900ms)] {
    update = dimmer.report("lamp", value, now)
    expect update.shows(45, :pending) and update.wake_at == 6200ms
  }

  expect dimmer.tick(6200ms).shows(20, :failed)
}

test "an echo that was overtaken passes for somebody's change, unless reports may be out of order" {
  reports_out_of_order = each(false, true)
  var dimmer = slider(0, 100, [Device { id: "lamp", reports_out_of_order }])
  _ = dimmer.report("lamp", 0, 0s)
  _ = dimmer.drag(40, 1s)
  _ = dimmer.release(40, 1200ms)
  _ = dimmer.release(80, 1400ms)
  _ = dimmer.report("lamp", 40, 1500ms)
  _ = dimmer.report("lamp", 80, 1700ms)
  overtaken = dimmer.report("lamp", 40, 1800ms)
  if reports_out_of_order {
    expect overtaken.shows(80, :pending) and overtaken.wake_at == 4800ms
    expect dimmer.tick(9s).shows(40, :failed)
  } else {
    expect overtaken.shows(40, :idle)
    expect dimmer.tick(9s).shows(40, :idle)
  }
}

test "a request that's overtaken after its confirmation stays closed, whatever its command does" {
  var dimmer = dimmer_at(50)
  expect dimmer.release(50, 1s).shows(50, :confirmed)
  expect dimmer.report("lamp", 80, 1100ms).shows(80, :idle)
  lands = each(true, false)
  if lands {
    expect dimmer.report("lamp", 65, 1500ms).shows(65, :idle)
    expect dimmer.report("lamp", 50, 1600ms).shows(50, :idle)
  }

  expect dimmer.tick(1m).shows(if lands { 50 } else { 80 }, :idle)
}

test "a confirmed request fails if somebody soon sets a value that our commands could explain" {
  var dimmer = dimmer_at(20)
  _ = dimmer.release(90, 1s)
  _ = dimmer.release(60, 1200ms)
  expect dimmer.report("lamp", 60, 1500ms).shows(60, :confirmed)
  expect dimmer.report("lamp", 30, 3500ms).shows(60, :pending)
  expect dimmer.tick(6500ms).shows(30, :failed)
}

// ## Out-of-date reports and silence
// A device is silent once it has gone offline, or failed with no report since its command. Its last
// report is then out of date.

test "a plug that answers neither on nor off isn't confirmed as off" {
  var plug = plug_sent_on()
  expect plug.toggle(2s).sends([0])
  var answering = copy plug
  expect plug.tick(5s).shows(0, :failed)
  expect plug.report("plug", 0, 6s).shows(0, :confirmed)

  _ = answering.report("plug", 0, 2300ms)
  expect answering.tick(5s).shows(0, :confirmed)
}

test "a report stays out of date however often its value is asked for" {
  var plug = plug_sent_on()
  for now in [2s, 4900ms, 7800ms] {
    update = plug.release(0, now)
    expect update.sends([0]) and update.shows(0, :pending)
  }

  expect plug.tick(10_800ms).shows(0, :failed)
}

test "a value that was never sent puts no report out of date" {
  var blind = slider(0, 100, [Device { id: "blind", follows_drags: false }])
  _ = blind.report("blind", 50, 0s)
  _ = blind.drag(80, 1s)
  released = blind.release(50, 1500ms)
  expect released.sends([50]) and released.shows(50, :confirmed)

  var dimmer = dimmer_at(50)
  _ = dimmer.release(50, 1s)
  expect dimmer.release(80, 1100ms).sends([])
  replaced = dimmer.release(50, 1200ms)
  expect replaced.sends([50]) and replaced.shows(50, :confirmed)
}

test "a value that the last report agrees with doesn't put it out of date" {
  var dimmer = dimmer_at(50, tolerance: 5)
  above = dimmer.release(54, 1s)
  expect above.sends([54]) and above.shows(54, :confirmed)
  below = dimmer.release(47, 1300ms)
  expect below.sends([47]) and below.shows(47, :confirmed)
}

test "a dead device still confirms its last report until it's sent another value" {
  var plug = on_off([Device { id: "plug" }])
  _ = plug.report("plug", 0, 0s)
  expect plug.release(0, 1s).shows(0, :confirmed)
  expect plug.release(0, 1m).shows(0, :confirmed)
  _ = plug.release(1, 2m)
  expect plug.release(0, 2m + 1s).shows(0, :pending)
  expect plug.tick(3m).shows(0, :failed)
}

test "a silent plug's old report doesn't confirm that it's off" {
  var plug = dead_plug()
  update = plug.release(0, 5s)
  expect update.sends([0]) and update.shows(0, :pending) and update.wake_at == 8s
  expect plug.tick(8s).shows(0, :failed)
  expect plug.report("plug", 0, 9s).shows(0, :confirmed)
}

test "a report ends a silence, and a dismissal doesn't" {
  var plug = dead_plug()
  expect plug.dismiss_failure(4500ms).shows(0, :idle)
  expect plug.release(0, 5s).shows(0, :pending)
  expect plug.report("plug", 0, 5300ms).shows(0, :confirmed)
  update = plug.release(0, 10s)
  expect update.sends([0]) and update.shows(0, :confirmed)
}

test "one lamp's reports don't end another's silence" {
  var group = two_switches(0, 0)
  expect group.toggle(1s).sends([1, 1])
  _ = group.report("a", 1, 1300ms)
  on = group.tick(4s)
  expect on.shows(1, :failed) and on.is_mixed

  expect group.toggle(5s).sends([0, 0])
  expect group.report("a", 0, 5300ms).shows(0, :pending)
  off = group.tick(8s)
  expect off.shows(0, :failed) and not off.is_mixed
  expect group.members() == [
    Member { device: "a", reported: 0, status: :confirmed },
    Member { device: "b", reported: 0, status: :failed },
  ]
}

test "a lamp that fails with the wrong answer isn't silent" {
  var dimmer = dimmer_at(50)
  _ = dimmer.release(3, 1s)
  _ = dimmer.report("lamp", 10, 1300ms)
  expect dimmer.tick(4300ms).shows(10, :failed)
  update = dimmer.release(10, 5s)
  expect update.sends([10]) and update.shows(10, :confirmed)
}

test "a refused report doesn't end a silence" {
  var plug = dead_plug()
  expect plug.report("plug", 2, 4500ms) fails :out_of_range(2)
  expect plug.release(0, 5s).shows(0, :pending)
}

test "a report that comes just as a command goes out is no answer to it" {
  var dimmer = dimmer_at(20)
  _ = dimmer.drag(40, 1s)
  _ = dimmer.release(80, 1100ms)
  expect dimmer.report("lamp", 40, 1200ms).sends([80])
  expect dimmer.tick(4200ms).shows(40, :failed)
  expect dimmer.release(40, 5s).shows(40, :pending)
}

test "a device goes silent at the deadline, even if a newer request hides the failure" {
  var plug = on_off([Device { id: "plug", spacing: 5s }])
  _ = plug.report("plug", 0, 0s)
  _ = plug.release(1, 1s)
  _ = plug.release(0, each(2s, 6s))
  expect plug.tick(6s).shows(0, :pending)
  expect plug.tick(9s).shows(0, :failed)
}

test "a blind goes silent at a deadline that passes during a drag, with or without a tick" {
  var blind = blind_at_0()
  _ = blind.release(50, 1s)
  expect blind.drag(30, 2s).holds_back(30)
  if each(true, false) { expect blind.tick(4s).holds_back(30) }
  expect blind.release(0, 5s).shows(0, :pending)
  expect blind.tick(8s).shows(0, :failed)
}

// ## Going offline

test "a lamp that obeyed, lost power and came back at full is left there" {
  var dimmer = dimmer_at(50)
  _ = dimmer.release(20, 1s)
  expect dimmer.report("lamp", 20, 1300ms).shows(20, :confirmed)
  gone = dimmer.mark_offline("lamp", 5s)
  expect gone.shows(20, :idle) and gone.offline_count == 1
  expect dimmer.members()
    == [Member { device: "lamp", reported: 20, status: :idle, is_offline: true }]

  back = dimmer.report("lamp", 100, 8s)
  expect back.sends([]) and back.shows(100, :idle) and back.offline_count == 0
}

test "an offline lamp is still sent a request, which fails even if its old report agrees" {
  var dimmer = dimmer_at(50)
  _ = dimmer.mark_offline("lamp", 500ms)
  update = dimmer.release(50, 1s)
  expect update.sends([50]) and update.shows(50, :pending) and update.wake_at == 4s
  expect dimmer.tick(4s).shows(50, :failed)
  expect dimmer.report("lamp", 50, 5s).shows(50, :confirmed)
}

test "going offline leaves a pending or failed request as it is" {
  var dimmer = dimmer_at(20)
  _ = dimmer.release(80, 1s)
  pending = dimmer.mark_offline("lamp", 2s)
  expect pending.shows(80, :pending) and pending.wake_at == 4s
  expect dimmer.tick(4s).shows(20, :failed)

  var plug = dead_plug()
  expect plug.mark_offline("plug", 5s).shows(0, :failed)
}

test "time passes before a device goes offline" {
  var dimmer = dimmer_at(20)
  _ = dimmer.release(80, 1s)

  // With no report of the 80, this is confirmed at its deadline, unless the lamp is gone by then.
  _ = dimmer.report("lamp", 20, 1500ms)
  expect dimmer.release(20, 2s).wake_at == 5s
  var earlier = copy dimmer
  expect dimmer.mark_offline("lamp", 5s).shows(20, :idle)
  expect earlier.mark_offline("lamp", 4999ms).shows(20, :pending)
  expect earlier.tick(5s).shows(20, :failed)
}

test "a value that goes out just as its device goes offline is pending" {
  var dimmer = dimmer_at(20)
  _ = dimmer.release(20, 1s)
  _ = dimmer.release(20, 1100ms)
  update = dimmer.mark_offline("lamp", 1200ms)
  expect update.sends([20]) and update.shows(20, :pending)
}

test "saying twice that a device is offline makes no difference" {
  var once = dimmer_at(20)
  _ = once.release(each(20, 80), 1s)
  _ = once.mark_offline("lamp", 2s)
  var twice = copy once
  now = each(2s, 3s, 9s)
  expect twice.mark_offline("lamp", now) == once.tick(now)
  expect twice == once
}

test "once a confirmed lamp has been offline, the control follows even a late echo" {
  var dimmer = dimmer_at(20)
  _ = dimmer.release(60, 1s)
  _ = dimmer.release(90, 1200ms)
  expect dimmer.report("lamp", 90, 1500ms).shows(90, :confirmed)
  _ = dimmer.mark_offline("lamp", 1600ms)
  update = dimmer.report("lamp", 60, 1700ms)
  expect update.sends([]) and update.shows(60, :idle)
}

// ## Groups with an offline device

test "a group carries on without a lamp that's offline" {
  var group = two_lamps(100, 100, each(Blend.all))
  gone = group.mark_offline("b", 500ms)
  expect gone.shows(100, :idle) and gone.offline_count == 1
  expect group.release(20, 1s).sends([20, 20])
  answered = group.report("a", 20, 1300ms)
  expect answered.shows(20, :partial) and not answered.is_mixed and answered.wake_at == 4s
  later = group.tick(4s)
  expect later.shows(20, :partial) and not later.is_mixed and later.wake_at is none
  expect group.members() == [
    Member { device: "a", reported: 20, status: :confirmed, is_offline: false },
    Member { device: "b", reported: 100, status: :failed, is_offline: true },
  ]
}

test "an offline lamp doesn't keep its group's switch on" {
  var group = two_switches(1, 1)
  expect group.toggle(1s).sends([0, 0])
  _ = group.report("a", 0, 1300ms)
  stuck = group.tick(4s)
  expect stuck.shows(1, :failed) and stuck.is_mixed
  gone = group.mark_offline("b", 4500ms)
  expect gone.shows(0, :partial) and not gone.is_mixed

  expect group.toggle(5s).sends([1, 1])
  expect group.report("a", 1, 5300ms).shows(1, :partial)
  back = group.report("b", 1, 6s)
  expect back.sends([]) and back.shows(1, :confirmed)
}

test "a held group stays still as its lamps go offline, and they all count once none is online" {
  var group = two_lamps(20, 80)
  pressed = group.press(1s)
  expect pressed.value == 50 and pressed.is_mixed
  one_gone = group.mark_offline("b", 1100ms)
  expect one_gone.value == 50 and not one_gone.is_mixed
  expect group.let_go(1200ms).shows(20, :idle)
  both_gone = group.mark_offline("a", 1300ms)
  expect both_gone.shows(50, :idle) and both_gone.is_mixed and both_gone.offline_count == 2

  expect group.mark_offline("c", 1400ms) fails :unknown_device("c")
  expect group.report("b", 101, 1400ms) fails :out_of_range(101)
  expect group.members()[1].is_offline
  back = group.report("b", 70, 1500ms)
  expect back.shows(70, :idle) and back.offline_count == 1
}

test "a confirmed group is partial while a lamp is offline, and idle once that's back" {
  var group = two_lamps(20, 20)
  expect group.release(20, 1s).shows(20, :confirmed)
  expect group.mark_offline("b", 2s).shows(20, :partial)
  expect group.report("b", 20, 3s).shows(20, :idle)
}

test "an online lamp still fails its group, without the offline one's share" {
  var group = two_lamps(40, 100)
  _ = group.mark_offline("b", 500ms)
  expect group.release(20, 1s).shows(20, :pending)
  expect group.tick(4s).shows(40, :failed)
  expect group.mark_offline("a", 5s).shows(70, :failed)
}

test "a group has no value if only its offline lamps have reported" {
  var group = slider(0, 100, [Device { id: "a" }, Device { id: "b" }])
  _ = group.report("b", 70, 0s)
  expect group.mark_offline("b", 1s).value is none
  expect group.toggle(2s).sends([100, 100])
}

// ## Catching up

test "a lamp that's back in time is caught up, by a command to it alone" {
  var group = group_without_b()
  back = group.report("b", 100, 30_999ms)
  expect back.commands == [Command { device: "b", value: 20 }]
  expect back.shows(20, :pending) and back.offline_count == 0 and back.wake_at == 33_999ms
  expect group.report("b", 20, 31_300ms).shows(20, :confirmed)
}

test "a lamp that's back too late counts again, failure and all" {
  var group = group_without_b()
  back = group.report("b", 100, 31s)
  expect back.sends([]) and back.shows(60, :failed) and back.is_mixed
}

test "the fade of a catch-up doesn't move the control" {
  var group = group_without_b()
  _ = group.report("b", 100, 10s)
  expect group.report("b", 70, 12s).shows(20, :pending)
  expect group.report("b", 40, 14s).shows(20, :pending)
  expect group.report("b", 20, 16s).shows(20, :confirmed)
}

test "a lamp is caught up once for each choice" {
  var dimmer = dimmer_that_missed_80()
  back = dimmer.report("lamp", 50, 6s)
  expect back.sends([80]) and back.shows(80, :pending) and back.wake_at == 9s
  _ = dimmer.mark_offline("lamp", 6500ms)
  expect dimmer.tick(9s).shows(50, :failed)
  again = dimmer.report("lamp", 50, 10s)
  expect again.sends([]) and again.shows(50, :failed)

  _ = dimmer.release(80, 11s)
  _ = dimmer.mark_offline("lamp", 12s)
  expect dimmer.report("lamp", 50, 13s).sends([80])
}

test "a lamp that comes back within its tolerance of the request isn't caught up" {
  var dimmer = slider(0, 100, [Device { id: "lamp", tolerance: 5 }])
  _ = dimmer.mark_offline("lamp", 0s)
  _ = dimmer.release(95, 1s)
  now = each(2s, 9s)
  var further = copy dimmer
  back = dimmer.report("lamp", each(90, 105), now)
  expect back.sends([]) and back.shows(95, :confirmed)
  expect further.report("lamp", 89, now).sends([95])
}

test "coming back while a value is waiting doesn't use up its catch-up" {
  var dimmer = dimmer_at(50)
  _ = dimmer.mark_offline("lamp", 500ms)
  _ = dimmer.release(80, 1s)
  _ = dimmer.release(30, 1100ms)
  expect dimmer.report("lamp", 50, 1200ms).sends([30])
  _ = dimmer.mark_offline("lamp", 2s)
  expect dimmer.report("lamp", 50, 3s).sends([30])
}

test "a device that was only silent isn't caught up" {
  var plug = dead_plug()
  update = plug.report("plug", 0, 5s)
  expect update.sends([]) and update.shows(0, :failed)
}

test "a blind that comes back during a drag isn't caught up, but is after the release" {
  var blind = blind_at_0()
  _ = blind.mark_offline("blind", 500ms)
  _ = blind.release(50, 1s)
  _ = blind.drag(30, 2s)
  expect blind.report("blind", 0, 3s).holds_back(30)
  expect blind.mark_offline("blind", 4s).holds_back(30)
  expect blind.release(30, 1m).sends([30])
  expect blind.report("blind", 0, 1m + 29s).sends([30])
}

test "one control's catch-up undoes another's newer choice, unless the catch-up time is 0" {
  catch_up = each(30s, 0s)
  heater = Device { id: "heater", catch_up }
  var whole_room = on_off([Device { id: "lamp" }, heater]), own = on_off([heater])
  _ = whole_room.report("lamp", 0, 0s)
  _ = whole_room.report("heater", 0, 0s)
  _ = own.report("heater", 0, 0s)
  _ = whole_room.mark_offline("heater", 500ms)
  _ = own.mark_offline("heater", 500ms)
  _ = whole_room.release(1, 1s)
  _ = whole_room.report("lamp", 1, 1300ms)
  _ = own.release(0, 5s)

  off = own.report("heater", 0, 20s)
  expect off.sends([]) and off.shows(0, :confirmed)
  back = whole_room.report("heater", 0, 20s)
  if catch_up > 0s {
    expect back.commands == [Command { device: "heater", value: 1 }]
  } else {
    expect back.sends([]) and back.shows(1, :failed) and back.is_mixed
  }
}

// ## The catch-up time

test "the catch-up time counts from the choice, and not from its command" {
  var dimmer = slider(0, 100, [Device { id: "lamp", spacing: 5s, catch_up: 10s }])
  _ = dimmer.report("lamp", 0, 0s)
  _ = dimmer.mark_offline("lamp", 500ms)
  expect dimmer.release(40, 1s).sends([40])
  expect dimmer.release(60, 2s).sends([])
  expect dimmer.tick(6s).sends([60])
  expect dimmer.tick(9s).shows(0, :failed)

  var sooner = copy dimmer
  too_late = dimmer.report("lamp", 0, 12s)
  expect too_late.sends([]) and too_late.shows(0, :failed)
  in_time = sooner.report("lamp", 0, 11_999ms)
  expect in_time.sends([60]) and in_time.shows(60, :pending)
}

test "a release starts the catch-up time again, but a resting finger or letting go doesn't" {
  var dimmer = dimmer_at(50)
  _ = dimmer.mark_offline("lamp", 500ms)
  _ = dimmer.drag(80, 1s)
  _ = dimmer.drag(80, 20s)
  var released = copy dimmer
  _ = dimmer.let_go(21s)
  expect dimmer.report("lamp", 50, 31s).sends([])
  _ = released.release(80, 21s)
  expect released.report("lamp", 50, 31s).sends([80])
}

test "after letting go, a blind's catch-up time still counts from the drag" {
  var blind = blind_at_0()
  _ = blind.mark_offline("blind", 500ms)
  _ = blind.drag(80, 1s)
  expect blind.let_go(21s).sends([80])
  var sooner = copy blind
  expect blind.report("blind", 0, 31s).sends([])
  expect sooner.report("blind", 0, 30_999ms).sends([80])
}

test "a catch-up time of 0 means never, even for a report whose time is before the choice" {
  var door = on_off([Device { id: "door", spacing: 0s, catch_up: 0s }])
  _ = door.mark_offline("door", 0s)
  _ = door.release(1, 1s)
  expect door.report("door", 0, each(500ms, 1s, 2s)).sends([])
  expect door.tick(1m).sends([])
}

// ## A catch-up that waits for its spacing

test "a catch-up waits for its spacing, and then gets a full timeout" {
  var dimmer = dimmer_with_a_catch_up_waiting()
  update = dimmer.tick(2s)
  expect update.sends([80]) and update.wake_at == 5s
}

test "a newer choice replaces a catch-up that's waiting" {
  var dimmer = dimmer_with_a_catch_up_waiting()
  expect dimmer.release(30, 1800ms).sends([])
  expect dimmer.tick(2s).sends([30])
  expect dimmer.tick(1m).sends([])
}

test "a waiting catch-up outlasts its catch-up time, a dismissal, an answer and another outage" {
  var dimmer = dimmer_with_a_catch_up_waiting(catch_up: 501ms)
  _ = dimmer.dismiss_failure(1600ms)
  _ = dimmer.report("lamp", 80, 1700ms)
  _ = dimmer.mark_offline("lamp", 1800ms)
  expect dimmer.tick(2s).sends([80])
}

test "a late answer is nobody else's change, so it calls off no catch-up that's waiting" {
  var dimmer = slider(0, 100, [Device { id: "lamp", spacing: 10s }])
  _ = dimmer.mark_offline("lamp", 0s)
  _ = dimmer.release(80, 1s)
  _ = dimmer.report("lamp", 50, 5s)
  _ = dimmer.report("lamp", 80, 7s)
  expect dimmer.tick(11s).sends([80])
}

test "a waiting catch-up is sent after a late answer, and is confirmed at once" {
  var dimmer = dimmer_that_beat_its_catch_up()
  update = dimmer.tick(11s)
  expect update.sends([80]) and update.shows(80, :confirmed)
}

test "somebody's change calls off a catch-up that's waiting for its spacing" {
  var dimmer = dimmer_with_a_catch_up_waiting()
  changed = dimmer.report("lamp", 100, each(1700ms, 2s))
  expect changed.sends([]) and changed.shows(100, :pending) and changed.wake_at == 4s
  late = dimmer.tick(4s)
  expect late.sends([]) and late.shows(100, :failed)
}

test "somebody's change after a late answer calls off the waiting catch-up, and is no failure" {
  var dimmer = dimmer_that_beat_its_catch_up()
  changed = dimmer.report("lamp", 0, 8s)
  expect changed.shows(0, :idle) and changed.wake_at is none
  expect dimmer.tick(11s).sends([])
}

test "a failure behind a waiting catch-up can't be dismissed, and shows if that's called off" {
  var dimmer = slider(0, 100, [Device { id: "lamp", spacing: 10s }])
  _ = dimmer.mark_offline("lamp", 0s)
  _ = dimmer.release(80, 1s)
  expect dimmer.report("lamp", 50, 5s).shows(80, :pending)
  if each(true, false) { expect dimmer.dismiss_failure(6s).shows(80, :pending) }
  expect dimmer.report("lamp", 0, 7s).shows(0, :failed)
  expect dimmer.tick(11s).sends([])
}

// ## Somebody else's change calls off a catch-up

test "a lamp that somebody has turned off stays off when it comes back, until my next choice" {
  var dimmer = dimmer_sent_80()
  expect dimmer.report("lamp", 0, 1500ms).shows(0, :pending)
  expect dimmer.tick(4s).shows(0, :failed)
  _ = dimmer.mark_offline("lamp", 5s)
  back = dimmer.report("lamp", 0, 20s)
  expect back.sends([]) and back.shows(0, :failed)

  _ = dimmer.mark_offline("lamp", 21s)
  expect dimmer.release(30, 22s).sends([30])
  again = dimmer.report("lamp", 0, 23s)
  expect again.sends([30]) and again.shows(30, :pending) and again.wake_at == 26s
}

test "somebody's change calls off a catch-up even after the request has failed" {
  var dimmer = dimmer_sent_80()
  expect dimmer.tick(4s).shows(50, :failed)
  _ = dimmer.report("lamp", 0, 6s)
  _ = dimmer.mark_offline("lamp", 7s)
  back = dimmer.report("lamp", 100, 20s)
  expect back.sends([]) and back.shows(100, :failed)
}

test "a repeat, or a step of my own fade, calls off no catch-up" {
  var dimmer = dimmer_sent_80()
  (value, now) = each((50, 6s), (60, 1500ms))
  _ = dimmer.report("lamp", value, now)
  _ = dimmer.mark_offline("lamp", 7s)
  back = dimmer.report("lamp", 100, 20s)
  expect back.sends([80]) and back.shows(80, :pending)
}

test "somebody's change during a hold calls off the catch-up, but a release starts afresh" {
  var dimmer = dimmer_at(50)
  _ = dimmer.drag(80, 1s)
  expect dimmer.report("lamp", 0, 1500ms).value == 80
  var released = copy dimmer
  _ = dimmer.let_go(2s)
  _ = dimmer.mark_offline("lamp", 3s)
  expect dimmer.report("lamp", 0, 9s).sends([])

  _ = released.release(80, 2s)
  _ = released.mark_offline("lamp", 3s)
  expect released.report("lamp", 0, 9s).sends([80])
}

test "a change from before my newest value was sent calls off no catch-up" {
  var dimmer = dimmer_sent_80()
  _ = dimmer.release(70, 1100ms)
  _ = dimmer.report("lamp", 0, each(1150ms, 1200ms))
  _ = dimmer.tick(1200ms)
  _ = dimmer.mark_offline("lamp", 2s)
  expect dimmer.report("lamp", 0, 9s).sends([70])
}

test "somebody's change to one lamp leaves the other its catch-up" {
  var group = two_lamps(50, 50)
  _ = group.release(80, 1s)
  _ = group.report("a", 0, 1500ms)
  _ = group.mark_offline("a", 2s)
  _ = group.mark_offline("b", 2s)
  expect group.report("a", 0, 9s).sends([])
  expect group.report("b", 0, 9s).commands == [Command { device: "b", value: 80 }]
}

test "a lamp's first report ever calls off its catch-up, unless a recent command explains it" {
  var late = slider(0, 100, [Device { id: "lamp" }])
  expect late.release(80, 1s).sends([80])
  var prompt = copy late

  unheard = late.tick(4s)
  expect unheard.value is none and unheard.status == :failed
  _ = late.report("lamp", 10, 6s)
  _ = late.mark_offline("lamp", 7s)
  left = late.report("lamp", 10, 9s)
  expect left.sends([]) and left.shows(10, :failed)

  _ = prompt.report("lamp", 10, 2s)
  _ = prompt.mark_offline("lamp", 7s)
  back = prompt.report("lamp", 10, 9s)
  expect back.sends([80]) and back.shows(80, :pending) and back.wake_at == 12s
}

// ## Dismissing a failure

test "dismissing clears every online device that has failed, and leaves a pending one alone" {
  var group = room()
  _ = group.release(80, 1s)
  _ = group.tick(4s)
  _ = group.dismiss_failure(5s)
  expect group.members().map(member => member.status) == [:idle, :pending]
  expect group.tick(11s).shows(40, :failed)

  _ = group.release(90, 20s)
  _ = group.tick(30s)
  expect group.members().all(member => member.status is :failed)
  expect group.dismiss_failure(31s).shows(40, :idle)
}

test "a failure that hasn't been shown yet isn't dismissed" {
  var dimmer = dimmer_at(20)
  _ = dimmer.release(80, 1s)
  expect dimmer.dismiss_failure(9s).shows(20, :failed)
}

test "dismissing a failure calls off its catch-up, unless the control wasn't showing it" {
  var dimmer = dimmer_that_missed_80()
  _ = dimmer.dismiss_failure(5s)
  back = dimmer.report("lamp", 50, 6s)
  expect back.sends([]) and back.shows(50, :idle)

  var group = group_without_b()
  expect group.dismiss_failure(5s).shows(20, :partial)
  expect group.report("b", 100, 6s).sends([20])
}

test "dismissing one lamp's failure leaves an offline one its failure and its catch-up" {
  var group = two_lamps(50, 50)
  _ = group.mark_offline("b", 500ms)
  expect group.release(0, 1s).sends([0, 0])
  expect group.tick(4s).shows(50, :failed)
  expect group.dismiss_failure(5s).shows(50, :idle)
  expect group.members().map(member => member.status) == [:idle, :failed]

  var late = copy group, obedient = copy group
  back = group.report("b", 100, 9s)
  expect back.commands == [Command { device: "b", value: 0 }]
  expect back.shows(25, :pending) and back.is_mixed and back.wake_at == 12s

  too_late = late.report("b", 100, 31s)
  expect too_late.sends([]) and too_late.shows(75, :failed) and too_late.is_mixed
  expect obedient.report("b", 0, 31s).shows(25, :idle)
}

test "dismissing clears every failure if every lamp is offline" {
  var group = two_lamps(50, 50)
  _ = group.release(0, 1s)
  _ = group.mark_offline("a", 2s)
  _ = group.mark_offline("b", 4s)
  expect group.dismiss_failure(5s).shows(50, :idle)
  expect group.members().all(member => member.status is :idle)
  expect group.report("b", 100, 9s).sends([])
}

// ## Devices that don't follow drags

test "a blind is sent nothing until the release, however long the drag" {
  var blind = blind_at_0()
  expect blind.drag(20, 1s).holds_back(20)
  expect blind.drag(60, 1500ms).holds_back(60)
  expect blind.tick(9s).holds_back(60)
  released = blind.release(70, 9500ms)
  expect released.sends([70]) and released.wake_at == 12_500ms
  expect blind.report("blind", 70, 10s).shows(70, :confirmed)
}

test "a lamp follows a drag that its group's blind doesn't" {
  var group = lamp_and_blind()
  dragged = group.drag(40, 1s)
  expect dragged.commands == [Command { device: "lamp", value: 40 }]
  expect dragged.shows(40, :pending) and not dragged.is_mixed and dragged.wake_at == 4s
  expect group.report("lamp", 40, 1300ms).holds_back(40)
  released = group.release(40, 2s)
  expect released.sends([40, 40]) and released.wake_at == 5s
  late = group.tick(5s)
  expect late.shows(20, :failed) and late.is_mixed
}

test "a press holds nothing back from a blind, and nor does a drag to the value that's held" {
  var blind = blind_at_0(spacing: 1s)
  expect blind.release(30, 1s).sends([30])
  expect blind.release(50, 1200ms).sends([])
  _ = blind.press(1500ms)
  _ = blind.drag(50, 1600ms)
  update = blind.tick(2s)
  expect update.sends([50]) and update.wake_at == 5s
}

test "a blind's release waits for its spacing" {
  var blind = blind_at_0(spacing: 1s)
  expect blind.release(30, 1s).sends([30])
  expect blind.drag(70, 1100ms).holds_back(70)
  released = blind.release(80, 1500ms)
  expect released.sends([]) and released.wake_at == 2s
  expect blind.tick(2s).sends([80])
}

test "a blind's report during a drag is recorded, and confirms nothing until the release" {
  var blind = blind_at_0()
  _ = blind.drag(60, 1s)
  expect blind.report("blind", 60, 1500ms).holds_back(60)
  expect blind.members() == [Member { device: "blind", reported: 60, status: :pending }]
  released = blind.release(60, 2s)
  expect released.sends([60]) and released.shows(60, :confirmed)
}

test "a drag ends a blind's failure, and a toggle goes by the dragged value" {
  var blind = blind_at_0()
  expect blind.release(50, 1s).sends([50])
  expect blind.tick(4s).shows(0, :failed)
  expect blind.drag(30, 5s).holds_back(30)
  toggled = blind.toggle(6s)
  expect toggled.sends([0]) and toggled.shows(0, :pending) and toggled.wake_at == 9s
}

test "a drag replaces the value that a blind was waiting for, even if it comes back to it" {
  var blind = blind_at_0(spacing: 1s)
  _ = blind.release(30, 1s)
  _ = blind.release(50, 1200ms)
  expect blind.drag(70, 1500ms).holds_back(70)
  expect blind.drag(50, 1600ms).holds_back(50)
  expect blind.tick(2s).holds_back(50)
}

test "a resting finger, a press, a dismissal or a refused release doesn't drive a blind" {
  var blind = blind_at_0()
  _ = blind.drag(60, 1s)
  expect blind.drag(60, 2s).holds_back(60)
  expect blind.press(3s).holds_back(60)
  expect blind.dismiss_failure(4s).holds_back(60)
  expect blind.release(101, 5s) fails :out_of_range(101)
  expect blind.tick(24h).holds_back(60)
}

test "letting go sends the dragged value to the blind alone, and just once" {
  var group = lamp_and_blind()
  _ = group.drag(20, 1s)
  _ = group.drag(60, 1500ms)
  _ = group.report("lamp", 60, 1800ms)
  update = group.let_go(2s)
  expect update.commands == [Command { device: "blind", value: 60 }]
  expect update.shows(60, :pending) and update.wake_at == 5s
  expect group.let_go(3s).sends([])
  expect group.report("blind", 60, 4s).shows(60, :confirmed)
}

test "a value that was let go at waits for a blind's spacing, and a new press doesn't hold it" {
  var blind = blind_at_0(spacing: 1s)
  _ = blind.release(30, 1s)
  _ = blind.drag(70, 1100ms)
  update = blind.let_go(1500ms)
  expect update.sends([]) and update.wake_at == 2s
  _ = blind.press(1600ms)
  expect blind.tick(2s).sends([70])
}

test "letting go after a press alone sends a blind nothing" {
  var blind = blind_at_0()
  _ = blind.press(1s)
  _ = blind.drag(0, 1100ms)
  update = blind.let_go(2s)
  expect update.sends([]) and update.shows(0, :idle)
}
