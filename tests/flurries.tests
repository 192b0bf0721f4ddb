// Clicks a few times in quick succession on a lamp that fades and rounds coarsely. It has just nine
// levels, so the steps of its fades keep passing for answers to other commands.

import random { Rng }
import steady { Control, Device, Update, Value }

const top = 8
const beat = 1s

data Report { level: Int, arrives_at: Duration }

// Only the round trip can be seen from outside, so commands arrive at once and reports take it all.
type Lamp {
  level: Int,
  target: Int,
  // It adds `bias` to each command, and rounds that down to a multiple of `step`.
  step: Int,
  bias: Int,
  // It moves by up to `speed`, once in each gap.
  speed: Int,
  gap: Duration,
  round_trip: Duration,
  announces_target: Bool,
  reports: List<Report> = [],
}

fn random_lamp(edit rng: Rng, high: Value = top) -> Lamp {
  step = [1, 2, 4, 4][rng.below(4)]
  level = rng.below(high + 1)
  Lamp {
    level,
    target: level,
    step,
    bias: rng.below(step),
    speed: 1 + rng.below(3),
    gap: beat * [1, 1, 2, 4][rng.below(4)],
    round_trip: beat * rng.below(16),
    announces_target: rng.below(4) == 0,
  }
}

fn Lamp.tolerance(self) -> Int { max(@bias, @step - 1 - @bias) }

fn Lamp.say(edit self, level: Int, now: Duration) {
  @reports.push(Report { level, arrives_at: now + @round_trip })
}

fn Lamp.obey(edit self, value: Int, now: Duration) {
  @target = (value + @bias) / @step * @step
  if @announces_target { @say(@target, now) }
}

fn Lamp.run(edit self, now: Duration) {
  if now % @gap != 0s or @level == @target { return }
  @level += (@target - @level).clamp(-@speed, @speed)
  @say(@level, now)
}

type Flurry {
  lamp: Lamp,
  control: Control,
  // The end of the slider's range.
  high: Value,
  now: Duration = 0s,
  chosen: Int = 0,
  is_lost: Bool = false,
  // The lamp's last report, as the control counts it.
  reported: Int?,
  // Whether the lamp has been sent a value that its last report doesn't agree with, since then.
  is_out_of_date: Bool = false,
  // Whether the control has left the user's value or failed, while the lamp had the last command.
  was_disturbed: Bool = false,
}

fn Flurry.new(
  take lamp: Lamp,
  timeout: Duration,
  has_reported: Bool = true,
  high: Value = top,
) -> Flurry {
  device = Device {
    id: "lamp",
    spacing: 0s,
    timeout,
    tolerance: lamp.tolerance(),
    reports_out_of_order: lamp.announces_target,
  }

  var control = steady.slider(0, high, [device])
  if has_reported { _ = control.report("lamp", lamp.level, 0s) }
  reported: Int? = if has_reported { lamp.level } else { none }
  Flurry { lamp, control, high, reported }
}

fn Flurry.watch(edit self, update: Update) {
  if update.value != @chosen or update.status is :failed {
    // A lamp whose report is out of date or missing can't confirm anything, unless it has to move.
    is_at_rest = @lamp.level == @lamp.target and @lamp.reports.is_empty()
    cannot_confirm = @is_out_of_date and is_at_rest
    if not @is_lost and not cannot_confirm { @was_disturbed = true }
  }
}

fn Flurry.wait_a_beat(edit self) {
  @now += beat
  @lamp.run(@now)
  while @lamp.reports.first() is some(report) and report.arrives_at <= @now {
    @reported = min(report.level, @high)
    @is_out_of_date = false
    @watch(@control.report("lamp", @lamp.reports.remove(0).level, @now))
  }

  @watch(@control.tick(@now))
}

// Makes two to five clicks, of which some are lost, and waits until everything is at rest.
fn Flurry.play(edit self, edit rng: Rng) {
  for _ in 0..2 + rng.below(4) {
    @chosen = rng.below(@high + 1)
    is_there = @reported is some(level) and (level - @chosen).abs() <= @lamp.tolerance()
    if not is_there { @is_out_of_date = true }
    @is_lost = rng.below(5) == 0
    for command in @control.release(@chosen, @now).commands {
      if not @is_lost { @lamp.obey(command.value, @now) }
    }

    for _ in 0..rng.below(8) { @wait_a_beat() }
  }

  while @lamp.level != @lamp.target or not @lamp.reports.is_empty() { @wait_a_beat() }
  @watch(@control.tick(@now + 24h))
}

test "a flurry of clicks never moves the control, and fails just if the lamp isn't heard to obey" {
  set_time_limit(120s)
  var rng = random.new(each(0..100_000))
  var flurry = Flurry(random_lamp(edit rng), timeout: 1h)
  flurry.play(edit rng)
  expect not flurry.was_disturbed

  is_there = (flurry.lamp.level - flurry.chosen).abs() <= flurry.lamp.tolerance()
  is_confirmed = is_there and not flurry.is_out_of_date
  expect flurry.control.status() == if is_confirmed { :confirmed } else { :failed }
}

test "a working lamp needs no more than its round trip plus one gap, even if it's never reported" {
  set_time_limit(120s)
  var rng = random.new(each(0..100_000))
  lamp = random_lamp(edit rng)
  var flurry = Flurry(lamp, lamp.round_trip + lamp.gap + 1ms, has_reported: rng.below(2) == 0)
  flurry.play(edit rng)
  expect not flurry.was_disturbed
  if flurry.is_out_of_date { expect flurry.control.status() == :failed }
}

test "a lamp that rounds past the range only needs the extra time that it takes to fade back in" {
  set_time_limit(120s)
  high: Value = each(5..top)
  var rng = random.new(each(0..20_000))
  lamp = random_lamp(edit rng, high)
  way_back = lamp.gap * (top - high).ceil_div(lamp.speed)
  var flurry = Flurry(lamp, lamp.round_trip + lamp.gap + way_back + 1ms, high: high)
  flurry.play(edit rng)
  expect not flurry.was_disturbed

  is_there = (min(flurry.lamp.level, high) - flurry.chosen).abs() <= lamp.tolerance()
  if not is_there or flurry.is_out_of_date {
    expect flurry.control.status() is :failed
  } else {
    expect flurry.control.status() is :confirmed
  }
}
