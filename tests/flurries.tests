// Clicks a few times in quick succession on a lamp that fades and rounds coarsely. It has just nine
// levels, so the steps of its fades keep passing for answers to other commands.
//
// Its runs are so short that it can try very many. So it finds the rare coincidences among a few
// commands, and shows that the shortest timeouts which README.md allows are enough. Only here does
// a lamp round past the range, or start without having reported.

import random { Rng }
import steady { Control, Device, Update, Value }
import ./simulated { Lamp, LastReport }

const top = 8
const beat = 1s

// Only the round trip can be seen from outside, so commands arrive at once and reports take it all.
type Bench { lamp: Lamp, round_trip: Duration }

data Report { level: Int, arrives_at: Duration }

fn random_bench(edit rng: Rng, high: Value = top) -> Bench {
  step = [1, 2, 4, 4][rng.below(4)]
  level = rng.below(high + 1)
  bias = rng.below(step)
  speed = 1 + rng.below(3)
  gap = beat * [1, 1, 2, 4][rng.below(4)]
  round_trip = beat * rng.below(16)
  announces_target = rng.below(4) == 0
  Bench {
    lamp: Lamp { level, target: level, step, bias, speed, gap, announces_target },
    round_trip,
  }
}

type Flurry {
  lamp: Lamp,
  round_trip: Duration,
  // The reports that are on their way.
  reports: List<Report> = [],
  last_report: LastReport,
  control: Control,
  // The end of the slider's range.
  high: Value,
  now: Duration = 0s,
  chosen: Int = 0,
  is_lost: Bool = false,
  // Whether the control has left the user's value or failed, while the lamp had the last command.
  was_disturbed: Bool = false,
}

fn Flurry.new(
  bench: Bench,
  timeout: Duration,
  has_reported: Bool = true,
  high: Value = top,
) -> Flurry {
  Bench { lamp, round_trip } = bench
  var control = steady.slider(0, high, [Device { ..lamp.device("lamp"), spacing: 0s, timeout }])
  if has_reported { _ = control.report("lamp", lamp.level, 0s) }
  last_report = LastReport(lamp.tolerance(), if has_reported { lamp.level } else { none })
  Flurry { lamp, round_trip, control, high, last_report }
}

fn Flurry.send_report(edit self, level: Int) {
  @reports.push(Report { level, arrives_at: @now + @round_trip })
}

fn Flurry.is_at_rest(self) -> Bool { not @lamp.is_fading() and @reports.is_empty() }

fn Flurry.watch(edit self, update: Update) {
  if update.value != @chosen or update.status is :failed {
    // A lamp whose report is out of date or missing can't confirm anything, unless it has to move.
    cannot_confirm = @last_report.is_out_of_date and @is_at_rest()
    if not @is_lost and not cannot_confirm { @was_disturbed = true }
  }
}

fn Flurry.wait_a_beat(edit self) {
  @now += beat
  if @lamp.run(@now) is some(level) { @send_report(level) }
  while @reports.first() is some(report) and report.arrives_at <= @now {
    // The control counts a report that's past the end as one of the end.
    @last_report.note_report(min(report.level, @high))
    @watch(@control.report("lamp", @reports.remove(0).level, @now))
  }

  @watch(@control.tick(@now))
}

// Makes two to five clicks, of which some are lost, and waits until everything is at rest.
fn Flurry.play(edit self, edit rng: Rng) {
  for _ in 0..2 + rng.below(4) {
    @chosen = rng.below(@high + 1)
    @last_report.note_command(@chosen)
    @is_lost = rng.below(5) == 0
    for command in @control.release(@chosen, @now).commands {
      if not @is_lost and @lamp.obey(command.value) is some(level) { @send_report(level) }
    }

    for _ in 0..rng.below(8) { @wait_a_beat() }
  }

  while not @is_at_rest() { @wait_a_beat() }
  @watch(@control.tick(@now + 24h))
}

test "a flurry of clicks never moves the control, and fails just if the lamp isn't heard to obey" {
  set_time_limit(120s)
  var rng = random.new(each(0..100_000))
  var flurry = Flurry(random_bench(edit rng), timeout: 1h)
  flurry.play(edit rng)
  expect not flurry.was_disturbed

  is_confirmed = flurry.lamp.is_at(flurry.chosen) and not flurry.last_report.is_out_of_date
  expect flurry.control.status() == if is_confirmed { :confirmed } else { :failed }
}

test "a working lamp needs no more than its round trip plus one gap, even if it's never reported" {
  set_time_limit(120s)
  var rng = random.new(each(0..100_000))
  bench = random_bench(edit rng)
  var flurry =
    Flurry(bench, bench.round_trip + bench.lamp.gap + 1ms, has_reported: rng.below(2) == 0)
  flurry.play(edit rng)
  expect not flurry.was_disturbed
  if flurry.last_report.is_out_of_date { expect flurry.control.status() == :failed }
}

test "a lamp that rounds past the range only needs the extra time that it takes to fade back in" {
  set_time_limit(120s)
  high: Value = each(5..top)
  var rng = random.new(each(0..20_000))
  bench = random_bench(edit rng, high)
  lamp = bench.lamp
  way_back = lamp.gap * (top - high).ceil_div(lamp.speed)
  var flurry = Flurry(bench, bench.round_trip + lamp.gap + way_back + 1ms, high: high)
  flurry.play(edit rng)
  expect not flurry.was_disturbed

  is_there = lamp.is_near(min(flurry.lamp.level, high), flurry.chosen)
  if not is_there or flurry.last_report.is_out_of_date {
    expect flurry.control.status() is :failed
  } else {
    expect flurry.control.status() is :confirmed
  }
}
