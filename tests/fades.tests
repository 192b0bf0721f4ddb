// Clicks for a long time on a lamp that rounds and fades differently every time, and that nobody
// else touches. Its levels are so few that a step is often near several commands at once.
//
// Only this lamp changes its speed and its rounding as it goes, and it gets thirty clicks. So this
// finds a command that's crossed off or forgotten too soon, when that takes a long chain of fades.

import random { Rng }
import steady { Device }
import ./simulated { Lamp, LastReport }

const beat = 1s
const clicks = 30

data Setup { top: Size, tolerance: Size, max_speed: Int, round_trip: Duration }

type Event = click(Int) | report(Int)

// What the control will be told, in order. One command in seven is lost.
type Story { start: Int, events: List<(Duration, Event)> }

fn Story.new(setup: Setup, edit rng: Rng) -> Story {
  Setup { top, tolerance, max_speed, round_trip } = setup
  var story = Story { start: rng.below(top + 1), events: [] }
  var lamp = Lamp { level: story.start, target: story.start, speed: max_speed, gap: beat }
  var now = 0s
  for click in 1..=clicks {
    chosen = rng.below(top + 1)
    story.events.push((now, :click(chosen)))
    is_lost = rng.below(7) == 0
    error = [-tolerance, tolerance, rng.below(2 * tolerance + 1) - tolerance]
    if not is_lost { lamp.target = chosen + error[rng.below(3)] }

    next_click = now + beat * rng.below(16)
    while lamp.is_fading() and (now < next_click or click == clicks) {
      lamp.speed = 1 + rng.below(max_speed)
      if lamp.run(now) is some(level) { story.events.push((now + round_trip, :report(level))) }
      now += beat
    }

    now = max(now, next_click)
  }

  story.events.sort_by(event => event.0)
  story
}

fn expect_steady(setup: Setup, seed: Int) {
  var rng = random.new(seed)
  story = Story(setup, edit rng)

  // This is the shortest timeout that README.md allows.
  timeout = setup.round_trip + beat + 1ms
  device = Device { id: "lamp", spacing: 0s, timeout, tolerance: setup.tolerance }
  var control = steady.slider(-100, 100, [device])
  _ = control.report("lamp", story.start, 0s)

  var chosen = 0, last_report = LastReport(setup.tolerance, story.start)
  for (now, event) in story.events {
    update = match event {
      :click(value) => {
        chosen = value
        last_report.note_command(value)
        control.release(value, now)
      }
      :report(level) => {
        last_report.note_report(level)
        control.report("lamp", level, now)
      }
    }

    // The control only leaves my value to say that the request has failed.
    expect update.status is :failed or (update.value == chosen and update.status is not :idle)
  }

  end = control.tick(24h)
  if last_report.confirms(chosen) {
    expect end.value == chosen and end.status == :confirmed
  } else {
    expect end.value == last_report.level and end.status == :failed
  }
}

test "a quick lamp's own fade never moves the control, or hides a lost request" {
  set_time_limit(120s)
  expect_steady(Setup { top: 7, tolerance: 1, max_speed: 4, round_trip: 24s }, each(0..20_000))
}

test "a fade that creeps on past the timeout never moves the control, or hides a lost request" {
  set_time_limit(120s)
  expect_steady(Setup { top: 10, tolerance: 3, max_speed: 1, round_trip: 12s }, each(0..10_000))
}
