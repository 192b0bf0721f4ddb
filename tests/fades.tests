// Clicks for a long time on a lamp that rounds and fades differently every time, and that nobody
// else touches. Its levels are so few that a step is often near several commands at once.

import random { Rng }
import steady { Device }

const beat = 1s
const clicks = 30

data Lamp { top: Size, tolerance: Size, max_speed: Int, round_trip: Duration }

type Event = click(Int) | report(Int)

// What the control will be told, in order. One command in seven is lost.
type Story { start: Int, events: List<(Duration, Event)> }

fn Story.new(lamp: Lamp, edit rng: Rng) -> Story {
  var story = Story { start: rng.below(lamp.top + 1), events: [] }
  var level = story.start, target = story.start, now = 0s
  for click in 1..=clicks {
    chosen = rng.below(lamp.top + 1)
    story.events.push((now, :click(chosen)))
    is_lost = rng.below(7) == 0
    error = [-lamp.tolerance, lamp.tolerance, rng.below(2 * lamp.tolerance + 1) - lamp.tolerance]
    if not is_lost { target = chosen + error[rng.below(3)] }

    next_click = now + beat * rng.below(16)
    while level != target and (now < next_click or click == clicks) {
      speed = 1 + rng.below(lamp.max_speed)
      level += (target - level).clamp(-speed, speed)
      story.events.push((now + lamp.round_trip, :report(level)))
      now += beat
    }

    now = max(now, next_click)
  }

  story.events.sort_by(event => event.0)
  story
}

fn expect_steady(lamp: Lamp, seed: Int) {
  var rng = random.new(seed)
  story = Story(lamp, edit rng)

  // This is the shortest timeout that README.md allows.
  timeout = lamp.round_trip + beat + 1ms
  device = Device { id: "lamp", spacing: 0s, timeout, tolerance: lamp.tolerance }
  var control = steady.slider(-100, 100, [device])
  _ = control.report("lamp", story.start, 0s)

  var chosen = 0, reported = story.start, is_out_of_date = false
  for (now, event) in story.events {
    update = match event {
      :click(value) => {
        chosen = value
        if (reported - chosen).abs() > lamp.tolerance { is_out_of_date = true }
        control.release(value, now)
      }
      :report(level) => {
        reported = level
        is_out_of_date = false
        control.report("lamp", level, now)
      }
    }

    // The control only leaves my value to say that the request has failed.
    expect update.status is :failed or (update.value == chosen and update.status is not :idle)
  }

  end = control.tick(24h)
  if is_out_of_date or (reported - chosen).abs() > lamp.tolerance {
    expect end.value == reported and end.status == :failed
  } else {
    expect end.value == chosen and end.status == :confirmed
  }
}

test "a quick lamp's own fade never moves the control, or hides a lost request" {
  set_time_limit(120s)
  expect_steady(Lamp { top: 7, tolerance: 1, max_speed: 4, round_trip: 24s }, each(0..20_000))
}

test "a fade that creeps on past the timeout never moves the control, or hides a lost request" {
  set_time_limit(120s)
  expect_steady(Lamp { top: 10, tolerance: 3, max_speed: 1, round_trip: 12s }, each(0..10_000))
}
