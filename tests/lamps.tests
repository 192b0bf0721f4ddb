// Drags controls over simulated lamps that lag, fade and round, and judges what the user sees.

import random { Rng }
import steady { Control, Device, Update }

const frame = 20ms

data Message { value: Int, arrives_at: Duration }

// Delivers messages in order, each after a delay of up to `lag`.
type Wire { lag: Duration, loss_percent: Int, messages: List<Message> = [] }

fn Wire.send(edit self, value: Int, now: Duration, edit rng: Rng) {
  if rng.below(100) < @loss_percent { return }
  @messages.push(Message { value, arrives_at: now + @lag * (50 + rng.below(51)) / 100 })
}

fn Wire.receive(edit self, now: Duration) -> Int? {
  if (try @messages.first()).arrives_at <= now { @messages.remove(0).value } else { none }
}

type Lamp {
  id: Text,
  level: Int,
  target: Int,
  // It rounds each command to a multiple of this.
  step: Int,
  // It moves by up to `speed`, once in each period.
  speed: Int,
  period: Duration,
  repeats_itself: Bool,
  announces_target: Bool,
  commands: Wire,
  reports: Wire,
}

fn random_lamp(id: Str, loss_percent: Int, edit rng: Rng) -> Lamp {
  level = rng.below(101)
  Lamp {
    id,
    level,
    target: level,
    step: [1, 1, 2, 5, 25][rng.below(5)],
    speed: [2, 7, 10, 30, 100, 100][rng.below(6)],
    period: [20ms, 100ms, 400ms, 800ms][rng.below(4)],
    repeats_itself: rng.below(3) == 0,
    announces_target: rng.below(4) == 0,
    commands: Wire { lag: 1ms * rng.below(1000), loss_percent },
    reports: Wire { lag: 1ms * rng.below(1000), loss_percent: 0 },
  }
}

fn Lamp.device(self) -> Device {
  Device { id: @id, tolerance: @step / 2, reports_out_of_order: @announces_target }
}

fn Lamp.run(edit self, now: Duration, edit rng: Rng) {
  while @commands.receive(now) is some(value) {
    @target = (value + @step / 2) / @step * @step
    if @announces_target { @reports.send(@target, now, edit rng) }
  }

  if now % @period != 0s { return }
  change = (@target - @level).clamp(-@speed, @speed)
  @level += change
  if change != 0 or @repeats_itself { @reports.send(@level, now, edit rng) }
}

fn Lamp.is_at(self, value: Int) -> Bool { (@level - value).abs() <= @step / 2 }

type Room {
  rng: Rng,
  lamps: List<Lamp>,
  control: Control,
  now: Duration = 0s,
  wake_at: Duration? = none,
  chosen: Int = 0,
  // Whether the control has ever left the user's value, or shown a failure.
  was_disturbed: Bool = false,
}

fn Room.new(seed: Int, loss_percent: Int) -> Room {
  var rng = random.new(seed), lamps = List<Lamp>()
  for number in 0..=rng.below(3) {
    lamps.push(random_lamp("lamp {number}", loss_percent, edit rng))
  }

  var control = steady.slider(0, 100, lamps.map(lamp => lamp.device()))
  for lamp in lamps { _ = control.report(lamp.id, lamp.level, 0s) }
  Room { rng, lamps, control }
}

fn Room.apply(edit self, update: Update) {
  if update.value != @chosen or update.status is :failed { @was_disturbed = true }
  @wake_at = update.wake_at
  for command in update.commands {
    for edit lamp in @lamps {
      if lamp.id == command.device { lamp.commands.send(command.value, @now, edit @rng) }
    }
  }
}

fn Room.wait(edit self, time: Duration) {
  for _ in 0..time / frame {
    @now += frame
    if @wake_at is some(wake_at) and wake_at <= @now { @apply(@control.tick(@now)) }
    for index in 0..@lamps.size {
      @lamps[index].run(@now, edit @rng)
      while @lamps[index].reports.receive(@now) is some(value) {
        @apply(@control.report(@lamps[index].id, value, @now))
      }
    }
  }
}

// Makes a few clicks and drags, with pauses and changes of direction, and waits out the slowest
// fade.
fn Room.play(edit self) {
  for _ in 0..=@rng.below(3) {
    @chosen = @rng.below(101)
    for _ in 0..@rng.below(4) {
      stride = @rng.below(13) - 6
      for _ in 0..@rng.below(30) {
        @chosen = (@chosen + stride).clamp(0, 100)
        @apply(@control.drag(@chosen, @now))
        @wait(frame * 2)
      }

      @apply(@control.drag(@chosen, @now))
      @wait(100ms * @rng.below(7).pow(2))
    }

    @apply(@control.release(@chosen, @now))
    @wait(100ms * @rng.below(9).pow(2))
  }

  @wait(50s)
}

test "working lamps never move the control or fail it, and a later outside change shows at once" {
  set_time_limit(120s)
  var room = Room(each(0..1000), loss_percent: 0)
  room.play()
  expect not room.was_disturbed
  expect room.control.status() == :confirmed and room.lamps.all(lamp => lamp.is_at(room.chosen))

  elsewhere = (room.chosen + 50) % 100
  for lamp in room.lamps { _ = room.control.report(lamp.id, elsewhere, room.now) }
  expect room.control.value() == elsewhere
}

// This rare run once showed a failure.
test "a fade that turns around near an earlier command's value is still progress" {
  var room = Room(143_009, loss_percent: 0)
  room.play()
  expect not room.was_disturbed
}

test "when commands are lost, just the lamps that missed the last value end up failed" {
  set_time_limit(120s)
  var room = Room(each(0..500), loss_percent: 40)
  room.play()
  for index, member in room.control.members() {
    lamp = room.lamps[index]
    expect member.reported == lamp.level
    expect member.status == if lamp.is_at(room.chosen) { :confirmed } else { :failed }
  }
}
