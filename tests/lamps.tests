// Drags controls over simulated lamps that lag, fade and round, and judges what the user sees.

import random { Rng }
import steady { Control, Device, Update }

const frame = 20ms

data Message { value: Int, arrives_at: Duration }

// Delivers messages in order, each after a delay of up to `lag`.
type Wire { lag: Duration, loss_percent: Int, messages: List<Message> = [] }

fn Wire.send(edit self, value: Int, now: Duration, edit rng: Rng) {
  if rng.below(100) < @loss_percent { return }
  @messages.push(Message { value, arrives_at: now + @lag * (50 + rng.below(51)) / 100 })
}

fn Wire.receive(edit self, now: Duration) -> Int? {
  if (try @messages.first()).arrives_at <= now { @messages.remove(0).value } else { none }
}

type Lamp {
  id: Text,
  level: Int,
  target: Int,
  // It rounds each command to a multiple of this.
  step: Int,
  // It moves by up to `speed`, once in each period.
  speed: Int,
  period: Duration,
  repeats_itself: Bool,
  announces_target: Bool,
  commands: Wire,
  reports: Wire,
  // Whether somebody else has ever set it.
  was_overridden: Bool = false,
  // Whether it has been sent a value that its last report doesn't agree with, since that arrived.
  is_out_of_date: Bool = false,
  has_power: Bool = true,
  follows_drags: Bool = true,
}

fn random_lamp(id: Str, loss_percent: Int, edit rng: Rng) -> Lamp {
  level = rng.below(101)
  Lamp {
    id,
    level,
    target: level,
    step: [1, 1, 2, 5, 25][rng.below(5)],
    speed: [2, 7, 10, 30, 100, 100][rng.below(6)],
    period: [20ms, 100ms, 400ms, 800ms][rng.below(4)],
    repeats_itself: rng.below(3) == 0,
    announces_target: rng.below(4) == 0,
    commands: Wire { lag: 1ms * rng.below(1000), loss_percent },
    reports: Wire { lag: 1ms * rng.below(1000), loss_percent: 0 },
  }
}

fn Lamp.device(self) -> Device {
  Device {
    id: @id,
    tolerance: @step / 2,
    reports_out_of_order: @announces_target,
    follows_drags: @follows_drags,
  }
}

fn Lamp.rounded(self, value: Int) -> Int { (value + @step / 2) / @step * @step }

fn Lamp.aim(edit self, value: Int, now: Duration, edit rng: Rng) {
  @target = @rounded(value)
  if @announces_target { @reports.send(@target, now, edit rng) }
}

// Somebody else sets the lamp: at once from its own knob, or with a fade from another app.
fn Lamp.override(edit self, value: Int, fades: Bool, now: Duration, edit rng: Rng) {
  @was_overridden = true
  if fades { return @aim(value, now, edit rng) }
  @target = @rounded(value)
  @level = @target
  @reports.send(@level, now, edit rng)
}

fn Lamp.run(edit self, now: Duration, edit rng: Rng) {
  if not @has_power { return @commands.messages.clear() }
  while @commands.receive(now) is some(value) { @aim(value, now, edit rng) }

  if now % @period != 0s { return }
  change = (@target - @level).clamp(-@speed, @speed)
  @level += change
  if change != 0 or @repeats_itself { @reports.send(@level, now, edit rng) }
}

fn Lamp.is_near(self, a: Int, b: Int) -> Bool { (a - b).abs() <= @step / 2 }

fn Lamp.is_at(self, value: Int) -> Bool { @is_near(@level, value) }

// Whether it was sent away and back so quickly that it has neither change to report.
fn Lamp.cannot_confirm(self, value: Int) -> Bool {
  is_at_rest = @level == @target and @commands.messages.is_empty() and @reports.messages.is_empty()
  @is_out_of_date and is_at_rest and @is_at(value)
}

// What one report did to the control.
data Effect { before: Update, after: Update }

type Room {
  rng: Rng,
  lamps: List<Lamp>,
  control: Control,
  now: Duration = 0s,
  latest: Update,
  chosen: Int = 0,
  // The last value that the user let go at.
  released: Int? = none,
  // Whether the control has ever left the user's value or shown a failure, other than for a lamp
  // that can't confirm.
  was_disturbed: Bool = false,
  has_failed: Bool = false,
  was_confirmed: Bool = false,
  heard: List<Effect> = [],
  // The times at which somebody else will set one of the lamps.
  overrides: List<Duration> = [],
}

fn Room.new(seed: Int, loss_percent: Int, max_lamps: Int = 3, has_blind: Bool = false) -> Room {
  var rng = random.new(seed), lamps = List<Lamp>()
  for number in 0..=rng.below(max_lamps) {
    lamps.push(random_lamp("lamp {number}", loss_percent, edit rng))
  }

  lamps[0].follows_drags = not has_blind
  var control = steady.slider(0, 100, lamps.map(lamp => lamp.device()))
  for lamp in lamps { _ = control.report(lamp.id, lamp.level, 0s) }
  latest = control.tick(0s)
  Room { rng, lamps, control, latest }
}

fn Room.apply(edit self, update: Update) {
  members = @control.members()

  // A lamp that can't confirm fails, and then counts as its own rounding of the value.
  var leeway = 0
  for index, lamp in @lamps {
    if members[index].status is not :failed or update.status is not :failed { continue }
    if lamp.cannot_confirm(@chosen) {
      leeway = max(leeway, (lamp.level - @chosen).abs())
    } else {
      @was_disturbed = true
    }
  }

  if not (update.value is some(value) and (value - @chosen).abs() <= leeway) {
    @was_disturbed = true
  }

  if update.status is :failed { @has_failed = true }
  if update.status is :confirmed { @was_confirmed = true }
  @latest = update
  for command in update.commands {
    for index, edit lamp in @lamps {
      if lamp.id != command.device { continue }
      expect lamp.follows_drags or command.value == @released
      lamp.commands.send(command.value, @now, edit @rng)
      if members[index].reported is some(level) and not lamp.is_near(level, command.value) {
        lamp.is_out_of_date = true
      }
    }
  }
}

fn Room.wait(edit self, time: Duration) {
  for _ in 0..time / frame {
    @now += frame
    if @latest.wake_at is some(wake_at) and wake_at <= @now { @apply(@control.tick(@now)) }
    if @overrides.has(@now) {
      index = @rng.below(@lamps.size)
      @lamps[index].override(@rng.below(101), fades: @rng.below(2) == 0, @now, edit @rng)
    }

    for index in 0..@lamps.size {
      @lamps[index].run(@now, edit @rng)
      while @lamps[index].reports.receive(@now) is some(value) {
        @lamps[index].is_out_of_date = false
        update = @control.report(@lamps[index].id, value, @now)
        @heard.push(Effect { before: @latest, after: update })
        @apply(update)
      }
    }
  }
}

fn Room.click(edit self, value: Int) {
  @chosen = value
  @released = value
  @apply(@control.release(value, @now))
}

// Makes a few clicks and drags, with pauses and changes of direction, and waits out the slowest
// fade.
fn Room.play(edit self) {
  for _ in 0..=@rng.below(3) {
    @chosen = @rng.below(101)
    for _ in 0..@rng.below(4) {
      stride = @rng.below(13) - 6
      for _ in 0..@rng.below(30) {
        @chosen = (@chosen + stride).clamp(0, 100)
        @apply(@control.drag(@chosen, @now))
        @wait(frame * 2)
      }

      @apply(@control.drag(@chosen, @now))
      @wait(100ms * @rng.below(7).pow(2))
    }

    @click(@chosen)
    @wait(100ms * @rng.below(9).pow(2))
  }

  @wait(50s)
}

fn Room.expect_obeyed(self) {
  expect not @was_disturbed and @lamps.all(lamp => lamp.is_at(@chosen))
  is_unheard = @lamps.any(lamp => lamp.is_out_of_date)
  expect @control.status() == if is_unheard { :failed } else { :confirmed }
}

test "working lamps never move the control or fail it, and a later outside change shows at once" {
  set_time_limit(120s)
  var room = Room(each(0..1000), loss_percent: 0)
  room.play()
  room.expect_obeyed()

  elsewhere = (room.chosen + 50) % 100
  for lamp in room.lamps { _ = room.control.report(lamp.id, elsewhere, room.now) }
  expect room.control.value() == elsewhere
}

test "a working blind is only sent released values, and never moves the control or fails it" {
  set_time_limit(120s)
  var room = Room(each(0..1000), loss_percent: 0, has_blind: true)
  room.play()
  room.expect_obeyed()
}

// This rare run once showed a failure.
test "a fade that turns around near an earlier command's value is still progress" {
  var room = Room(143_009, loss_percent: 0)
  room.play()
  expect not room.was_disturbed
}

test "when commands are lost, just the lamps that missed the last value or went silent fail" {
  set_time_limit(120s)

  // Run 2175 is the first in which a silent lamp is already at the last value.
  var room = Room(each(0..2500), loss_percent: 40)
  room.play()
  for index, member in room.control.members() {
    lamp = room.lamps[index]
    expect member.reported == lamp.level
    is_confirmed = lamp.is_at(room.chosen) and not lamp.is_out_of_date
    expect member.status == if is_confirmed { :confirmed } else { :failed }
  }
}

test "whenever somebody else sets a lamp, the control ends up telling the truth" {
  set_time_limit(120s)
  var room = Room(each(0..1000), loss_percent: 0)
  for _ in 0..=room.rng.below(3) { room.overrides.push(frame * (1 + room.rng.below(500))) }
  room.play()
  room.wait(10s)

  var total = 0
  for index, member in room.control.members() {
    lamp = room.lamps[index]
    expect member.reported == lamp.level
    if lamp.is_out_of_date {
      expect member.status == :failed and lamp.is_at(room.chosen)
    } else if not lamp.was_overridden {
      expect member.status == :confirmed
    } else if lamp.is_at(room.chosen) {
      expect member.status is :confirmed | :idle
    } else {
      expect member.status is :failed | :idle
    }

    total += if member.status is :confirmed { room.chosen } else { lamp.level }
  }

  expect room.control.value() == (total + room.lamps.size / 2) / room.lamps.size
}

// One lamp, whose knob somebody turns during the four seconds after a click.
type Race { room: Room, start: Int, change: Int }

fn Race.new(seed: Int) -> Race {
  var room = Room(seed, loss_percent: 0, max_lamps: 1)
  start = room.lamps[0].level
  room.click(room.rng.below(101))
  room.wait(frame * room.rng.below(15).pow(2))
  room.lamps[0].override(room.rng.below(101), fades: false, room.now, edit room.rng)
  Race { start, change: room.lamps[0].level, room }
}

// Waits for the report of the change, and returns the Updates from just before and just after it.
fn Race.hear_change(edit self) -> (Update, Update) {
  number = @room.heard.size + @room.lamps[0].reports.messages.size - 1
  while @room.heard.size <= number { @room.wait(frame) }
  (@room.heard[number].before, @room.heard[number].after)
}

test "a change during or just after a request shows at once, unless the request could cause it" {
  set_time_limit(120s)
  var race = Race(each(0..1000))
  (before, after) = race.hear_change()
  lamp = race.room.lamps[0]
  chosen = race.room.chosen

  // The lamp may round the request, and a report may be off by as much again.
  is_off_the_path = race.change < min(race.start, chosen) - lamp.step
    or race.change > max(race.start, chosen) + lamp.step
  is_after_the_answer = before.status is :confirmed
    and not lamp.announces_target
    and not lamp.is_near(race.start, chosen)
    and not lamp.is_near(race.change, chosen)

  if is_off_the_path or is_after_the_answer {
    expect after.value == race.change
    expect after.status == if before.status is :confirmed { :idle } else { :pending }
  }
}

test "the lamp's last setter wins a race, and any change shows within a timeout" {
  set_time_limit(120s)
  var race = Race(each(0..1000))
  is_command_last = not race.room.lamps[0].commands.messages.is_empty()
  (before, _) = race.hear_change()
  chosen = race.room.chosen
  if is_command_last {
    race.room.wait(50s)
    expect not race.room.has_failed
    expect race.room.control.value() is some(value) and race.room.lamps[0].is_near(value, chosen)

    // A request that somebody overtook after it was confirmed stays closed.
    if before.status is :pending { expect race.room.control.status() == :confirmed }
  } else if not race.room.lamps[0].is_at(chosen) {
    race.room.wait(race.room.lamps[0].device().timeout)
    expect race.room.control.value() == race.change
    expect race.room.control.status() is :failed | :idle
    if not race.room.was_confirmed { expect race.room.control.status() == :failed }
  }
}

test "a click in the middle of somebody else's fade takes, and doesn't fail" {
  set_time_limit(120s)
  var room = Room(each(0..1000), loss_percent: 0, max_lamps: 1)
  start = room.lamps[0].level
  room.lamps[0].override(room.rng.below(101), fades: true, room.now, edit room.rng)
  room.wait(frame * room.rng.below(15).pow(2))
  lamp = room.lamps[0]
  has_seen_it_begin = room.control.value() != start

  room.was_disturbed = false
  room.click(room.rng.below(101))
  room.wait(50s)
  expect not room.has_failed
  expect room.control.value() is some(value) and lamp.is_near(value, room.chosen)

  // Otherwise the rest of their fade may show, as any outside change does. One that passes through
  // the clicked value looks like an answer, followed by a new change.
  is_plain_which_way = has_seen_it_begin and not lamp.announces_target
  passes_through = min(start, lamp.target) - lamp.step / 2 <= room.chosen
    and room.chosen <= max(start, lamp.target) + lamp.step / 2
  if is_plain_which_way and not passes_through {
    expect not room.was_disturbed and room.control.status() == :confirmed
  }
}

test "a lamp without power doesn't spoil its group, and is caught up just if it's back in time" {
  set_time_limit(120s)
  var room = Room(each(0..1000), loss_percent: 0)
  gone = room.lamps[0].id
  room.lamps[0].has_power = false
  _ = room.control.mark_offline(gone, room.now)
  room.click(room.rng.below(101))
  outage = 1s * (1 + room.rng.below(40))
  room.wait(outage)
  if room.lamps.size > 1 { expect not room.was_disturbed and not room.was_confirmed }

  // It comes back at full, and answers when it's asked for its value.
  room.was_disturbed = false
  room.lamps[0] = Lamp { ..room.lamps[0], has_power: true, level: 100, target: 100 }
  room.apply(room.control.report(gone, 100, room.now))
  room.wait(50s)
  if outage < 30s or room.lamps[0].is_near(100, room.chosen) {
    expect not room.was_disturbed and room.control.status() == :confirmed
    expect room.lamps.all(lamp => lamp.is_at(room.chosen))
  } else {
    expect room.lamps[0].level == 100 and room.control.status() == :failed
  }
}
