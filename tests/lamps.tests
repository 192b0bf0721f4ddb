// Drags controls over simulated lamps that lag, fade and round, and judges what the user sees.
//
// These runs are the most like real use. Only they have drags, spacing, groups, blinds, uneven lag,
// power cuts and somebody else's changes, so they find where those go wrong together.

import random { Rng }
import steady { Control, Device, Update }
import ./simulated { Lamp, LastReport }

const frame = 20ms

data Message { value: Int, arrives_at: Duration }

// Delivers messages in order, each after a delay of up to `lag`.
type Wire { lag: Duration, loss_percent: Int, messages: List<Message> = [] }

fn Wire.send(edit self, value: Int, now: Duration, edit rng: Rng) {
  if rng.below(100) < @loss_percent { return }
  @messages.push(Message { value, arrives_at: now + @lag * (50 + rng.below(51)) / 100 })
}

fn Wire.receive(edit self, now: Duration) -> Int? {
  if (try @messages.first()).arrives_at <= now { @messages.remove(0).value } else { none }
}

// A lamp as it's installed in a room, with a wire each way.
type Fixture {
  id: Text,
  lamp: Lamp,
  commands: Wire,
  reports: Wire,
  last_report: LastReport,
  // Whether somebody else has ever set it.
  was_overridden: Bool = false,
  has_power: Bool = true,
  follows_drags: Bool = true,
}

fn random_fixture(id: Str, loss_percent: Int, edit rng: Rng) -> Fixture {
  level = rng.below(101)
  step = [1, 1, 2, 5, 25][rng.below(5)]
  lamp = Lamp {
    level,
    target: level,
    step,
    bias: step / 2,
    speed: [2, 7, 10, 30, 100, 100][rng.below(6)],
    gap: [20ms, 100ms, 400ms, 800ms][rng.below(4)],
    repeats_itself: rng.below(3) == 0,
    announces_target: rng.below(4) == 0,
  }

  Fixture {
    id,
    lamp,
    commands: Wire { lag: 1ms * rng.below(1000), loss_percent },
    reports: Wire { lag: 1ms * rng.below(1000), loss_percent: 0 },
    last_report: LastReport(lamp.tolerance(), level),
  }
}

fn Fixture.device(self) -> Device {
  Device { ..@lamp.device(@id), follows_drags: @follows_drags }
}

fn Fixture.obey(edit self, value: Int, now: Duration, edit rng: Rng) {
  if @lamp.obey(value) is some(target) { @reports.send(target, now, edit rng) }
}

// Somebody else sets the lamp: at once from its own knob, or with a fade from another app.
fn Fixture.override(edit self, value: Int, fades: Bool, now: Duration, edit rng: Rng) {
  @was_overridden = true
  if fades { return @obey(value, now, edit rng) }
  @lamp.jump_to(value)
  @reports.send(@lamp.level, now, edit rng)
}

fn Fixture.run(edit self, now: Duration, edit rng: Rng) {
  if not @has_power { return @commands.messages.clear() }
  while @commands.receive(now) is some(value) { @obey(value, now, edit rng) }
  if @lamp.run(now) is some(level) { @reports.send(level, now, edit rng) }
}

// Whether it was sent away and back so quickly that it has neither change to report.
fn Fixture.cannot_confirm(self, value: Int) -> Bool {
  is_at_rest =
    not @lamp.is_fading() and @commands.messages.is_empty() and @reports.messages.is_empty()
  @last_report.is_out_of_date and is_at_rest and @lamp.is_at(value)
}

// What one report did to the control.
data Effect { before: Update, after: Update }

type Room {
  rng: Rng,
  fixtures: List<Fixture>,
  control: Control,
  now: Duration = 0s,
  latest: Update,
  chosen: Int = 0,
  // The last value that the user let go at.
  released: Int? = none,
  // Whether the control has ever left the user's value or shown a failure, other than for a lamp
  // that can't confirm.
  was_disturbed: Bool = false,
  has_failed: Bool = false,
  was_confirmed: Bool = false,
  heard: List<Effect> = [],
  // The times at which somebody else will set one of the lamps.
  overrides: List<Duration> = [],
}

fn Room.new(seed: Int, loss_percent: Int, max_lamps: Int = 3, has_blind: Bool = false) -> Room {
  var rng = random.new(seed), fixtures = List<Fixture>()
  for number in 0..=rng.below(max_lamps) {
    fixtures.push(random_fixture("lamp {number}", loss_percent, edit rng))
  }

  fixtures[0].follows_drags = not has_blind
  var control = steady.slider(0, 100, fixtures.map(fixture => fixture.device()))
  for fixture in fixtures { _ = control.report(fixture.id, fixture.lamp.level, 0s) }
  latest = control.tick(0s)
  Room { rng, fixtures, control, latest }
}

fn Room.apply(edit self, update: Update) {
  members = @control.members()

  // A lamp that can't confirm fails, and then counts as its own rounding of the value.
  var leeway = 0
  for index, fixture in @fixtures {
    if members[index].status is not :failed or update.status is not :failed { continue }
    if fixture.cannot_confirm(@chosen) {
      leeway = max(leeway, (fixture.lamp.level - @chosen).abs())
    } else {
      @was_disturbed = true
    }
  }

  if not (update.value is some(value) and (value - @chosen).abs() <= leeway) {
    @was_disturbed = true
  }

  if update.status is :failed { @has_failed = true }
  if update.status is :confirmed { @was_confirmed = true }
  @latest = update
  for command in update.commands {
    for edit fixture in @fixtures {
      if fixture.id != command.device { continue }
      expect fixture.follows_drags or command.value == @released
      fixture.commands.send(command.value, @now, edit @rng)
      fixture.last_report.note_command(command.value)
    }
  }
}

fn Room.hear(edit self, index: Size, level: Int) {
  @fixtures[index].last_report.note_report(level)
  update = @control.report(@fixtures[index].id, level, @now)
  @heard.push(Effect { before: @latest, after: update })
  @apply(update)
}

fn Room.wait(edit self, time: Duration) {
  for _ in 0..time / frame {
    @now += frame
    if @latest.wake_at is some(wake_at) and wake_at <= @now { @apply(@control.tick(@now)) }
    if @overrides.has(@now) {
      index = @rng.below(@fixtures.size)
      @fixtures[index].override(@rng.below(101), fades: @rng.below(2) == 0, @now, edit @rng)
    }

    for index in 0..@fixtures.size {
      @fixtures[index].run(@now, edit @rng)
      while @fixtures[index].reports.receive(@now) is some(level) { @hear(index, level) }
    }
  }
}

fn Room.click(edit self, value: Int) {
  @chosen = value
  @released = value
  @apply(@control.release(value, @now))
}

// Makes a few clicks and drags, with pauses and changes of direction, and waits out the slowest
// fade.
fn Room.play(edit self) {
  for _ in 0..=@rng.below(3) {
    @chosen = @rng.below(101)
    for _ in 0..@rng.below(4) {
      stride = @rng.below(13) - 6
      for _ in 0..@rng.below(30) {
        @chosen = (@chosen + stride).clamp(0, 100)
        @apply(@control.drag(@chosen, @now))
        @wait(frame * 2)
      }

      @apply(@control.drag(@chosen, @now))
      @wait(100ms * @rng.below(7).pow(2))
    }

    @click(@chosen)
    @wait(100ms * @rng.below(9).pow(2))
  }

  @wait(50s)
}

fn Room.are_all_at(self, value: Int) -> Bool { @fixtures.all(fixture => fixture.lamp.is_at(value)) }

fn Room.expect_obeyed(self) {
  expect not @was_disturbed and @are_all_at(@chosen)
  is_unheard = @fixtures.any(fixture => fixture.last_report.is_out_of_date)
  expect @control.status() == if is_unheard { :failed } else { :confirmed }
}

test "working lamps never move the control or fail it, and a later outside change shows at once" {
  set_time_limit(120s)
  var room = Room(each(0..1000), loss_percent: 0)
  room.play()
  room.expect_obeyed()

  elsewhere = (room.chosen + 50) % 100
  for fixture in room.fixtures { _ = room.control.report(fixture.id, elsewhere, room.now) }
  expect room.control.value() == elsewhere
}

test "a working blind is only sent released values, and never moves the control or fails it" {
  set_time_limit(120s)
  var room = Room(each(0..1000), loss_percent: 0, has_blind: true)
  room.play()
  room.expect_obeyed()
}

// This rare run once showed a failure.
test "a fade that turns around near an earlier command's value is still progress" {
  var room = Room(143_009, loss_percent: 0)
  room.play()
  expect not room.was_disturbed
}

test "when commands are lost, just the lamps that missed the last value or went silent fail" {
  set_time_limit(120s)

  // Run 2175 is the first in which a silent lamp is already at the last value.
  var room = Room(each(0..2500), loss_percent: 40)
  room.play()
  for index, member in room.control.members() {
    Fixture { lamp, last_report, .. } = room.fixtures[index]
    expect member.reported == lamp.level
    is_confirmed = lamp.is_at(room.chosen) and not last_report.is_out_of_date
    expect member.status == if is_confirmed { :confirmed } else { :failed }
  }
}

test "whenever somebody else sets a lamp, the control ends up telling the truth" {
  set_time_limit(120s)
  var room = Room(each(0..1000), loss_percent: 0)
  for _ in 0..=room.rng.below(3) { room.overrides.push(frame * (1 + room.rng.below(500))) }
  room.play()
  room.wait(10s)

  var total = 0
  for index, member in room.control.members() {
    Fixture { lamp, last_report, was_overridden, .. } = room.fixtures[index]
    expect member.reported == lamp.level
    if last_report.is_out_of_date {
      expect member.status == :failed and lamp.is_at(room.chosen)
    } else if not was_overridden {
      expect member.status == :confirmed
    } else if lamp.is_at(room.chosen) {
      expect member.status is :confirmed | :idle
    } else {
      expect member.status is :failed | :idle
    }

    total += if member.status is :confirmed { room.chosen } else { lamp.level }
  }

  expect room.control.value() == (total + room.fixtures.size / 2) / room.fixtures.size
}

// One lamp, whose knob somebody turns during the four seconds after a click.
type Race { room: Room, start: Int, change: Int }

fn Race.new(seed: Int) -> Race {
  var room = Room(seed, loss_percent: 0, max_lamps: 1)
  start = room.fixtures[0].lamp.level
  room.click(room.rng.below(101))
  room.wait(frame * room.rng.below(15).pow(2))
  room.fixtures[0].override(room.rng.below(101), fades: false, room.now, edit room.rng)
  Race { start, change: room.fixtures[0].lamp.level, room }
}

// Waits for the report of the change, and returns the Updates from just before and just after it.
fn Race.hear_change(edit self) -> (Update, Update) {
  number = @room.heard.size + @room.fixtures[0].reports.messages.size - 1
  while @room.heard.size <= number { @room.wait(frame) }
  (@room.heard[number].before, @room.heard[number].after)
}

test "a change during or just after a request shows at once, unless the request could cause it" {
  set_time_limit(120s)
  var race = Race(each(0..1000))
  (before, after) = race.hear_change()
  lamp = race.room.fixtures[0].lamp
  chosen = race.room.chosen

  // The lamp may round the request, and a report may be off by as much again.
  is_off_the_path = race.change < min(race.start, chosen) - lamp.step
    or race.change > max(race.start, chosen) + lamp.step
  is_after_the_answer = before.status is :confirmed
    and not lamp.announces_target
    and not lamp.is_near(race.start, chosen)
    and not lamp.is_near(race.change, chosen)

  if is_off_the_path or is_after_the_answer {
    expect after.value == race.change
    expect after.status == if before.status is :confirmed { :idle } else { :pending }
  }
}

test "the lamp's last setter wins a race, and any change shows within a timeout" {
  set_time_limit(120s)
  var race = Race(each(0..1000))
  is_command_last = not race.room.fixtures[0].commands.messages.is_empty()
  (before, _) = race.hear_change()
  chosen = race.room.chosen
  if is_command_last {
    race.room.wait(50s)
    expect not race.room.has_failed
    expect race.room.control.value() is some(value)
      and race.room.fixtures[0].lamp.is_near(value, chosen)

    // A request that somebody overtook after it was confirmed stays closed.
    if before.status is :pending { expect race.room.control.status() == :confirmed }
  } else if not race.room.fixtures[0].lamp.is_at(chosen) {
    race.room.wait(race.room.fixtures[0].device().timeout)
    expect race.room.control.value() == race.change
    expect race.room.control.status() is :failed | :idle
    if not race.room.was_confirmed { expect race.room.control.status() == :failed }
  }
}

test "a click in the middle of somebody else's fade takes, and doesn't fail" {
  set_time_limit(120s)
  var room = Room(each(0..1000), loss_percent: 0, max_lamps: 1)
  start = room.fixtures[0].lamp.level
  room.fixtures[0].override(room.rng.below(101), fades: true, room.now, edit room.rng)
  room.wait(frame * room.rng.below(15).pow(2))
  lamp = room.fixtures[0].lamp
  has_seen_it_begin = room.control.value() != start

  room.was_disturbed = false
  room.click(room.rng.below(101))
  room.wait(50s)
  expect not room.has_failed
  expect room.control.value() is some(value) and lamp.is_near(value, room.chosen)

  // Otherwise the rest of their fade may show, as any outside change does. One that passes through
  // the clicked value looks like an answer, followed by a new change.
  is_plain_which_way = has_seen_it_begin and not lamp.announces_target
  passes_through = min(start, lamp.target) - lamp.step / 2 <= room.chosen
    and room.chosen <= max(start, lamp.target) + lamp.step / 2
  if is_plain_which_way and not passes_through {
    expect not room.was_disturbed and room.control.status() == :confirmed
  }
}

test "a lamp without power doesn't spoil its group, and is caught up just if it's back in time" {
  set_time_limit(120s)
  var room = Room(each(0..1000), loss_percent: 0)
  room.fixtures[0].has_power = false
  _ = room.control.mark_offline(room.fixtures[0].id, room.now)
  room.click(room.rng.below(101))
  outage = 1s * (1 + room.rng.below(40))
  room.wait(outage)
  if room.fixtures.size > 1 { expect not room.was_disturbed and not room.was_confirmed }

  // It comes back at full, and answers when it's asked for its value.
  room.was_disturbed = false
  room.fixtures[0].has_power = true
  room.fixtures[0].lamp.jump_to(100)
  room.hear(0, 100)
  room.wait(50s)
  if outage < 30s or room.fixtures[0].lamp.is_near(100, room.chosen) {
    expect not room.was_disturbed and room.control.status() == :confirmed
    expect room.are_all_at(room.chosen)
  } else {
    expect room.fixtures[0].lamp.level == 100 and room.control.status() == :failed
  }
}
