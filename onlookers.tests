// Checks the rules in NOTES.md under any gestures and reports, however senseless.
//
// An onlooker keeps its own record of each device, and judges the control's Updates by that. It
// borrows one thing from the package, a Trail, to tell somebody else's change from an echo. So it
// can't catch a slip in trails.stet, which links.tests and the simulated lamps in tests/ are for.

import ./steady { Blend, Control, Device, Status, Update, Value }
import ./steps { Step, Which, pair }
import ./trails { Trail }

// What an onlooker knows about one device.
type Record {
  device: Device,
  reported: Value? = none,
  sent_at: Duration? = none,
  // Whether a choice or a catch-up has yet to be sent to it.
  is_owed: Bool = false,
  // Whether its last word has agreed with the latest command at any time since that was sent.
  has_agreed: Bool = false,
  // The latest command, until the device reports or its time is up.
  unanswered: Int? = none,
  is_silent: Bool = false,
  // Whether it has been sent a value that its last report doesn't agree with, since that report.
  is_out_of_date: Bool = false,
  is_offline: Bool = false,
  was_caught_up: Bool = false,
  was_dismissed: Bool = false,
  // Whether somebody else has changed it since it was sent the newest value.
  was_changed: Bool = false,
  trail: Trail = Trail(),
}

fn Record.is_near(self, value: Int) -> Bool {
  @reported is some(reported) and (reported - value).abs() <= @device.tolerance
}

// With no report since its command, a request's outcome depends on nothing but the old report.
fn Record.pass_time(edit self, now: Duration) {
  if @unanswered is some(value) and @sent_at is some(time) and now >= time + @device.timeout {
    if @is_out_of_date or not @is_near(value) { @is_silent = true }
    @unanswered = none
  }
}

fn Record.hear(
  edit self,
  value: Int,
  status: Status,
  chosen: Int,
  chosen_at: Duration,
  now: Duration,
) {
  cause = @trail.record_report(@device, value, @reported, now).cause
  @reported = value

  was_sent = not @is_owed or @was_caught_up
  if cause is :outside and not @is_offline and was_sent and not @is_near(chosen) {
    @was_changed = true
    @is_owed = false
  }

  has_missed = status is :pending | :failed and not @is_owed and not @is_near(chosen)
  is_in_time = now - chosen_at < @device.catch_up
  if @is_offline and has_missed and is_in_time and not @was_caught_up and not @was_changed {
    @is_owed = true
    @was_caught_up = true
  }

  @unanswered = none
  @is_silent = false
  @is_out_of_date = false
  @is_offline = false
}

type Onlooker {
  control: Control,
  records: List<Record>,
  now: Duration = 0s,
  wake_at: Duration? = none,
  chosen: Int = -1,
  chosen_at: Duration = 0s,
  // Whether a drag has moved the control since it was last let go.
  is_dragging: Bool = false,
}

fn Onlooker.choose(edit self, value: Int) {
  @chosen = value
  @chosen_at = @now
  for edit record in @records {
    record.is_owed = true
    record.was_caught_up = false
    record.was_dismissed = false
    record.was_changed = false
  }
}

fn Onlooker.status_of(self, which: Size) -> Status { @control.members()[which].status }

fn Onlooker.act(edit self, step: Step) -> Update {
  match step {
    :press => @control.press(@now)
    :drag(value) => {
      if not @control.is_held() or @control.value() != value {
        @choose(value)
        @is_dragging = true
      }

      @control.drag(value, @now)
    }
    :release(value) => {
      @choose(value)
      @control.release(value, @now)
    }
    :toggle => {
      @choose(if (@control.value() else 0) == 0 { 6 } else { 0 })
      @control.toggle(@now)
    }
    :let_go => @control.let_go(@now)
    :dismiss => {
      are_all_offline = @records.all(record => record.is_offline)
      for index, member in @control.members() {
        counts = are_all_offline or not member.is_offline
        if member.status is :failed and counts { @records[index].was_dismissed = true }
      }

      @control.dismiss_failure(@now)
    }
    :report(which, value) => {
      status = @status_of(which)
      @records[which].hear(value, status, @chosen, @chosen_at, @now)
      @control.report(@records[which].device.id, value, @now)
    }
    :offline(which) => {
      if @status_of(which) is :confirmed { @records[which].unanswered = none }
      @records[which].is_silent = true
      @records[which].is_offline = true
      @control.mark_offline(@records[which].device.id, @now)
    }
    :wait(tenths) => {
      @now += 100ms * tenths
      for edit record in @records { record.pass_time(@now) }
      @control.tick(@now)
    }
  }
}

fn Onlooker.watch(edit self, step: Step) {
  value = @control.value()
  status = @control.status()
  was_held = @control.is_held()
  update = @act(step)
  if step is :release(_) | :toggle | :let_go { @is_dragging = false }
  expect @control.is_held() == match step {
    :press | :drag(_) => true
    :release(_) | :toggle | :let_go => false
    :dismiss | :report(_, _) | :offline(_) | :wait(_) => was_held
  }

  if step is :drag(chosen) | :release(chosen) {
    expect update.value == chosen
  } else if step is :toggle {
    expect update.value == @chosen
  } else if @control.is_held() {
    expect update.value == value
  }

  // A caller that sleeps until `wake_at` misses nothing, and never spins.
  if step is :wait(_) and not (@wake_at is some(due) and due <= @now) {
    expect update.value == value and update.status == status and update.commands.is_empty()
  }

  if update.wake_at is some(next) { expect next > @now }
  @wake_at = update.wake_at
  expect update.offline_count == @records.count(record => record.is_offline)

  var needs_wake = false
  for index, edit record in @records {
    waits_for_release = @is_dragging and not record.device.follows_drags
    for command in update.commands.filter(command => command.device == record.device.id) {
      expect command.value == @chosen and record.is_owed and not waits_for_release
      if record.sent_at is some(sent_at) { expect @now - sent_at >= record.device.spacing }
      record.trail.record_command(record.device, command.value, record.reported, @now)
      record.sent_at = @now
      record.is_owed = false
      record.has_agreed = false
      record.unanswered = command.value
      if not record.is_near(command.value) { record.is_out_of_date = true }
    }

    // A silent device or an out-of-date report confirms nothing. Any other report that agrees rules
    // out a failure.
    member = @control.members()[index]
    expect member.is_offline == record.is_offline
    if record.is_silent or record.is_out_of_date {
      expect member.status != :confirmed
      if record.unanswered is not none { expect member.status == :pending }
    } else if record.is_near(@chosen) {
      expect member.status != :failed
      record.has_agreed = true
    }

    if update.status is :confirmed { expect record.is_near(@chosen) and not record.is_offline }
    if update.status is :partial { expect record.is_near(@chosen) or record.is_offline }
    if record.is_owed {
      expect member.status == :pending
      expect waits_for_release
        or (record.sent_at is some(sent_at) and @now - sent_at < record.device.spacing)
    }

    if member.status is :pending and not waits_for_release { needs_wake = true }
  }

  expect (update.wake_at is not none) == needs_wake
}

test "the rules hold whatever happens" (
  steps: List<Step>,
  blend: Blend,
  is_group: Bool,
  first: Which,
) {
  var devices = pair
  for edit device in devices { device.follows_drags = each(true, false) }
  devices.swap(0, first)
  if not is_group { devices.truncate(1) }
  var onlooker = Onlooker {
    control: steady.slider(0, 6, devices, blend),
    records: devices.map(device => Record { device }),
  }

  may_go_offline = each(false, true)
  for step in steps {
    match step {
      :offline(_) if not may_go_offline => {}
      :offline(_) if not is_group => onlooker.watch(:offline(0))
      :report(_, value) if not is_group => onlooker.watch(:report(0, value))
      else => onlooker.watch(step)
    }
  }

  onlooker.watch(:let_go)
  for _ in 0..20 { onlooker.watch(:wait(1)) }
  expect onlooker.wake_at is none and onlooker.control.status() != :pending

  for index, record in onlooker.records {
    expect not record.is_owed
    if record.sent_at is not none and not record.has_agreed {
      expect record.was_dismissed or onlooker.status_of(index) == :failed
      counts = not record.is_offline or onlooker.records.all(other => other.is_offline)
      if counts {
        expect record.was_dismissed or onlooker.control.status() == :failed
      }

      if not is_group { expect onlooker.control.value() == record.reported }
    }

    if not is_group and onlooker.control.value() is some(value) { expect record.is_near(value) }
  }
}
