// Checks the rules in NOTES.md from outside, under any gestures and reports, however senseless.

import steady { Blend, Control, Device, Update }

// With few values, reports often match commands.
type Level = Int where 0 <= it <= 6
type Which = Int where 0 <= it <= 1
type Tenths = Int where 0 <= it <= 12

type Step =
  | press
  | drag(Level)
  | release(Level)
  | let_go
  | dismiss
  | report(Which, Level)
  | wait(Tenths)

// What an onlooker knows about one device.
type Record {
  device: Device,
  reported: Int? = none,
  sent_at: Duration? = none,
  is_owed_release: Bool = false,
  // Whether its last word has agreed with the latest command at any time since that was sent.
  has_agreed: Bool = false,
}

fn Record.is_near(self, value: Int) -> Bool {
  @reported is some(reported) and (reported - value).abs() <= @device.tolerance
}

type Onlooker {
  control: Control,
  records: List<Record>,
  now: Duration = 0s,
  wake_at: Duration? = none,
  chosen: Int = -1,
  was_dismissed: Bool = false,
}

fn Onlooker.choose(edit self, value: Int, is_release: Bool) {
  @chosen = value
  @was_dismissed = false
  for edit record in @records { record.is_owed_release = is_release }
}

fn Onlooker.act(edit self, step: Step) -> Update {
  match step {
    :press => @control.press(@now)
    :drag(value) => {
      if not @control.is_held() or @control.value() != value { @choose(value, is_release: false) }
      @control.drag(value, @now)
    }
    :release(value) => {
      @choose(value, is_release: true)
      @control.release(value, @now)
    }
    :let_go => @control.let_go(@now)
    :dismiss => {
      if @control.status() is :failed { @was_dismissed = true }
      @control.dismiss_failure(@now)
    }
    :report(which, value) => {
      @records[which].reported = value
      @control.report(@records[which].device.id, value, @now)
    }
    :wait(tenths) => {
      @now += 100ms * tenths
      @control.tick(@now)
    }
  }
}

fn Onlooker.watch(edit self, step: Step) {
  value = @control.value()
  status = @control.status()
  update = @act(step)
  if step is :drag(chosen) | :release(chosen) {
    expect update.value == chosen
  } else if @control.is_held() {
    expect update.value == value
  }

  // A caller that sleeps until `wake_at` misses nothing, and never spins.
  if step is :wait(_) and not (@wake_at is some(due) and due <= @now) {
    expect update.value == value and update.status == status and update.commands.is_empty()
  }

  if update.wake_at is some(next) { expect next > @now }
  @wake_at = update.wake_at

  for edit record in @records {
    for command in update.commands.filter(command => command.device == record.device.id) {
      expect command.value == @chosen
      if record.sent_at is some(sent_at) { expect @now - sent_at >= record.device.spacing }
      record.sent_at = @now
      record.is_owed_release = false
      record.has_agreed = false
    }

    if record.is_near(@chosen) { record.has_agreed = true }
    if update.status is :confirmed { expect record.is_near(@chosen) }
    if record.is_owed_release {
      expect record.sent_at is some(sent_at) and @now - sent_at < record.device.spacing
    }
  }
}

test "the rules hold whatever happens" (
  steps: List<Step>,
  blend: Blend,
  is_group: Bool,
  first: Which,
) {
  var devices: List<Device> = [
    Device { id: "exact", timeout: 1s },
    Device {
      id: "rough",
      spacing: 900ms,
      timeout: 700ms,
      tolerance: 1,
      reports_out_of_order: true,
    },
  ]

  devices.swap(0, first)
  if not is_group { devices.truncate(1) }
  var onlooker = Onlooker {
    control: steady.slider(0, 6, devices, blend),
    records: devices.map(device => Record { device }),
  }

  for step in steps {
    onlooker.watch(
      if step is :report(_, value) and not is_group { :report(0, value) } else { step }
    )
  }

  onlooker.watch(:let_go)
  for _ in 0..20 { onlooker.watch(:wait(1)) }
  expect onlooker.wake_at is none and onlooker.control.status() != :pending

  for record in onlooker.records {
    expect not record.is_owed_release
    if record.sent_at is not none and not record.has_agreed {
      expect onlooker.was_dismissed or onlooker.control.status() == :failed
      if not is_group { expect onlooker.control.value() == record.reported }
    }

    if not is_group and onlooker.control.value() is some(value) { expect record.is_near(value) }
  }
}
