// The terms that steady.stet's claims are written in. None of this is built.

part of steady

// What a call tells the control, apart from the time and a press. A toggle counts as a release.
spec type Input =
  | nothing
  | drag(Value)
  | release(Value)
  | let_go
  | report(Text, Value)
  | offline(Text)
  | dismissal

// What's true of every call that returns an Update, so a new one has to claim this too.
spec fn keeps_the_rules(
  before: Control,
  after: Control,
  input: Input,
  now: Duration,
  update: Update,
) -> Bool {
  time = latest_time(before, now)
  after.clock == time
    and sends_just_what_is_due(before.links, after.links, input, update.commands, time)
    and has_one_for_each_device(update.commands)
    and (every i, link in before.links {
      follows_its_request(link, after.links[i], input_for(link, before.links, input), time)
    })
    and wakes_in_time(after.links, update.wake_at, time)
    and update.value == after.value()
    and is_in_range(update.value, after.low, after.high)
    and update.status == after.status()
    and groups.sums_up(update.status, after.links)
    and (after.is_held() or groups.is_blend(update.value, after.links, after.blend))
    and update.is_mixed == groups.values_differ(after.links)
    and update.offline_count == after.links.count(link => link.is_offline)
    and (choice_in(input) is none or update.value == choice_in(input))
}

// A dismissal only reaches the devices that count.
spec fn input_for(link: Link, all: [Link], input: Input) -> Input {
  if input is :dismissal and not groups.is_counted(link, all) { :nothing } else { input }
}

spec fn choice_in(input: Input) -> Value? {
  if input is :drag(value) | :release(value) { value } else { none }
}

spec fn report_in(input: Input, link: Link) -> Value? {
  if input is :report(id, value) and id == link.device.id { value } else { none }
}

spec fn goes_offline(input: Input, link: Link) -> Bool {
  input is :offline(id) and id == link.device.id
}

// Whether this call brings the device back, and has its request sent once more.
spec fn is_caught_up(link: Link, input: Input, now: Duration) -> Bool {
  link.is_offline
    and report_in(input, link) is some(reported)
    and link.status() is :pending | :failed
    and link.queue is :empty
    and link.sent is some(request)
    and not link.device.agrees(reported, request.value)
    and now - link.chosen_at < link.device.catch_up
    and request.may_catch_up
}

// Whether this call says that somebody else has changed the device, since its last command.
spec fn is_changed(link: Link, input: Input, now: Duration) -> Bool {
  not link.is_offline
    and report_in(input, link) is some(reported)
    and link.sent is some(request)
    and not link.device.agrees(reported, request.value)
    and link.blames_somebody_else(reported, now)
}

spec fn is_called_off(link: Link, input: Input, now: Duration) -> Bool {
  link.queue is :catch_up(_) and is_changed(link, input, now)
}

// What's waiting for this device once the call has been taken in, and before anything is sent.
spec fn owed_to(link: Link, input: Input, now: Duration) -> Queue {
  if is_called_off(link, input, now) { return :empty }
  if is_caught_up(link, input, now) and link.sent is some(request) {
    return :catch_up(request.value)
  }

  match input {
    :drag(value) if not link.device.follows_drags => :held_back(value)
    :drag(value) | :release(value) => :choice(value)
    :let_go => if link.queue is :held_back(value) { :choice(value) } else { link.queue }
    else => link.queue
  }
}

// The value that goes out to this device in this call, if there is one.
spec fn sent_to(link: Link, input: Input, now: Duration) -> Value? {
  owed = owed_to(link, input, now)
  if link.is_ready(now) and owed is not :held_back(_) { owed.value() } else { none }
}

spec fn latest_time(control: Control, now: Duration) -> Duration {
  if control.clock is some(last) and last > now { last } else { now }
}

// A drag chooses its value, unless the control is already held there.
spec fn drag_to(control: Control, value: Value) -> Input {
  if control.is_held() and control.value() == value { :nothing } else { :drag(value) }
}

spec fn keeps_its_setup(before: Control, after: Control) -> Bool {
  after.low == before.low
    and after.high == before.high
    and after.blend == before.blend
    and after.links.size == before.links.size
    and every i, link in before.links { after.links[i].device == link.device }
}

spec fn is_in_range(value: Value?, low: Value, high: Value) -> Bool {
  if value is some(known) { low <= known <= high } else { true }
}

// Whether the device could have rounded some value in the range to this one.
spec fn may_report(device: Device, value: Int, low: Value, high: Value) -> Bool {
  low - value <= device.tolerance and value - high <= device.tolerance
}

spec fn nearest_in_range(control: Control, value: Int) -> Value {
  if value < control.low {
    control.low
  } else if value > control.high {
    control.high
  } else {
    value
  }
}

// These are all the values that a device can give the control to draw.
spec fn stays_in_range(link: Link, low: Value, high: Value) -> Bool {
  is_in_range(link.reported, low, high)
    and is_in_range(link.queue.value(), low, high)
    and is_in_range(link.sent?.value, low, high)
}

spec fn other_end(control: Control) -> Value {
  if (control.value() else control.low) <= control.low { control.high } else { control.low }
}

spec fn has_command(commands: [Command], link: Link, value: Int) -> Bool {
  any command in commands { command.device == link.device.id and command.value == value }
}

spec fn is_sent_or_queued(value: Int, link: Link, commands: [Command]) -> Bool {
  (link.queue.value() is some(queued) and queued == value) or has_command(commands, link, value)
}

// Each value that was waiting for its turn is either sent now or still waiting.
spec fn loses_nothing(before: [Link], after: [Link], commands: [Command]) -> Bool {
  after.size == before.size and every i, link in before {
    after[i].device == link.device
      and if link.queue.value() is some(value) {
        is_sent_or_queued(value, after[i], commands)
      } else {
        true
      }
  }
}

// The newest value is sent as soon as its device is ready and isn't waiting for a release, which
// starts the spacing again. Nothing else is sent.
spec fn sends_just_what_is_due(
  before: [Link],
  after: [Link],
  input: Input,
  commands: [Command],
  now: Duration,
) -> Bool {
  after.size == before.size
    and (every i, link in before { takes_its_turn(link, after[i], input, commands, now) })
    and every command in commands {
      any link in before {
        link.device.id == command.device and sent_to(link, input, now) == command.value
      }
    }
}

spec fn takes_its_turn(
  before: Link,
  after: Link,
  input: Input,
  commands: [Command],
  now: Duration,
) -> Bool {
  if sent_to(before, input, now) is some(value) {
    has_command(commands, before, value) and after.queue is :empty and after.last_sent_at() == now
  } else {
    after.queue == owed_to(before, input, now)
      and after.last_sent_at() == before.last_sent_at()
      and after.sent?.value == before.sent?.value
  }
}

spec fn has_distinct_ids(all: [Link]) -> Bool {
  every i, link in all {
    every j in 0..i { all[j].device.id != link.device.id }
  }
}

spec fn has_one_for_each_device(commands: [Command]) -> Bool {
  every i, command in commands {
    every j in 0..i { commands[j].device != command.device }
  }
}

// What one call does to one device's request.
spec fn follows_its_request(before: Link, after: Link, input: Input, now: Duration) -> Bool {
  heard = report_in(input, before)
  after.reported == (heard else before.reported)
    and after.is_out_of_date == leaves_out_of_date(before, input, now)
    and after.is_offline == (goes_offline(input, before) or (before.is_offline and heard is none))
    and remembers_the_choice(before, after, input, now)
    and if owed_to(before, input, now).value() is some(value) {
      after.shown() == value
        and (sent_to(before, input, now) is none or has_just_sent(after, value, now))
    } else if before.sent is some(request) {
      keeps_its_deadline(request, after, heard, now)
        and has_the_right_status(before, request, after, input, now)
        and (heard is not none
          or now >= request.deadline
          or (goes_offline(input, before) and before.status() is :confirmed)
          or after.shown() == before.shown())
    } else {
      after.status() is :idle
    }
}

// Only a choice starts the catch-up time, and only its command allows a catch-up. That's used up
// when the catch-up is sent, and nothing else but somebody else's change rules it out.
spec fn remembers_the_choice(before: Link, after: Link, input: Input, now: Duration) -> Bool {
  after.chosen_at == (if choice_in(input) is none { before.chosen_at } else { now })
    and may_catch_up(after)
      == if sent_to(before, input, now) is none {
        may_catch_up(before) and not is_changed(before, input, now)
      } else {
        owed_to(before, input, now) is :choice(_)
      }
}

spec fn may_catch_up(link: Link) -> Bool { link.sent is some(request) and request.may_catch_up }

// A report goes out of date just when its device goes offline, or is sent a value that it doesn't
// agree with. Only the device's own report ends that, and it answers no command that goes out in
// the same call.
spec fn leaves_out_of_date(link: Link, input: Input, now: Duration) -> Bool {
  heard = report_in(input, link)
  if goes_offline(input, link) or (link.is_out_of_date and heard is none) { return true }

  value = sent_to(link, input, now) else return false
  last = heard else link.reported
  not (last is some(known) and link.device.agrees(known, value))
}

// A command gets one timeout to be answered in, unless the device is there already.
spec fn has_just_sent(link: Link, value: Value, now: Duration) -> Bool {
  link.sent is some(request)
    and request.value == value
    and request.deadline == now + link.device.timeout
    and link.status() is :pending | :confirmed
}

// Only the device's own report can move a deadline, to one timeout later. No wait goes past it.
spec fn keeps_its_deadline(before: Request, after: Link, heard: Value?, now: Duration) -> Bool {
  after.sent is some(request)
    and request.value == before.value
    and (request.deadline == before.deadline
      or (heard is not none and request.deadline == now + after.device.timeout))
    and (after.status() is not :pending or now < request.deadline)
}

spec fn has_the_right_status(
  before: Link,
  request: Request,
  after: Link,
  input: Input,
  now: Duration,
) -> Bool {
  is_late = now >= request.deadline
  has_news = report_in(input, before) is not none
  is_there = after.is_at(request.value)
  status = after.status()

  // Time passes first, so a request may be confirmed at its deadline before the device goes
  // offline.
  if goes_offline(input, before) {
    return status == match before.status() {
      :confirmed => :idle
      :pending if is_late => if before.is_at(request.value) { :idle } else { :failed }
      else => before.status()
    }
  }

  // If a waiting catch-up was called off, the request goes on from where it had got to.
  match request.status() {
    // A request that was dismissed or overtaken never comes back.
    :idle => status is :idle
    :failed => status
      == if input is :dismissal { :idle } else if is_there { :confirmed } else { :failed }
    // Whether it was an echo or somebody else that took the device away is left open.
    :confirmed => if is_there { status is :confirmed } else { is_late or status is not :failed }
    :pending => if not is_late {
      status is :pending or (status is :confirmed and has_news)
    } else if is_there {
      status is :confirmed
    } else {
      // If the device was there in time, then the request was confirmed before this report.
      status is :failed or before.is_at(request.value)
    }
    // That's only ever a control's status.
    :partial => false
  }
}

// The caller is woken just when the first queued value or deadline is due, and never in a spin.
spec fn wakes_in_time(all: [Link], wake_at: Duration?, now: Duration) -> Bool {
  if wake_at is some(wake) {
    (every link in all {
      not needs_a_wake(link) or (due_at(link) is some(due) and wake <= due)
    })
      and (any link in all { needs_a_wake(link) and due_at(link) == wake })
      and (now < wake or is_end_of_time(now))
  } else {
    every link in all { not needs_a_wake(link) }
  }
}

spec fn needs_a_wake(link: Link) -> Bool {
  link.status() is :pending and link.queue is not :held_back(_)
}

spec fn due_at(link: Link) -> Duration? {
  request = try link.sent
  if link.queue is :empty { request.deadline } else { request.sent_at + link.device.spacing }
}

// Durations stop at about 36,000 years.
spec fn is_end_of_time(now: Duration) -> Bool { now + 1us == now }

spec fn is_valid_setup(low: Value, high: Value, members: [Device]) -> Bool {
  low < high and not members.is_empty() and every i, member in members {
    member.spacing >= 0s
      and member.timeout > 0s
      and member.catch_up >= 0s
      and member.tolerance < high - low
      and every j in 0..i { members[j].id != member.id }
  }
}

spec fn is_fresh(
  control: Control,
  low: Value,
  high: Value,
  members: [Device],
  blend: Blend,
) -> Bool {
  control.low == low
    and control.high == high
    and control.blend == blend
    and control.clock is none
    and not control.is_held()
    and control.links.size == members.size
    and every i, link in control.links {
      link.device == members[i]
        and link.reported is none
        and link.queue is :empty
        and link.sent is none
        and not link.is_out_of_date
        and not link.is_offline
    }
}
