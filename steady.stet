// Keeps a switch or a slider responsive while the devices behind it lag.
//
// Tell a Control about gestures, reports and the time. Each call returns an Update, which says what
// to draw, what to send and when to call `tick`. The package has no clock or network of its own.
//
// Every `now` is the time since any fixed start, on a clock that doesn't jump. One that's earlier
// than the last call's counts as that one, since events from two sources can be a little out of
// order.

pub module

part rules, sessions

import ./devices
import ./groups
import ./links { Link, Queue, Request }

must not panic

pub type Value = devices.Value
pub type Device = devices.Device
pub type Status = links.Status
pub type Blend = groups.Blend

// Set this device to this value.
pub data Command { device: Text, value: Value }

pub data Update {
  // What to draw. It's none if no device that counts has reported, and there's no request to show
  // instead. While any device is online, only the online ones count.
  value: Value?,
  status: Status,
  // Whether the devices that count differ, so that the value is a blend.
  is_mixed: Bool,
  // Send these now. Each is returned just once.
  commands: List<Command>,
  // When to call `tick`, in place of any time given earlier. It's none if no device is pending,
  // apart from those that are waiting for a drag to end.
  wake_at: Duration?,
  // How many of the devices are offline.
  offline_count: Size,
}

// How one of a control's devices is doing.
pub data Member { device: Text, reported: Value?, status: Status, is_offline: Bool = false }

pub type SetupError =
  | empty_range
  | no_devices
  | duplicate_device(Text)
  | negative_spacing(Text)
  | timeout_not_positive(Text)
  | tolerance_too_wide(Text)
  | negative_catch_up(Text)

// A call that fails with one of these changes nothing.
pub type InputError = out_of_range(Int) | unknown_device(Text)

SetupError is Shown {
  fn text(self) -> Text {
    match self {
      :empty_range => "a control's low end has to be below its high end"
      :no_devices => "a control needs at least one device"
      :duplicate_device(id) => "two devices are named {id}"
      :negative_spacing(id) => "the spacing of {id} is negative"
      :timeout_not_positive(id) => "the timeout of {id} has to be more than 0"
      :tolerance_too_wide(id) => "the tolerance of {id} would let any report confirm any request"
      :negative_catch_up(id) => "the catch-up time of {id} is negative"
    }
  }
}

InputError is Shown {
  fn text(self) -> Text {
    match self {
      :out_of_range(value) => "{value} is outside the control's range"
      :unknown_device(id) => "the control has no device named {id}"
    }
  }
}

// A control can be pressed before it has a value.
type Grip = free | held(Value?)

// One switch or slider on the screen, for one device or a group.
pub type Control {
  low: Value,
  high: Value,
  blend: Blend,
  links: List<Link>,
  grip: Grip = :free,
  clock: Duration? = none,
}
  claim not @links.is_empty() and has_distinct_ids(@links)
  claim every link in @links { link.device.timeout > 0s }
  claim @low < @high and every link in @links { stays_in_range(link, @low, @high) }
  claim if @grip is :held(value) { is_in_range(value, @low, @high) }
  claim @grip is :held(_) or every link in @links { link.queue is not :held_back(_) }
  claim every pub method { keeps_its_setup(old self, self) }

  // Only a gesture takes hold of the control, moves it in the hand or lets it go.
  claim every pub method except [press, drag, release, toggle, let_go] {
    @is_held() == (old self).is_held() and (not @is_held() or @value() == (old self).value())
  }

// Makes a control whose values run from low to high, inclusive. Each request goes to every member.
export fn slider(low: Value, high: Value, members: [Device], blend: Blend = :average) -> Control
    fails SetupError {
  claim succeeds == is_valid_setup(low, high, members)
  claim if succeeds { is_fresh(result, low, high, members, blend) }

  if low >= high { fail :empty_range }
  if members.is_empty() { fail :no_devices }

  var ids = Set<Text>()
  for done, member in members {
    invariant every id in ids {
      any earlier in members[..done] { earlier.id == id }
    }

    if ids.has(member.id) { fail :duplicate_device(member.id) }
    if member.spacing < 0s { fail :negative_spacing(member.id) }
    if member.timeout <= 0s { fail :timeout_not_positive(member.id) }
    if member.tolerance >= high - low { fail :tolerance_too_wide(member.id) }
    if member.catch_up < 0s { fail :negative_catch_up(member.id) }
    ids.add(member.id)
  }

  Control { low, high, blend, links: members.map(member => Link(member)) }
}

// Makes a control that's 0 for off and 1 for on.
export fn on_off(members: [Device], blend: Blend = :highest) -> Control fails SetupError {
  slider(0, 1, members, blend)
}

// The user has touched the control. It stays where it is until they move it or let go.
export fn Control.press(edit self, now: Duration) -> Update {
  claim keeps_the_rules(old self, self, :nothing, now, result)
  claim @is_held() and result.value == (old self).value()
  claim loses_nothing(old @links, @links, result.commands)

  @grip = :held(@value())
  @tick(now)
}

// The user has moved the control, and is still holding it. This needs no `press` first.
export fn Control.drag(edit self, value: Int, now: Duration) -> Update fails InputError {
  claim fails == not (@low <= value <= @high)
  claim if succeeds { @is_held() and result.value == value } else { identical(self, old self) }
  claim if succeeds {
    keeps_the_rules(old self, self, drag_to(old self, value), now, result)
  }

  chosen = @checked(value)

  // A resting finger gives a stream of events, which shouldn't each become a command.
  has_moved = @grip != :held(chosen)
  @grip = :held(chosen)
  if has_moved { @request(chosen, now, is_drag: true) }
  @tick(now)
}

// The user has let go at this value. Call it by itself for a click on the track, a key or a preset.
export fn Control.release(edit self, value: Int, now: Duration) -> Update fails InputError {
  claim fails == not (@low <= value <= @high)
  claim if fails { identical(self, old self) }
  claim if succeeds {
    keeps_the_rules(old self, self, :release(value), now, result) and not @is_held()
  }

  claim if succeeds {
    every link in @links { is_sent_or_queued(value, link, result.commands) }
  }

  @release_at(@checked(value), now)
}

// Releases the control at its low end if it's above that, and otherwise at its high end.
export fn Control.toggle(edit self, now: Duration) -> Update {
  claim keeps_the_rules(old self, self, :release(other_end(old self)), now, result)
    and not @is_held()
  claim every link in @links {
    is_sent_or_queued(other_end(old self), link, result.commands)
  }

  is_on = @value() is some(value) and value > @low
  @release_at(if is_on { @low } else { @high }, now)
}

// Ends a hold without choosing a value, as when the pointer is lost. What was dragged to stands,
// and now goes to the devices that don't follow drags.
export fn Control.let_go(edit self, now: Duration) -> Update {
  claim keeps_the_rules(old self, self, :let_go, now, result) and not @is_held()
  claim loses_nothing(old @links, @links, result.commands)

  for edit link in @links { link.let_go() }
  prove every i, before in old @links { links.is_let_go(before, @links[i]) }
  @grip = :free
  @tick(now)
}

// A device has said what its value is. One that's past an end of the range, by no more than the
// device's tolerance, counts as that end. An offline device is then back, and may be caught up.
export fn Control.report(edit self, device: Str, value: Int, now: Duration) -> Update
    fails InputError {
  spec input = Input.report(device, nearest_in_range(old self, value))

  claim succeeds == any link in old @links {
    link.device.id == device and may_report(link.device, value, @low, @high)
  }

  claim if succeeds { keeps_the_rules(old self, self, input, now, result) }

  // A report can call off a catch-up, but never a choice that has yet to be sent.
  claim if succeeds {
    every i, link in old @links {
      if link.queue.value() is some(queued)
          and not is_called_off(link, input, latest_time(old self, now)) {
        is_sent_or_queued(queued, @links[i], result.commands)
      }
    }
  } else {
    identical(self, old self)
  }

  // No report moves a control while it's being held.
  claim if succeeds and (old self).is_held() {
    @is_held() and @value() == (old self).value() and result.value == @value()
  }

  found = @links.find_where(link => link.device.id == device)
  tolerance = found.map(index => @links[index].device.tolerance) else 0
  if not @low - tolerance <= value <= @high + tolerance { fail :out_of_range(value) }
  index = found else fail :unknown_device(device)
  time = @time_at(now)
  @links[index].report(value.clamp(@low, @high), time)
  @tick(now)
}

// The hub says that a device is gone. It stays offline until its next report. Hubs can be wrong, so
// it's still sent every request.
export fn Control.mark_offline(edit self, device: Str, now: Duration) -> Update fails InputError {
  claim succeeds == any link in old @links { link.device.id == device }
  claim if succeeds {
    keeps_the_rules(old self, self, :offline(device), now, result)
      and loses_nothing(old @links, @links, result.commands)
  } else {
    identical(self, old self)
  }

  index = @links.find_where(link => link.device.id == device) else fail :unknown_device(device)
  time = @time_at(now)
  @links[index].mark_offline(time)
  @tick(now)
}

// Clears a failure that the user has seen. A new request or a late confirmation clears it too.
// While any device is online, an offline one keeps its failure and its catch-up.
export fn Control.dismiss_failure(edit self, now: Duration) -> Update {
  claim keeps_the_rules(old self, self, :dismissal, now, result)
  claim loses_nothing(old @links, @links, result.commands)
  claim if (old self).is_held() { result.value == (old self).value() }
  claim every i, before in old @links {
    if before.status() is :failed {
      @links[i].status() == if groups.is_counted(before, old @links) { :idle } else { :failed }
    }
  }

  all_offline = groups.are_all_offline(@links)
  for edit link in @links {
    if groups.counts(link, all_offline) { link.dismiss_failure() }
  }

  prove every i, before in old @links {
    links.is_dismissed(before, @links[i], groups.is_counted(before, old @links))
  }

  @tick(now)
}

// Lets time pass. Call it at the last Update's `wake_at`. Calling it more often does no harm.
export fn Control.tick(edit self, now: Duration) -> Update {
  spec moment = latest_time(old self, now)

  claim keeps_the_rules(old self, self, :nothing, now, result)
  claim @grip == old @grip and result.value == @value() and result.status == @status()
  claim if (old self).is_held() { result.value == (old self).value() }
  claim loses_nothing(old @links, @links, result.commands)

  // A request that was never confirmed gives way to the last report, and is marked as failed.
  claim every i, before in old @links {
    if before.is_overdue(moment) {
      @links[i].status() is :failed
        and @links[i].shown() == before.reported
        and (result.status is :failed or not groups.is_counted(before, old @links))
    }
  }

  claim if old @links is [only] and only.is_overdue(moment) and not @is_held() {
    result.value == only.reported
  }

  time = @time_at(now)
  @clock = time
  commands = advance(edit @links, time)
  prove wakes_in_time(@links, groups.first_wake(@links), time)
  Update {
    value: @value(),
    status: @status(),
    is_mixed: groups.is_mixed(@links),
    commands,
    wake_at: groups.first_wake(@links),
    offline_count: @links.count(link => link.is_offline),
  }
}

// The value of the last Update.
export fn Control.value(self) -> Value? {
  match @grip {
    :held(value) => value
    :free => groups.blended_value(@links, @blend)
  }
}

// The status of the last Update.
export fn Control.status(self) -> Status { groups.overall_status(@links) }

// Lists the devices in the order that they were given, so that you can say which of them failed or
// are offline.
export fn Control.members(self) -> List<Member> {
  claim result.size == @links.size
  claim every i, link in @links {
    result[i] == Member {
      device: link.device.id,
      reported: link.reported,
      status: link.status(),
      is_offline: link.is_offline,
    }
  }

  @links.map(link => Member {
    device: link.device.id,
    reported: link.reported,
    status: link.status(),
    is_offline: link.is_offline,
  })
}

export fn Control.is_held(self) -> Bool { @grip is :held(_) }

fn Control.release_at(edit self, value: Value, now: Duration) -> Update {
  proved require @low <= value <= @high

  claim keeps_the_rules(old self, self, :release(value), now, result) and not @is_held()
  claim every link in @links { is_sent_or_queued(value, link, result.commands) }

  // This is sent even if a drag has just sent the same value, since that may have been lost.
  @request(value, now, is_drag: false)
  update = @let_go(now)
  prove every link in @links { link.shown() == value }
  prove any link in @links { groups.is_counted(link, @links) }
  update
}

fn Control.request(edit self, value: Value, now: Duration, is_drag: Bool) {
  proved require @low <= value <= @high
  proved require not is_drag or @is_held()

  claim identical(self, Control { ..old self, links: @links }) and @links.size == (old @links).size
  claim every i, before in old @links {
    links.is_requested(before, @links[i], value, latest_time(old self, now), is_drag)
  }

  time = @time_at(now)
  for edit link in @links { link.request(value, time, is_drag) }
}

fn Control.checked(self, value: Int) -> Value fails InputError {
  if not @low <= value <= @high { fail :out_of_range(value) }
  value
}

fn Control.time_at(self, now: Duration) -> Duration { max(now, @clock else now) }

// Brings every device up to this time, and returns the commands whose turn has come.
fn advance(edit all: List<Link>, now: Duration) -> List<Command> {
  claim loses_nothing(old all, all, result)
  claim sends_just_what_is_due(old all, all, :nothing, result, now)
  claim if has_distinct_ids(old all) { has_one_for_each_device(result) }
  claim every i, before in old all { follows_its_request(before, all[i], :nothing, now) }

  claim every i, before in old all {
    if before.is_overdue(now) {
      all[i].status() is :failed and all[i].reported == before.reported
    }
  }

  var commands = List<Command>()
  for done, edit link in all {
    invariant every command in commands {
      any earlier in (old all)[..done] { earlier.device.id == command.device }
    }

    link.expire(now)
    if link.send_due(now) is some(value) {
      commands.push(Command { device: link.device.id, value })
    }
  }

  commands
}
