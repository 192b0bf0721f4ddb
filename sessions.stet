// Rules about whole sessions, proved of functions that act as a caller would. Nothing calls them.
//
// Most judge by what a caller sees, in Updates and `members`, so a slip in the terms of rules.stet
// can't make them true. Only their proof steps use those terms. The ones that also judge by
// something inside the control say so.

part of steady

// ## Calls

type Call =
  | press
  | drag(Int)
  | release(Int)
  | toggle
  | let_go
  | report(Text, Int)
  | mark_offline(Text)
  | dismiss
  | tick

fn make_call(edit control: Control, call: Call, now: Duration) -> Update fails InputError {
  claim keeps_its_setup(old control, control)
  claim if succeeds {
    keeps_the_rules(old control, control, input_of(old control, call), now, result)
  } else {
    identical(control, old control)
  }

  claim if control.is_held() and (old control).is_held() and call is not :drag(_) {
    control.value() == (old control).value()
  }

  claim if succeeds and call is :drag(value) { control.value() == value }

  match call {
    :press => control.press(now)
    :drag(value) => control.drag(value, now)
    :release(value) => control.release(value, now)
    :toggle => control.toggle(now)
    :let_go => control.let_go(now)
    :report(device, value) => control.report(device, value, now)
    :mark_offline(device) => control.mark_offline(device, now)
    :dismiss => control.dismiss_failure(now)
    :tick => control.tick(now)
  }
}

spec fn input_of(control: Control, call: Call) -> Input {
  match call {
    :press | :tick => :nothing
    :let_go => :let_go
    :drag(value) => drag_to(control, Value.of(value) else 0)
    :release(value) => :release(Value.of(value) else 0)
    :toggle => :release(other_end(control))
    :report(device, value) => :report(device, nearest_in_range(control, value))
    :mark_offline(device) => :offline(device)
    :dismiss => :dismissal
  }
}

// Whether this call would choose a value, if it's accepted. A resting finger doesn't.
fn makes_a_choice(control: Control, call: Call) -> Bool {
  match call {
    :release(_) | :toggle => true
    :drag(value) => not (control.is_held() and control.value() is some(held) and held == value)
    :press | :let_go | :report(_, _) | :mark_offline(_) | :dismiss | :tick => false
  }
}

// ## What's sent

// However long the session, a device is only sent the user's newest value, and never too soon.
fn is_never_flooded_or_misled(
  low: Value,
  high: Value,
  members: [Device],
  blend: Blend,
  which: Size,
  calls: [(Call, Duration)],
) -> Bool {
  claim result

  device = members.get(which) else return true
  var control = slider(low, high, members, blend) catch _ { return true }
  var clock: Duration? = none, sent_at: Duration? = none, chosen: Value? = none
  for (call, now) in calls {
    invariant control.clock == clock and which < control.links.size
    invariant control.links[which].device == device
      and control.links[which].last_sent_at() == sent_at
    invariant (control.links[which].queue.value() else control.links[which].sent?.value) == chosen

    spec before = control.links[which]
    is_choice = makes_a_choice(control, call)
    update = make_call(edit control, call, now) catch _ { continue }
    time = max(now, clock else now)
    clock = time
    if is_choice { chosen = update.value }

    if update.commands.first_where(command => command.device == device.id) is some(command) {
      prove before.is_ready(time) and control.links[which].last_sent_at() == time
      if command.value != chosen { return false }
      if sent_at is some(last) and time < last + device.spacing { return false }
      sent_at = time
    }
  }

  true
}

// However long the session, a device that doesn't follow drags is only sent the last value that the
// user let go at. From a drag's first move to its end, it's sent nothing and is pending.
fn is_never_sent_a_passing_value(
  low: Value,
  high: Value,
  members: [Device],
  blend: Blend,
  which: Size,
  calls: [(Call, Duration)],
) -> Bool {
  claim result

  device = members.get(which) else return true
  if device.follows_drags { return true }
  var control = slider(low, high, members, blend) catch _ { return true }
  var is_dragging = false, let_go_at: Value? = none
  for (call, now) in calls {
    invariant which < control.links.size and control.links[which].device == device
    invariant (control.links[which].queue is :held_back(_)) == is_dragging
    invariant if is_dragging {
      control.links[which].queue.value() == control.value()
    } else {
      (control.links[which].queue.value() else control.links[which].sent?.value) == let_go_at
    }

    is_choice = makes_a_choice(control, call)
    drawn = control.value()
    update = make_call(edit control, call, now) catch _ { continue }
    if is_choice and call is :drag(_) { is_dragging = true }
    if call is :release(_) | :toggle { let_go_at = update.value }
    if call is :let_go and is_dragging { let_go_at = drawn }
    if call is :release(_) | :toggle | :let_go { is_dragging = false }

    if update.commands.first_where(command => command.device == device.id) is some(command) {
      if is_dragging or command.value != let_go_at { return false }
    }

    if is_dragging and control.members()[which].status is not :pending { return false }
  }

  true
}

// After any call, a device is only left pending with no wake if it doesn't follow drags, and the
// control is still held. So no way of ending a hold strands a value.
fn never_strands_a_device(edit control: Control, which: Size, call: Call, now: Duration) -> Bool {
  claim result

  device = (control.links.get(which) else return true).device
  update = make_call(edit control, call, now) catch _ { return true }
  is_stranded = control.members()[which].status is :pending and update.wake_at is none
  not is_stranded or (control.is_held() and not device.follows_drags)
}

// ## Catching up

// However long the session, a device is sent each choice at most once. It may be sent it a second
// time only if it has come back from being offline, within its catch-up time of that choice.
fn is_only_retried_once_and_in_time(
  low: Value,
  high: Value,
  members: [Device],
  blend: Blend,
  which: Size,
  calls: [(Call, Duration)],
) -> Bool {
  claim result

  device = members.get(which) else return true
  var control = slider(low, high, members, blend) catch _ { return true }
  var clock: Duration? = none, chosen_at: Duration? = none
  var is_offline = false, was_back_in_time = false, times_sent = 0
  for (call, now) in calls {
    invariant control.clock == clock and which < control.links.size
    invariant control.links[which].device == device
      and control.links[which].is_offline == is_offline
    invariant if chosen_at is some(then) {
      control.links[which].chosen_at == then and clock is some(last) and then <= last
    } else {
      control.links[which].status() is :idle
    }

    invariant control.links[which].queue is not :catch_up(_)
      or (was_back_in_time and device.catch_up > 0s)
    invariant times_sent
      <= commands_so_far(control.links[which], was_back_in_time and device.catch_up > 0s)

    is_choice = makes_a_choice(control, call)
    update = make_call(edit control, call, now) catch _ { continue }
    time = max(now, clock else now)
    clock = time
    if is_choice {
      chosen_at = time
      was_back_in_time = false
      times_sent = 0
    }

    if call is :mark_offline(id) and id == device.id { is_offline = true }
    if call is :report(id, _) and id == device.id and is_offline {
      is_offline = false
      if chosen_at is some(then) and time - then < device.catch_up { was_back_in_time = true }
    }

    if update.commands.any(command => command.device == device.id) { times_sent += 1 }
    if times_sent > (if was_back_in_time and device.catch_up > 0s { 2 } else { 1 }) { return false }
  }

  true
}

// How many commands the newest choice can have led to.
spec fn commands_so_far(link: Link, was_back_in_time: Bool) -> Int {
  match link.queue {
    :choice(_) | :held_back(_) => 0
    :catch_up(_) => 1
    :empty => if was_back_in_time and not may_catch_up(link) { 2 } else { 1 }
  }
}

// However long the session, once a device has been sent the user's newest value, and somebody else
// is seen to change it while it's online, it's sent nothing until the user chooses again.
//
// No Update says what caused a report, so this asks the device's own trail, with the value and the
// time that rules.stet gives the report. A slip in either could make it true.
fn never_undoes_a_change(
  low: Value,
  high: Value,
  members: [Device],
  blend: Blend,
  which: Size,
  calls: [(Call, Duration)],
) -> ProofOnly<Bool> {
  claim result

  device = members.get(which) else return proof_only(true)
  var control = slider(low, high, members, blend) catch _ { return proof_only(true) }
  var sent: Value? = none
  spec var was_changed = false
  spec var was_undone = false
  for (call, now) in calls {
    invariant which < control.links.size and control.links[which].device == device
    invariant sent is none or control.links[which].sent?.value == sent
    invariant sent is none or control.links[which].queue is :empty | :catch_up(_)
    invariant not was_changed
      or (control.links[which].queue is :empty and not may_catch_up(control.links[which]))

    spec before = control
    is_choice = makes_a_choice(control, call)
    update = make_call(edit control, call, now) catch _ { continue }
    if is_choice {
      sent = none
      spec was_changed = false
    }

    if call is :report(id, value) and id == device.id and sent is some(newest) {
      spec was_changed = was_changed or is_seen_to_leave(before, which, newest, value, now)
    }

    if update.commands.first_where(command => command.device == device.id) is some(command) {
      spec was_undone = was_undone or was_changed
      sent = command.value
    }
  }

  proof_only(not was_undone)
}

// Whether this report says that somebody else has taken an online device away from that value.
spec fn is_seen_to_leave(
  control: Control,
  which: Size,
  from: Value,
  to: Int,
  now: Duration,
) -> Bool {
  link = control.links.get(which) else return false
  value = nearest_in_range(control, to)
  not link.is_offline
    and not link.device.agrees(value, from)
    and link.blames_somebody_else(value, latest_time(control, now))
}

// ## Offline devices

// After any call, a control isn't confirmed while a device is offline, or partial while none is.
// While a device is online, the control only fails if one that's online has.
fn is_fair_to_offline_devices(edit control: Control, call: Call, now: Duration) -> Bool {
  claim result

  update = make_call(edit control, call, now) catch _ { return true }
  members = control.members()
  match update.status {
    :confirmed => members.all(member => not member.is_offline)
    :partial => members.any(member => member.is_offline)
    :failed => members.all(member => member.is_offline)
      or members.any(member => not member.is_offline and member.status is :failed)
    :idle | :pending => true
  }
}

// While the control has an online device, it doesn't show an offline one's failure. So that
// outlasts any call but a new choice or the device's own report, and its catch-up isn't lost
// either. No Update shows a catch-up until it's sent, so this reads that from the device's Link.
fn never_loses_an_unseen_failure(
  edit control: Control,
  which: Size,
  call: Call,
  now: Duration,
) -> Bool {
  claim result

  before = control.links.get(which) else return true
  is_unseen = before.is_offline
    and before.status() is :failed
    and control.links.any(other => not other.is_offline)
  if not is_unseen or call is :drag(_) | :release(_) | :toggle { return true }
  if call is :report(id, _) and id == before.device.id { return true }

  _ = make_call(edit control, call, now) catch _ { return true }
  after = control.links[which]
  control.members()[which].status is :failed
    and after.sent?.may_catch_up == before.sent?.may_catch_up
    and after.chosen_at == before.chosen_at
}

// While a device is online, nothing about the offline ones makes a difference to the value or the
// status of a control that isn't held. This compares the Links inside two controls.
pub proof fn gives_offline_devices_no_share(one: Control, other: Control) {
  require one.blend == other.blend and not one.is_held() and not other.is_held()
  require one.links.size == other.links.size and any link in one.links { not link.is_offline }
  require every i, link in one.links {
    identical(link, other.links[i]) or (link.is_offline and other.links[i].is_offline)
  }

  claim one.value() == other.value() and one.status() == other.status()

  prove groups.counted_values(one.links) == groups.counted_values(other.links)
}

// ## Confirming

// Once a device has gone offline or failed without answering its command, neither it nor the
// control is confirmed again until it reports, whatever the user does meanwhile.
fn never_trusts_a_silent_device(
  edit control: Control,
  which: Size,
  calls: [(Call, Duration)],
) -> Bool {
  claim result

  id = (control.members().get(which) else return true).device
  var is_unanswered = false, is_silent = false
  for (call, now) in calls {
    invariant which < control.links.size and control.links[which].device.id == id
    invariant not is_unanswered
      or control.links[which].is_out_of_date
      or (control.links[which].sent is some(request) and control.links[which].is_at(request.value))
    invariant not is_silent or control.links[which].is_out_of_date

    update = make_call(edit control, call, now) catch _ { continue }
    if call is :report(device, _) and device == id {
      is_unanswered = false
      is_silent = false
    }

    if update.commands.any(command => command.device == id) { is_unanswered = true }
    status = control.members()[which].status
    if is_unanswered and status is :failed { is_silent = true }
    if call is :mark_offline(device) and device == id { is_silent = true }
    if is_silent and (status is :confirmed or update.status is :confirmed) { return false }
  }

  true
}

// Once a device has been sent a value that its last report doesn't agree with, it may be anywhere.
// So neither it nor the control is confirmed until it reports, whatever it's sent meanwhile.
fn never_trusts_an_out_of_date_report(
  edit control: Control,
  which: Size,
  calls: [(Call, Duration)],
) -> Bool {
  claim result

  device = (control.links.get(which) else return true).device
  var may_have_moved = false
  for (call, now) in calls {
    invariant which < control.links.size and control.links[which].device == device
    invariant not may_have_moved or control.links[which].is_out_of_date

    update = make_call(edit control, call, now) catch _ { continue }
    member = control.members()[which]
    if call is :report(id, _) and id == device.id { may_have_moved = false }
    if update.commands.first_where(command => command.device == device.id) is some(command)
        and member.reported is some(reported)
        and not -device.tolerance <= reported - command.value <= device.tolerance {
      may_have_moved = true
    }

    if may_have_moved and (member.status is :confirmed or update.status is :confirmed) {
      return false
    }
  }

  true
}

// Wherever in the range the user lets go, a device that answers within its tolerance has obeyed.
// Its report is accepted, agrees with the request, and leaves it pending or confirmed.
fn accepts_any_rounding(
  edit control: Control,
  which: Size,
  value: Value,
  answer: Int,
  released_at: Duration,
  answered_at: Duration,
) -> Bool {
  claim result

  device = (control.links.get(which) else return true).device
  (lowest, highest) = (value - device.tolerance, value + device.tolerance)
  if not lowest <= answer <= highest { return true }

  _ = control.release(value, released_at) catch _ { return true }
  _ = control.report(device.id, answer, answered_at) catch _ { return false }
  member = control.members()[which]
  member.reported is some(reported)
    and lowest <= reported <= highest
    and member.status is :pending | :confirmed
}

// ## Coming to rest

// After a release in any state, a caller who only ticks at each `wake_at` sends the value to every
// device, and comes to rest within two ticks for each. If no report comes, a device whose
// last one is elsewhere or out of date has then failed, and so has the control if that device
// counts. Whether a report is out of date is read from the device's Link.
fn is_seen_through(edit control: Control, which: Size, value: Int, now: Duration) -> Bool {
  claim result

  member = control.members().get(which) else return true
  tolerance = control.links[which].device.tolerance
  was_out_of_date = control.links[which].is_out_of_date
  var update = control.release(value, now) catch _ { return true }
  var was_sent =
    update.commands.any(command => command.device == member.device and command.value == value)
  max_ticks = 2 * control.links.size
  for ticks in 0..max_ticks {
    invariant total_ticks_left(control.links) <= max_ticks - ticks
    invariant control.links[which].device.id == member.device
      and control.links[which].device.tolerance == tolerance
    invariant control.links[which].reported == member.reported
    invariant not was_out_of_date or control.links[which].is_out_of_date
    invariant control.clock is some(time) and wakes_in_time(control.links, update.wake_at, time)
    invariant update.status == control.status() and not control.is_held()
    invariant is_underway(control.links[which], value, was_sent)

    wake_at = update.wake_at else break
    update = tick_on_time(edit control, wake_at)
    if update.commands.any(command => command.device == member.device and command.value == value) {
      was_sent = true
    }
  }

  is_there =
    member.reported is some(reported) and value - tolerance <= reported <= value + tolerance
  is_at_rest = update.wake_at is none and update.status is not :pending
  members = control.members()
  is_left_out = members[which].is_offline and members.any(other => not other.is_offline)
  has_failed = members[which].status is :failed and (update.status is :failed or is_left_out)
  was_sent and is_at_rest and ((is_there and not was_out_of_date) or has_failed)
}

spec fn is_underway(link: Link, value: Int, was_sent: Bool) -> Bool {
  if link.queue.value() is some(queued) {
    queued == value
  } else {
    was_sent
      and link.sent is some(request)
      and request.value == value
      and link.status() is not :idle
  }
}

// A tick at the wake time brings some device nearer to rest, and sets none back.
fn tick_on_time(edit control: Control, wake_at: Duration) -> Update {
  proved require control.clock is some(time) and wakes_in_time(control.links, wake_at, time)

  claim keeps_its_setup(old control, control) and control.is_held() == (old control).is_held()
  claim keeps_the_rules(old control, control, :nothing, wake_at, result)
  claim total_ticks_left(control.links) < total_ticks_left((old control).links)

  spec before = control.links
  update = control.tick(wake_at)
  prove every i, link in before { ticks_left(control.links[i]) <= ticks_left(link) }
  prove every i, link in before {
    if needs_a_wake(link) and due_at(link) == wake_at {
      ticks_left(control.links[i]) < ticks_left(link)
    }
  }

  update
}

spec fn ticks_left(link: Link) -> Int {
  if link.queue is not :empty { 2 } else if link.status() is :pending { 1 } else { 0 }
}

spec fn total_ticks_left(all: [Link]) -> Int {
  claim 0 <= result <= 2 * all.size
  claim every link in all { ticks_left(link) <= result }

  all.sum(link => ticks_left(link))
}
