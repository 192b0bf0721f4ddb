// Follows the requests to one device: when each is sent, and whether it took.

import ./devices { Device, Value }
import ./trails { Cause, Finding, Trail }

// How the latest request is going. With `idle` there's none to speak of: nothing was asked yet, or
// the device has been changed by somebody else or gone offline since it was confirmed, or its
// failure was dismissed.
//
// Only a control can be `partial`: its online devices have confirmed, and some other is offline.
pub type Status = idle | pending | confirmed | failed | partial

// A request is contested if somebody else moved the device while it waited. The control then
// follows the device, but the command may be on its way still, so it hasn't failed yet.
pub type Stage = waiting | contested | confirmed | failed | closed

// A request that has been sent.
pub data Request {
  value: Value,
  stage: Stage,
  sent_at: Duration,
  deadline: Duration,
  // This is false if it's a catch-up itself, or if somebody else has changed the device since.
  may_catch_up: Bool,
}

// The one value that's waiting for its turn to be sent, and why. One that's held back is a choice
// that has to wait for the user to let go, too.
pub type Queue = empty | choice(Value) | held_back(Value) | catch_up(Value)

pub type Link {
  pub readonly device: Device,
  pub readonly reported: Value? = none,
  // Whether the device may have left that value, since it has gone offline or been sent one that
  // doesn't agree. A request can only fail unanswered after one of those, so this covers silence.
  pub readonly is_out_of_date: Bool = false,
  pub readonly queue: Queue = :empty,
  pub readonly sent: Request? = none,
  pub readonly is_offline: Bool = false,
  // When the user made the newest choice.
  pub readonly chosen_at: Duration = 0s,
  trail: Trail,
}
  // A request is only confirmed for as long as the device's last report agrees with it, and is up
  // to date. It's only failed for as long as that isn't so.
  claim if @sent is some(request) and request.stage is :confirmed { @is_at(request.value) }
  claim if @sent is some(request) and request.stage is :failed { not @is_at(request.value) }

  claim if @is_offline { @is_out_of_date }
  claim if @queue is :catch_up(value) { value == @sent?.value }
  claim if @queue is :held_back(_) { not @device.follows_drags }

pub fn Link.new(take device: Device) -> Link { Link { device, trail: Trail() } }

pub fn Link.status(self) -> Status {
  claim result is not :partial

  if @queue is not :empty { return :pending }
  request = @sent else return :idle
  request.status()
}

// The value to draw for this device. A confirmed request stays where the user put it, so that a
// device's rounding doesn't make the control twitch.
pub fn Link.shown(self) -> Value? {
  claim if @status() is :failed | :idle { result == @reported }
  claim if @status() is :confirmed { result is some(value) and @is_at(value) }

  if @queue.value() is some(value) { return value }
  if @sent is some(request) and request.stage is :waiting | :confirmed { return request.value }
  @reported
}

// When the passing of time will next change something.
pub fn Link.wake_at(self) -> Duration? {
  claim if @sent is not none {
    (result is not none) == (@status() is :pending and @queue is not :held_back(_))
  }

  claim if @queue is not :empty and result is some(time) { @is_ready(time) }

  if @queue is :held_back(_) { return none }
  request = try @sent
  if @queue is not :empty { return request.sent_at + @device.spacing }
  if request.is_open() { request.deadline } else { none }
}

pub fn Link.request(edit self, value: Value, now: Duration, is_drag: Bool = false) {
  @queue = if is_drag and not @device.follows_drags { :held_back(value) } else { :choice(value) }
  @chosen_at = now
}

// The user has let go, so a queued value now only waits for its turn.
pub fn Link.let_go(edit self) {
  if @queue is :held_back(value) { @queue = :choice(value) }
}

// Returns the queued value if its turn has come. The caller has to send it.
pub fn Link.send_due(edit self, now: Duration) -> Value? {
  spec has_its_turn = (old self).is_ready(now) and (old @queue) is not :held_back(_)

  claim result == if has_its_turn { (old @queue).value() } else { none }

  value = try @queue.value()
  if @queue is :held_back(_) { return none }
  if @sent is some(previous) and now < previous.sent_at + @device.spacing { return none }

  // A device that's already there may have no change to report.
  stage: Stage = if @is_at(value) and @is_steady(now) { :confirmed } else { :waiting }
  @trail.record_command(@device, value, @reported, now)
  @sent = Request {
    value,
    stage,
    sent_at: now,
    deadline: now + @device.timeout,
    may_catch_up: @queue is :choice(_),
  }

  @queue = :empty
  if not @is_at(value) { @is_out_of_date = true }
  value
}

// Stops waiting for an answer, if the request has run out of time.
pub fn Link.expire(edit self, now: Duration) {
  if @sent is some(request) and request.is_open() and now >= request.deadline {
    stage: Stage = if @is_at(request.value) { :confirmed } else { :failed }
    @sent = Request { ..request, stage }
  }
}

pub fn Link.report(edit self, value: Value, now: Duration) {
  @expire(now)
  if @is_offline and @missed_value(value, now) is some(missed) { @queue = :catch_up(missed) }

  Finding { cause, is_progress } = @trail.record_report(@device, value, @reported, now)
  if cause is :outside and not @is_offline { @give_way(value) }
  if edit @sent is some(request) {
    request.stage = if @device.agrees(value, request.value) {
      stage_on_target(request.stage, cause, @trail.may_leave(@device, value, now))
    } else {
      stage_off_target(request.stage, cause)
    }

    if is_progress { request.deadline = now + @device.timeout }
  }

  @reported = value
  @is_out_of_date = false
  @is_offline = false
}

pub fn Link.mark_offline(edit self, now: Duration) {
  @expire(now)
  if edit @sent is some(request) and request.stage is :confirmed { request.stage = :closed }
  @is_out_of_date = true
  @is_offline = true
}

// The value to send once more to a device that comes back with this report, if there is one.
fn Link.missed_value(self, reported: Value, now: Duration) -> Value? {
  request = try @sent
  if @queue is not :empty or @status() is not :pending | :failed { return none }
  if @device.agrees(reported, request.value) { return none }
  if not request.may_catch_up or now - @chosen_at >= @device.catch_up { return none }
  request.value
}

// Somebody else has set the device to this value, so no catch-up may undo that, even one that's
// waiting. A choice that has yet to be sent still stands, and a late answer is no change.
fn Link.give_way(edit self, value: Value) {
  edit request = @sent else return
  if @device.agrees(value, request.value) { return }
  request.may_catch_up = false
  if @queue is :catch_up(_) { @queue = :empty }
}

// A report of the requested value confirms it, unless it echoes an earlier command with others
// still to come, as the first "on" of on, off, on does.
table stage_on_target(stage: Stage, cause: Cause, may_leave: Bool) -> Stage {
  :closed                | _     | _    => :closed
  :waiting or :contested | :echo | true => :waiting
  _                      | _     | _    => :confirmed
}

// A late echo puts a confirmed request back in doubt, since the device may really be there.
table stage_off_target(stage: Stage, cause: Cause) -> Stage {
  :waiting   | :outside => :contested
  :confirmed | :outside => :closed
  :confirmed | _        => :waiting
  _          | _        => stage
}

// A failure that's hidden behind a queued value is kept, since a catch-up can be called off.
pub fn Link.dismiss_failure(edit self) {
  if @status() is :failed and edit @sent is some(request) { request.stage = :closed }
}

// Whether the device's last report agrees with this value, and is still to be believed.
pub fn Link.is_at(self, value: Value) -> Bool {
  claim result
    == (not @is_out_of_date
      and @reported is some(last)
      and -@device.tolerance <= last - value <= @device.tolerance)

  not @is_out_of_date and @reported is some(reported) and @device.agrees(reported, value)
}

// Whether the device is expected to stay where it last said it was.
fn Link.is_steady(self, now: Duration) -> Bool {
  if @sent is some(request) and request.stage is :confirmed { return true }
  @reported is some(position) and not @trail.may_leave(@device, position, now)
}

pub fn Queue.value(self) -> Value? {
  match self {
    :empty => none
    :choice(value) | :held_back(value) | :catch_up(value) => value
  }
}

pub fn Request.status(self) -> Status {
  match @stage {
    :waiting | :contested => :pending
    :confirmed => :confirmed
    :failed => :failed
    :closed => :idle
  }
}

pub fn Request.is_open(self) -> Bool { @stage is :waiting | :contested }

pub spec fn Link.last_sent_at(self) -> Duration? { @sent?.sent_at }

// Whether the device has had its full spacing since the last command.
pub spec fn Link.is_ready(self, now: Duration) -> Bool {
  if @last_sent_at() is some(time) { now >= time + @device.spacing } else { true }
}

// Whether this report would be put down to somebody else, and not to one of our commands.
pub spec fn Link.blames_somebody_else(self, value: Value, now: Duration) -> Bool {
  var trail = @trail
  finding = trail.record_report(@device, value, @reported, now)
  finding.cause is :outside
}

// Whether the newest request has run out of time, with the device not known to be there.
pub spec fn Link.is_overdue(self, now: Duration) -> Bool {
  @queue is :empty
    and @status() is :pending
    and @sent is some(request)
    and now >= request.deadline
    and not @is_at(request.value)
}

// Each of these says what one step changes, and that it touches nothing else. They're here since
// only this module can name all of a Link.

pub spec fn is_requested(
  before: Link,
  after: Link,
  value: Value,
  now: Duration,
  is_drag: Bool,
) -> Bool {
  queue: Queue = if is_drag and not before.device.follows_drags {
    :held_back(value)
  } else {
    :choice(value)
  }

  identical(after, Link { ..before, queue, chosen_at: now })
}

pub spec fn is_let_go(before: Link, after: Link) -> Bool {
  if before.queue is :held_back(value) {
    identical(after, Link { ..before, queue: :choice(value) })
  } else {
    identical(after, before)
  }
}

// A dismissal only closes the failed request of a device that counts.
pub spec fn is_dismissed(before: Link, after: Link, counts: Bool) -> Bool {
  if counts and before.status() is :failed and before.sent is some(request) {
    identical(after, Link { ..before, sent: Request { ..request, stage: :closed } })
  } else {
    identical(after, before)
  }
}
