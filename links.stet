// Follows the requests to one device: when each is sent, and whether it took.

import ./devices { Device, Value, distance }
import ./trails { Cause, Trail }

// How the latest request is going. With `idle` there's none to speak of: nothing was asked yet, or
// somebody else has changed the device since it was confirmed, or its failure was dismissed.
pub type Status = idle | pending | confirmed | failed

// A request is contested if somebody else moved the device while it waited. The control then
// follows the device, but the command may be on its way still, so it hasn't failed yet.
pub type Stage = waiting | contested | confirmed | failed | closed

// A request that has been sent.
pub data Request {
  value: Value,
  stage: Stage,
  sent_at: Duration,
  deadline: Duration,
  // The report that the next one has to improve on, to count as progress.
  nearest: Value?,
}

pub type Link {
  pub readonly device: Device,
  pub readonly reported: Value? = none,
  // The newest value that the user chose, while it waits for its turn to be sent.
  pub readonly queued: Value? = none,
  pub readonly sent: Request? = none,
  trail: Trail,
}

pub fn Link.new(take device: Device) -> Link { Link { device, trail: Trail() } }

pub fn Link.status(self) -> Status {
  if @queued is not none { return :pending }
  request = @sent else return :idle
  match request.stage {
    :waiting | :contested => :pending
    :confirmed => :confirmed
    :failed => :failed
    :closed => :idle
  }
}

// The value to draw for this device. A confirmed request stays where the user put it, so that a
// device's rounding doesn't make the control twitch.
pub fn Link.shown(self) -> Value? {
  if @queued is not none { return @queued }
  if @sent is some(request) and request.stage is :waiting | :confirmed { return request.value }
  @reported
}

// When the passing of time will next change something.
pub fn Link.wake_at(self) -> Duration? {
  request = try @sent
  if @queued is not none { return request.sent_at + @device.spacing }
  if request.is_open() { request.deadline } else { none }
}

pub fn Link.request(edit self, value: Value) { @queued = value }

// Returns the queued value if its turn has come. The caller has to send it.
pub fn Link.send_due(edit self, now: Duration) -> Value? {
  value = try @queued
  if @sent is some(previous) and now < previous.sent_at + @device.spacing { return none }

  // A device that's already there may have no change to report.
  stage: Stage = if @is_at(value) and @is_steady() { :confirmed } else { :waiting }
  deadline = now + @device.timeout
  @trail.add(value, @reported, deadline)
  @sent = Request { value, stage, sent_at: now, deadline, nearest: @reported }
  @queued = none
  value
}

// Stops waiting for whatever has run out of time.
pub fn Link.expire(edit self, now: Duration) {
  @trail.expire(now)
  if @sent is some(request) and request.is_open() and now >= request.deadline {
    @sent = Request { ..request, stage: if @is_at(request.value) { :confirmed } else { :failed } }
  }
}

pub fn Link.report(edit self, value: Value, now: Duration) {
  @expire(now)
  cause = @trail.explain(@device, value, @reported, now)
  if edit @sent is some(request) {
    request.stage = if @device.agrees(value, request.value) {
      stage_on_target(request.stage, cause, @trail.may_leave(@device, value))
    } else {
      stage_off_target(request.stage, cause)
    }

    if now < request.deadline {
      request.note_progress(@device, value, cause, now)
      @trail.extend_latest(request.deadline)
    }
  }

  @reported = value
}

// A report of the requested value confirms it, unless it echoes an earlier command with others
// still to come, as the first "on" of on, off, on does.
table stage_on_target(stage: Stage, cause: Cause, may_leave: Bool) -> Stage {
  :closed                | _     | _    => :closed
  :waiting or :contested | :echo | true => :waiting
  _                      | _     | _    => :confirmed
}

// A late echo puts a confirmed request back in doubt, since the device may really be there.
table stage_off_target(stage: Stage, cause: Cause) -> Stage {
  :waiting   | :outside => :contested
  :confirmed | :outside => :closed
  :confirmed | _        => :waiting
  _          | _        => stage
}

pub fn Link.dismiss_failure(edit self) {
  if edit @sent is some(request) and request.stage is :failed { request.stage = :closed }
}

// Whether the device's last report agrees with this value.
pub fn Link.is_at(self, value: Value) -> Bool {
  @reported is some(reported) and @device.agrees(reported, value)
}

// Whether the device is expected to stay where it last said it was.
fn Link.is_steady(self) -> Bool {
  if @sent is some(request) and request.stage is :confirmed { return true }
  @reported is some(position) and not @trail.may_leave(@device, position)
}

pub fn Request.is_open(self) -> Bool { @stage is :waiting | :contested }

// Gives a fade more time for as long as it keeps getting nearer.
fn Request.note_progress(edit self, device: Device, position: Value, cause: Cause, now: Duration) {
  // At first the device may be heading elsewhere, on an earlier command. Later it has to beat its
  // best, or one that wobbles would keep the request pending forever.
  is_early = now < @sent_at + device.timeout
  is_nearer = @nearest is some(nearest) and distance(position, @value) < distance(nearest, @value)
  is_step = match cause {
    :ramp => is_nearer or is_early
    :echo => is_nearer and not device.agrees(position, @value)
    :outside => false
  }

  if is_step { @deadline = now + device.timeout }
  if is_nearer or is_early { @nearest = position }
}
