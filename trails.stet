// Remembers a device's recent commands, to work out what caused each of its reports.
//
// Reports carry no command identifiers, so a report is put down to the oldest unanswered command
// that could have caused it. That never assumes that the device is further along than it is.

import ./devices { Device, Value, distance, max_value, min_value }

// An echo repeats a command, or what the device said before. A ramp is a value on the way to one.
pub type Cause = echo | ramp | outside

// A command is skipped if a later one is answered first. Its echo may still turn up.
type Fate = unanswered | answered | skipped

// The values that a device may pass through, and until when.
type Stretch { low: Value, high: Value, expires_at: Duration }

type Entry {
  value: Value,
  sent_at: Duration,
  fate: Fate,
  stretch: Stretch,
  // The report that the next one has to improve on, to count as progress.
  nearest: Value?,
  // The lowest and highest reports since the command has had time to arrive.
  visited: (Value, Value)?,
  // A step toward one command's rounded value can pass for the answer to the next ones. So these
  // are the lowest and highest commands that the device may have yet to finish, up to this one.
  unfinished: (Value, Value),
}

pub type Trail {
  // These are in the order that their commands were sent.
  entries: List<Entry> = [],
  // Where a recent outside change may be heading, since it could be one step of a fade.
  drift: Stretch? = none,
}

pub fn Trail.new() -> Trail { Trail {} }

// Records a command that's being sent to a device that was last reported at `start`.
pub fn Trail.add(edit self, device: Device, value: Value, start: Value?, now: Duration) {
  expires_at = now + device.timeout

  // A device that has never reported could be anywhere.
  var stretch = Stretch { low: start else min_value, high: start else max_value, expires_at }
  stretch.include(value)
  if @drift is some(drift) { stretch.cover(drift) }

  if edit @entries.get(@entries.size - 1) is some(previous) {
    // The device goes on obeying the previous command until this one reaches it.
    previous.stretch.expires_at = expires_at

    // Its last report may have been of that command's target, and not of where it is.
    if device.reports_out_of_order { stretch.cover(previous.stretch) }
  }

  @entries.push(Entry {
    value,
    sent_at: now,
    fate: :unanswered,
    stretch,
    nearest: start,
    visited: start.map(position => (position, position)),
    unfinished: (value, value),
  })
}

pub fn Trail.expire(edit self, now: Duration) {
  @entries.retain(entry => now < entry.stretch.expires_at)
  if @drift is some(drift) and now >= drift.expires_at { @drift = none }
}

// Whether an unanswered command may still take the device away from this position.
pub fn Trail.may_leave(self, device: Device, position: Value) -> Bool {
  @entries.any(entry => entry.fate is :unanswered and not device.agrees(position, entry.value))
}

// Says what caused a report, and crosses off the commands that it answers.
pub fn Trail.explain(
  edit self,
  device: Device,
  value: Value,
  previous: Value?,
  now: Duration,
) -> Cause {
  // A device that's still finishing an answered command may have had none of the later ones.
  settling = @find_settling(device, previous, value)
  oldest = @entries.find_where(
    entry => entry.fate is :unanswered and (settling is not none or entry.may_pass(device, value))
  )

  // It has finished every command before that one, so once it's there, they explain nothing more.
  if settling is some(index) and device.agrees(value, @entries[index].value) {
    edit entry = @entries[index]
    entry.unfinished = (entry.value, entry.value)
  }

  cause: Cause = if oldest is some(index) and device.agrees(value, @entries[index].value) {
    @answer(device, index, value)
    :echo
  } else if previous == value {
    :echo
  } else if @entries.any(entry => entry.may_pass(device, value)) {
    :ramp
  } else if @is_late_echo(device, value) {
    :echo
  } else {
    :outside
  }

  if cause is :outside and previous is some(start) {
    @drift = Stretch {
      low: if value < start { min_value } else { value },
      high: if value > start { max_value } else { value },
      expires_at: now + device.timeout,
    }
  }

  if device.tolerance > 0 {
    for edit entry in @entries { entry.settle(device, value, now) }
  }

  cause
}

// Notes where the device has got to, and gives more time to each command that it may be fading
// toward. Returns whether the newest that it remembers is one of those.
pub fn Trail.follow(
  edit self,
  device: Device,
  position: Value,
  cause: Cause,
  now: Duration,
) -> Bool {
  var is_progress = false
  newest = @entries.size - 1
  for index, edit entry in @entries {
    // A command may only seem answered, by a step toward an earlier one's rounded value.
    is_unfinished =
      entry.may_settle_through(device, position) and not device.agrees(position, entry.value)
    is_followed = index == newest or entry.may_be_underway(device) or is_unfinished
    is_progress = is_followed and entry.follow(device, position, cause, now)
  }

  is_progress
}

// Finds the oldest answered command that the device could still be finishing, with this move.
fn Trail.find_settling(self, device: Device, previous: Value?, value: Value) -> Size? {
  last = try previous
  @entries.find_where(
    entry => entry.may_settle_through(device, last) and entry.may_settle_through(device, value)
  )
}

fn Trail.is_late_echo(self, device: Device, value: Value) -> Bool {
  @entries.any(entry => entry.fate is not :unanswered and entry.is_near_unfinished(device, value))
}

fn Trail.answer(edit self, device: Device, index: Size, value: Value) {
  require index < @entries.size

  // The device may still have to finish the commands just before, if they'd explain this too.
  var low = @entries[index].value, high = low
  for entry in reverse @entries[..index] {
    if not entry.may_settle_through(device, value) { break }
    low = min(low, entry.value)
    high = max(high, entry.value)
  }

  // Commands in a row that round to the same value may get just one report among them.
  for edit entry in @entries[index..] {
    if not device.agrees(value, entry.value) { break }
    entry.fate = :answered
    low = min(low, entry.value)
    high = max(high, entry.value)

    // If reports come out of order, the whole stretch stays open anyway.
    if not device.reports_out_of_order { entry.unfinished = (low, high) }
  }

  for edit entry in @entries[..index] {
    if entry.fate is :unanswered { entry.fate = :skipped }
  }

  // The device has left its earlier answers behind, so a return to one is somebody else's doing.
  // That's unsure if it rounds, since a step of a fade can pass for the answer to a nearby command.
  if device.tolerance == 0 and not device.reports_out_of_order {
    @entries.retain(entry => entry.fate is not :answered or device.agrees(value, entry.value))
  }
}

fn Entry.may_be_underway(self, device: Device) -> Bool {
  @fate is :unanswered or device.reports_out_of_order
}

// Whether the device could still report this value on its way to the command's.
fn Entry.may_pass(self, device: Device, value: Value) -> Bool {
  @may_be_underway(device)
    and @stretch.low - device.tolerance <= value <= @stretch.high + device.tolerance
}

// Whether the device could still report this value, though the command seems answered.
fn Entry.may_settle_through(self, device: Device, value: Value) -> Bool {
  @fate is :answered and @is_near_unfinished(device, value)
}

fn Entry.is_near_unfinished(self, device: Device, value: Value) -> Bool {
  (low, high) = @unfinished
  low - device.tolerance <= value <= high + device.tolerance
}

// At first the device may be heading elsewhere, on an earlier command.
fn Entry.is_early(self, device: Device, now: Duration) -> Bool { now < @sent_at + device.timeout }

// Returns whether this position is a step toward the command's value.
fn Entry.follow(edit self, device: Device, position: Value, cause: Cause, now: Duration) -> Bool {
  // After the early steps the device has to beat its best, or one that wobbles would keep a request
  // pending forever.
  is_early = @is_early(device, now)
  is_nearer = @nearest is some(nearest) and distance(position, @value) < distance(nearest, @value)

  // We can't compare positions if the device hadn't reported, or may have only given its target.
  may_be_nearer =
    is_early and (@nearest is none or (device.reports_out_of_order and @nearest != position))
  is_step = match cause {
    :ramp => is_nearer or is_early
    :echo => (is_nearer or may_be_nearer) and not device.agrees(position, @value)
    :outside => false
  }

  if is_step { @stretch.expires_at = now + device.timeout }
  if is_nearer or is_early { @nearest = position }

  // If the command hasn't arrived yet, it may find the device here.
  @stretch.include(position)
  is_step
}

// Keeps a command in mind while the device may be fading on to its rounded value. A fade keeps
// reaching new positions, and a reading that flickers doesn't.
fn Entry.settle(edit self, device: Device, position: Value, now: Duration) {
  is_new = not (@visited is some((low, high)) and low <= position <= high)
  if is_new and device.agrees(position, @value) { @stretch.expires_at = now + device.timeout }

  @visited = if @visited is some((low, high)) and not @is_early(device, now) {
    (min(low, position), max(high, position))
  } else {
    (position, position)
  }
}

fn Stretch.include(edit self, value: Value) {
  @low = min(@low, value)
  @high = max(@high, value)
}

fn Stretch.cover(edit self, other: Stretch) {
  @include(other.low)
  @include(other.high)
}
