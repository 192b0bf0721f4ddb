// Remembers a device's recent commands, to work out what caused each of its reports.
//
// Reports carry no command identifiers, so a report is put down to the oldest unanswered command
// that could have caused it. That never assumes that the device is further along than it is.
//
// Each public method is told the time, and leaves out whatever has expired by then.

import ./devices { Device, Value, distance, max_value, min_value }

// An echo repeats a command, or what the device said before. A ramp is a value on the way to one.
pub type Cause = echo | ramp | outside

// What a report meant. It's progress if it's a step toward the newest command that's remembered.
pub data Finding { cause: Cause, is_progress: Bool }

// A command is skipped if a later one is answered first. Its echo may still turn up.
type Fate = unanswered | answered | skipped

// The values from low to high, inclusive.
type Span { low: Value, high: Value }

// One recent command.
type Entry {
  value: Value,
  sent_at: Duration,
  expires_at: Duration,
  fate: Fate,
  // The values that the device may pass through on its way.
  stretch: Span,
  // The report that the next one has to improve on, to count as progress.
  nearest: Value?,
  // The reports since the command has had time to arrive.
  visited: Span?,
  // A step toward one command's rounded value can pass for the answer to the next ones. So these
  // are the commands that the device may have yet to finish, up to this one.
  unfinished: Span,
}

// Where a recent outside change may be heading, since it could be one step of a fade.
type Drift { stretch: Span, expires_at: Duration }

pub type Trail {
  // These are in the order that their commands were sent.
  entries: List<Entry> = [],
  drift: Drift? = none,
}

pub fn Trail.new() -> Trail { Trail {} }

// Records a command that's being sent to a device that was last reported at `start`.
pub fn Trail.record_command(edit self, device: Device, value: Value, start: Value?, now: Duration) {
  @expire(now)
  expires_at = now + device.timeout

  // A device that has never reported could be anywhere.
  var stretch = Span { low: start else min_value, high: start else max_value }
  stretch.include(value)
  if @drift is some(drift) { stretch.cover(drift.stretch) }

  if edit @entries.get(@entries.size - 1) is some(previous) {
    // The device goes on obeying the previous command until this one reaches it.
    previous.expires_at = expires_at

    // Its last report may have been of that command's target, and not of where it is.
    if device.reports_out_of_order { stretch.cover(previous.stretch) }
  }

  @entries.push(Entry {
    value,
    sent_at: now,
    expires_at,
    fate: :unanswered,
    stretch,
    nearest: start,
    visited: start.map(position => Span.at(position)),
    unfinished: Span.at(value),
  })
}

// Records a report that follows one of `previous`, and says what it meant. This crosses off the
// commands that it answers, and gives more time to those that the device may still be obeying.
pub fn Trail.record_report(
  edit self,
  device: Device,
  value: Value,
  previous: Value?,
  now: Duration,
) -> Finding {
  @expire(now)
  finishing = @find_finishing(device, previous, value)
  answered = @find_answered(device, value, is_finishing: finishing is not none)
  cause: Cause = if answered is none { @other_cause(device, previous, value) } else { :echo }

  if finishing is some(index) { @entries[index].note_finishing(device, value) }
  if answered is some(index) { @cross_off(device, index, value) }
  if cause is :outside and previous is some(start) {
    @drift = Drift { stretch: Span.onward(start, value), expires_at: now + device.timeout }
  }

  // A device that doesn't round has nowhere to creep to once it has answered. More time for its
  // command would only hide somebody else's change for longer.
  if device.tolerance > 0 {
    for edit entry in @entries { entry.note_creep(device, value, now) }
  }

  Finding { cause, is_progress: @follow(device, value, cause, now) }
}

// Whether an unanswered command may still take the device away from this position.
pub fn Trail.may_leave(self, device: Device, position: Value, now: Duration) -> Bool {
  @entries.any(
    entry => entry.fate is :unanswered
      and now < entry.expires_at
      and not device.agrees(position, entry.value)
  )
}

fn Trail.expire(edit self, now: Duration) {
  @entries.retain(entry => now < entry.expires_at)
  if @drift is some(drift) and now >= drift.expires_at { @drift = none }
}

// Finds the oldest answered command that the device could still be finishing, with this move.
fn Trail.find_finishing(self, device: Device, previous: Value?, value: Value) -> Size? {
  last = try previous
  @entries.find_where(
    entry => entry.may_finish_through(device, last) and entry.may_finish_through(device, value)
  )
}

// Finds the oldest unanswered command that could have caused this report, if the report answers it.
fn Trail.find_answered(self, device: Device, value: Value, is_finishing: Bool) -> Size? {
  // A device that's still finishing an answered command may have had none of the later ones.
  oldest = try @entries.find_where(
    entry => entry.fate is :unanswered and (is_finishing or entry.may_pass(device, value))
  )

  if device.agrees(value, @entries[oldest].value) { oldest } else { none }
}

// The cause of a report that answers no unanswered command.
fn Trail.other_cause(self, device: Device, previous: Value?, value: Value) -> Cause {
  if previous == value { return :echo }
  if @entries.any(entry => entry.may_pass(device, value)) { return :ramp }
  if @entries.any(entry => entry.may_echo_late(device, value)) { return :echo }
  :outside
}

// Marks this command as answered by a report of this value, and the unanswered ones before it as
// skipped.
fn Trail.cross_off(edit self, device: Device, index: Size, value: Value) {
  require index < @entries.size

  // The device may still have to finish the commands just before, if they'd explain this too.
  var unfinished = Span.at(@entries[index].value)
  for entry in reverse @entries[..index] {
    if not entry.may_finish_through(device, value) { break }
    unfinished.include(entry.value)
  }

  // Commands in a row that round to the same value may get just one report among them.
  for edit entry in @entries[index..] {
    if not device.agrees(value, entry.value) { break }
    unfinished.include(entry.value)
    entry.unfinished = unfinished
    entry.fate = :answered
  }

  for edit entry in @entries[..index] {
    if entry.fate is :unanswered { entry.fate = :skipped }
  }

  // The device has left its earlier answers behind, so a return to one is somebody else's doing.
  // That's unsure if it rounds, since a step of a fade can pass for the answer to a nearby command.
  if device.tolerance == 0 and not device.reports_out_of_order {
    @entries.retain(entry => entry.fate is not :answered or device.agrees(value, entry.value))
  }
}

// Notes where the device has got to, and gives more time to each command that it may be fading
// toward. Returns whether the newest that it remembers is one of those.
fn Trail.follow(edit self, device: Device, position: Value, cause: Cause, now: Duration) -> Bool {
  var is_progress = false
  newest = @entries.size - 1
  for index, edit entry in @entries {
    // A command may only seem answered, by a step toward an earlier one's rounded value.
    is_unfinished =
      entry.may_finish_through(device, position) and not device.agrees(position, entry.value)
    is_followed = index == newest or entry.may_be_underway(device) or is_unfinished
    is_progress = is_followed and entry.follow(device, position, cause, now)
  }

  is_progress
}

fn Entry.may_be_underway(self, device: Device) -> Bool {
  @fate is :unanswered or device.reports_out_of_order
}

// Whether the device could still report this value on its way to the command's.
fn Entry.may_pass(self, device: Device, value: Value) -> Bool {
  @may_be_underway(device) and @stretch.has(value, margin: device.tolerance)
}

// Whether the device could still report this value, though the command seems answered.
fn Entry.may_finish_through(self, device: Device, value: Value) -> Bool {
  @fate is :answered and @unfinished.has(value, margin: device.tolerance)
}

// Whether this value could be a late echo of a command that has been crossed off.
fn Entry.may_echo_late(self, device: Device, value: Value) -> Bool {
  @fate is not :unanswered and @unfinished.has(value, margin: device.tolerance)
}

// At first the device may be heading elsewhere, on an earlier command.
fn Entry.is_early(self, device: Device, now: Duration) -> Bool { now < @sent_at + device.timeout }

// Returns whether this position is a step toward the command's value.
fn Entry.follow(edit self, device: Device, position: Value, cause: Cause, now: Duration) -> Bool {
  // After the early steps the device has to beat its best, or one that wobbles would keep a request
  // pending forever.
  is_early = @is_early(device, now)
  is_nearer = @nearest is some(nearest) and distance(position, @value) < distance(nearest, @value)

  // We can't compare positions if the device hadn't reported, or may have only given its target.
  may_be_nearer =
    is_early and (@nearest is none or (device.reports_out_of_order and @nearest != position))
  is_step = match cause {
    :ramp => is_nearer or is_early
    :echo => (is_nearer or may_be_nearer) and not device.agrees(position, @value)
    :outside => false
  }

  if is_step { @expires_at = now + device.timeout }
  if is_nearer or is_early { @nearest = position }

  // If the command hasn't arrived yet, it may find the device here.
  @stretch.include(position)
  is_step
}

// The device has finished every command before this one, so once it's here, they explain nothing
// more.
fn Entry.note_finishing(edit self, device: Device, position: Value) {
  if device.agrees(position, @value) { @unfinished = Span.at(@value) }
}

// Keeps a command in mind while the device may be creeping on to its rounded value. A fade keeps
// reaching new positions, and a reading that flickers doesn't.
fn Entry.note_creep(edit self, device: Device, position: Value, now: Duration) {
  is_new = not (@visited is some(visited) and visited.has(position))
  if is_new and device.agrees(position, @value) { @expires_at = now + device.timeout }

  if not @is_early(device, now) and edit @visited is some(visited) {
    visited.include(position)
  } else {
    @visited = Span.at(position)
  }
}

fn Span.at(value: Value) -> Span { Span { low: value, high: value } }

// The values that lie ahead of a move from `start` to `value`, beginning with that one.
fn Span.onward(start: Value, value: Value) -> Span {
  Span {
    low: if value < start { min_value } else { value },
    high: if value > start { max_value } else { value },
  }
}

fn Span.has(self, value: Value, margin: Size = 0) -> Bool {
  @low - margin <= value <= @high + margin
}

fn Span.include(edit self, value: Value) {
  @low = min(@low, value)
  @high = max(@high, value)
}

fn Span.cover(edit self, other: Span) {
  @include(other.low)
  @include(other.high)
}
