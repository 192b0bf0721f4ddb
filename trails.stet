// Remembers a device's recent commands, to work out what caused each of its reports.
//
// Reports carry no command identifiers, so a report is put down to the oldest unanswered command
// that could have caused it. That never assumes that the device is further along than it is.

import ./devices { Device, Value }

// An echo repeats a command, or what the device said before.
pub type Cause = echo | outside

// A command is skipped if a later one is answered first. Its echo may still turn up.
type Fate = unanswered | answered | skipped

// Until a command is answered, the device may still report the value that it started from.
type Entry { value: Value, start: Value?, fate: Fate, expires_at: Duration }

// The entries are in the order that their commands were sent.
pub type Trail { entries: List<Entry> = [] }

pub fn Trail.new() -> Trail { Trail {} }

// Records a command that's being sent.
pub fn Trail.add(edit self, value: Value, start: Value?, expires_at: Duration) {
  @entries.push(Entry { value, start, fate: :unanswered, expires_at })
}

pub fn Trail.expire(edit self, now: Duration) { @entries.retain(entry => now < entry.expires_at) }

// Whether an unanswered command may still take the device away from this position.
pub fn Trail.may_leave(self, device: Device, position: Value) -> Bool {
  @entries.any(entry => entry.fate is :unanswered and not device.agrees(position, entry.value))
}

// Says what caused a report, and crosses off the commands that it answers.
pub fn Trail.explain(edit self, device: Device, value: Value, previous: Value?) -> Cause {
  oldest = @entries.find_where(entry => {
    entry.fate is :unanswered and (device.agrees(value, entry.value) or entry.start == value)
  })

  if oldest is some(index) and device.agrees(value, @entries[index].value) {
    @answer(device, index, value)
    return :echo
  }

  is_repeat = previous == value or @entries.any(entry => device.agrees(value, entry.value))
  if is_repeat or oldest is not none { :echo } else { :outside }
}

fn Trail.answer(edit self, device: Device, index: Size, value: Value) {
  require index < @entries.size

  // Commands in a row that round to the same value may get just one report among them.
  for edit entry in @entries[index..] {
    if not device.agrees(value, entry.value) { break }
    entry.fate = :answered
  }

  for edit entry in @entries[..index] {
    if entry.fate is :unanswered { entry.fate = :skipped }
  }

  // The device has left its earlier answers behind, so a return to one is somebody else's doing.
  @entries.retain(entry => entry.fate is not :answered or device.agrees(value, entry.value))
}
