// The simulated lamp that the tests in this folder share, and their record of its last report.
// Each test delivers commands and reports in its own way, and its header says what that finds.

import steady { Device }

pub data Lamp {
  level: Int,
  target: Int,
  // It adds `bias` to each command, and rounds that down to a multiple of `step`.
  step: Int = 1,
  bias: Int = 0,
  // It moves by up to `speed`, once in each gap.
  speed: Int,
  gap: Duration,
  announces_target: Bool = false,
  repeats_itself: Bool = false,
}

pub fn Lamp.tolerance(self) -> Int { max(@bias, @step - 1 - @bias) }

// The settings that suit this lamp.
pub fn Lamp.device(self, id: Str) -> Device {
  Device { id, tolerance: @tolerance(), reports_out_of_order: @announces_target }
}

pub fn Lamp.is_near(self, a: Int, b: Int) -> Bool { (a - b).abs() <= @tolerance() }

pub fn Lamp.is_at(self, value: Int) -> Bool { @is_near(@level, value) }

pub fn Lamp.is_fading(self) -> Bool { @level != @target }

fn Lamp.rounded(self, value: Int) -> Int { (value + @bias) / @step * @step }

// Takes a command, and returns what the lamp reports at once, if anything.
pub fn Lamp.obey(edit self, value: Int) -> Int? {
  @target = @rounded(value)
  if @announces_target { @target } else { none }
}

// Takes this value with no fade, as from its own knob.
pub fn Lamp.jump_to(edit self, value: Int) {
  @target = @rounded(value)
  @level = @target
}

// Takes the next step of a fade if one is due, and returns what the lamp reports, if anything.
pub fn Lamp.run(edit self, now: Duration) -> Int? {
  if now % @gap != 0s { return none }
  change = (@target - @level).clamp(-@speed, @speed)
  @level += change
  if change != 0 or @repeats_itself { @level } else { none }
}

// The last report that the control was given, as the test works it out for itself.
pub type LastReport {
  tolerance: Int,
  pub readonly level: Int?,
  // Whether the lamp has been sent a value that the report doesn't agree with, since it arrived.
  pub readonly is_out_of_date: Bool = false,
}

pub fn LastReport.new(tolerance: Int, level: Int?) -> LastReport { LastReport { tolerance, level } }

pub fn LastReport.note_report(edit self, level: Int) {
  @level = level
  @is_out_of_date = false
}

pub fn LastReport.note_command(edit self, value: Int) {
  if not @confirms(value) { @is_out_of_date = true }
}

pub fn LastReport.confirms(self, value: Int) -> Bool {
  not @is_out_of_date and @level is some(level) and (level - value).abs() <= @tolerance
}
