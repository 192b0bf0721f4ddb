// What a caller tells the package about each device.

pub const min_value = -(1 << 31)
pub const max_value = (1 << 31) - 1

// A position of a control, in whole units of the caller's choice, such as percent or tenths of a
// degree. It has 32 bits, so that every host language holds it exactly.
pub type Value = Int where min_value <= it <= max_value

// One device, and how it behaves.
pub data Device {
  // The caller's name for it, which its reports and commands carry.
  id: Text,
  // The least time between two commands.
  spacing: Duration = 200ms,
  // How long it may take to answer a command, or to report the next step of a fade.
  timeout: Duration = 3s,
  // How far from a requested value it may end up, because it rounds.
  tolerance: Size = 0,
  // Set this if steps of a fade can follow the report of its end, as with lamps that announce their
  // target first. An outside change to such a value is then only shown after the timeout.
  reports_out_of_order: Bool = false,
  // If it comes back online sooner than this after the user's choice, and has missed that value,
  // it's sent it once more. 0 means never. That only stops catch-ups: a value that's waiting for
  // its spacing, or for the end of a drag, is still sent however late.
  catch_up: Duration = 30s,
  // Whether it's sent values during a drag. Clear this where each command has a cost, as for a
  // blind or a thermostat. It's then only sent the value that the user lets go at.
  follows_drags: Bool = true,
}

// Whether the device could report this value after obeying that request.
pub fn Device.agrees(self, reported: Value, requested: Value) -> Bool {
  claim result == (requested - @tolerance <= reported <= requested + @tolerance)

  distance(reported, requested) <= @tolerance
}

pub fn distance(a: Value, b: Value) -> Size { max(a, b) - min(a, b) }
