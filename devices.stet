// What a caller tells the package about each device.

// A position of a control, in whole units of the caller's choice, such as percent or tenths of a
// degree. It has 32 bits, so that every host language holds it exactly.
pub type Value = Int where -(1 << 31) <= it < 1 << 31

// One device, and how it behaves.
pub data Device {
  // The caller's name for it, which its reports and commands carry.
  id: Text,
  // The least time between two commands.
  spacing: Duration = 200ms,
  // How long it may take to answer a command.
  timeout: Duration = 3s,
  // How far from a requested value it may end up, because it rounds.
  tolerance: Size = 0,
}

// Whether the device could report this value after obeying that request.
pub fn Device.agrees(self, reported: Value, requested: Value) -> Bool {
  claim result == (requested - @tolerance <= reported <= requested + @tolerance)

  distance(reported, requested) <= @tolerance
}

pub fn distance(a: Value, b: Value) -> Size { max(a, b) - min(a, b) }
