// The steps that onlookers.tests and twins.tests draw, and the devices that they take them on.

import ./steady { Device }

// With few values, reports often match commands.
pub type Level = Int where 0 <= it <= 6
pub type Which = Int where 0 <= it <= 1
pub type Tenths = Int where 0 <= it <= 12

pub type Step =
  | press
  | drag(Level)
  | release(Level)
  | toggle
  | let_go
  | dismiss
  | report(Which, Level)
  | offline(Which)
  | wait(Tenths)

pub const pair: List<Device> = [
  Device { id: "exact", timeout: 1s, catch_up: 1500ms },
  Device { id: "rough", spacing: 900ms, timeout: 700ms, tolerance: 1, reports_out_of_order: true },
]
