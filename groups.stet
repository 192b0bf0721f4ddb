// Combines several devices' values and statuses into one control's.

import ./devices { Value }
import ./links { Link, Status }

// What a group draws when its devices differ. On a switch, `highest` is "on if any is on", and
// `lowest` is "on if all are". An average is rounded to the nearest value, and up from a half.
pub type Blend = average | highest | lowest

// Devices that have no value are left out.
pub fn blended_value(links: [Link], blend: Blend) -> Value? {
  values = links.filter_map(link => link.shown())
  match blend {
    :average => average(values)
    :highest => values.max()
    :lowest => values.min()
  }
}

// A failure comes first, so that it's marked at the moment when its device's value gives way.
pub fn overall_status(links: [Link]) -> Status {
  if links.any(link => link.status() is :failed) { return :failed }
  if links.any(link => link.status() is :pending) { return :pending }
  if links.all(link => link.status() is :confirmed) { :confirmed } else { :idle }
}

pub fn is_mixed(links: [Link]) -> Bool {
  blended_value(links, :lowest) != blended_value(links, :highest)
}

pub fn first_wake(links: [Link]) -> Duration? { links.filter_map(link => link.wake_at()).min() }

fn average(values: [Value]) -> Value? {
  if values.is_empty() { return none }
  count: i128 = values.size
  var total: i128 = 0
  for value in values { total += value }
  Int((total + count / 2).floor_div(count))
}

expect average([]) is none
expect average([0, 0, 1]) == 0 and average([0, 1]) == 1 and average([-3, -3, -2]) == -3
expect average([2_147_483_647, 2_147_483_647]) == 2_147_483_647
