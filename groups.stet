// Combines several devices' values and statuses into one control's.

import ./devices { Value }
import ./links { Link, Status }

// What a group draws when its devices differ. On a switch, `highest` is "on if any is on", and
// `lowest` is "on if all are". An average is rounded to the nearest value, and up from a half.
pub type Blend = average | highest | lowest

// Devices that don't count, or have no value, are left out.
pub fn blended_value(links: [Link], blend: Blend) -> Value? {
  claim is_blend(result, links, blend)

  values = counted_values(links)
  match blend {
    :average => average(values)
    :highest => values.max()
    :lowest => values.min()
  }
}

// A failure comes first, so that it's marked at the moment when its device's value gives way.
pub fn overall_status(links: [Link]) -> Status {
  claim sums_up(result, links)

  all_offline = are_all_offline(links)
  if links.any(link => counts(link, all_offline) and link.status() is :failed) { return :failed }
  if links.any(link => counts(link, all_offline) and link.status() is :pending) { return :pending }
  if links.any(link => counts(link, all_offline) and link.status() is :idle) { return :idle }
  if links.any(link => link.is_offline) { :partial } else { :confirmed }
}

pub fn is_mixed(links: [Link]) -> Bool {
  claim result == values_differ(links)

  values = counted_values(links)
  values.min() != values.max()
}

// This covers offline devices too, since they're still sent their commands.
pub fn first_wake(links: [Link]) -> Duration? {
  claim if result is some(first) {
    (any link in links { link.wake_at() == first })
      and every link in links { (link.wake_at() else first) >= first }
  } else {
    every link in links { link.wake_at() is none }
  }

  links.filter_map(link => link.wake_at()).min()
}

pub fn counted_values(links: [Link]) -> List<Value> {
  all_offline = are_all_offline(links)
  links.filter_map(link => if counts(link, all_offline) { link.shown() } else { none })
}

// While any device is online, only the online ones count toward what the control shows.
pub fn counts(link: Link, all_offline: Bool) -> Bool { all_offline or not link.is_offline }

pub fn are_all_offline(links: [Link]) -> Bool { links.all(link => link.is_offline) }

fn average(values: [Value]) -> Value? {
  claim (result is none) == values.is_empty()
  claim if result is some(mean) {
    is_rounded_mean(mean, values.sum(), values.size)
      and (any value in values { value <= mean })
      and any value in values { value >= mean }
  }

  if values.is_empty() { return none }
  count: i128 = values.size
  var total: i128 = 0
  for value in values { total += value }
  Int((total + count / 2).floor_div(count))
}

// The claims about what a control shows are written in these terms.

pub spec fn is_counted(link: Link, links: [Link]) -> Bool {
  not link.is_offline or every other in links { other.is_offline }
}

// A device whose request has failed, or that has none, counts as whatever it last reported.
spec fn share_of(link: Link, links: [Link]) -> Value? {
  if not is_counted(link, links) { return none }
  if link.status() is :failed | :idle { link.reported } else { link.shown() }
}

pub spec fn is_blend(blended: Value?, links: [Link], blend: Blend) -> Bool {
  shares = links.filter_map(link => share_of(link, links))
  value = blended else return shares.is_empty()
  (any share in shares { share <= value })
    and (any share in shares { share >= value })
    and match blend {
      :average => is_rounded_mean(value, shares.sum(), shares.size)
      :highest => every share in shares { share <= value }
      :lowest => every share in shares { share >= value }
    }
}

pub spec fn values_differ(links: [Link]) -> Bool {
  shares = links.filter_map(link => share_of(link, links))
  any share in shares { share != shares[0] }
}

spec fn is_rounded_mean(mean: Int, total: Int, count: Int) -> Bool {
  -count < 2 * (mean * count - total) <= count
}

spec fn has_status(links: [Link], status: Status) -> Bool {
  any link in links { is_counted(link, links) and link.status() == status }
}

pub spec fn sums_up(status: Status, links: [Link]) -> Bool {
  match status {
    :failed => has_status(links, :failed)
    :pending => has_status(links, :pending) and not has_status(links, :failed)
    :idle => has_status(links, :idle) and every link in links {
      not is_counted(link, links) or link.status() is :idle | :confirmed
    }
    :confirmed => every link in links { link.status() is :confirmed and not link.is_offline }
    :partial => (any link in links { link.is_offline })
      and every link in links { not is_counted(link, links) or link.status() is :confirmed }
  }
}

expect average([]) is none
expect average([0, 0, 1]) == 0 and average([0, 1]) == 1 and average([-3, -3, -2]) == -3
expect average([2_147_483_647, 2_147_483_647]) == 2_147_483_647
