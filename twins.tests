// Tells two controls the same story in different terms, and compares their Updates. That needs no
// opinion on what a report means.

import ./steady { Blend, Control, Update, Value }
import ./steps { Level, Step, Tenths, Which, pair }

// Takes a step in which each level stands for `origin + sign * level`.
fn take_step(
  edit control: Control,
  step: Step,
  now: Duration,
  origin: Int = 0,
  sign: Int = 1,
) -> Update {
  match step {
    :press => control.press(now)
    :drag(level) => control.drag(origin + sign * level, now)
    :release(level) => control.release(origin + sign * level, now)
    :toggle => control.toggle(now)
    :let_go => control.let_go(now)
    :dismiss => control.dismiss_failure(now)
    :report(which, level) => control.report(pair[which].id, origin + sign * level, now)
    :offline(which) => control.mark_offline(pair[which].id, now)
    :wait(_) => control.tick(now)
  }
}

fn expect_alike(plain: Update, other: Update, origin: Int, sign: Int) {
  expect other.value.map(value => Int(value)) == plain.value.map(value => origin + sign * value)
  expect other.commands.map(command => (command.device, Int(command.value)))
    == plain.commands.map(command => (command.device, origin + sign * command.value))
  expect other.status == plain.status and other.is_mixed == plain.is_mixed
  expect other.wake_at == plain.wake_at and other.offline_count == plain.offline_count
}

test "it makes no difference where the range lies" (steps: List<Step>, blend: Blend) {
  origin: Value = each(-2_147_483_648, -3, 16, 2_147_483_641)
  var plain = steady.slider(0, 6, pair, blend)
  var moved = steady.slider(origin, origin + 6, pair, blend)
  var now = 0s
  for step in steps {
    if step is :wait(tenths) { now += 100ms * tenths }
    expected = take_step(edit plain, step, now)
    expect_alike(expected, take_step(edit moved, step, now, origin), origin, sign: 1)
  }
}

test "apart from toggles, down is treated just like up" (steps: List<Step>) {
  var plain = steady.slider(0, 6, pair, :highest), mirrored = steady.slider(0, 6, pair, :lowest)
  var now = 0s
  for step in steps.filter(step => step is not :toggle) {
    if step is :wait(tenths) { now += 100ms * tenths }
    expected = take_step(edit plain, step, now)
    expect_alike(expected, take_step(edit mirrored, step, now, 6, -1), origin: 6, sign: -1)
  }
}

test "a call with an old time does just what it would at the latest one" (
  steps: List<(Step, Tenths)>,
) {
  var punctual = steady.slider(0, 6, pair), late = copy punctual
  var now = 0s
  for index, (step, age) in steps {
    var stamp = if index == 0 { now } else { now - 100ms * age }
    if step is :wait(tenths) {
      now += 100ms * tenths
      stamp = now
    }

    expect take_step(edit late, step, stamp) == take_step(edit punctual, step, now)
  }
}

type Overshoot = Int where 0 <= it <= 2

test "a report that's just past an end does what one of that end would, and others do nothing" (
  steps: List<(Step, Overshoot)>,
  blend: Blend,
) {
  var plain = steady.slider(0, 6, pair, blend), overshot = copy plain
  var now = 0s
  for (step, overshoot) in steps {
    if step is :wait(tenths) { now += 100ms * tenths }
    if step is :report(which, level) and level is 0 | 6 {
      device = pair[which]
      past = if level == 0 { -overshoot } else { 6 + overshoot }
      if overshoot <= device.tolerance {
        expect overshot.report(device.id, past, now) == take_step(edit plain, step, now)
      } else {
        expect overshot.report(device.id, past, now) fails :out_of_range(_)
      }
    } else {
      expect take_step(edit overshot, step, now) == take_step(edit plain, step, now)
    }

    expect overshot.members() == plain.members()
  }
}

test "a group with one device offline shows what the other would alone, but is never confirmed" (
  steps: List<Step>,
  blend: Blend,
  gone: Which,
  last_word: Level,
) {
  var group = steady.slider(0, 6, pair, blend), alone = steady.slider(0, 6, [pair[1 - gone]], blend)
  _ = group.report(pair[gone].id, last_word, 0s)
  _ = group.mark_offline(pair[gone].id, 0s)
  var now = 0s
  for step in steps {
    if step is :offline(_) or (step is :report(which, _) and which == gone) { continue }
    if step is :wait(tenths) { now += 100ms * tenths }
    expected = take_step(edit alone, step, now)
    update = take_step(edit group, step, now)
    expect update.value == expected.value and not update.is_mixed
    expect update.status == if expected.status is :confirmed { :partial } else { expected.status }
    expect update.commands.filter(command => command.device != pair[gone].id) == expected.commands
  }
}

test "a device is treated the same whether or not its neighbor follows drags" (
  steps: List<Step>,
  which: Which,
) {
  var devices = pair
  devices[1 - which].follows_drags = false
  var plain = steady.slider(0, 6, pair), mixed = steady.slider(0, 6, devices)
  var now = 0s

  // A press and a toggle go by what's drawn, in which the neighbor has a share.
  for step in steps.filter(step => step is not :press | :toggle) {
    if step is :wait(tenths) { now += 100ms * tenths }
    expected = take_step(edit plain, step, now)
    update = take_step(edit mixed, step, now)
    expect update.commands.filter(command => command.device == pair[which].id)
      == expected.commands.filter(command => command.device == pair[which].id)
    expect mixed.members()[which] == plain.members()[which]
  }
}
