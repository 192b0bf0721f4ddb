# steady

This package keeps a switch or a slider responsive while the devices behind it lag. Without it, a dimmer's slider jumps backward when the lamp reports an old brightness in the middle of a drag.

You make one **control** for each switch or slider on the screen, and tell it about the user's gestures, the devices' reports and the time. Each call returns an **Update**, which says what to draw, which commands to send, and whether the devices obeyed. The package has no clock or network of its own, and reports don't have to say which command they answer.

## A first program

Make a project with `stet new dimmer tool empty`. In its folder, run `stet add DIR home/steady`, where DIR is this package's folder. Then put this in src/main.stet:

```stet
import home/steady { Device, Update }

fn show(update: Update) {
  for command in update.commands { Console.print("send {command.value} to {command.device}") }
  if update.value is some(value) { Console.print("draw {value}, {update.status}") }
}

fn main() {
  var dimmer = steady.slider(0, 100, [Device { id: "lamp", tolerance: 1 }])
  show(dimmer.report("lamp", 20, 0ms))
  show(dimmer.drag(40, 1000ms))

  // It's too soon for another command, so the Update asks to be woken later.
  released = dimmer.release(80, 1100ms)
  show(released)
  if released.wake_at is some(time) { show(dimmer.tick(time)) }

  show(dimmer.report("lamp", 39, 1500ms))  // The lamp has only got as far as the drag.
  show(dimmer.report("lamp", 79, 1700ms))  // That's near enough to 80.
  show(dimmer.report("lamp", 10, 2000ms))  // Somebody has turned the knob on the wall.
}
```

`stet run src/main.stet` prints:

```text
draw 20, idle
send 40 to lamp
draw 40, pending
draw 80, pending
send 80 to lamp
draw 80, pending
draw 80, pending
draw 80, confirmed
draw 10, idle
```

**Act on every Update.** Draw its `value`, send its `commands`, and set your one timer to call `tick` at its `wake_at`, whatever the status. Times count from any fixed start. [demo/main.stet](demo/main.stet) has the whole loop, and `stet run demo/main.stet` runs it from this folder.

For JavaScript, build with `stet build steady.stet --lib js -o dist/js`. Names are then in camelCase and times are in milliseconds, as in [test/host.mjs](test/host.mjs).

## Calls

| Call | When to make it |
|-|-|
| `slider(low, high, devices, blend)` | This makes a control. Values are 32-bit whole numbers, so count a thermostat in tenths. |
| `on_off(devices, blend)` | This makes a switch, whose value is 0 or 1. |
| `press(now)`, `drag(value, now)` | The user touches or moves the control. It's then **held** until one of the next three calls, and never lets go by itself. |
| `release(value, now)` | The user lets go. Use it alone for a click, a key or a preset. |
| `toggle(now)` | The user taps a switch. |
| `let_go(now)` | The hold ends with no new value, as when the pointer is lost. The value that was dragged to stands. |
| `report(device, value, now)` | A device says what its value is. |
| `mark_offline(device, now)` | Your hub says that a device is gone. It's **offline** until its next report. |
| `tick(now)` | Your timer fires. |
| `dismiss_failure(now)` | The user has seen that a device didn't obey. |
| `members()` | You want to show which device didn't obey, or is offline. |

A value outside the range, or an unknown device, is refused and changes nothing.

## How a control works

A **choice** is a release, a toggle, or a drag to anywhere but where the control is already held. The control draws it at once, and it becomes each device's **request**. Each device is sent commands at its own pace, and only the newest value waits for its turn.

A report **agrees** with a value if it's within the device's `tolerance` of it, which allows for rounding. A report that only repeats a recent command, or the last report, is an **echo**, and one on the way to a command's value is a step of a **fade**. Neither moves the control. Any other report is **somebody else's change**, which does move it unless it's held.

Many devices only report changes, so a request for the value that a device already has needs no fresh report. But its last report goes **out of date** when the device goes offline, or is sent a value that the report doesn't agree with. The device then confirms nothing until it reports again.

While any device is online, only the online ones **count** toward what the control shows. If every device is offline, they all count. When the devices that count differ, `is_mixed` is true, and the value is the `blend` of theirs: `:average` (a slider's default), `:highest` (a switch's) or `:lowest`.

| Status | What it says of the devices that count |
|-|-|
| `failed` | Some device didn't confirm the request in time, so its last report is shown. That lasts until it confirms late, is asked again or stops counting, or you call `dismiss_failure`. |
| `pending` | None has failed, and some device has yet to answer, or to be sent its value. |
| `confirmed` | Every device's last report is up to date and agrees with the request, and none is offline. |
| `partial` | It would be `confirmed`, but some device is offline. |
| `idle` | Nothing was asked, a failure was dismissed, or a device that had confirmed has since been changed or gone offline. |

Hubs can be wrong, so an offline device is still sent every request. **Ask a device for its value when the hub says that it's back,** since only a report brings it online. If that report doesn't agree with a pending or failed request, the device is **caught up**, which means that it's sent the value once more. That happens at most once for each choice, only within the device's `catch_up` time, and not if somebody else changed the device while it was still online. Nothing else is ever retried.

## A device's settings

| Setting | Default | Meaning |
|-|-|-|
| `spacing` | 200 ms | This is the least time between two commands. |
| `timeout` | 3 s | This is how long an answer, or the next step of a fade, may take. Make it longer than the round trip plus the gap between two steps, or plus two gaps if you poll a device that's moving. If it can round past the range, add the time that it takes to fade back in. |
| `tolerance` | 0 | This is how far it may round. For steps of 10, that's 5 if it takes the nearest, and 9 if it rounds up or down. A report that's no further than this past an end of the range is taken as that end. |
| `reports_out_of_order` | false | Set this if a report can follow a newer one, as when a lamp announces its target and then fades to it. |
| `catch_up` | 30 s | The device is only caught up if it's back sooner than this after the choice. 0 means never. |
| `follows_drags` | true | Clear this for a blind or a thermostat, where each command has a cost. The dragged value is then **held back** from it until the hold ends, so the control can be `pending` with no `wake_at`. |

## Limits

- **A waiting value never expires,** even with a `catch_up` of 0. If your app sleeps while a value waits for its turn, a tick eight hours later sends it. So does `let_go` an hour into a blind's drag. Where a late command is unsafe, as for a door or a heater, it's up to your app not to send it.
- **Give a device that's under two controls a `catch_up` of 0.** Otherwise one control may undo the other's newer choice.
- **Set `reports_out_of_order` on any network that can reorder messages.** Otherwise a late echo passes for somebody else's change, and a failure may be lost.
- **Make the range cover all that its devices can report.** A refused report leaves a confirmation standing, so a thermostat that's turned below the range stays `confirmed` at its old value.
- **Take every time from one clock that doesn't jump.** One time from a clock that's far ahead stalls a control, with no error.
- In JavaScript, a misspelled setting silently gets its default.
- A dead device can confirm the value that it last reported, until it's sent another or you mark it offline.
- A working device fails if its report is out of date and it has no change to report. That can happen when it's sent away and back, or has been marked offline.
- A toggle goes by what's drawn. So until you mark it offline, a dead lamp that last said "on" can keep its group's switch on, and each tap then sends "off". `release` still sends either end.

[NOTES.md](NOTES.md) has the finer rules, such as what happens when a report could mean two things.

## What's proved

These hold for any calls, and for a group of any size. [rules.stet](rules.stet) has the exact terms for one call, and [sessions.stet](sessions.stet) for whole sessions.

- **Holding.** Only a gesture moves a held control or ends the hold. A drag or a release draws its value, and a toggle draws the other end of the range.
- **Sending.** Each choice is sent to every device by the first call that its spacing allows, unless it's held back or a newer choice replaces it. A device is only sent the newest value, and never too soon.
- **Holding back.** A device that doesn't follow drags is sent nothing from a drag's first move to its end, and is only ever sent the last value that the user let go at.
- **Confirming.** A device is only confirmed while its last report agrees with the request and is up to date, and is only failed while that isn't so. Once it has gone offline, been sent a value that its report doesn't agree with, or failed without answering, it confirms nothing until it reports.
- **Failing.** A command's deadline is one timeout after it's sent, and only the device's own reports can move it. Unless a newer value is waiting, a request doesn't fail before its deadline, or stay pending after it. If the last report doesn't confirm it then, the device fails, and so does the control if the device counts. Dismissing clears just the failures of devices that count.
- **Catching up.** A device is caught up just when the conditions above hold, and no value is waiting for it already. It's sent each choice at most twice, and at most once if its `catch_up` is 0. Once it has been sent a choice, and the control sees somebody else take it elsewhere while it's online, it's sent nothing until the next choice.
- **Drawing.** The value is never outside the range. Unless the control is held, it's the blend of the devices that count. A failed or idle device is shown at its last report, and a confirmed one within its tolerance of that. The status sums up theirs as in the table above, and `is_mixed`, `offline_count` and `members` are right.
- **Waking.** `wake_at` is the first time at which a pending device is due to be sent its value or, if it has been, to reach its deadline. A value that's held back is left out. The time is always in the future, for the 36,000 years that a Duration can count. After a release, ticking at each `wake_at` sends the value to every device, and leaves nothing pending after at most two ticks for each.
- **Input.** Valid settings and calls are accepted, including a report that's past the range by no more than its tolerance. Others are refused, and change nothing. No call panics.

The proofs stop at the Update, so sending its commands and setting the timer are up to you. No rule relies on a check at run time.

## What's only tested

- Telling echoes and fades from somebody else's changes is only tested. That includes whether they leave a control still when it isn't held, whether they can hide a lost request, and which reports call off a catch-up. It also includes that a change or a confirmation shows before the deadline, and that a later change makes a confirmed request `idle` and not `failed`.
- Which reports earn a fade more time is only tested. So it isn't proved that a slow fade doesn't fail, or that a device which keeps reporting can't keep a request pending forever.
- While a newer value is waiting, as it is throughout a blind's drag, a device stays pending past its last command's deadline. What becomes of that deadline meanwhile is only tested.
- `on_off`, the settings' defaults, which error a refusal gives, and calls from JavaScript are only tested.

The tests use examples, generated steps, and simulated lamps that lag, fade, round, lose commands, lose power and get set by somebody else. No real device has been tried. To check a change, run `stet prove --thorough` and `stet test --thorough --scripts`.
