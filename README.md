# steady

Keeps switches and sliders responsive while the devices behind them lag. You pass in gestures, device reports and the time. You get back the value to draw, the commands to send, and whether the request is pending, confirmed or failed. Reports need no command identifiers, and the package has no clock or network of its own.

Add it with `stet add DIR home/steady`, where DIR is this folder.

```stet
import home/steady { Device, Update }

fn show(update: Update) {
  for command in update.commands { Console.print("send {command.value} to {command.device}") }
  if update.value is some(value) { Console.print("draw {value}, {update.status}") }
}

fn main() {
  var dimmer = steady.slider(0, 100, [Device { id: "lamp", tolerance: 1 }])
  show(dimmer.report("lamp", 20, 0ms))  // draw 20, idle
  show(dimmer.drag(40, 1000ms))  // send 40; draw 40, pending

  released = dimmer.release(80, 1100ms)
  show(released)  // draw 80, pending. It's too soon to send again.
  if released.wake_at is some(time) { show(dimmer.tick(time)) }  // send 80; draw 80, pending

  show(dimmer.report("lamp", 39, 1500ms))  // An echo: draw 80, pending
  show(dimmer.report("lamp", 79, 1700ms))  // Rounded: draw 80, confirmed
  show(dimmer.report("lamp", 10, 2000ms))  // Somebody else: draw 10, idle
}
```

**Act on every Update:** draw its `value`, send its `commands`, and set your one timer to call `tick` at its `wake_at`. Times count from any fixed start, on a clock that doesn't jump. [demo/main.stet](demo/main.stet) has the whole loop, and `stet run demo/main.stet` builds and runs it.

For JavaScript, build with `stet build steady.stet --lib js -o dist/js`. Names are then in camelCase and times in milliseconds, as in [test/host.mjs](test/host.mjs).

## Calls

| Call | When |
|-|-|
| `slider(low, high, devices, blend)` | Makes a control. Values are 32-bit whole numbers, so count a thermostat in tenths. |
| `on_off(devices, blend)` | Makes a switch, which is 0 or 1. |
| `press(now)`, `drag(value, now)` | The user holds the control, or moves it. |
| `release(value, now)` | They let go. Use it alone for a click, a key or a preset. |
| `toggle(now)` | They tap a switch. |
| `let_go(now)` | The hold ends with no new value, as when the pointer is lost. What was dragged to stands. A hold never ends by itself. |
| `report(device, value, now)` | A device says what its value is. |
| `mark_offline(device, now)` | The hub says that a device is gone. |
| `tick(now)` | The timer fires. |
| `dismiss_failure(now)` | The user has seen the failure. This only clears those of devices that [count](#offline-devices). |
| `members()` | Gives each device's last report, its own status and `is_offline`, to say which one failed or is gone. |

A value outside the range, or an unknown device, is refused and changes nothing. But a report that's past an end by no more than its device's tolerance counts as a report of that end, in `members` too. So a lamp that rounds 255 to 260 has obeyed.

| A Device's setting | Default | Meaning |
|-|-|-|
| `spacing` | 200 ms | The least time between two commands. Only the newest value waits for its turn. |
| `timeout` | 3 s | How long an answer, or the next step of a fade, may take. Make it longer than the round trip plus the gap between two steps, or plus two gaps if you poll a device that's moving. If it can round past the range, add the time that it takes to fade back in. |
| `tolerance` | 0 | How far it may round. For steps of 10, that's 5 if it takes the nearest, and 9 if it rounds up or down. |
| `reports_out_of_order` | false | Whether a fade's steps can follow the report of its end, as when a lamp announces its target first. |
| `catch_up` | 30 s | How soon after a choice it has to come back online, to be sent that value again. 0 means never. **That only stops catch-ups, and not every [late command](#late-commands).** |
| `follows_drags` | true | Whether it's sent values during a drag, as suits a lamp that you watch as it dims. Use false for a blind, whose motor would start and stop with each one, or a thermostat, which takes each as a real setting. See [below](#devices-that-dont-follow-drags). |

With several devices, each request goes to all of them, each at its own pace. When they differ, `is_mixed` is true and the value is their `:average` (a slider's default), `:highest` (a switch's) or `:lowest`.

A toggle goes by what's drawn, failed devices included. So until you mark it offline, a dead lamp that last said "on" can keep its group's switch on, and each tap then sends "off". `release` still sends either end.

| Status | Meaning, among the devices that [count](#offline-devices) |
|-|-|
| `failed` | Some device didn't reach the value in time, or stayed silent, so its last report is used. This lasts until a new request, a catch-up, a late confirmation or `dismiss_failure`, or until that device stops counting. |
| `pending` | None has failed, and some device has yet to answer, or to be sent its value. |
| `confirmed` | Every device's last report is up to date and agrees with the request, and no device is silent or offline. |
| `partial` | It would be `confirmed`, but some device is offline. One member's own status is never this. |
| `idle` | There's no request to speak of, or a device has been changed by somebody or gone offline since. |

Many devices only report changes, so a request for the value that a device already has is sent, but needs no fresh report. There are two exceptions:
- A device's last report goes **out of date** when it's sent a value that the report doesn't agree with, within its tolerance. A value that was never sent puts nothing out of date.
- A device goes **silent** when it goes offline, or fails a request with no report since its command was sent.

Either lasts until the device's next accepted report. Meanwhile each request to it is pending and then fails, even if its old report agrees. `dismiss_failure` clears the failure, but ends neither. That leaves three limits:
- A dead device can confirm the value that it last reported, until it's sent another or you mark it offline.
- A working device that's sent away and back, and reports neither change, fails.
- A silent device that works, but has no change to report, fails.

## Devices that don't follow drags
With `follows_drags: false`, a drag sends the device nothing. It gets one command when the hold ends: the value of a `release` or a `toggle`, or at `let_go` the value that was last dragged to. That command waits for its spacing, and is confirmed, fails or is caught up like any other. The rest of its group follows the drag as usual.

Until then the dragged value is **held back**, and replaces any value that was waiting. The device is `pending` and counts as that value, however long the drag, and its reports are still recorded. It adds nothing to `wake_at`, so **a held control can be `pending` with no wake time.** A press holds nothing back, and nor does a drag to the value that's already held.

## Offline devices
Devices start online. After `mark_offline`, one is offline and silent until its next accepted report, so **ask a device for its value when the hub says that it's back.** Each Update has an `offline_count`.

Going offline makes a confirmed request `idle`, and leaves a pending or failed one as it is. Hubs can be wrong, so the device is still sent every request.

While any device is online, only the online ones **count** for the value, `is_mixed`, a toggle and the status. If every device is offline, they all count. `wake_at` covers offline devices too, so a control that isn't `pending` may still need its timer.

When a report brings a device back, it's **caught up** if all of these are so:
- Its request is pending or failed, and no value is waiting to be sent to it.
- The report doesn't agree with that request, within its tolerance.
- Less than its `catch_up` time has passed since the user chose the value.
- It hasn't been caught up for this choice already.
- It hasn't reported somebody else's change since it was first sent this value. That counts even after a failure or during a hold, and changes are told from echoes and fades as usual. A report that brings the device back, repeats its last or agrees with the request is no such change.

The newest value then goes to that device alone, once its spacing allows, unless a newer choice replaces it or the device reports such a change first. The device is pending from that report on, and the command gets a full timeout. Otherwise the report is judged like any other, and the device counts again, failure and all. So a lamp that obeyed, lost power and came back at full is left there. Nothing else is ever retried.

While any device is online, `dismiss_failure` leaves an offline one its failure and its catch-up. If it comes back and isn't caught up, that failure shows, unless its report agrees. If every device is offline, dismissing clears all their failures, and so calls off those catch-ups.

## Late commands
The value that the user lets go at is always sent, so **a waiting value never expires,** even with a `catch_up` of 0. If your app sleeps while a value waits for its spacing, a tick eight hours later sends it. So does `let_go` an hour into a blind's drag. Where a late command is unsafe, as for a door or a heater, it's up to your app not to send it.

## What's proved
These are proved of every call, in any state and for a group of any size. [rules.stet](rules.stet) has the exact terms. A **choice** is a release, a toggle, or a drag to anywhere but where the control is already held. So a drag to 40 and a release at 40 are two choices, and may be two commands. A value is **queued** while it waits to be sent.
- **Holding.** No report, tick, `mark_offline` or `dismiss_failure` moves a held control, or ends the hold. `release`, `toggle` and `let_go` do end it.
- **Choosing.** A drag or a release draws its value, and a toggle draws the other end of the range. Each choice is sent or queued for every device. Only a newer choice replaces a choice that's queued.
- **Sending.** A call sends each queued value whose device has had its spacing, unless it's held back. It sends that once, and nothing else. Only a choice or a catch-up queues a value, and a device is pending while it has one.
- **Holding back.** A value that a drag chooses is held back from each device that doesn't follow drags, until the next `release`, `toggle` or `let_go`. The device counts as that value meanwhile. Nothing else is ever held back.
- **Deadlines.** Each command gets a deadline one timeout later. Only that device's reports can move it, each to one timeout after the report. A request doesn't fail before its deadline, or stay pending after it.
- **Failing.** If the deadline comes with the device elsewhere, silent or out of date, the device is marked as failed, and so is the control if the device counts. The device stays failed until a new request, a catch-up, a report that agrees, or `dismiss_failure`, which clears just the failed devices that count. An idle device stays idle until a new request.
- **Confirming.** A device is only confirmed while its last report is within its tolerance of the request, and only failed while it isn't or the device is silent. That report may be from before the request.
- **Out of date.** A report goes out of date just when its device is sent a value that it doesn't agree with. Only that device's next accepted report ends that, and until then the device is never confirmed.
- **Silence.** A device goes silent just when it goes offline, or a deadline comes with the device elsewhere or out of date, and no report since its command. Only its own accepted report ends that. A silent device is never confirmed.
- **Offline.** A device is offline just from `mark_offline` until its next accepted report, and `offline_count` and `members` say so. Going offline lets time pass, and then makes a confirmed device idle and leaves any other status alone.
- **Catching up.** A device is caught up just when the five conditions above hold. It then counts as the requested value, and its command is spaced and timed like any other. While it's queued, only a newer choice or somebody else's change calls it off. Which reports are such changes is only tested.
- **Drawing.** Unless the control is held, an Update's `value` is the blend of the values of the devices that count. A failed or idle device counts as its last report, and a confirmed one is within its tolerance of that. The `status` sums up theirs as in the table above. Held or not, `is_mixed` is true just when two of them have different values.
- **Range.** No Update draws a value outside the range. A report within its device's tolerance of the range is accepted, and recorded as the nearest value inside it.
- **Waking.** `wake_at` is the first time at which a pending device is due to be sent its queued value or, if it has none, to reach its deadline. A device whose value is held back is left out, and if that leaves none, there's no `wake_at`. It's always in the future, for the 36,000 years that a Duration can count.
- **Input.** Valid settings and calls are accepted. Others are refused, and change nothing. A time that goes backward counts as the latest one for spacing and deadlines. No call panics.

**Deadlines**, **Failing** and **Silence** share a gap. While a newer value is queued for a device, as it is throughout a blind's drag, the device stays pending even past its last command's deadline. That deadline should stay where it is, and still make a device that hasn't answered silent, but that's only tested.

These rules are also proved, mostly of whole sessions, in [sessions.stet](sessions.stet).
- Whatever calls are made, a device is only sent the user's newest value, and never sooner than its spacing allows.
- A device is sent each choice at most once, or twice if it came back online within its catch-up time. With a catch-up time of 0, or if it never goes offline, it's never twice.
- Once a device has been sent the newest value, and the control has put a report down to somebody else's change, the device is sent nothing until the next choice. The reports that are no such change are [above](#offline-devices).
- A device that doesn't follow drags is only sent the last value that the user let go at, and nothing from a drag's first move to its end. Letting go includes `let_go`, so a lost pointer sends the value that the drag had reached.
- A device is only pending with no `wake_at` if it doesn't follow drags and the control is still held.
- The control is never `confirmed` while a device is offline, or `partial` while none is. While a device is online, the control only fails if an online one has, and if it isn't held, the offline ones' last reports and requests make no difference to its value or status.
- While a device is online, an offline one that has failed stays failed, with its catch-up untouched, until a new choice or its own report.
- Once a device has gone offline, failed with no report since its command, or been sent a value that its last report doesn't agree with, neither it nor the control is confirmed until it reports.
- If the next call after a release is a report within its device's tolerance of that value, even past an end of the range, it's accepted and agrees with the request. The device is then pending or confirmed.
- After a release, a caller who only ticks at each `wake_at` sends the value to every device, and nothing is pending after at most two ticks for each device. If no report comes, and a device is elsewhere or was already silent, that device has then failed, and so has the control if the device counts.

The proofs stop at the Update, so sending its commands and setting the timer are up to you. No rule relies on a check at run time.

## What's only tested
- Telling echoes and fades from outside changes. So it's only tested that an echo or a fade leaves a control still when it isn't held and hides no lost request, that an outside change or a confirmation shows before the deadline, and that a later outside change makes a confirmed request idle and not failed.
- Which reports earn a fade more time. So it's only tested that a slow fade doesn't fail, and that a device which keeps reporting can't keep a request pending forever.
- `on_off`, the settings' defaults, which error a refusal gives, and calls from JavaScript.

The tests use examples, generated steps, and simulated lamps that lag, fade, round, lose commands, lose power and get set by somebody else before, during and after a request. No real device has been tried. [NOTES.md](NOTES.md) says what happens when a report could mean two things.
