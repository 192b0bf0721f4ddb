# steady

Keeps switches and sliders responsive while the devices behind them lag. You pass in gestures, device reports and the time. You get back the value to draw, the commands to send, and whether the request is pending, confirmed or failed. Reports need no command identifiers, and the package has no clock or network of its own.

Add it with `stet add DIR home/steady`, where DIR is this folder.

```stet
import home/steady { Device, Update }

fn show(update: Update) {
  for command in update.commands { Console.print("send {command.value} to {command.device}") }
  if update.value is some(value) { Console.print("draw {value}, {update.status}") }
}

fn main() {
  var dimmer = steady.slider(0, 100, [Device { id: "lamp", tolerance: 1 }])
  show(dimmer.report("lamp", 20, 0ms))  // draw 20, idle
  show(dimmer.drag(40, 1000ms))  // send 40; draw 40, pending

  released = dimmer.release(80, 1100ms)
  show(released)  // draw 80, pending. It's too soon to send again.
  if released.wake_at is some(time) { show(dimmer.tick(time)) }  // send 80; draw 80, pending

  show(dimmer.report("lamp", 39, 1500ms))  // An echo: draw 80, pending
  show(dimmer.report("lamp", 79, 1700ms))  // Rounded: draw 80, confirmed
  show(dimmer.report("lamp", 10, 2000ms))  // Somebody else: draw 10, idle
}
```

**Act on every Update:** draw its `value`, send its `commands`, and set your one timer to call `tick` at its `wake_at`. Times count from any fixed start, on a clock that doesn't jump. [demo/main.stet](demo/main.stet) has the whole loop, and `stet run demo/main.stet` builds and runs it.

For JavaScript, build with `stet build steady.stet --lib js -o dist/js`. Names are then in camelCase and times in milliseconds, as in [test/host.mjs](test/host.mjs).

## Calls

| Call | When |
|-|-|
| `slider(low, high, devices, blend)` | Makes a control. Values are 32-bit whole numbers, so count a thermostat in tenths. |
| `on_off(devices, blend)` | Makes a switch, which is 0 or 1. |
| `press(now)`, `drag(value, now)` | The user holds the control, or moves it. |
| `release(value, now)` | They let go. Use it alone for a click, a key or a preset. |
| `toggle(now)` | They tap a switch. |
| `let_go(now)` | The hold ends with no new value, as when the pointer is lost. A hold never ends by itself. |
| `report(device, value, now)` | A device says what its value is. |
| `tick(now)` | The timer fires. |
| `dismiss_failure(now)` | The user has seen the failure. |
| `members()` | Gives each device's last report and status, to say which one failed. |

A value outside the range, or an unknown device, is refused and changes nothing.

| A Device's setting | Default | Meaning |
|-|-|-|
| `spacing` | 200 ms | The least time between two commands. Only the newest value waits for its turn. |
| `timeout` | 3 s | How long an answer, or the next step of a fade, may take. Make it longer than the round trip plus the gap between two steps. |
| `tolerance` | 0 | How far it may round. For steps of 10, that's 5 if it takes the nearest, and 9 if it rounds up or down. |
| `reports_out_of_order` | false | Whether a fade's steps can follow the report of its end, as when a lamp announces its target first. |

With several devices, each request goes to all of them, each at its own pace. When they differ, `is_mixed` is true and the value is their `:average` (a slider's default), `:highest` (a switch's) or `:lowest`.

| Status | Meaning |
|-|-|
| `failed` | Some device didn't reach the value in time, so its last report is used. This lasts until a new request, a late confirmation or `dismiss_failure`. |
| `pending` | None has failed, and some device has yet to answer. |
| `confirmed` | Every device's last report agrees with the request. |
| `idle` | There's no request to speak of, or somebody has changed a device since. |

## What's proved
These are proved of single calls, whatever state the control is in.
- No report or tick moves a control that's held.
- A release sends or queues its value for every device. No report, tick, `press`, `let_go` or `dismiss_failure` drops a queued value.
- A tick sends each queued value whose device has had its spacing, and nothing else.
- A tick at or after a pending request's deadline, with the device elsewhere, marks the control as failed and puts that device's value back to its last report.
- A device only counts as confirmed while its last report is within its tolerance of the request.
- No call panics.

Telling echoes and fades from outside changes, setting the deadlines, blending a group's values and choosing its `wake_at` are only tested. The tests use examples, generated steps, and simulated lamps that lag, fade, round and lose commands. No real device has been tried. [NOTES.md](NOTES.md) says what happens when a report could mean two things.
