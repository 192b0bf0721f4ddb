# Notes

## Open questions
None.

## Rules that must always hold
1. No report moves a control while I'm holding it.
2. The value that I let go at is always sent, to every device, unless I choose a newer one first. A value that's waiting never expires, whatever the catch-up time. Letting go with `let_go` sends the last value that I dragged to.
3. If a device that counts never confirms my request, the control goes back to what the device last reported, and says that it failed. While any device is online, only the online ones count. Otherwise they all do.
4. A device is only sent values that I chose, and never faster than it can take them.
5. Echoes of my own commands, and the fades between them, don't move the control or hide a lost request, even if the device rounds. Somebody else's change does move it. The exception is a request that somebody overtook after its confirmation: if its command lands later, the control follows the device back, fade and all. And once a confirmed device has gone offline, its request is over, so the control follows whatever it reports next, even a late echo.
6. The control doesn't lie to me: once nothing is pending, it shows what the devices that count last reported, give or take their rounding.
7. An out-of-date report never confirms a request. So once a device has gone offline, been sent a value that its last report doesn't agree with, or failed without answering, it confirms nothing until I hear from it again.
8. A device that rounds my value past an end of the range, within its tolerance, has obeyed me, and the control never draws a value outside its range.
9. Only a device that comes back online is caught up: to my newest value, at most once for each choice, and never if it's back too late. A catch-up never undoes a change that the control recognized as somebody else's.
10. While a device is offline, the control never says `confirmed`, and while none is, it never says `partial`. While another is online, the offline one never makes it fail, and has no share in its value once I let go.
11. A device that doesn't follow drags is never sent a value that I only dragged past. While the dragged value waits for me to let go, the device is pending and adds nothing to the wake time. Any other pending device has a wake time.

## Other rules
- A device goes silent at a command's deadline even if a newer value is waiting for its turn or for the end of a drag, though the control then stays `pending`. A command that's followed by another command before its deadline never fails, so it makes no device silent, though it can put the last report out of date.
- Since a report that's just past an end counts as that end, it confirms any request that the end would. A fade's step from one such value to another counts as a repeat, and earns no more time.
- An unknown device's report is refused as out of range if it is, and otherwise as unknown.
- A report is no answer to a command that the same call sends.
- A report is put down to our own command if it matches a recent one, or lies on the way to one that's unanswered. That includes a command that only seemed answered, by a step toward an earlier one's rounded value. An outside change to such a value is shown when the request times out, and as a failure.
- If we send a command within a timeout of somebody else's change, further changes in their direction count as on the way to it too, since they may be the rest of a fade.
- Any other change is shown at once, unless the control is held or has a value waiting to be sent. A pending request still gets its full time, since its command may be on the way.
- Once an outside change has been shown during a request, the control follows every report, even a step of our own fade, until one agrees with the request.
- A request that was dismissed stays `idle`, even if the device comes back to its value.
- A request can be confirmed before its command arrives, if the device was there already or somebody else's fade passed through the value. One that's overtaken after its confirmation stays closed, and so `idle`, even if its command lands later or is lost.
- A last report that looks like an old echo is believed at the timeout, as a failure. Until then the control stays still.
- A confirmed request may fail if somebody soon sets a value that our commands could explain. Click 90 and then 60 on a lamp at 20 that only reports the 60. If somebody sets 30 two seconds later, the control stays at 60 for another timeout, and then shows 30 as `failed`.
- A late echo or a step of a fade turns `confirmed` back to `pending`, without moving the control.
- On, off, on is confirmed by its last echo. If the device sends fewer, it's confirmed at the timeout, provided that the last report agrees and came after the off was sent.
- A fade gets more time for as long as it keeps getting nearer. One that stalls or wobbles fails. A device's first report ever may count as such a step.
- A command stays recent while the device creeps on within its tolerance of it, but not while a reading only flickers there.
- A confirmed control stays at the user's value, and doesn't snap to the device's rounding of it.
- A drag to the value that's already held sends nothing. A release is sent even if a drag has just sent that value, and waits for the spacing like any command.
- A drag with no `press` before it is a choice even if it's to the value that's drawn, and so is a drag away and back. Either holds that value back from a device that doesn't follow drags.
- Apart from a catch-up, a command is never retried. A failed one isn't undone.
- A release is a new choice even if a drag has just chosen that value, so it starts the catch-up time again. `let_go`, and a drag to the value that's already held, don't. That's so even if `let_go` is what sends the value.
- A catch-up that's waiting for its spacing is sent even if the catch-up time runs out, the device reports the value or goes offline again, or I dismiss a failure. If somebody else's change calls it off, the request goes on from where it had got to, and so may show as failed at once.
- A device's first report ever counts as somebody else's change, and calls off its catch-up, if it's online, the report doesn't agree, and no recent command explains it. So does a step of our own fade that comes too late to be recognized.
- A report that brings a device back while a value is waiting for it doesn't use up the catch-up for that choice.
- A value that goes out in the call which says that its device is offline is pending, even if the device's last report agrees.
- A control has no value until a device reports or the user chooses one. A group's blend leaves out devices that have none. So if no online device has a value, the control has none, whatever the offline ones reported.
- A toggle goes to the low end from anywhere above it, and otherwise to the high end. It goes by what's drawn, failed devices that count included, since a lamp that only lost its "off" needs another.
- A time that's earlier than the last call's counts as the last call's.
- Controls know nothing of each other. If two share a device, both need its reports and to be told when it's offline, each spaces out only its own commands, and each sees the other's as outside changes. Each also catches it up to its own newest value, even if the other's is newer.
