# Notes

## Open questions
None.

## Rules that must always hold
1. No report moves a control while I'm holding it.
2. The value that I let go at is always sent, to every device, unless I choose a newer one first. A value that's waiting never expires, whatever the catch-up time. Letting go with `let_go` sends the last value that I dragged to.
3. If a device that counts never confirms my request, the control goes back to what the device last reported, and says that it failed. While any device is online, only the online ones count. Otherwise they all do.
4. A device is only sent values that I chose, and never faster than it can take them.
5. Echoes of my own commands, and the fades between them, don't move the control or hide a lost request, even if the device rounds. Somebody else's change does move it. The exception is a request that somebody overtook after its confirmation: if its command lands later, the control follows the device back, fade and all. And once a confirmed device has gone offline, its request is over, so the control follows whatever it reports next, even a late echo.
6. The control doesn't lie to me: once nothing is pending, it shows what the devices that count last reported, give or take their rounding.
7. An out-of-date report never confirms a request. So once a device has gone offline, been sent a value that its last report doesn't agree with, or failed without answering, it confirms nothing until I hear from it again.
8. A device that rounds my value past an end of the range, within its tolerance, has obeyed me, and the control never draws a value outside its range.
9. Only a device that comes back online is caught up: to my newest value, at most once for each choice, and never if it's back too late. A catch-up never undoes a change that the control recognized as somebody else's.
10. While a device is offline, the control never says `confirmed`, and while none is, it never says `partial`. While another is online, the offline one never makes it fail, and has no share in its value once I let go.
11. A device that doesn't follow drags is never sent a value that I only dragged past. While the dragged value waits for me to let go, the device is pending and adds nothing to the wake time. Any other pending device has a wake time.

## Other rules
These are the ones that SPEC.md and README.md don't give.

### Choosing and sending
- A drag to the value that's already held sends nothing. A drag with no `press` before it is a choice even if it's to the value that's drawn, and so is a drag away and back.
- A release is a new choice even if a drag has just chosen that value. So it's sent again, once its spacing allows, and starts the catch-up time again. `let_go` doesn't start that time, even if it's what sends the value.
- A value that's held back replaces any that was waiting. The device is shown at that value, and its reports are still recorded. A press holds nothing back.
- A toggle goes to the low end from anywhere above it, and otherwise to the high end.
- A failed command isn't undone.

### What a report means
- A report is no answer to a command that the same call sends.
- A report is put down to our own command if it matches a recent one, or lies on the way to one that's unanswered. That includes a command that only seemed answered, by a step toward an earlier one's rounded value. The control then stays still, and `confirmed` turns back to `pending`. If that's the device's last word, it's believed at the timeout, as a failure.
- So a confirmed request may fail if somebody soon sets a value that our commands could explain. Click 90 and then 60 on a lamp at 20 that only reports the 60. If somebody sets 30 two seconds later, the control stays at 60 for another timeout, and then shows 30 as `failed`.
- If we send a command within a timeout of somebody else's change, further changes in their direction count as on the way to it too, since they may be the rest of a fade.
- Any other change is shown at once, unless the control is held or has a value waiting to be sent. A pending request still gets its full time, since its command may be on the way. Meanwhile the control follows every report, even a step of our own fade, until one agrees with the request.
- A fade gets more time for as long as it keeps getting nearer. One that stalls or wobbles fails. A device's first report ever may count as such a step.
- A command stays recent while the device creeps on within its tolerance of it, but not while a reading only flickers there.
- A report that's just past an end is that end in `members` too, and confirms any request that the end would. A fade's step from one such value to another counts as a repeat, and earns no more time.

### Confirming and failing
- A request can be confirmed before its command arrives, if the device was there already or somebody else's fade passed through the value.
- A request that's overtaken after its confirmation, or whose failure was dismissed, stays `idle`. That's so even if its command lands later or is lost, or the device comes back to its value.
- On, off, on is confirmed by its last echo. If the device sends fewer, it's confirmed at the timeout, provided that the last report agrees and came after the off was sent.
- A command that's followed by another before its deadline never fails, though it can put the last report out of date. A value that was never sent puts nothing out of date.
- A refused report or a dismissal leaves a report out of date, and a device offline.
- A confirmed control stays at the user's value, and doesn't snap to the device's rounding of it.

### Offline devices and catch-ups
- Devices start online. Going offline lets time pass first, and then makes a confirmed request `idle` and leaves any other as it is. A value that goes out in that same call is pending, even if the device's last report agrees.
- A device that comes back and isn't caught up has its report judged like any other, and counts again, failure and all. So a lamp that obeyed, lost power and came back at full is left there.
- A report that brings a device back while a value is waiting for it gets no catch-up, and doesn't use up the one for that choice.
- A catch-up goes to that device alone, once its spacing allows, and gets a full timeout. The device is pending from the report that brought it back.
- A catch-up that's waiting is sent even if the catch-up time runs out, the device reports the value or goes offline again, or I dismiss a failure. Only a newer choice or somebody else's change calls it off. After such a change, the request goes on from where it had got to, and so may show as failed at once.
- Somebody else's change rules out a catch-up if it's reported after the value was first sent, even after a failure or during a hold. A report that brings the device back, repeats its last or agrees with the request is no such change. A device's first report ever can be one, if no recent command explains it, and so can a step of our own fade that comes too late to be recognized.
- While any device is online, `dismiss_failure` leaves an offline one its failure and its catch-up. If every device is offline, it clears all their failures, and so calls off those catch-ups.

### Groups, time and input
- A control has no value until a device reports or the user chooses one. A group's blend leaves out devices that have none. So if no online device has a value, the control has none, whatever the offline ones reported.
- `is_mixed` goes by the devices even while the control is held, and `wake_at` covers offline devices too. One member's own status is never `partial`.
- Controls know nothing of each other. If two share a device, both need its reports and to be told when it's offline, each spaces out only its own commands, and each sees the other's as somebody else's changes.
- A time that's earlier than the last call's counts as the last call's.
- An unknown device's report is refused as out of range if it is, and otherwise as unknown.
