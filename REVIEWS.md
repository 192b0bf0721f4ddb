# Reviews

## 2027-01-09, at b20147f
**No bug was found.** The gaps below are all named in README.md or NOTES.md, and are for the owner to decide.

### What was tried
All but the first went through the JavaScript build. Times are in milliseconds.
- README.md's example, from a new project that added the package, and the demo.
- The ticket's six cases.
- 600,000 sessions on newly simulated lamps and blinds, which jump, fade at a fixed speed or over a fixed time, round, are polled, repeat reports, announce their target or answer first with their old value. They met uneven lag, the shortest timeouts that README.md allows, lost commands, outages and earlier outside changes. The control left the user's value or failed in only eight, all of them gap 7.
- A million random calls on mixed groups. Extra ticks, or listing the devices in reverse, changed no answer.
- Odd ids, the widest range, and negative, fractional and `Date.now()` times. Bad values and misspelled settings are refused.
- Size. Each call takes time in proportion to the group, so one report from every device takes 0.07 s for 1,000 devices, 1.4 s for 5,000 and 25 s for 20,000. A drag of 100,000 moves doesn't slow down as it goes, at the default timeout.

### Gaps that could hurt a user, worst first
Each was seen. Sliders run from 0 to 100, and settings that aren't given are the defaults.

1. **A heater that may be on is confirmed as off.** A plug reports 0 at 0, and never again. Toggles at 1000 and 2000 send 1 and 0. A tick at 5000 gives 0, `confirmed`, though neither command was answered. The second command came before the first could fail, so the plug never went silent. Should a request need a fresh report if it follows an unanswered command for another value?
2. **A catch-up time of 0 doesn't stop every late command,** though README.md offers it for a door or a heater. Should a waiting value expire?
   - A switch with `catch_up` 0 reports 1, and is toggled at 1000 and 1100. If the app sleeps before its timer fires, a tick eight hours later sends 1.
   - A blind with `catch_up` 0 is dragged to 90 at 1000, and the end of the drag is lost. `let_go` an hour later sends 90. This bears on the open question in NOTES.md.
3. **A device that's set outside the range stays `confirmed` at its old value.** A thermostat's slider runs from 100 to 300, and 210 is confirmed at 1300. Somebody turns it to frost protection, and its report of 50 is refused. The next tick still gives 210, `confirmed`. Only the refusal warns the caller. Should such a report end the confirmation?
4. **A catch-up can undo somebody else's newer change.** I release 80 at 1000. Somebody turns the lamp off, it reports 0 at 1500, and the control shows 0, then `failed` at 4000. The lamp goes offline at 5000 and comes back with 0 at 20000, which sends it 80. Should an outside change that was shown call off the catch-up?
5. **A blind can miss its catch-up after `let_go`.** An offline blind is dragged to 60 at 1000, and held until `let_go` sends 60 at 32000. It comes back with 0 at 33000, and is sent nothing. With a release in place of `let_go`, it's caught up.
6. **One time from the wrong clock stalls a control.** After a report at `Date.now()`, a release of 40 at 1000 is sent, but one of 60 at 2000 is still waiting at a tick at 1000000, and nothing fails. README.md asks for a clock that doesn't jump, but the caller gets no error.
7. **A working device can be marked as failed.**
   - A blind at 67 loses the 58 that it's sent at 1000. I drag from 1100, and release 67 at 5000. A tick at 8000 gives 67, `failed`. The blind went silent during the drag, with no failure shown, and has no change to report.
   - A lamp at 20 is sent 90 at 1000 and 60 at 1300, and reports only the 60, which is confirmed. Somebody sets 30 at 3600. The control shows 60 until 6600, and then 30, `failed`.

## 2027-01-09, second review, at 72d0fca
**One bug was found.** It's rare. Times are in milliseconds, sliders run from 0 to 100, and settings that aren't given are the defaults.

### Bug: a lamp's own fade moves the control, and a lost request is then never marked as failed
**Input.** A slider has one lamp, which rounds to tens, so its `tolerance` is 5. It fades by 25 every 100 ms, and the round trip is one second, well within the timeout. Its reports come in order, and nobody else touches it. Each release is sent at once.

| Time | Call | What the program gave |
|-|-|-|
| 0 | report 0 | 0, `idle` |
| 1000 | release 30 | 30, `pending` |
| 2000 | release 20 | 20, `pending` |
| 2100 | report 25, on the way to 30 | 20, `confirmed` |
| 2200 | report 30 | 20, `pending` |
| 2400 | release 80 | 80, `pending` |
| 2700 | release 20 | 20, `pending` |
| 3100 | report 20, the echo of the first 20 | 20, `confirmed` |
| 3500, 3600, 3700 | reports 45, 70, 80, the fade to my 80 | **45, 70, 80, each `idle`** |

There are two endings:
- **The last command is lost,** so no more reports come. A tick at 20000 gives **80, `idle`**. If instead the lamp is marked offline at 4000, and comes back with 80 at 9000, it's **sent nothing**.
- **The lamp obeys,** and reports 55, 30 and 20 at 3800, 3900 and 4000. The control draws **55, 30 and 20, and stays `idle`**.

**The right answer.** The control should stay at 20 throughout the fade. SPEC.md says that the package "recognizes echoes and gradual ramps", and rule 5 in NOTES.md says that "echoes of my own commands, and the fades between them, don't move the control". Neither of that rule's exceptions applies, since nobody overtook the request and the lamp was online. If the lamp obeys, the control should end at 20, `confirmed`. If the command is lost, it should end at 80, `failed`, by SPEC.md and rule 3, and the lamp that comes back at 9000 should be caught up to 20. The program gives all of those answers if the report at 2100 is 26 in place of 25.

I saw it from JavaScript, and the lost command's `idle` from Stet too. It also happens if the first three releases are drags, and with other values at a tolerance of 1. Of six million simulated sessions that favored nearby values, on lamps that round and fade, 22 moved the control, with round trips from 800 ms up. I read eight of those, and all had this shape.

### What else was tried
- 2.2 million sessions in which clicks, commands, fade steps and reports were interleaved at random. The devices lost or doubled reports, got commands twice, finished one fade before the next, ignored commands while moving, reported only at rest, or rounded differently each time. Two sessions moved the control, both like the bug.
- A million more with commands or reports out of order. With `reports_out_of_order`, swapped reports never moved the control. Without it, see gap 10.
- Three million timed sessions each on lamps that don't round, and on lamps that announce their target. None moved the control. In three million more with slower fades, no working lamp failed.
- The Python and Wasm builds gave the same answers as JavaScript on 300,000 random calls. Eight Python threads shared one control. The C, Rust and Go libraries build, but I didn't call them.
- A tick at exactly `wakeAt` is never too early, with fractional times and settings.
- Long timeouts, which the first review didn't time. With a timeout of an hour and no spacing, a minute's drag at 125 moves a second takes 1.1 s in all. At 1,000 moves a second, half a minute takes 16 s. Ten seconds' drag of 1,000 lamps, with their echoes, takes 6 s.

### More gaps for the owner, worst first
Each was seen. The numbers go on from the first review's.

8. **A catch-up can turn on a heater that I've since turned off,** if it's under two controls, as NOTES.md warns. It's at 0, and goes offline at 500. I turn the room on at 1000, and the heater's own switch off at 5000. It comes back with 0 at 20000, and the room's control sends it 1. Should there be a call that cancels one device's request?
9. **In JavaScript, a misspelled setting silently gets its default.** The first review says that these are refused, but of those that I tried, only Stet's own spellings were, such as `catch_up`. With `catchup: 0`, a heater is still caught up 19 s late, and with `followDrags: false`, a blind is driven by a drag. That's how Stet's JavaScript libraries work (`stet doc JAVASCRIPT.types`). Should README.md warn of it?
10. **Messages that overtake each other can lose a failure.** A lamp at 0 is dragged to 40 at 1000, and released at 40 at 1200 and at 80 at 1400. It reports 40 at 1500, 80 at 1700, and the second 40 at 1800. That gives 40, `idle`, at once. With just one command for 40, or with `reports_out_of_order`, the control holds still and then fails. I don't count it as a bug, since somebody else's change would look the same. Should README.md say to use that setting on any network that can reorder messages?
11. **Dismissing one lamp's failure calls off another's catch-up.** Two lamps are at 50, and one goes offline. A release of 0 at 1000 fails on the online one, and I dismiss that at 5000. The other comes back with 100 at 9000, and is left there with no failure ever shown for it. NOTES.md names this.
12. **A dead lamp that last said "on" keeps its group from being toggled on.** Four toggles, five seconds apart, each send 0 to both lamps. README.md names this.
