# Reviews

## 2027-01-09, at b20147f
**No bug was found.** The gaps below are all named in README.md or NOTES.md, and are for the owner to decide.

### What was tried
All but the first went through the JavaScript build. Times are in milliseconds.
- README.md's example, from a new project that added the package, and the demo.
- The ticket's six cases.
- 600,000 sessions on newly simulated lamps and blinds, which jump, fade at a fixed speed or over a fixed time, round, are polled, repeat reports, announce their target or answer first with their old value. They met uneven lag, the shortest timeouts that README.md allows, lost commands, outages and earlier outside changes. The control left the user's value or failed in only eight, all of them gap 7.
- A million random calls on mixed groups. Extra ticks, or listing the devices in reverse, changed no answer.
- Odd ids, the widest range, and negative, fractional and `Date.now()` times. Bad values and misspelled settings are refused.
- Size. Each call takes time in proportion to the group, so one report from every device takes 0.07 s for 1,000 devices, 1.4 s for 5,000 and 25 s for 20,000. A drag of 100,000 moves doesn't slow down as it goes, at the default timeout.

### Gaps that could hurt a user, worst first
Each was seen. Sliders run from 0 to 100, and settings that aren't given are the defaults.

1. **A heater that may be on is confirmed as off.** A plug reports 0 at 0, and never again. Toggles at 1000 and 2000 send 1 and 0. A tick at 5000 gives 0, `confirmed`, though neither command was answered. The second command came before the first could fail, so the plug never went silent. Should a request need a fresh report if it follows an unanswered command for another value?
2. **A catch-up time of 0 doesn't stop every late command,** though README.md offers it for a door or a heater. Should a waiting value expire?
   - A switch with `catch_up` 0 reports 1, and is toggled at 1000 and 1100. If the app sleeps before its timer fires, a tick eight hours later sends 1.
   - A blind with `catch_up` 0 is dragged to 90 at 1000, and the end of the drag is lost. `let_go` an hour later sends 90. This bears on the open question in NOTES.md.
3. **A device that's set outside the range stays `confirmed` at its old value.** A thermostat's slider runs from 100 to 300, and 210 is confirmed at 1300. Somebody turns it to frost protection, and its report of 50 is refused. The next tick still gives 210, `confirmed`. Only the refusal warns the caller. Should such a report end the confirmation?
4. **A catch-up can undo somebody else's newer change.** I release 80 at 1000. Somebody turns the lamp off, it reports 0 at 1500, and the control shows 0, then `failed` at 4000. The lamp goes offline at 5000 and comes back with 0 at 20000, which sends it 80. Should an outside change that was shown call off the catch-up?
5. **A blind can miss its catch-up after `let_go`.** An offline blind is dragged to 60 at 1000, and held until `let_go` sends 60 at 32000. It comes back with 0 at 33000, and is sent nothing. With a release in place of `let_go`, it's caught up.
6. **One time from the wrong clock stalls a control.** After a report at `Date.now()`, a release of 40 at 1000 is sent, but one of 60 at 2000 is still waiting at a tick at 1000000, and nothing fails. README.md asks for a clock that doesn't jump, but the caller gets no error.
7. **A working device can be marked as failed.**
   - A blind at 67 loses the 58 that it's sent at 1000. I drag from 1100, and release 67 at 5000. A tick at 8000 gives 67, `failed`. The blind went silent during the drag, with no failure shown, and has no change to report.
   - A lamp at 20 is sent 90 at 1000 and 60 at 1300, and reports only the 60, which is confirmed. Somebody sets 30 at 3600. The control shows 60 until 6600, and then 30, `failed`.
