# Notes

## Open questions
- **Does a request need a fresh report, if the device already said that it's at that value?** We say no. Many devices only report changes, so waiting would show a false failure. The command is still sent. The price is that a dead device "confirms" the value that it last reported.
- **What if the last report looks like an old echo, and nothing follows it?** Without command identifiers, that could be a report that was overtaken, a command that was overtaken, or a person who chose that very value. The control stays still until the timeout, and then believes the report and shows a failure.

## Rules that must always hold
1. No report moves a control while I'm holding it.
2. The value that I let go at is always sent, to every device, unless I choose a newer one first.
3. If my request is never confirmed, the control goes back to what the device last reported, and says that it failed.
4. A device is only sent values that I chose, and never faster than it can take them.
5. Echoes of my own commands, and the fades between them, don't move the control. Somebody else's change does.
6. The control doesn't lie to me: once nothing is pending, it shows what the devices last reported, give or take their rounding.
