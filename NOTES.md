# Notes

## Open questions about the spec
None.

## Rules that must always hold
1. Nothing starts on my machine while I have it on hold, or under a permission that the keeper has seen stopped.
2. Nothing starts on an idle machine unless it grants unattended motion. Nothing starts on one that's in use except a pulse under its current oil grant, where its builder allows that. An oil grant never starts a stage.
3. When the permission that a command was sent under ends, or I interrupt, that command is canceled.
4. An interrupted warm-up gets credit only for the stages that it completed, so no stage is ever skipped.
5. Brief or slow turning never makes a spindle count as warmer.
6. A slide's travel total is reset only after pressure has confirmed an oil pulse to that slide, and never by an interrupted pulse, whatever pressure it reached.
7. A broken oil line isn't pumped without end, however its pulses end, but interruptions alone never make the board say `PULSES FAILED`.
8. No job pulse follows another pulse sooner than the builder's gap.
9. The board never calls a machine ready when it's cold, due for oil or out of contact.
10. When `hold` exits with 0, the hold is recorded, and my machine has shown nothing running or has accepted the cancel.
11. A shutdown never exits with 0 while a command that it last saw running remains uncanceled.
12. A damaged ledger starts nothing on its machine, is never overwritten, and takes no care away from another machine.
13. A crash, or trouble with one machine, breaks none of these for any machine.

## Other rules
### Warm-ups
- A machine with no history gets the longest routine, and each of its slides is due for oil.
- A warm-up is timed for the first booking that needs one, and suits how long the machine will have stood by then. It runs during earlier bookings if the machine is idle. A job that's late, or was finished early, is still warmed for until its booking ends.
- Of two routines that apply and take as long, the one for the longer standing time is run, and then the one for the greater distance.
- If a booking is moved or removed during a warm-up, the running stage still finishes.
- A routine that has credit is resumed, even if a longer one has come to apply during its pause. The credit ends if the routine is edited, or once the pauses since its last completed stage are over `max_pause_minutes` or reach any routine's `after_idle_minutes`. The time between two statuses is a pause, except for up to one stage's length if the second shows that stage running.
- Turning counts as work only in a *spell*: successive polls that show the machine in use, at or above the rpm of its model's slowest stage. More than 5 s without a status ends a spell. Its first 10 s don't count, and whatever doesn't count is a pause. So after a job, spells of just over 10 s keep a spindle `ready`, if no pause between them is long.
- Work warms a spindle once `warming_work_minutes` of it have counted in all. The count starts again after a pause that's over `max_pause_minutes`, or that reaches any routine's `after_idle_minutes`.
- The distance toward a routine starts again only at a completed last stage. Travel that's first seen along with a warm-up's end counts toward the next warm-up.
- A clock that's set back counts as time passing, except toward a gap.

### Oil
- An odometer that goes down is taken to have restarted at 0.
- Oil that's due goes before the next stage, unless the line is still under pressure. Only one command runs on a machine at a time, so a spindle pauses for at least a moment between stages.
- Idle pulses go in shop.json's order, and don't wait for the gap. A job pulse goes to the driest due slide that isn't cut off. Slides with no record tie, however far they've been seen to go, and names sort by their bytes.
- The gap runs from when the call that sent the last pulse, of either kind, was answered or failed. If a crash has lost that time, or an older ledger lacks it, the pulse is taken to have been sent as late as it could have been, which adds up to 18 s.
- Setting the clock doesn't change a gap while the keeper runs. Across a restart, the gap goes by the date or the computer's uptime, whichever has advanced less, so a clock that was set back or a reboot can cost one more gap. If the uptime has gone down, it goes by the date alone.
- `retry-oil` shows on the board at the keeper's next poll, and a due slide is then pulsed before the next stage. Given during a pulse, it takes effect as that pulse ends, and clears that pulse's count too. An order that the keeper can't remove has no effect.

### Which pulses count
A pulse that isn't confirmed has failed or was interrupted. Either way its slide keeps its total and its earlier counts, and stays due. An older ledger's tries all count as failed. The first of these that applies decides:
1. A stop means interrupted, and completing with too little pressure means failed, even if it came just before the keeper's cancel. A pulse that had enough pressure by then goes by the lines below, and resets nothing.
2. A cancel by `hold` means interrupted. So does a refusal (a status of 400 or above), once the next usable status shows that the permission no longer applies: it has ended or been replaced, or the machine has come into or gone out of use. If that pulse was canceled for lost contact meanwhile, its 30 s rest begins at that status.
3. The keeper's first cancel since the pulse was last seen running decides by its reason. It's an interruption if the permission ended or was replaced, the machine came into use, a hold was placed or the keeper was shutting down. It's a failure if the pulse overran, contact was lost, or the keeper couldn't look for a hold or use the ledger. An interruption outranks an overrun that the same poll shows, and a shutdown interrupts even a pulse that no poll has shown. Any other pulse that never began, or that the gateway has forgotten, has failed, whatever became of its permission.
4. Any other pulse that's reported as canceled is interrupted.

### Cancels, stops and holds
- A stage or an idle pulse is canceled when the machine comes into use. Neither the job's end nor a change of `grant` cancels a job pulse.
- A command is canceled after 5 s without a usable status, or if the keeper can't find out whether there's a hold.
- A command that the machine doesn't begin, that runs 15 s past its time or that the keeper doesn't know is canceled, and nothing starts for 30 s.
- SIGHUP, SIGQUIT and SIGXCPU stop the keeper as Ctrl-C does. It ignores Ctrl-Z, and every other signal that it can.
- A permission that a stop has barred stays barred until it has a new name, through later stops and restarts of the gateway or the keeper.
- On a model with a gap, a stop of a command that the keeper has no record of bars both permissions that the poll shows. If it's the last stop of a ledger from before job pulses, it bars the oil grant that's shown, and the same grant as before.
- `hold` records the hold, and then waits 5 s in all for the gateway. If that fails, the hold stays. If the hold can't be placed, nothing is canceled.
- A hold lasts until it's released, across restarts, and shows on the board even with no word from the keeper. A command that's already on its way as a hold is placed is canceled at the keeper's next poll.
- A hold needs only an empty file, so it can usually be placed on a full disk. If that file can't be synced, the hold is in force, but `hold` exits with 1 and says that a power cut may undo it.
- A machine's history and its hold go by its name, so one that's renamed has neither. A hold on a former name is placed, but `hold` exits with 1 and says that the machine may still be running.
- While shop.json is broken, only a machine that has a ledger can be held. For any other name, `hold` exits with 2 and there's no hold.

### Inputs, files and the log
- `job_gap_seconds` has to be a whole number above 0, and not null. A status that can't be used, such as one that lacks a slide's odometer, counts as no answer. An empty `oil_grant` makes one unusable only on a model with a gap, and never keeps `hold` from canceling.
- If bookings.json can't be read, the last good bookings stay in force until a restart, and the board warns. It also warns of a booking for an unknown machine.
- Only one keeper runs in a shop's folder. It reads each ledger only as it starts, and saves it from memory, whatever is done to the file meanwhile. Between runs, removing state/NAME.ledger starts that machine's history again, apart from the stops in state/NAME.stops.
- A ledger that's a link to a missing file is unreadable. An unusable ledger is logged, and doesn't change the keeper's exit code unless a stop that's seen meanwhile can't be saved. state/NAME.stops stays after its stops have been taken into the ledger.
- The keeper gives the disk 2 s to say whether there's a hold, and 10 s to read or save a ledger. Nothing starts on a slower one. The board gives it 2 s for the bookings and for each row, and shows `unknown` for a machine that the keeper hasn't reported on for 5 s.
- While nobody reads the log, up to 10,000 lines wait, and later ones are dropped. So are those still unread 2 s after the keeper has stopped.
