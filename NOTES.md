# Notes

## Open questions about the spec
None.

## Rules that must always hold
1. Nothing starts on my machine while I have it on hold, or while it's idle and doesn't grant unattended motion. Nothing starts while it's in use except a pulse under its current oil grant, where its builder allows that. An oil grant never starts a stage.
2. When the permission that a command was sent under ends, or I interrupt, that command is canceled.
3. An interrupted warm-up gets credit only for the stages that it completed, so no stage is ever skipped.
4. A slide's travel total is reset only after pressure has confirmed an oil pulse to that slide.
5. A broken oil line isn't pumped without end, however its pulses end.
6. The board never calls a machine ready when it's cold, due for oil or out of contact.
7. When `hold` exits with 0, the hold is recorded, and my machine has shown nothing running or has accepted the cancel.
8. A damaged ledger starts nothing on its machine, is never overwritten, and takes no care away from another machine.
9. Brief or slow turning never makes a spindle count as warmer.
10. No job pulse follows another pulse sooner than the builder's gap.
11. Interruptions alone never make the board say `PULSES FAILED`.
12. An interrupted pulse never resets a slide's total, whatever pressure it reached.
13. A shutdown never exits with 0 while a command that it last saw running remains uncanceled.
14. Nothing starts under a permission that the keeper has seen stopped.
15. A crash, or trouble with one machine, breaks none of these for any machine.

## Other rules
- A machine with no history gets the longest routine, and each of its slides is due for oil.
- The routine suits how long the machine will have stood when its job starts. A job that's late, or was finished early, is still warmed for until its booking ends. A warm-up is timed for the first booking that needs one, however many come before, and runs during those if the machine is idle.
- Oil that's due goes before the next stage, unless the line is still under pressure, and only one command runs on a machine at a time. So a spindle pauses for at least a moment between stages.
- On a model without `job_gap_seconds`, a slide that comes due during a long job shows as overdue until the job is over.
- A `job_gap_seconds` of null is a bad value. An empty `oil_grant` makes a status unusable only on a model with a gap, and never keeps `hold` from canceling.
- A job pulse goes to the driest due slide that isn't cut off. Slides with no record tie, however far they've been seen to go, and names sort by their bytes. Idle pulses go in shop.json's order, and don't wait for the gap.
- The gap runs from when the call that sent the last pulse, of either kind, was answered or failed. If a crash loses that time, the pulse is taken to have been sent as late as it could have been, which adds up to 18 s. So is one that was under way in a ledger from before job pulses.
- Setting the clock doesn't change a gap while the keeper runs. Across a restart, the gap goes by the date or the computer's uptime, whichever has advanced less, so a clock that was set back or a reboot can cost one more gap. If the uptime has gone down, it goes by the date alone.
- Neither the job's end nor a change of `grant` cancels a job pulse. A stage or an idle pulse is canceled when the machine comes into use, whatever `oil_grant` says.
- `retry-oil` shows on the board at the keeper's next poll, and a due slide is then pulsed before the next stage. Given during a pulse, it takes effect as that pulse ends, and clears that pulse's count too. An order that the keeper can't remove has no effect.
- Failed oiling doesn't stop a warm-up, though the machine isn't shown as ready.
- If a booking is moved or removed during a warm-up, the running stage still finishes.
- A stop at the machine bars the stopped command's permission, and the other kind as the first poll that reports the stop shows it. Each stays barred until it has a new name, through later stops and restarts of the gateway or the keeper.
- On a model with a gap, a stop of a command that the keeper has no record of bars both permissions that the poll shows.
- A ledger from before job pulses knows of no oil grant. So if the gateway still reports that ledger's last stop, the oil grant that it then shows is barred.
- A hold lasts until it's released, across restarts. A command that's already on its way as a hold is placed is canceled at the keeper's next poll.
- A hold needs only an empty file, so it can usually be placed on a full disk. If that file can't be synced, the hold is in force, but `hold` exits with 1 and says that a power cut may undo it.
- A machine's history and its hold go by its name, so one that's renamed has neither. A hold on a former name is placed, but `hold` exits with 1 and says that the machine may still be running.
- While shop.json is broken, only a machine that has a ledger can be held. For any other name, `hold` exits with 2 and there's no hold.
- A command is canceled after 5 s without a usable status, or if the keeper can't find out whether there's a hold.
- A command that the machine doesn't begin, that runs 15 s past its time or that the keeper doesn't know is canceled, and nothing starts for 30 s.
- Travel made during a pulse stays on the total.
- A pulse counts if it's canceled because the keeper can't find out whether there's a hold.
- A pulse that's canceled for more than one reason goes by the first cancel since it was last seen running. An interruption outranks an overrun that the same poll shows. One that's canceled at shutdown is interrupted, even if no poll has yet shown that it began.
- If a pulse turns out to have ended just before the keeper's cancel arrived, a stop doesn't count and too little pressure does. One that had enough pressure goes by the cancel's reason, and resets nothing.
- A pulse that's reported as canceled is interrupted, unless the keeper has a record of a fault. One that the gateway forgets before the keeper hears how it ended counts as never begun, unless it's known to have been interrupted.
- A start is refused if the gateway answers it with a status of 400 or above. A pulse whose start gets no answer, and that never begins, has failed, whatever became of its permission.
- A refused pulse that's canceled for lost contact counts as failed until the next usable status. If that shows it to be interrupted, its 30 s rest begins then.
- Counts of failed tries in older ledgers stand, whatever caused them. A pulse that such a ledger has as still under way doesn't count if it turns out to be interrupted.
- An odometer that goes down is taken to have restarted at 0. Travel between its last reading and the restart can't be known.
- Work warms a spindle once `warming_work_minutes` of it have counted in all. The count starts again after a pause that's over `max_pause_minutes`, or that reaches any routine's `after_idle_minutes`.
- Travel that's first seen along with a warm-up's end counts toward the next warm-up.
- Work that the keeper didn't see doesn't warm a spindle, and a clock that's set back counts as time passing, except toward a gap.
- A routine that has credit is resumed, even if a longer one has come to apply during its pause. Editing a routine ends any credit for it.
- If bookings.json can't be read, the last good bookings stay in force until a restart, and the board warns. It also warns of a booking for an unknown machine.
- The keeper reads each ledger only as it starts. One that it has loaded is saved from memory, whatever is done to the file meanwhile. Between runs, removing state/NAME.ledger starts that machine's history again, apart from the stops in state/NAME.stops.
- While nobody reads the log, up to 10,000 lines wait, and later ones are dropped. So are those still unread 2 s after the keeper has stopped.
- The keeper gives the disk 2 s to say whether there's a hold, and 10 s to read or save a ledger. Nothing starts on a slower one. The board gives it 2 s for the bookings and for each row.
- Only one keeper runs in a shop's folder. The board shows `unknown` for a machine that the keeper hasn't reported on for 5 s.
