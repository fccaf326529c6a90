# Notes

## Open questions about the spec
- **Is one failed poll "lost contact" for a spell?** It isn't taken to be: as for a cancel, contact is lost after 5 s without a status. So two jogs count as one spell if the keeper misses a break of a few seconds between them. Any failed poll could end a spell instead, but then little work would count on a poor network.

## Rules that must always hold
1. Nothing starts on my machine unless it grants unattended motion, nobody is using it, and I haven't put it on hold.
2. When the grant ends, or I interrupt, whatever the keeper started is canceled.
3. An interrupted warm-up gets credit only for the stages that it completed, so no stage is ever skipped.
4. A slide's travel total is reset only after pressure has confirmed an oil pulse to that slide.
5. A broken oil line isn't pumped without end.
6. The board never calls a machine ready when it's cold, due for oil or out of contact.
7. When `hold` exits with 0, the hold is recorded, and my machine has shown nothing running or has accepted the cancel.
8. A damaged ledger starts nothing on its machine, is never overwritten, and takes no care away from another machine.
9. Brief or slow turning never makes a spindle count as warmer.
10. A crash, or trouble with one machine, breaks none of these for any machine.

## Other rules
- A machine with no history gets the longest routine, and each of its slides is due for oil.
- The routine suits how long the machine will have stood when its job starts. A job that's late, or was finished early, is still warmed for until its booking ends. A machine that's idle during one booking is also warmed for the next.
- Oil that's due goes before the next stage, unless the line is still under pressure, and only one command runs on a machine at a time. So a spindle pauses for at least a moment between stages.
- A pulse needs the grant and an idle machine, so a slide that comes due during a long job shows as overdue until the job is over.
- Failed oiling doesn't stop a warm-up, though the machine isn't shown as ready.
- If a booking is moved or removed during a warm-up, the running stage still finishes.
- After a stop at the machine, nothing starts there until it gives a new grant, even if its gateway or the keeper restarts.
- A hold lasts until it's released, across restarts. A command that's already on its way as a hold is placed is canceled at the keeper's next poll.
- A hold needs only an empty file, so it can usually be placed on a full disk. If that file can't be synced, the hold is in force, but `hold` exits with 1 and says that a power cut may undo it.
- A machine's history and its hold go by its name, so one that's renamed has neither. A hold on a former name is placed, but `hold` exits with 1 and says that the machine may still be running.
- While shop.json is broken, only a machine that has a ledger can be held. For any other name, `hold` exits with 2 and there's no hold.
- A command is canceled after 5 s without a usable status, or if the keeper can't find out whether there's a hold.
- A command that the machine doesn't begin, that runs 15 s past its time or that the keeper doesn't know is canceled, and nothing starts for 30 s.
- Every pulse that's sent counts as a try, even one that's lost or interrupted. Travel made during a pulse stays on the total.
- An odometer that goes down is taken to have restarted at 0. Travel between its last reading and the restart can't be known.
- Work warms a spindle once `warming_work_minutes` of it have counted in all. The count starts again after a pause that's over `max_pause_minutes`, or that reaches any routine's `after_idle_minutes`.
- Travel that's first seen along with a warm-up's end counts toward the next warm-up.
- Work that the keeper didn't see doesn't warm a spindle, and a clock that's set back counts as time passing.
- A routine that has credit is resumed, even if a longer one has come to apply during its pause. Editing a routine ends any credit for it.
- If bookings.json can't be read, the last good bookings stay in force until a restart, and the board warns. It also warns of a booking for an unknown machine.
- The keeper reads each ledger only as it starts. One that it has loaded is saved from memory, whatever is done to the file meanwhile. Between runs, removing state/NAME.ledger starts that machine's history again.
- While nobody reads the log, up to 10,000 lines wait, and later ones are dropped. So are those still unread 2 s after the keeper has stopped.
- The keeper gives the disk 2 s to say whether there's a hold, and 10 s to read or save a ledger. Nothing starts on a slower one. The board gives it 2 s for the bookings and for each row.
- Only one keeper runs in a shop's folder. The board shows `unknown` for a machine that the keeper hasn't reported on for 5 s.
