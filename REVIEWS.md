# Reviews

Still open are the first review's bugs 2 and 3, and the second's 5, 6 and 7. The others are fixed. The owner has settled the first review's questions 3 and 4 as README.md now says, and left the rest as they are.

## 2027-01-08, of 936629b
I ran the built program against pretend gateways, and found three bugs. None starts motion without permission, skips a stage or resets a total wrongly. Unless a case says otherwise, machine `a` is idle with a grant, and X is at 400 of 400 m, with 5 s pulses and 3 tries.

### Bugs, worst first
**1. `retry-oil` does nothing until a warm-up is over.**
- **Input:** X shows `PULSES FAILED`, and its oiler has been repaired. The machine is cold and booked for now, with three 20 s stages. Run `retry-oil a` 2 s into stage 1.
- **Right answer:** `PULSES FAILED` goes, and X is pulsed before stage 2. README.md cuts a slide off only "until `retry-oil`", and NOTES.md says that oil that's due goes before the next stage. A slide that comes due by travel at that moment is pulsed at 20 s.
- **What it did:** It exited with 0, but the board still said `PULSES FAILED` in stages 2 and 3, and X was pulsed only at 61 s. When the job took the machine during stage 3, X went into it unoiled.
- **Also:** Given during the first of three weak pulses, it took effect only after the third, so the broken line got six.

**2. A pulse that `hold` cancels counts as failed if the link then drops.**
- **Input:** `max_tries` is 1, and the oiler is sound. Run `hold a` during X's pulse. The gateway cancels the pulse, but the link drops before its reply, for 8 s. It then reports the pulse as `canceled`. Run `release a`.
- **Right answer:** `oil X (400 of 400 m)`, and then another pulse. README.md and the ticket's rule 1 say that a pulse that `hold` cancels doesn't count. With a replaced grant in place of the hold, and the same outage, X is pulsed again.
- **What it did:** `hold` rightly exited with 1. The board then said `oil X (400 of 400 m, PULSES FAILED)`, and X got no pulse in the 40 s after the release. It also says `PULSES FAILED` if the keeper is down for the hold, and is started during the outage.

**3. The board hides a hold while the keeper is up and the machine is `unknown`.**
- **Input:** With the keeper up, run `hold a`, which exits with 0. Then have the gateway answer 503, and run `board`. A held machine with a damaged ledger does it too.
- **Right answer:** The notes have `on hold`. README.md says that the board shows it "even with no word from the keeper", and nothing else tells an operator that the hold is in force.
- **What it did:** `on hold` vanished, leaving `the poll failed: the peer is busy: 503`. Once the keeper was stopped, it came back.

### For the owner to decide
I saw each of these. The documents allow them, or they're the library's way, but they could hurt.
1. **Should the keeper try for longer to cancel as it stops?** With cancels failing for 2 s, SIGTERM gave up after 0.6 s. It exited with 1 and said so, and the stage ran on. A second Ctrl-C during those tries ended it at once, with no warning.
2. **Should `hold` wait for a start that's on its way?** With a start that took 1.5 s to arrive, `hold` exited with 0, and the spindle then started and ran for 1 s. When the keeper was killed in between, nothing canceled it.
3. **Should a pulse count if it's refused because its permission has just ended?** Three oil grants that changed between poll and start gave a sound oiler `PULSES FAILED`, with no pulse run. That's the ticket's complaint, and is open in NOTES.md. A stop that the gateway forgets before the next poll counts too.
4. **Should the board warn when every pulse is interrupted?** A line at 0 kPa got 15 pulses in 30 s under changing grants, and showed only as due. This is open in NOTES.md too.
5. **Should a flawed status still get a cancel?** With an odometer missing, a command that the keeper had no record of ran on with no grant. With `spindle_rpm` at -500 and the keeper down, `hold` exited with 1 and canceled nothing.
6. **Should a hold follow the gateway, and not the name?** A held machine was pulsed once it was renamed in shop.json. One that was listed under two host names, and held under one, got five pulses in 8 s.
7. **Should one bad booking void the rest?** With a past booking of no length for another machine, a keeper that had just started warmed nothing. The board warned.
8. **Should the gap allow for a late start?** A pulse that began after its call had timed out was followed 9.2 s later, with a gap of 10 s.

### What else I tried
These gave the right answers:
- The ticket's cases A to D, with kills and restarts added to A and C.
- 80 machines through 100 s of random grants, jobs, stops, holds, kills and restarts. After about 1,850 pulses, every count of tries, total and gap matched the gateways' own account.
- 40 shutdowns at random moments with 200 machines, 199 hung gateways beside a good one, a reply that never ends, a second keeper and a closed terminal.
- A million bookings for 50 machines. Polls stayed within 1.4 s, and the board took 0.4 s.
- Files that were cut short, replaced in use or reached by a link, and state/ removed in use.
- Repeated and misspelled keys, control characters in names, the years 1 and 9999, and the largest odometer and pressure.

These named gaps behave as described: spells of just over 10 s, a routine that's resumed after a longer one applies, a lost state/NAME.fault, plausible damage to a ledger, and `ready` for 5 s after a crash.

I didn't try setting the clock, a reboot, a power cut, a full or hung disk, or a real machine.

### What's called proved
`stet prove` still passed on a scratch copy with these slips, so README.md now says that they're only tested. The committed code has none of them.
- A job pulse goes to the first due slide, and not the driest.
- A confirmed pulse also takes off the travel that was seen while it ran.
- An accepted cancel is recorded under the wrong id or permission, or a stop gives a try back at every poll.
- Between rounds, every command is marked as interrupted.
- `hold` neither writes nor syncs its file, and taking a `retry-oil` order also removes a hold.
- A cancel goes out with the wrong id.

## 2027-01-08, second review, of 45022c8
I looked where the first review didn't: warm-up credit and planning, the gateway's connection, a clock that's set, and failing disks. I found seven more bugs in the built program, and the first three can leave a spindle turning when it shouldn't. Bugs 4 and 5 are the easiest to meet, since the others need an outage or a crash. Unless a case says otherwise, machine `a` is idle with grant "n1", cold and booked for now.

### Bugs, worst first
**1. A cooled spindle resumes at top speed, if a poll after a long silence shows its stage running.**
- **Input:** `lead_minutes` is 0, and the one routine applies after 1 idle minute: 500 rpm for 3 s, then 6000 rpm for 10 s. Stage 1 completes, and the link drops for 90 s with stage 2's start on its way. That start arrives as the link returns, just before a poll.
- **Right answer:** The warm-up begins again at 500 rpm, as it does if that start never arrives. README.md ends the credit once the pause reaches `after_idle_minutes`, and says, under what's proved, that "a pause is any time when no stage is seen running".
- **What it did:** It canceled the late stage at once, as an overrun. Then, 30 s later, it sent 6000 rpm to a spindle that had stood for 2 minutes, and afterward the board said `ready`.
- **Also:** It does the same if the keeper is down for 90 s, while a stuck gateway goes on reporting the 10 s stage as `running`, at 0 rpm.

**2. A stop that the keeper sees while a ledger is damaged is forgotten.**
- **Input:** Kill the keeper during a 6000 rpm stage, cut the last byte off its ledger, and press stop at the machine. Run the keeper for 3 s, during which its polls show `stopped`. Restart the gateway, which still shows "n1" but no command. Stop the keeper, put the byte back and start it again.
- **Right answer:** Nothing starts, and the board says `stopped at the machine, needs a new grant`, as it does without the damage. NOTES.md bars that grant through "restarts of the gateway or the keeper".
- **What it did:** After 30 s it started 6000 rpm under "n1".

**3. A shutdown exits with 0, and leaves running a command that the keeper was trying to cancel.**
- **Input:** Kill the keeper during a 60 s stage, remove its ledger and end the grant. Start the keeper while the gateway answers cancels with 503. After 3.4 s, let cancels work again, and send SIGTERM before the next poll.
- **Right answer:** The stage is canceled, as it is if the ledger is kept or damaged. README.md says that SIGTERM "cancels what's running", and that the exit code is 1 if a cancel doesn't get through.
- **What it did:** It sent no cancel as it stopped, didn't say that a command may still be running, and exited with 0. The stage ran on with no grant. It also exits with 0 if cancels are still failing.

**4. A short booking takes away the warm-up of the job after it.**
- **Input:** `lead_minutes` is 1, and a 100 s routine applies after 240 idle minutes. The machine has stood for 237.5 minutes. "probe" is booked from 125 to 155 s from now, and "main" from 165 s.
- **Right answer:** The warm-up runs from 5 to 105 s, as it does if only "main" is booked. It would be over before "probe" begins. SPEC.md starts routines "just ahead of their booked jobs", and README.md has one end `lead_minutes` before its job.
- **What it did:** At 20 s the board said `ready`, with nothing overdue and no notes. The warm-up began only at 155 s, so "main" came due in stage 1 of 3. If "probe" never took the machine, it began at 125 s, and was still in stage 2.

**5. Nothing starts on a gateway that closes its connection after each reply without saying so.**
- **Input:** The gateway replies in HTTP/1.1 with a `content-length`, and closes the connection 10 ms later. X is due, and its oiler is sound.
- **Right answer:** X is oiled and the spindle is warmed, as they are if the reply is HTTP/1.0 or has `connection: close`. HTTP lets a server close between requests, and README.md's duties for a gateway don't forbid it.
- **What it did:** Every poll and cancel worked, but all four starts in 100 s failed with `the connection was closed or reset without a response`. The machine stayed cold, and X showed `PULSES FAILED` with no pulse run. With no delay before the close, one start in four was lost.

**6. An interrupted pulse counts after a crash, if it had earlier outlasted lost contact.**
- **Input:** `max_tries` is 1, with 20 s pulses. During X's pulse the link drops for 6 s, so the keeper's cancels never arrive, and polls then show the pulse running for 3 s. The grant becomes "n2". Kill the keeper just as the gateway takes that cancel, and start it again.
- **Right answer:** X is pulsed again. NOTES.md goes by "the first cancel since it was last seen running", and the ticket's rule 3 holds across restarts. No file was lost.
- **What it did:** It logged `canceled after a fault`, and the board said `PULSES FAILED`.

**7. A crash ends the 30 s rest after an unknown command.**
- **Input:** Start the keeper while a command that it doesn't know is running. Kill it 5 s after its cancel, when the board says `retrying in 25s`, and start it again.
- **Right answer:** Nothing starts for another 25 s. NOTES.md says that after such a cancel "nothing starts for 30 s".
- **What it did:** It started stage 1 at once.

### For the owner to decide
I saw each of these. The documents allow them, but they could hurt.
1. **Should setting the clock fail a sound pulse?** A step of 30 s either way, 1.5 s into a 5 s pulse, got it canceled because "it ran past its time". With `max_tries` 1 the board said `PULSES FAILED`. A step of an hour canceled a stage in the same way.
2. **Should a command that completed during an outage keep its result?** It doesn't if a cancel is the first call to get through afterward. A pulse that had completed at 1500 kPa 7 s earlier counted as failed, and a completed last stage was run again.
3. **Should an odometer that slips back count as restarted?** One that went from 81,200,000 mm to 1 mm less put 81,199 m on a freshly oiled slide.
4. **Should a stage earn credit if the spindle never turned?** With `spindle_rpm` at 0 in every poll, two stages that were reported as completed made a cold machine `ready`.
5. **Should a slow disk end a spell?** With saves that took 4.2 s, 90 s of work left a machine `cold`, though 1 minute was enough and its gateway answered every poll.

### What else I tried
These gave the right answers:
- 300 machines with random tables, and standing times and distances on each side of their limits. Each got the routine that a separate model chose, or none, within 1 s of the right time.
- The clock set an hour each way during a gap, with and without a kill, and a keeper that was frozen for longer than `max_pause_minutes`.
- A disk that was full, read-only, slow or failing its syncs, and a hold or a shutdown during a slow save. No try was lost, and cancels went on.
- 30 holds at once, a cancel that's redirected, URLs with a query or a trailing slash, and machines named `help`, `run` and `-1`.
- Extra fields in a status or a booking, a time zone's offset, a byte order mark, the largest numbers in a table, and pressures on each side of `confirm_kpa`.
- 400 machines for 15 minutes, with their gateways up and with them down. The keeper stayed at 21 to 25 MB, and `board --watch` at 6 MB.

With a limit of 1,024 open files, 500 machines were all warmed, but many of the saves at shutdown failed, and the log said so.

I set the clock and failed the disk by changing the answers to the keeper's own system calls. I didn't try a reboot, a power cut, HTTPS or a real machine.
