# Reviews

## 2027-01-08, of 936629b
I ran the built program against pretend gateways, and found three bugs. None starts motion without permission, skips a stage or resets a total wrongly. Unless a case says otherwise, machine `a` is idle with a grant, and X is at 400 of 400 m, with 5 s pulses and 3 tries.

### Bugs, worst first
**1. `retry-oil` does nothing until a warm-up is over.**
- **Input:** X shows `PULSES FAILED`, and its oiler has been repaired. The machine is cold and booked for now, with three 20 s stages. Run `retry-oil a` 2 s into stage 1.
- **Right answer:** `PULSES FAILED` goes, and X is pulsed before stage 2. README.md cuts a slide off only "until `retry-oil`", and NOTES.md says that oil that's due goes before the next stage. A slide that comes due by travel at that moment is pulsed at 20 s.
- **What it did:** It exited with 0, but the board still said `PULSES FAILED` in stages 2 and 3, and X was pulsed only at 61 s. When the job took the machine during stage 3, X went into it unoiled.
- **Also:** Given during the first of three weak pulses, it took effect only after the third, so the broken line got six.

**2. A pulse that `hold` cancels counts as failed if the link then drops.**
- **Input:** `max_tries` is 1, and the oiler is sound. Run `hold a` during X's pulse. The gateway cancels the pulse, but the link drops before its reply, for 8 s. It then reports the pulse as `canceled`. Run `release a`.
- **Right answer:** `oil X (400 of 400 m)`, and then another pulse. README.md and the ticket's rule 1 say that a pulse that `hold` cancels doesn't count. With a replaced grant in place of the hold, and the same outage, X is pulsed again.
- **What it did:** `hold` rightly exited with 1. The board then said `oil X (400 of 400 m, PULSES FAILED)`, and X got no pulse in the 40 s after the release. It also says `PULSES FAILED` if the keeper is down for the hold, and is started during the outage.

**3. The board hides a hold while the keeper is up and the machine is `unknown`.**
- **Input:** With the keeper up, run `hold a`, which exits with 0. Then have the gateway answer 503, and run `board`. A held machine with a damaged ledger does it too.
- **Right answer:** The notes have `on hold`. README.md says that the board shows it "even with no word from the keeper", and nothing else tells an operator that the hold is in force.
- **What it did:** `on hold` vanished, leaving `the poll failed: the peer is busy: 503`. Once the keeper was stopped, it came back.

### For the owner to decide
I saw each of these. The documents allow them, or they're the library's way, but they could hurt.
1. **Should the keeper try for longer to cancel as it stops?** With cancels failing for 2 s, SIGTERM gave up after 0.6 s. It exited with 1 and said so, and the stage ran on. A second Ctrl-C during those tries ended it at once, with no warning.
2. **Should `hold` wait for a start that's on its way?** With a start that took 1.5 s to arrive, `hold` exited with 0, and the spindle then started and ran for 1 s. When the keeper was killed in between, nothing canceled it.
3. **Should a pulse count if it's refused because its permission has just ended?** Three oil grants that changed between poll and start gave a sound oiler `PULSES FAILED`, with no pulse run. That's the ticket's complaint, and is open in NOTES.md. A stop that the gateway forgets before the next poll counts too.
4. **Should the board warn when every pulse is interrupted?** A line at 0 kPa got 15 pulses in 30 s under changing grants, and showed only as due. This is open in NOTES.md too.
5. **Should a flawed status still get a cancel?** With an odometer missing, a command that the keeper had no record of ran on with no grant. With `spindle_rpm` at -500 and the keeper down, `hold` exited with 1 and canceled nothing.
6. **Should a hold follow the gateway, and not the name?** A held machine was pulsed once it was renamed in shop.json. One that was listed under two host names, and held under one, got five pulses in 8 s.
7. **Should one bad booking void the rest?** With a past booking of no length for another machine, a keeper that had just started warmed nothing. The board warned.
8. **Should the gap allow for a late start?** A pulse that began after its call had timed out was followed 9.2 s later, with a gap of 10 s.

### What else I tried
These gave the right answers:
- The ticket's cases A to D, with kills and restarts added to A and C.
- 80 machines through 100 s of random grants, jobs, stops, holds, kills and restarts. After about 1,850 pulses, every count of tries, total and gap matched the gateways' own account.
- 40 shutdowns at random moments with 200 machines, 199 hung gateways beside a good one, a reply that never ends, a second keeper and a closed terminal.
- A million bookings for 50 machines. Polls stayed within 1.4 s, and the board took 0.4 s.
- Files that were cut short, replaced in use or reached by a link, and state/ removed in use.
- Repeated and misspelled keys, control characters in names, the years 1 and 9999, and the largest odometer and pressure.

These named gaps behave as described: spells of just over 10 s, a routine that's resumed after a longer one applies, a lost state/NAME.fault, plausible damage to a ledger, and `ready` for 5 s after a crash.

I didn't try setting the clock, a reboot, a power cut, a full or hung disk, or a real machine.

### What's called proved
`stet prove` still passed on a scratch copy with these slips, so README.md now says that they're only tested. The committed code has none of them.
- A job pulse goes to the first due slide, and not the driest.
- A confirmed pulse also takes off the travel that was seen while it ran.
- An accepted cancel is recorded under the wrong id or permission, or a stop gives a try back at every poll.
- Between rounds, every command is marked as interrupted.
- `hold` neither writes nor syncs its file, and taking a `retry-oil` order also removes a hold.
- A cancel goes out with the wrong id.
