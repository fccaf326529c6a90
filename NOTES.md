# Notes

## Open questions about the spec
- **How are machines reached?** The spec names no protocol. Each machine is taken to have a small HTTP gateway, which README.md describes. A real control needs an adapter for it.
- **Is an oil pulse a "routine"?** It's treated as one, which is the safer reading: it needs the grant and an idle machine. So a slide that comes due during a long job shows as overdue until the job is over.
- **How does distance choose a warm-up?** A row of the builder's table may ask for a distance as well as a standing time. It's compared with what all slides have traveled since the last full warm-up.
- **Should failed oiling stop a warm-up?** It doesn't, since a warm-up turns only the spindle. The machine isn't shown as ready, though.

## Rules that must always hold
1. Nothing starts on my machine unless it grants unattended motion, nobody is using it, and I haven't put it on hold.
2. When the grant ends, or I interrupt, whatever the keeper started is canceled.
3. An interrupted warm-up gets credit only for the stages that it completed, so no stage is ever skipped.
4. A slide's travel total is reset only after pressure has confirmed an oil pulse to that slide.
5. A broken oil line isn't pumped without end.
6. The board never calls a machine ready when it's cold, due for oil or out of contact.
7. A crash, or trouble with one machine, breaks none of these for any machine.
