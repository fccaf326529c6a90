// The counts of failed and interrupted pulses that are held against each slide.
part of ledger

pub fn Ledger.date_pulse(edit self, sent_at: clocks.Reading) { @pulsed_at = sent_at }

// Records that the gateway has refused the pending pulse.
pub fn Ledger.mark_refused(edit self) {
  sent = @pending else panic("a command is pending from before it's sent")
  @refused_pulse = RefusedPulse { id: sent.id, grant: sent.grant, permission: sent.permission }
}

// Adds to what's known of the pending command.
pub fn Ledger.weigh(edit self, evidence: Evidence) {
  claim @pending == (old @pending).map(sent => Pending {
    ..sent,
    verdict: verdicts.weigh(evidence, sent.verdict),
  })

  if edit @pending is some(sent) { sent.verdict = verdicts.weigh(evidence, sent.verdict) }
}

// Only the first status after a refusal can show that the pulse's permission no longer applied.
fn Ledger.explain_refusal(edit self, status: Status) {
  refused = @refused_pulse.take() else return
  has_begun = status.command?.id == refused.id
  if has_begun or status.offers(refused.permission, refused.grant) { return }
  evidence = Evidence.refused_without_permission
  if @pending?.id == refused.id { @weigh(evidence) }

  // It may have been canceled for lost contact meanwhile.
  if @canceled_pulse is some(pulse)
      and pulse.id == refused.id
      and evidence.changes(pulse.verdict()) {
    @recount(evidence)
    @rest = rest_time
  }
}

// Weighs the last evidence on the pulse that was counted as its cancel was accepted.
fn Ledger.recount(edit self, evidence: Evidence) {
  pulse = @canceled_pulse.take() else return
  verdict = verdicts.conclude(verdicts.weigh(evidence, pulse.verdict()))
  move_count(edit @slides[pulse.slide], from: pulse.verdict(), to: verdict)
}

fn move_count(edit slide: Slide, from: Verdict, to: Verdict) {
  if from == to { return }
  match to {
    :interrupted => slide.count_as_interrupted()
    :failed => slide.count_as_failed()
  }
}

pub fn Ledger.allow_more_pulses(edit self) {
  claim every name: Text { pulses_of(@slides, name) == 0 }

  for _, edit slide in @slides { slide.allow_more_tries() }
  @canceled_pulse = none
}

pub spec fn tries_of(slides: Map<Text, Slide>, name: Text) -> Int {
  slides.get(name)?.failed_pulses else 0
}

pub spec fn interruptions_of(slides: Map<Text, Slide>, name: Text) -> Int {
  slides.get(name)?.interrupted_pulses else 0
}

// All the pulses that are held against a slide, however they ended.
pub spec fn pulses_of(slides: Map<Text, Slide>, name: Text) -> Int {
  tries_of(slides, name) + interruptions_of(slides, name)
}

spec fn was_ever_oiled(slides: Map<Text, Slide>, name: Text) -> Bool {
  slides.get(name)?.was_ever_oiled else false
}

spec fn keeps_pulses(before: Map<Text, Slide>, after: Map<Text, Slide>, name: Text) -> Bool {
  tries_of(after, name) == tries_of(before, name)
    and interruptions_of(after, name) == interruptions_of(before, name)
    and was_ever_oiled(after, name) == was_ever_oiled(before, name)
}

spec fn confirms_pulse(tables: Tables, pending: Pending?, report: Report?, name: Text) -> Bool {
  pending is some(sent)
    and sent.task is :oil(slide)
    and slide == name
    and is_completed(sent, report)
    and report is some(latest)
    and latest.peak_kpa is some(peak)
    and peak >= tables.oil.confirm_kpa
}

// Whether this pulse was refused, and the status shows that its permission no longer applies.
pub spec fn excuses_refusal(ledger: Ledger, status: Status, id: Text) -> Bool {
  refused = ledger.refused_pulse else return false
  still_applies = match refused.permission {
    :grant => status.grant == refused.grant and not status.in_use
    :oil_grant => status.oil_grant == refused.grant and status.in_use
  }

  refused.id == id and status.command?.id != id and not still_applies
}

// A slide's count of tries after a status that doesn't confirm a pulse to it.
spec fn tries_after(tables: Tables, ledger: Ledger, status: Status, name: Text) -> Int {
  var tries = tries_of(ledger.slides, name)
  if ledger.canceled_pulse is some(pulse) and pulse.slide == name and pulse.verdict() is :failed {
    if excuses_refusal(ledger, status, pulse.id) { tries = max(tries - 1, 0) }
  }

  latest = status.command else return tries
  if ledger.canceled_pulse is some(pulse) and pulse.id == latest.id and pulse.slide == name {
    is_weak = latest.state is :completed and (latest.peak_kpa else 0) < tables.oil.confirm_kpa
    if is_weak and pulse.verdict() is :interrupted { tries += 1 }
    if latest.state is :stopped and pulse.verdict() is :failed { tries = max(tries - 1, 0) }
  }

  if ledger.pending is some(sent) and sent.id == latest.id and sent.task == :oil(name) {
    is_interrupted =
      latest.state is :stopped or (latest.state is :canceled and sent.verdict != :failed)
    if is_interrupted { return max(tries - 1, 0) }
  }

  tries
}

// The reply to a start only dates a pulse, and says whether it was refused.
pub spec fn is_same_but_for_reply(before: Ledger, after: Ledger) -> Bool {
  identical(after, Ledger {
    ..before,
    pulsed_at: after.pulsed_at,
    refused_pulse: after.refused_pulse,
  })
}
