// Which permissions the stops at a machine have barred. Only this file changes the ledger's four
// fields on stops. They aren't a record of their own, since saving one in the same layout takes a
// `format.Flat`, and the board could then no longer say which rule a damaged ledger breaks.
part of ledger

pub fn Ledger.barred_name(self, permission: Permission) -> Grant? {
  match permission {
    :grant => @stopped_grant
    :oil_grant => @stopped_oil_grant
  }
}

// Someone may be reaching in, so a stop bars both kinds of permission.
fn Ledger.take_in_stop(edit self, tables: Tables, stop: Stop) {
  if stop.report.is_same_command(@last_stop) { return }
  own = @permission_of(tables, stop.report)
  @stopped_grant = @name_to_bar(:grant, stop.grant, stop.report, own)
  @stopped_oil_grant = @name_to_bar(:oil_grant, stop.oil_grant, stop.report, own)
  @last_stop = stop.report
}

// A report doesn't say which kind of permission it names. Returns none if it could be either.
fn Ledger.permission_of(self, tables: Tables, stop: Report) -> Permission? {
  if @pending is some(sent) and sent.id == stop.id { return sent.permission }
  if @last_canceled is some(canceled) and canceled.id == stop.id { return canceled.permission }

  // A ledger from before job pulses kept nothing of a stop but its grant.
  is_older_stop = @last_stop is none and @stopped_grant == stop.grant
  if is_older_stop or not tables.oil.allows_job_pulses() { :grant } else { none }
}

// Each kind of permission has room for one barred name. `own` is the stopped command's kind.
fn Ledger.name_to_bar(
  self,
  permission: Permission,
  shown: Grant?,
  stop: Report,
  own: Permission?,
) -> Grant? {
  if own == permission { return stop.grant }
  if shown is not none { return shown }
  if @barred_name(permission) is some(earlier) { return earlier }

  // A command of unknown kind may have run under this one. So its name is barred, or a gateway
  // that showed it again would restart what was stopped.
  if own is none { stop.grant } else { none }
}

// The stops in a lookout's list that haven't been recalled. An older one would undo a later bar.
pub fn Ledger.missed_stops(self, listed: [Stop]) -> List<Stop> {
  last = listed.find_last_where(stop => stop.report.is_same_command(@last_recalled_stop))
  if last is some(at) { listed[at + 1..] } else { listed }
}

// Takes in a stop that was seen while this ledger couldn't be used.
pub fn Ledger.recall_stop(edit self, tables: Tables, stop: Stop) {
  @take_in_stop(tables, stop)
  _ = @settle(tables, stop.report)
  @last_recalled_stop = stop.report
}

pub spec fn keeps_stops(before: Ledger, after: Ledger) -> Bool {
  after.stopped_grant == before.stopped_grant
    and after.stopped_oil_grant == before.stopped_oil_grant
    and after.last_stop == before.last_stop
}

// The stop that this status reports, unless an earlier one did.
pub spec fn new_stop(ledger: Ledger, status: Status) -> Report? {
  latest = try status.command
  is_known =
    ledger.last_stop is some(known) and known.id == latest.id and known.grant == latest.grant
  if latest.state is :stopped and not is_known { latest } else { none }
}

// The permission that a command was sent under, if it's pending or was the last to be canceled.
spec fn sent_under(ledger: Ledger, id: Text) -> Permission? {
  if ledger.pending?.id == id { return ledger.pending?.permission }
  if ledger.last_canceled?.id == id { ledger.last_canceled?.permission } else { none }
}

// A stop bars its command's own permission, and the other kind as this status shows it.
spec fn bars_both_kinds(
  tables: Tables,
  before: Ledger,
  after: Ledger,
  status: Status,
  stop: Report,
) -> Bool {
  bars_shown_grant = after.stopped_grant == (status.grant else before.stopped_grant)
  bars_shown_oil_grant = if status.oil_grant is some(name) and name != "" {
    after.stopped_oil_grant == name
  } else {
    after.stopped_oil_grant == before.stopped_oil_grant
  }

  was_barred_earlier = before.last_stop is none and before.stopped_grant == stop.grant
  match sent_under(before, stop.id) {
    some(:oil_grant) => after.stopped_oil_grant == stop.grant and bars_shown_grant
    none if tables.oil.job_gap_seconds is not none and not was_barred_earlier => {
      (status.grant is none or bars_shown_grant)
        and (status.name_of(:oil_grant) is none or bars_shown_oil_grant)
    }
    else => after.stopped_grant == stop.grant and bars_shown_oil_grant
  }
}
