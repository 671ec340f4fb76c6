// Decides which signals deserve a warning, and what the watch comes to.
import ./signals { SignalSet, sighup }
import ./watch { Watch }

pub table Verdict | exit_code: u8 {
  nothing_seen    | 0
  dangerous       | 1
  failed          | 2
  unclear         | 3
}

// Most signals kill most programs by design. So unless the user chose some, the focus is on the
// usual signal for a reload, those that the process seems to expect, and any that it died of.
pub fn default_focus(watch: Watch) -> SignalSet {
  var candidates = watch.history.prepared_for().list() + [sighup]
  if watch.ending is :killed(signal) { candidates.push(signal) }
  SignalSet.of(candidates.filter(signals.can_be_request))
}

pub fn verdict(watch: Watch, focus: SignalSet) -> Verdict {
  if watch.ending is :failed(_) { return :failed }

  history = watch.history
  risks = focus.list().flat_map(signal => history.forecasts_of(signal).map(run => run.value.risk))
  if risks.has(:harm) or risks.has(:bypass) { return :dangerous }

  coverage = history.coverage
  is_blind = coverage.samples == 0 or coverage.missing_descriptors > 0
  if is_blind or risks.has(:unclear) { :unclear } else { :nothing_seen }
}
