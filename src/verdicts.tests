const fault = Evidence.cancel_sent(:failed, is_shutting_down: false)
const interruption = Evidence.cancel_sent(:interrupted, is_shutting_down: false)

test "which evidence outranks which" {
  (story, expected) = each<(List<Evidence>, Verdict)>(
    ([], :failed),
    ([:canceled], :interrupted),
    ([fault, :canceled], :failed),
    ([fault, interruption], :failed),
    ([interruption, fault], :interrupted),
    ([fault, :running, interruption], :interrupted),
    ([interruption, :running, fault], :failed),
    ([:cancel_sent(:failed, is_shutting_down: true), interruption], :interrupted),
    ([fault, :canceled_by_hold], :interrupted),
    ([fault, :refused_without_permission], :interrupted),
    ([:refused_without_permission, fault], :interrupted),
    ([fault, :stopped], :interrupted),
    ([fault, :canceled_by_hold, :completed(has_pressure: false)], :failed),
    ([fault, :completed(has_pressure: true)], :failed),
    ([interruption, :completed(has_pressure: true)], :interrupted),
  )
  var verdict: Verdict? = none
  for evidence in story { verdict = weigh(evidence, verdict) }
  expect conclude(verdict) == expected
}
