// Lemmas that tie a policy to its accepted changes.
part of history

pub proof fn stays_in_step(before: Policy?, after: Policy, accepted: [Change], change: Change) {
  require is_policy_of(before, accepted) and not has_number(accepted, change.number)
  require is_result_of(after, before, change)
  claim is_policy_of(after, accepted + [change])

  match change.action {
    :open(_, _, _) => {}
    :amend(_, _) => if before is some(policy) { after_amend(policy, after, accepted, change) }
    :cancel(_) => if before is some(policy) { after_cancel(policy, after, accepted, change) }
    :void(_) => if before is some(policy) { after_void(policy, after, accepted, change) }
  }
}

proof fn after_amend(before: Policy, after: Policy, accepted: [Change], change: Change) {
  require is_policy_of(before, accepted) and not has_number(accepted, change.number)
  require change.action is :amend(_, _) and is_result_of(after, before, change)
  claim is_policy_of(after, accepted + [change])

  spec now = accepted + [change]
  prove every other in accepted { is_applied(other, before, accepted) }
  prove has_nothing_else(before, accepted)
  prove not is_voided(accepted, change.number)
  prove has_no_number_twice(now)
  prove has_no_amendment_twice(after.amendments)
  prove has_nothing_else(after, now)
  prove is_applied(change, after, now)
  prove every other in accepted { is_applied(other, after, now) }
}

proof fn after_cancel(before: Policy, after: Policy, accepted: [Change], change: Change) {
  require is_policy_of(before, accepted) and not has_number(accepted, change.number)
  require change.action is :cancel(_) and is_result_of(after, before, change)
  claim is_policy_of(after, accepted + [change])

  spec now = accepted + [change]
  prove every other in accepted { is_applied(other, before, accepted) }
  prove has_nothing_else(before, accepted)
  prove not is_voided(accepted, change.number)
  prove has_no_number_twice(now)
  prove has_no_amendment_twice(after.amendments)
  prove has_nothing_else(after, now)
  prove is_applied(change, after, now)
  prove every other in accepted { is_applied(other, after, now) }
}

proof fn after_void(before: Policy, after: Policy, accepted: [Change], change: Change) {
  require is_policy_of(before, accepted) and not has_number(accepted, change.number)
  require change.action is :void(_) and is_result_of(after, before, change)
  claim is_policy_of(after, accepted + [change])

  spec now = accepted + [change]
  prove every other in accepted { is_applied(other, before, accepted) }
  prove has_nothing_else(before, accepted)
  prove not is_voided(accepted, change.number)
  prove has_no_number_twice(now)
  prove has_no_amendment_twice(after.amendments)
  prove has_nothing_else(after, now)
  prove is_applied(change, after, now)
  prove every other in accepted { is_applied(other, after, now) }
}
