// What a policy's accepted changes mean, for claims. None of this runs. It's stated of the changes
// as they were sent, and never asks in which order they arrived.
import ./change { Amendment, Cancellation, Change }
import ./policy { Policy, is_result_of }

part proofs/history

pub spec fn has_number(accepted: [Change], number: Int) -> Bool {
  any change in accepted { change.number == number }
}

pub spec fn is_voided(accepted: [Change], number: Int) -> Bool {
  any change in accepted { change.action is :void(voided) and voided == number }
}

spec fn opens(change: Change, policy: Policy) -> Bool {
  change.action is :open(effective, expiry, edits)
    and identical(policy.amendments[0], Amendment { number: change.number, effective, edits })
    and policy.expiry == expiry
}

spec fn amends(change: Change, amendment: Amendment) -> Bool {
  change.action is :amend(effective, edits)
    and identical(amendment, Amendment { number: change.number, effective, edits })
}

spec fn cancels(change: Change, cancellation: Cancellation?) -> Bool {
  change.action is :cancel(effective)
    and cancellation == Cancellation { number: change.number, effective }
}

// Whether an accepted change has its effect on the policy.
spec fn is_applied(change: Change, policy: Policy, accepted: [Change]) -> Bool {
  match change.action {
    :open(_, _, _) => opens(change, policy) and not is_voided(accepted, change.number)
    :amend(_, _) => is_voided(accepted, change.number)
      or any i in 1..policy.amendments.size { amends(change, policy.amendments[i]) }
    :cancel(_) => is_voided(accepted, change.number) or cancels(change, policy.cancellation)
    :void(voided) => has_number(accepted, voided)
  }
}

// Whether each part of the policy comes from an accepted change that hasn't been voided.
spec fn has_nothing_else(policy: Policy, accepted: [Change]) -> Bool {
  (any change in accepted { opens(change, policy) })
    and (every i in 1..policy.amendments.size {
      not is_voided(accepted, policy.amendments[i].number)
        and any change in accepted { amends(change, policy.amendments[i]) }
    })
    and if policy.cancellation is some(cancellation) {
      not is_voided(accepted, cancellation.number)
        and any change in accepted { cancels(change, cancellation) }
    }
}

spec fn has_no_number_twice(accepted: [Change]) -> Bool {
  every i in 0..accepted.size {
    every j in 0..i { accepted[i].number != accepted[j].number }
  }
}

spec fn has_no_amendment_twice(amendments: [Amendment]) -> Bool {
  every i in 0..amendments.size {
    every j in 0..i { amendments[i].number != amendments[j].number }
  }
}

// Whether the policy is made of just the accepted changes that are in force, each once.
pub spec fn is_policy_of(current: Policy?, accepted: [Change]) -> Bool {
  opaque
  policy = current else return accepted.is_empty()
  (every change in accepted { is_applied(change, policy, accepted) })
    and has_nothing_else(policy, accepted)
    and has_no_number_twice(accepted)
    and has_no_amendment_twice(policy.amendments)
}
