// Vets a call's charges, to find which are accepted and which are held for review. standing.stet
// says what can happen to a charge before that, and holds_spec.stet what the claims' words mean.
import json { Json }
import sql { Row }
import ./captains_log { CaptainsLog, is_logged }
import ./holds_spec {
  covers_all_accepted, covers_all_unreviewed, covers_jobs_if_reviews_fit, is_copy, is_covered,
  is_released_job, is_within_billed, is_within_prior, leaves_room, releases_any, skips_vetting,
  true_reason, would_release,
}
import ./money { Amount }
import ./standing { ChargeToVet }

pub type Hold = no_log | no_job_named | beyond_log | was_beyond_log | repeats_a_charge
pub Hold is Json
pub Hold is Row

pub type Verdict = accepted(Amount) | held(Hold) | rejected

// A later charge counts against this one only if it was accepted first. So no job is released a
// second time, and yet accepting an extra job doesn't hold those that were within the log.
fn yields_to(charge: ChargeToVet, later: ChargeToVet) -> Bool {
  not charge.has_place and later.is_already_accepted(charge.category)
}

// A rejected charge counts here, or sending it again would get it past its review.
fn repeats(charge: ChargeToVet, other: ChargeToVet) -> Bool {
  charge.bill_id != other.bill_id
    and charge.category == other.category
    and charge.amount == other.amount
}

fn reason_to_hold(
  charge: ChargeToVet,
  earlier: [ChargeToVet],
  later: [ChargeToVet],
  log: CaptainsLog?,
) -> Hold? {
  category = charge.category
  if not is_logged(category) {
    return if earlier.any(other => repeats(charge, other)) { :repeats_a_charge } else { none }
  }

  if charge.needs == :review { return :was_beyond_log }
  filed = log else return :no_log
  if charge.jobs == 0 { return :no_job_named }
  logged = filed.work(category)
  jobs = earlier.sum(other => if other.uses_log(category) { other.jobs } else { 0 })
    + later.sum(other => if yields_to(charge, other) { other.jobs } else { 0 })
  hours = earlier.sum(other => if other.uses_log(category) { other.hours } else { 0 })
    + later.sum(other => if yields_to(charge, other) { other.hours } else { 0 })
  is_beyond = jobs + charge.jobs > logged.jobs or hours + charge.hours > logged.hours
  if is_beyond { :beyond_log } else { none }
}

// `earlier` and `later` have the charges entered before and after this one, on any of the call's
// bills.
pub fn verdict(
  charge: ChargeToVet,
  earlier: [ChargeToVet],
  later: [ChargeToVet],
  log: CaptainsLog?,
) -> Verdict {
  // A review or a rejection is the last word.
  claim if skips_vetting(charge) {
    result
      == if charge.allowed_amount == some(0) {
        Verdict.rejected
      } else {
        Verdict.accepted(charge.allowed_amount else charge.amount)
      }
  }

  // Without one, a charge is accepted as it was billed or corrected, or else held.
  claim if not skips_vetting(charge) {
    result == :accepted(charge.allowed_amount else charge.amount) or result is :held(_)
  }

  // The log has to cover it, on top of all that was billed before and not rejected. To be newly
  // accepted, it also has to leave room for the later charges that already are. No log is enough
  // for one that a void would have released.
  claim if not skips_vetting(charge) and charge.category is :pilotage | :towage {
    (result is :accepted(_))
      == (is_covered(charge, earlier, later, log) and charge.needs != :review)
  }

  // Any other is held if it's a copy of one on an earlier bill, and only then.
  claim if not skips_vetting(charge) and charge.category is not :pilotage | :towage {
    (result is :held(_)) == any other in earlier { is_copy(charge, other) }
  }

  // The reviewer is told the true reason.
  claim if result is :held(hold) { hold == true_reason(charge, log) }

  if charge.is_rejected() { return :rejected }
  amount = charge.allowed_amount else charge.amount
  if charge.needs == :nothing { return :accepted(amount) }
  hold = reason_to_hold(charge, earlier, later, log) else return :accepted(amount)
  :held(hold)
}

pub data Vetted { charge: ChargeToVet, verdict: Verdict }

// Takes all of a call's charges, in the order that they were entered.
pub fn vet(charges: [ChargeToVet], log: CaptainsLog?) -> List<Vetted> {
  claim result.size == charges.size
  claim every at in 0..charges.size {
    result[at].charge == charges[at]
      and result[at].verdict == verdict(charges[at], charges[..at], charges[at + 1..], log)
  }

  // However an agent spreads them over lines and bills, no more pilots or tugs get through without
  // a review than the captain logged.
  claim covers_all_unreviewed(result, :pilotage, log)
    and covers_all_unreviewed(result, :towage, log)

  // Whenever a pilot or a tug is newly accepted without a review, the log covers all that the owner
  // then pays for, including what accountants have accepted.
  claim if releases_any(result, :pilotage) { covers_all_accepted(result, :pilotage, log) }
  claim if releases_any(result, :towage) { covers_all_accepted(result, :towage, log) }
  claim every at, one in result { is_released_job(one) == would_release(charges, at, log) }

  // Only a review can take the accepted jobs beyond the log.
  claim covers_jobs_if_reviews_fit(result, charges, :pilotage, log)
    and covers_jobs_if_reviews_fit(result, charges, :towage, log)

  // A copy of a bill doesn't get any other cost paid a second time.
  claim every later in 0..charges.size {
    every first in 0..later {
      if is_copy(charges[later], charges[first]) and result[later].verdict is :accepted(_) {
        skips_vetting(charges[later]) or charges[later].category is :pilotage | :towage
      }
    }
  }

  var vetted = List<Vetted>()
  for at, charge in charges {
    invariant vetted.size == at

    // What's accepted is part of what was billed, and each charge is checked against all of that.
    invariant is_within_billed(vetted, charges[..at], :pilotage)
      and is_within_billed(vetted, charges[..at], :towage)

    // Once a charge is released, there's room for the rest of those that were accepted.
    invariant leaves_room(vetted, charges[at..], :pilotage, log)
    invariant leaves_room(vetted, charges[at..], :towage, log)

    // Until then, all that's paid for was already accepted.
    invariant is_within_prior(vetted, charges[..at], :pilotage)
      and is_within_prior(vetted, charges[..at], :towage)
    invariant covers_jobs_if_reviews_fit(vetted, charges, :pilotage, log)
    invariant covers_jobs_if_reviews_fit(vetted, charges, :towage, log)

    vetted.push(Vetted { charge, verdict: verdict(charge, charges[..at], charges[at + 1..], log) })
  }

  vetted
}
