// What a new log or a void does to a call's charges, before holds.stet vets them.
import ./captains_log { CaptainsLog, is_first_or_lower, is_logged, logged_hours, logged_jobs }
import ./holds { ChargeToVet }
import ./holds_spec {
  accepted_jobs, is_covered, is_released_job, is_unrejected, prior_hours, prior_jobs, reviews_fit,
  skips_vetting, unrejected_hours, unrejected_jobs, would_release,
}
import ./terms { Category }

// ## When an accepted charge loses its place

// Returns the charges as they're to be vetted. One that's about to be held no longer counts as
// accepted. Otherwise it would hold an earlier one that was restored, until the next change.
pub fn displace(charges: [ChargeToVet], log: CaptainsLog?) -> List<ChargeToVet> {
  claim result.size == charges.size
  claim every at, charge in charges {
    result[at]
      == if is_displaced(charge, charges[..at], log) {
        ChargeToVet { ..charge, was_accepted: false }
      } else {
        charge
      }
  }

  claim if reviews_fit(charges, :pilotage, log) { reviews_fit(result, :pilotage, log) }
  claim if reviews_fit(charges, :towage, log) { reviews_fit(result, :towage, log) }

  var after = List<ChargeToVet>()
  for at, charge in charges {
    invariant after.size == at
    invariant prior_jobs(after, :pilotage) <= prior_jobs(charges[..at], :pilotage)
      and prior_jobs(after, :towage) <= prior_jobs(charges[..at], :towage)

    is_held_now = charge.was_accepted
      and is_logged(charge.category)
      and holds.verdict(charge, charges[..at], [], log) is :held(_)
    after.push(if is_held_now { ChargeToVet { ..charge, was_accepted: false } } else { charge })
  }

  after
}

// ## When a review lapses

fn lapses(
  charge: ChargeToVet,
  earlier: [ChargeToVet],
  log: CaptainsLog,
  previous: CaptainsLog?,
) -> Bool {
  claim result == is_contradicted(charge, earlier, log, previous)

  category = charge.category
  if not is_logged(category) or charge.jobs == 0 { return false }
  if not charge.is_reviewed() or charge.reviewed_amount == some(0) { return false }
  logged = log.work(category)
  if previous?.work(category) is some(was)
      and logged.jobs >= was.jobs
      and logged.hours >= was.hours {
    return false
  }

  jobs = earlier.sum(other => if other.is_already_accepted(category) { other.jobs } else { 0 })
  hours = earlier.sum(other => if other.is_already_accepted(category) { other.hours } else { 0 })
  jobs + charge.jobs > logged.jobs or hours + charge.hours > logged.hours
}

// Takes all of a call's charges when `log` has just been filed, and returns them as they're to be
// vetted. One whose review lapses counts as held, and as only corrected.
pub fn lapse_reviews(
  charges: [ChargeToVet],
  log: CaptainsLog,
  previous: CaptainsLog?,
) -> List<ChargeToVet> {
  claim result.size == charges.size
  claim every at, charge in charges {
    result[at]
      == if is_contradicted(charge, charges[..at], log, previous) {
        ChargeToVet { ..charge, is_only_corrected: true, was_accepted: false }
      } else {
        charge
      }
  }

  // The reviews that are left fit a first or a lower log.
  claim if is_first_or_lower(log, previous, :pilotage) { reviews_fit(result, :pilotage, log) }
  claim if is_first_or_lower(log, previous, :towage) { reviews_fit(result, :towage, log) }

  var after = List<ChargeToVet>()
  for at, charge in charges {
    invariant after.size == at

    // A lapse only takes jobs away, so a review that fitted still does.
    invariant prior_jobs(after, :pilotage) <= prior_jobs(charges[..at], :pilotage)
      and prior_jobs(after, :towage) <= prior_jobs(charges[..at], :towage)

    after.push(
      if lapses(charge, charges[..at], log, previous) {
        ChargeToVet { ..charge, is_only_corrected: true, was_accepted: false }
      } else {
        charge
      }
    )
  }

  after
}

// After a first or a lower log, the owner pays for no more jobs than it has, whoever accepted them.
pub proof fn lower_log_covers_accepted_jobs(
  charges: [ChargeToVet],
  log: CaptainsLog,
  previous: CaptainsLog?,
  category: Category,
) {
  require category is :pilotage | :towage, is_first_or_lower(log, previous, category)
  claim accepted_jobs(
    holds.vet(displace(lapse_reviews(charges, log, previous), log), log),
    category,
  ) <= logged_jobs(log, category)
}

// ## When a bill is voided

// Takes the charges that a void has left on the call, and returns them as they're to be vetted. The
// bill may be about to be entered again, so the room that it frees is no reason to pay a stray tug.
pub fn keep_held(charges: [ChargeToVet], log: CaptainsLog?) -> List<ChargeToVet> {
  claim result.size == charges.size
  claim every at, charge in charges {
    result[at]
      == if would_release(charges, at, log) {
        ChargeToVet { ..charge, was_beyond_log: true }
      } else {
        charge
      }
  }

  holds.vet(charges, log).map(one => {
    charge = one.charge
    is_held_job = is_logged(charge.category) and not charge.is_already_accepted(charge.category)
    if is_held_job and one.verdict is :accepted(_) {
      ChargeToVet { ..charge, was_beyond_log: true }
    } else {
      charge
    }
  })
}

// After a void, no tug or pilot is accepted that wasn't already.
pub proof fn void_releases_no_job(charges: [ChargeToVet], log: CaptainsLog?, at: Int) {
  require 0 <= at < charges.size
  claim not is_released_job(holds.vet(keep_held(charges, log), log)[at])

  kept = keep_held(charges, log)
  count_alike(kept[..at], charges[..at], charges[at].category)
  count_alike(kept[at + 1..], charges[at + 1..], charges[at].category)
}

// Keeping a charge held changes nothing for the others.
proof fn count_alike(kept: [ChargeToVet], charges: [ChargeToVet], category: Category) {
  require kept.size == charges.size
  require every at, charge in charges {
    kept[at] == ChargeToVet { ..charge, was_beyond_log: kept[at].was_beyond_log }
  }

  claim unrejected_jobs(kept, category) == unrejected_jobs(charges, category)
    and unrejected_hours(kept, category) == unrejected_hours(charges, category)
    and prior_jobs(kept, category) == prior_jobs(charges, category)
    and prior_hours(kept, category) == prior_hours(charges, category)
}

// ## What the claims mean
// holds_spec.stet has the other terms.

// Whether vetting would hold a tug or a pilot, even if it had to leave no room for later ones.
spec fn is_displaced(charge: ChargeToVet, earlier: [ChargeToVet], log: CaptainsLog?) -> Bool {
  charge.category is :pilotage | :towage
    and not skips_vetting(charge)
    and (charge.was_beyond_log or not is_covered(charge, earlier, [], log))
}

// Whether a first or a lower log has no room for a reviewed tug or pilot, after the earlier ones
// that were accepted.
spec fn is_contradicted(
  charge: ChargeToVet,
  earlier: [ChargeToVet],
  log: CaptainsLog,
  previous: CaptainsLog?,
) -> Bool {
  category = charge.category
  category is :pilotage | :towage
    and is_first_or_lower(log, previous, category)
    and skips_vetting(charge)
    and is_unrejected(charge, category)
    and charge.jobs > 0
    and (prior_jobs(earlier, category) + charge.jobs > logged_jobs(log, category)
      or prior_hours(earlier, category) + charge.hours.units > logged_hours(log, category))
}
