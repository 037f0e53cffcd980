// What the claims about vetting mean. None of this runs, and it says in its own way what holds.stet
// and standing.stet work out, so that one slip can't change both.
//
// Four tests pick out a category's charges, and each has its sums of jobs and of hours:
//
//   is_unrejected           before vetting   all but the rejected, so held ones too
//   is_prior                before vetting   those of them that are accepted already
//   is_accepted             after vetting    all that the owner pays for
//   is_accepted_unreviewed  after vetting    those of them that no accountant let through
//
// Hours are counted in hundredths.
import ./captains_log { CaptainsLog, logged_hours, logged_jobs }
import ./holds { Hold, Vetted }
import ./standing { ChargeToVet }
import ./terms { Category }

// ## Before vetting

// Whether an accountant has had the last word, by rejecting the charge or by letting it through.
pub spec fn skips_vetting(charge: ChargeToVet) -> Bool {
  charge.needs == :nothing or (charge.allowed_amount is some(allowed) and allowed == 0)
}

// Whether it uses up the log for the charges that come after it.
pub spec fn is_unrejected(charge: ChargeToVet, category: Category) -> Bool {
  charge.category == category and not (charge.allowed_amount is some(allowed) and allowed == 0)
}

// The jobs that those charges use up.
pub spec fn unrejected_jobs(charges: [ChargeToVet], category: Category) -> Int {
  charges.sum(charge => if is_unrejected(charge, category) { charge.jobs } else { 0 })
}

// The hours that they use up.
pub spec fn unrejected_hours(charges: [ChargeToVet], category: Category) -> Int {
  charges.sum(charge => if is_unrejected(charge, category) { charge.hours.units } else { 0 })
}

// Whether it's accepted already, so that even the charges before it have to leave it room.
pub spec fn is_prior(charge: ChargeToVet, category: Category) -> Bool {
  is_unrejected(charge, category) and (charge.has_place or skips_vetting(charge))
}

// The jobs that have to be left for those charges.
pub spec fn prior_jobs(charges: [ChargeToVet], category: Category) -> Int {
  charges.sum(charge => if is_prior(charge, category) { charge.jobs } else { 0 })
}

// The hours that have to be left for them.
pub spec fn prior_hours(charges: [ChargeToVet], category: Category) -> Int {
  charges.sum(charge => if is_prior(charge, category) { charge.hours.units } else { 0 })
}

// Whether a tug or a pilot names a job, and fits in what the others leave of the log.
pub spec fn is_covered(
  charge: ChargeToVet,
  earlier: [ChargeToVet],
  later: [ChargeToVet],
  log: CaptainsLog?,
) -> Bool {
  category = charge.category
  jobs_left = logged_jobs(log, category) - unrejected_jobs(earlier, category) - charge.jobs
  hours_left =
    logged_hours(log, category) - unrejected_hours(earlier, category) - charge.hours.units
  if charge.jobs == 0 { return false }
  if charge.has_place { return jobs_left >= 0 and hours_left >= 0 }
  jobs_left >= prior_jobs(later, category) and hours_left >= prior_hours(later, category)
}

// Whether the charge at this position is a tug or a pilot that vetting would newly accept.
pub spec fn would_release(charges: [ChargeToVet], at: Int, log: CaptainsLog?) -> Bool {
  charge = charges.get(at) else return false
  charge.category is :pilotage | :towage
    and not (skips_vetting(charge) or charge.has_place or charge.needs == :review)
    and is_covered(charge, charges[..at], charges[at + 1..], log)
}

// Whether the log has the jobs of each reviewed charge, on top of those of the prior ones before
// it.
pub spec fn reviews_fit(charges: [ChargeToVet], category: Category, log: CaptainsLog?) -> Bool {
  every at, charge in charges {
    if skips_vetting(charge) and is_unrejected(charge, category) and charge.jobs > 0 {
      prior_jobs(charges[..at], category) + charge.jobs <= logged_jobs(log, category)
    }
  }
}

// Whether another bill has the same amount for the same category.
pub spec fn is_copy(charge: ChargeToVet, other: ChargeToVet) -> Bool {
  charge.category == other.category
    and charge.amount.units == other.amount.units
    and charge.bill_id != other.bill_id
}

// Why the charge is held, if it is.
pub spec fn true_reason(charge: ChargeToVet, log: CaptainsLog?) -> Hold {
  if charge.category is not :pilotage | :towage { return :repeats_a_charge }
  if charge.needs == :review { return :was_beyond_log }
  if log is none { return :no_log }
  if charge.jobs == 0 { :no_job_named } else { :beyond_log }
}

// ## After vetting

// Whether the owner pays for it, whoever accepted it.
pub spec fn is_accepted(one: Vetted, category: Category) -> Bool {
  one.charge.category == category and one.verdict is :accepted(_)
}

// The jobs that the owner pays for.
pub spec fn accepted_jobs(vetted: [Vetted], category: Category) -> Int {
  vetted.sum(one => if is_accepted(one, category) { one.charge.jobs } else { 0 })
}

// The hours that the owner pays for.
pub spec fn accepted_hours(vetted: [Vetted], category: Category) -> Int {
  vetted.sum(one => if is_accepted(one, category) { one.charge.hours.units } else { 0 })
}

// Whether the log has all of those jobs and hours.
pub spec fn covers_all_accepted(vetted: [Vetted], category: Category, log: CaptainsLog?) -> Bool {
  accepted_jobs(vetted, category) <= logged_jobs(log, category)
    and accepted_hours(vetted, category) <= logged_hours(log, category)
}

// Whether the log has all of those jobs, unless a review has gone beyond it.
pub spec fn covers_jobs_if_reviews_fit(
  vetted: [Vetted],
  charges: [ChargeToVet],
  category: Category,
  log: CaptainsLog?,
) -> Bool {
  not reviews_fit(charges, category, log)
    or accepted_jobs(vetted, category) <= logged_jobs(log, category)
}

// Whether it's accepted on the service's word alone.
pub spec fn is_accepted_unreviewed(one: Vetted, category: Category) -> Bool {
  one.charge.category == category and not skips_vetting(one.charge) and one.verdict is :accepted(_)
}

// The jobs that are paid for without a review.
pub spec fn unreviewed_jobs(vetted: [Vetted], category: Category) -> Int {
  vetted.sum(one => if is_accepted_unreviewed(one, category) { one.charge.jobs } else { 0 })
}

// The hours that are paid for without a review.
pub spec fn unreviewed_hours(vetted: [Vetted], category: Category) -> Int {
  vetted.sum(one => if is_accepted_unreviewed(one, category) { one.charge.hours.units } else { 0 })
}

// Whether the log has all of those jobs and hours.
pub spec fn covers_all_unreviewed(vetted: [Vetted], category: Category, log: CaptainsLog?) -> Bool {
  unreviewed_jobs(vetted, category) <= logged_jobs(log, category)
    and unreviewed_hours(vetted, category) <= logged_hours(log, category)
}

// Whether this vetting has newly accepted any of the category's charges without a review.
pub spec fn releases_any(vetted: [Vetted], category: Category) -> Bool {
  vetted.any(one => is_accepted_unreviewed(one, category) and not one.charge.has_place)
}

// Whether this is a tug or a pilot that it has newly accepted without a review.
pub spec fn is_released_job(one: Vetted) -> Bool {
  (is_accepted_unreviewed(one, :pilotage) or is_accepted_unreviewed(one, :towage))
    and not one.charge.has_place
}

// ## Partway through vetting
// These are the invariants of the loop in `holds.vet`.

// Whether what's unreviewed is part of what's accepted, and that is part of what's unrejected.
pub spec fn is_within_billed(vetted: [Vetted], charges: [ChargeToVet], category: Category) -> Bool {
  unreviewed_jobs(vetted, category)
      <= accepted_jobs(vetted, category)
      <= unrejected_jobs(charges, category)
    and unreviewed_hours(vetted, category)
      <= accepted_hours(vetted, category)
      <= unrejected_hours(charges, category)
}

// Whether the log still has room for the prior charges in `rest`, if any charge has been released.
pub spec fn leaves_room(
  vetted: [Vetted],
  rest: [ChargeToVet],
  category: Category,
  log: CaptainsLog?,
) -> Bool {
  if not releases_any(vetted, category) { return true }
  accepted_jobs(vetted, category) + prior_jobs(rest, category) <= logged_jobs(log, category)
    and accepted_hours(vetted, category) + prior_hours(rest, category)
      <= logged_hours(log, category)
}

// Whether no more jobs are accepted than were already, if no charge has been released.
pub spec fn is_within_prior(vetted: [Vetted], charges: [ChargeToVet], category: Category) -> Bool {
  releases_any(vetted, category) or accepted_jobs(vetted, category) <= prior_jobs(charges, category)
}
