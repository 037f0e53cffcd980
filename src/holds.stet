// Decides which of a port call's charges are accepted, and which are held for review.
import json { Json }
import sql { Row }
import ./money { Amount }
import ./terms { Category }

// A job is one pilot or one tug attending one movement, so two tugs in and two out are four jobs.
// Hours are added up over the jobs.
pub type Jobs = Int where 0 <= it <= 1000
pub type Hours = Decimal(2) where 0 <= it <= 10_000

data Work { jobs: Jobs, hours: Hours }

pub data CaptainsLog is Json, Row {
  pilot_jobs: Jobs,
  pilot_hours: Hours,
  tug_jobs: Jobs,
  tug_hours: Hours,
}

pub fn is_logged(category: Category) -> Bool { category is :pilotage | :towage }

fn CaptainsLog.work(self, category: Category) -> Work {
  require is_logged(category)

  if category == :pilotage { return Work { jobs: @pilot_jobs, hours: @pilot_hours } }
  Work { jobs: @tug_jobs, hours: @tug_hours }
}

// `reviewed_amount` is what an accountant has allowed, which is 0 if they rejected the charge.
// `is_only_corrected` means that this overrules no hold, because they only changed its amount while
// it was accepted, as for a credit note, or restored a rejected tug or pilot, or because their
// review has lapsed. `was_accepted` is how it stood before the change that's being settled.
// `was_beyond_log` means that voiding a bill would have released it, and that no review has
// accepted it since.
pub data Charge is Row {
  bill_id: Int,
  category: Category,
  amount: Amount,
  jobs: Jobs,
  hours: Hours,
  reviewed_amount: Amount?,
  is_only_corrected: Bool,
  was_accepted: Bool,
  was_beyond_log: Bool,
}

pub type Hold = no_log | no_job_named | beyond_log | was_beyond_log | repeats_a_charge
pub Hold is Json
pub Hold is Row

pub type Verdict = accepted(Amount) | held(Hold) | rejected

fn Charge.is_reviewed(self) -> Bool { @reviewed_amount is not none and not @is_only_corrected }

// A held charge uses up the log too, since it may yet be accepted.
fn Charge.uses_log(self, category: Category) -> Bool {
  @category == category and @reviewed_amount != some(0)
}

fn Charge.is_already_accepted(self, category: Category) -> Bool {
  @uses_log(category) and (@was_accepted or @is_reviewed())
}

// A later charge counts against this one only if it was accepted first. So no job is released a
// second time, and yet accepting an extra job doesn't hold those that were within the log.
fn Charge.yields_to(self, later: Charge) -> Bool {
  not @was_accepted and later.is_already_accepted(@category)
}

// A rejected charge counts here, or sending it again would get it past its review.
fn Charge.repeats(self, other: Charge) -> Bool {
  @bill_id != other.bill_id and @category == other.category and @amount == other.amount
}

fn reason_to_hold(charge: Charge, earlier: [Charge], later: [Charge], log: CaptainsLog?) -> Hold? {
  category = charge.category
  if not is_logged(category) {
    return if earlier.any(other => charge.repeats(other)) { :repeats_a_charge } else { none }
  }

  if charge.was_beyond_log { return :was_beyond_log }
  filed = log else return :no_log
  if charge.jobs == 0 { return :no_job_named }
  logged = filed.work(category)
  jobs = earlier.sum(other => if other.uses_log(category) { other.jobs } else { 0 })
    + later.sum(other => if charge.yields_to(other) { other.jobs } else { 0 })
  hours = earlier.sum(other => if other.uses_log(category) { other.hours } else { 0 })
    + later.sum(other => if charge.yields_to(other) { other.hours } else { 0 })
  is_beyond = jobs + charge.jobs > logged.jobs or hours + charge.hours > logged.hours
  if is_beyond { :beyond_log } else { none }
}

// `earlier` and `later` have the charges entered before and after this one, on any of the call's
// bills.
fn verdict(charge: Charge, earlier: [Charge], later: [Charge], log: CaptainsLog?) -> Verdict {
  // A review or a rejection is the last word.
  claim if is_decided(charge) and charge.reviewed_amount is some(allowed) {
    result == if allowed == 0 { Verdict.rejected } else { Verdict.accepted(allowed) }
  }

  // Without one, a charge is accepted as it was billed or corrected, or else held.
  claim if not is_decided(charge) {
    result == :accepted(charge.reviewed_amount else charge.amount) or result is :held(_)
  }

  // The log has to cover it, on top of all that was billed before and not rejected. To be newly
  // accepted, it also has to leave room for the later charges that already are. No log is enough
  // for one that a void would have released.
  claim if not is_decided(charge) and charge.category is :pilotage | :towage {
    (result is :accepted(_))
      == (is_covered(charge, earlier, later, log) and not charge.was_beyond_log)
  }

  // Any other is held if it's a copy of one on an earlier bill, and only then.
  claim if not is_decided(charge) and charge.category is not :pilotage | :towage {
    (result is :held(_)) == any other in earlier { is_copy(charge, other) }
  }

  // The reviewer is told the true reason.
  claim if result is :held(hold) { hold == true_reason(charge, log) }

  if charge.reviewed_amount == some(0) { return :rejected }
  amount = charge.reviewed_amount else charge.amount
  if charge.is_reviewed() { return :accepted(amount) }
  hold = reason_to_hold(charge, earlier, later, log) else return :accepted(amount)
  :held(hold)
}

pub data Vetted { charge: Charge, verdict: Verdict }

// Takes all of a call's charges, in the order that they were entered.
pub fn vet(charges: [Charge], log: CaptainsLog?) -> List<Vetted> {
  claim result.size == charges.size
  claim every at in 0..charges.size {
    result[at].charge == charges[at]
      and result[at].verdict == verdict(charges[at], charges[..at], charges[at + 1..], log)
  }

  // However an agent spreads them over lines and bills, no more pilots or tugs get through without
  // a review than the captain logged.
  claim stays_within(result, :pilotage, log) and stays_within(result, :towage, log)

  // Whenever a pilot or a tug is newly accepted without a review, the log covers all that the owner
  // then pays for, including what accountants have accepted.
  claim if releases_any(result, :pilotage) { covers_all_accepted(result, :pilotage, log) }
  claim if releases_any(result, :towage) { covers_all_accepted(result, :towage, log) }
  claim every at, one in result { is_released_job(one) == would_release(charges, at, log) }

  // Only a review can take the accepted jobs beyond the log.
  claim covers_jobs_if_reviews_fit(result, charges, :pilotage, log)
    and covers_jobs_if_reviews_fit(result, charges, :towage, log)

  // A copy of a bill doesn't get any other cost paid a second time.
  claim every later in 0..charges.size {
    every first in 0..later {
      if is_copy(charges[later], charges[first]) and result[later].verdict is :accepted(_) {
        is_decided(charges[later]) or charges[later].category is :pilotage | :towage
      }
    }
  }

  var vetted = List<Vetted>()
  for at, charge in charges {
    invariant vetted.size == at

    // What got through is part of what was billed, and each charge is checked against all of that.
    invariant was_billed(vetted, charges[..at], :pilotage)
      and was_billed(vetted, charges[..at], :towage)

    // Once a charge is released, there's room for the rest of those that were accepted.
    invariant leaves_room(vetted, charges[at..], :pilotage, log)
    invariant leaves_room(vetted, charges[at..], :towage, log)

    // Until then, all that's paid for was already accepted.
    invariant was_granted(vetted, charges[..at], :pilotage)
      and was_granted(vetted, charges[..at], :towage)
    invariant covers_jobs_if_reviews_fit(vetted, charges, :pilotage, log)
    invariant covers_jobs_if_reviews_fit(vetted, charges, :towage, log)

    vetted.push(Vetted { charge, verdict: verdict(charge, charges[..at], charges[at + 1..], log) })
  }

  vetted
}

// ## When an accepted charge loses its place

// Returns the charges as they're to be vetted. One that's about to be held no longer counts as
// accepted. Otherwise it would hold an earlier one that was restored, until the next change.
pub fn displace(charges: [Charge], log: CaptainsLog?) -> List<Charge> {
  claim result.size == charges.size
  claim every at, charge in charges {
    result[at]
      == if is_displaced(charge, charges[..at], log) {
        Charge { ..charge, was_accepted: false }
      } else {
        charge
      }
  }

  claim if reviews_fit(charges, :pilotage, log) { reviews_fit(result, :pilotage, log) }
  claim if reviews_fit(charges, :towage, log) { reviews_fit(result, :towage, log) }

  var after = List<Charge>()
  for at, charge in charges {
    invariant after.size == at
    invariant granted_jobs(after, :pilotage) <= granted_jobs(charges[..at], :pilotage)
      and granted_jobs(after, :towage) <= granted_jobs(charges[..at], :towage)

    is_held_now = charge.was_accepted
      and is_logged(charge.category)
      and verdict(charge, charges[..at], [], log) is :held(_)
    after.push(if is_held_now { Charge { ..charge, was_accepted: false } } else { charge })
  }

  after
}

// ## When a review lapses

fn lapses(charge: Charge, earlier: [Charge], log: CaptainsLog, previous: CaptainsLog?) -> Bool {
  claim result == is_contradicted(charge, earlier, log, previous)

  category = charge.category
  if not is_logged(category) or charge.jobs == 0 { return false }
  if not charge.is_reviewed() or charge.reviewed_amount == some(0) { return false }
  logged = log.work(category)
  if previous?.work(category) is some(was)
      and logged.jobs >= was.jobs
      and logged.hours >= was.hours {
    return false
  }

  jobs = earlier.sum(other => if other.is_already_accepted(category) { other.jobs } else { 0 })
  hours = earlier.sum(other => if other.is_already_accepted(category) { other.hours } else { 0 })
  jobs + charge.jobs > logged.jobs or hours + charge.hours > logged.hours
}

// Takes all of a call's charges when `log` has just been filed, and returns them as they're to be
// vetted. One whose review lapses counts as held, and as only corrected.
pub fn lapse_reviews(charges: [Charge], log: CaptainsLog, previous: CaptainsLog?) -> List<Charge> {
  claim result.size == charges.size
  claim every at, charge in charges {
    result[at]
      == if is_contradicted(charge, charges[..at], log, previous) {
        Charge { ..charge, is_only_corrected: true, was_accepted: false }
      } else {
        charge
      }
  }

  // The reviews that are left fit a first or a lower log.
  claim if is_first_or_lower(log, previous, :pilotage) { reviews_fit(result, :pilotage, log) }
  claim if is_first_or_lower(log, previous, :towage) { reviews_fit(result, :towage, log) }

  var after = List<Charge>()
  for at, charge in charges {
    invariant after.size == at

    // A lapse only takes jobs away, so a review that fitted still does.
    invariant granted_jobs(after, :pilotage) <= granted_jobs(charges[..at], :pilotage)
      and granted_jobs(after, :towage) <= granted_jobs(charges[..at], :towage)

    after.push(
      if lapses(charge, charges[..at], log, previous) {
        Charge { ..charge, is_only_corrected: true, was_accepted: false }
      } else {
        charge
      }
    )
  }

  after
}

// After a first or a lower log, the owner pays for no more jobs than it has, whoever accepted them.
pub proof fn lower_log_covers_accepted_jobs(
  charges: [Charge],
  log: CaptainsLog,
  previous: CaptainsLog?,
  category: Category,
) {
  require category is :pilotage | :towage, is_first_or_lower(log, previous, category)
  claim jobs_paid_for(vet(displace(lapse_reviews(charges, log, previous), log), log), category)
    <= logged_jobs(log, category)
}

// ## When a bill is voided

// Takes the charges that a void has left on the call, and returns them as they're to be vetted. The
// bill may be about to be entered again, so the room that it frees is no reason to pay a stray tug.
pub fn keep_held(charges: [Charge], log: CaptainsLog?) -> List<Charge> {
  claim result.size == charges.size
  claim every at, charge in charges {
    result[at]
      == if would_release(charges, at, log) {
        Charge { ..charge, was_beyond_log: true }
      } else {
        charge
      }
  }

  vet(charges, log).map(one => {
    charge = one.charge
    is_held_job = is_logged(charge.category) and not charge.is_already_accepted(charge.category)
    if is_held_job and one.verdict is :accepted(_) {
      Charge { ..charge, was_beyond_log: true }
    } else {
      charge
    }
  })
}

// After a void, no tug or pilot is accepted that wasn't already.
pub proof fn void_releases_no_job(charges: [Charge], log: CaptainsLog?, at: Int) {
  require 0 <= at < charges.size
  claim not is_released_job(vet(keep_held(charges, log), log)[at])

  kept = keep_held(charges, log)
  count_alike(kept[..at], charges[..at], charges[at].category)
  count_alike(kept[at + 1..], charges[at + 1..], charges[at].category)
}

// Keeping a charge held changes nothing for the others.
proof fn count_alike(kept: [Charge], charges: [Charge], category: Category) {
  require kept.size == charges.size
  require every at, charge in charges {
    kept[at] == Charge { ..charge, was_beyond_log: kept[at].was_beyond_log }
  }

  claim standing_jobs(kept, category) == standing_jobs(charges, category)
    and standing_hours(kept, category) == standing_hours(charges, category)
    and granted_jobs(kept, category) == granted_jobs(charges, category)
    and granted_hours(kept, category) == granted_hours(charges, category)
}

// ## What the claims mean
// Hours are counted in hundredths here, and a log that hasn't been filed has no work in it.

spec fn logged_jobs(log: CaptainsLog?, category: Category) -> Int {
  logged = log else return 0
  if category == :towage { logged.tug_jobs } else { logged.pilot_jobs }
}

spec fn logged_hours(log: CaptainsLog?, category: Category) -> Int {
  logged = log else return 0
  if category == :towage { logged.tug_hours.units } else { logged.pilot_hours.units }
}

spec fn is_decided(charge: Charge) -> Bool {
  charge.reviewed_amount is some(allowed) and (allowed == 0 or not charge.is_only_corrected)
}

spec fn stands(charge: Charge, category: Category) -> Bool {
  charge.category == category and not (charge.reviewed_amount is some(allowed) and allowed == 0)
}

spec fn standing_jobs(charges: [Charge], category: Category) -> Int {
  charges.sum(charge => if stands(charge, category) { charge.jobs } else { 0 })
}

spec fn standing_hours(charges: [Charge], category: Category) -> Int {
  charges.sum(charge => if stands(charge, category) { charge.hours.units } else { 0 })
}

spec fn is_granted(charge: Charge, category: Category) -> Bool {
  stands(charge, category) and (charge.was_accepted or is_decided(charge))
}

spec fn granted_jobs(charges: [Charge], category: Category) -> Int {
  charges.sum(charge => if is_granted(charge, category) { charge.jobs } else { 0 })
}

spec fn granted_hours(charges: [Charge], category: Category) -> Int {
  charges.sum(charge => if is_granted(charge, category) { charge.hours.units } else { 0 })
}

spec fn is_covered(charge: Charge, earlier: [Charge], later: [Charge], log: CaptainsLog?) -> Bool {
  category = charge.category
  jobs_left = logged_jobs(log, category) - standing_jobs(earlier, category) - charge.jobs
  hours_left = logged_hours(log, category) - standing_hours(earlier, category) - charge.hours.units
  if charge.jobs == 0 { return false }
  if charge.was_accepted { return jobs_left >= 0 and hours_left >= 0 }
  jobs_left >= granted_jobs(later, category) and hours_left >= granted_hours(later, category)
}

spec fn is_displaced(charge: Charge, earlier: [Charge], log: CaptainsLog?) -> Bool {
  charge.category is :pilotage | :towage
    and not is_decided(charge)
    and (charge.was_beyond_log or not is_covered(charge, earlier, [], log))
}

spec fn would_release(charges: [Charge], at: Int, log: CaptainsLog?) -> Bool {
  charge = charges.get(at) else return false
  charge.category is :pilotage | :towage
    and not (is_decided(charge) or charge.was_accepted or charge.was_beyond_log)
    and is_covered(charge, charges[..at], charges[at + 1..], log)
}

spec fn is_first_or_lower(log: CaptainsLog, previous: CaptainsLog?, category: Category) -> Bool {
  previous is none
    or logged_jobs(log, category) < logged_jobs(previous, category)
    or logged_hours(log, category) < logged_hours(previous, category)
}

spec fn is_contradicted(
  charge: Charge,
  earlier: [Charge],
  log: CaptainsLog,
  previous: CaptainsLog?,
) -> Bool {
  category = charge.category
  category is :pilotage | :towage
    and is_first_or_lower(log, previous, category)
    and is_decided(charge)
    and stands(charge, category)
    and charge.jobs > 0
    and (granted_jobs(earlier, category) + charge.jobs > logged_jobs(log, category)
      or granted_hours(earlier, category) + charge.hours.units > logged_hours(log, category))
}

spec fn is_copy(charge: Charge, other: Charge) -> Bool {
  charge.category == other.category
    and charge.amount.units == other.amount.units
    and charge.bill_id != other.bill_id
}

spec fn true_reason(charge: Charge, log: CaptainsLog?) -> Hold {
  if charge.category is not :pilotage | :towage { return :repeats_a_charge }
  if charge.was_beyond_log { return :was_beyond_log }
  if log is none { return :no_log }
  if charge.jobs == 0 { :no_job_named } else { :beyond_log }
}

spec fn got_through(one: Vetted, category: Category) -> Bool {
  one.charge.category == category and not is_decided(one.charge) and one.verdict is :accepted(_)
}

spec fn jobs_through(vetted: [Vetted], category: Category) -> Int {
  vetted.sum(one => if got_through(one, category) { one.charge.jobs } else { 0 })
}

spec fn hours_through(vetted: [Vetted], category: Category) -> Int {
  vetted.sum(one => if got_through(one, category) { one.charge.hours.units } else { 0 })
}

spec fn stays_within(vetted: [Vetted], category: Category, log: CaptainsLog?) -> Bool {
  jobs_through(vetted, category) <= logged_jobs(log, category)
    and hours_through(vetted, category) <= logged_hours(log, category)
}

spec fn releases_any(vetted: [Vetted], category: Category) -> Bool {
  vetted.any(one => got_through(one, category) and not one.charge.was_accepted)
}

spec fn is_released_job(one: Vetted) -> Bool {
  (got_through(one, :pilotage) or got_through(one, :towage)) and not one.charge.was_accepted
}

spec fn is_paid_for(one: Vetted, category: Category) -> Bool {
  one.charge.category == category and one.verdict is :accepted(_)
}

spec fn jobs_paid_for(vetted: [Vetted], category: Category) -> Int {
  vetted.sum(one => if is_paid_for(one, category) { one.charge.jobs } else { 0 })
}

spec fn hours_paid_for(vetted: [Vetted], category: Category) -> Int {
  vetted.sum(one => if is_paid_for(one, category) { one.charge.hours.units } else { 0 })
}

spec fn covers_all_accepted(vetted: [Vetted], category: Category, log: CaptainsLog?) -> Bool {
  jobs_paid_for(vetted, category) <= logged_jobs(log, category)
    and hours_paid_for(vetted, category) <= logged_hours(log, category)
}

spec fn was_billed(vetted: [Vetted], charges: [Charge], category: Category) -> Bool {
  jobs_through(vetted, category)
      <= jobs_paid_for(vetted, category)
      <= standing_jobs(charges, category)
    and hours_through(vetted, category)
      <= hours_paid_for(vetted, category)
      <= standing_hours(charges, category)
}

spec fn leaves_room(
  vetted: [Vetted],
  rest: [Charge],
  category: Category,
  log: CaptainsLog?,
) -> Bool {
  if not releases_any(vetted, category) { return true }
  jobs_paid_for(vetted, category) + granted_jobs(rest, category) <= logged_jobs(log, category)
    and hours_paid_for(vetted, category) + granted_hours(rest, category)
      <= logged_hours(log, category)
}

spec fn was_granted(vetted: [Vetted], charges: [Charge], category: Category) -> Bool {
  releases_any(vetted, category)
    or jobs_paid_for(vetted, category) <= granted_jobs(charges, category)
}

spec fn reviews_fit(charges: [Charge], category: Category, log: CaptainsLog?) -> Bool {
  every at, charge in charges {
    if is_decided(charge) and stands(charge, category) and charge.jobs > 0 {
      granted_jobs(charges[..at], category) + charge.jobs <= logged_jobs(log, category)
    }
  }
}

spec fn covers_jobs_if_reviews_fit(
  vetted: [Vetted],
  charges: [Charge],
  category: Category,
  log: CaptainsLog?,
) -> Bool {
  not reviews_fit(charges, category, log)
    or jobs_paid_for(vetted, category) <= logged_jobs(log, category)
}
