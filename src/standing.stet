// How a charge stands, and all that can happen to it.
//
// Each `Event` at a call goes through `after`, which says what it does to the call's charges.
// holds.stet then vets them all afresh, and finds each accepted, held or rejected. A void charge is
// left out of both, since nothing more happens to it.
import sql { Row }
import ./captains_log {
  CaptainsLog, Hours, Jobs, is_first_or_lower, is_logged, logged_hours, logged_jobs,
}
import ./holds
import ./holds_spec {
  accepted_jobs, is_covered, is_released_job, is_unrejected, prior_hours, prior_jobs, reviews_fit,
  skips_vetting, unrejected_hours, unrejected_jobs, would_release,
}
import ./money { Amount }
import ./terms { Category }

// What a charge needs before it's accepted, unless it's rejected.
pub type Need =
  | vetting  // The log has to cover a tug or a pilot, and any other charge mustn't be a repeat.
  | review   // A void would have released it, so no log is enough. It's held as `was_beyond_log`.
  | nothing  // An accountant has let it through.

// A line of a bill, and then how it stands.
pub data ChargeToVet {
  id: Int,
  bill_id: Int,
  category: Category,
  amount: Amount,
  jobs: Jobs,
  hours: Hours,

  // From the newest review or correction. If it's 0, the charge is rejected.
  allowed_amount: Amount?,
  needs: Need,

  // A charge has a place in the log from when it's accepted until an event takes that away. Earlier
  // charges that have none are released only if they leave room for it.
  has_place: Bool,
}

pub fn ChargeToVet.is_rejected(self) -> Bool { @allowed_amount == some(0) }

// A held charge uses up the log too, since it may yet be accepted.
pub fn ChargeToVet.uses_log(self, category: Category) -> Bool {
  @category == category and not @is_rejected()
}

pub fn ChargeToVet.is_already_accepted(self, category: Category) -> Bool {
  @uses_log(category) and (@has_place or @needs == :nothing)
}

// ## What can happen

// A review is of a held charge, and a correction is of any other.
pub type Event =
  | bill_entered
  | bill_voided
  | log_filed
  | reviewed(charge_id: Int, amount: Amount)
  | corrected(charge_id: Int, amount: Amount)

// Takes all of a call's charges but the void ones, in the order that they were entered, and returns
// them as they're to be vetted. `log` is the call's newest, and `previous` is the one before it.
pub fn after(
  event: Event,
  charges: [ChargeToVet],
  log: CaptainsLog?,
  previous: CaptainsLog?,
) -> List<ChargeToVet> {
  claim result.size == charges.size

  // Only a review that accepts a tug or a pilot lets it through, or ends its wait for one.
  claim every at, charge in charges {
    if charge.category is :pilotage | :towage and not accepts(event, charge) {
      (result[at].needs != :nothing or charge.needs == :nothing)
        and (result[at].needs == :review or charge.needs != :review)
    }
  }

  // Only a new log makes a review lapse.
  claim every at, charge in charges {
    if event != :log_filed and charge.needs == :nothing and charge.allowed_amount != some(0) {
      result[at].needs == :nothing
    }
  }

  // `void_releases_no_job` is about `keep_held`, so nothing may come after that.
  claim if event == :bill_voided { result == keep_held(displace(charges, log), log) }

  // The event's own effect comes first. A decision changes which charges use up the log. A lapse
  // goes by the charges that were accepted until now, so none may have lost its place yet.
  changed: List<ChargeToVet> = match event {
    :reviewed(id, amount) =>
      charges.map(one => if one.id == id { one.reviewed(amount) } else { one })
    :corrected(id, amount) =>
      charges.map(one => if one.id == id { one.corrected(amount) } else { one })
    :log_filed => lapse_reviews(charges, log else panic("a log has just been filed"), previous)
    :bill_entered | :bill_voided => copy charges
  }

  // That may have left no room for a charge that was accepted.
  placed = displace(changed, log)

  // This comes last because it asks what vetting will release, so it has to see what vetting will.
  if event == :bill_voided { keep_held(placed, log) } else { placed }
}

// ## When an accountant decides

// A review lets a held charge through, unless it rejects it.
fn ChargeToVet.reviewed(self, amount: Amount) -> ChargeToVet {
  // A stray that's rejected is still a stray if it's restored.
  claim if amount == 0 and @needs == :review { result.needs == :review }

  ChargeToVet { ..self, allowed_amount: amount, needs: if amount > 0 { :nothing } else { @needs } }
}

// Correcting an accepted charge changes only its amount. A rejected tug or pilot that's restored
// has to be vetted again, and any other is let through, even if it's a repeat.
fn ChargeToVet.corrected(self, amount: Amount) -> ChargeToVet {
  // No correction gets a tug or a pilot past the log, or out of the review that it waits for.
  claim if @category is :pilotage | :towage {
    (result.needs == :nothing) == (@needs == :nothing and @allowed_amount != some(0))
      and (result.needs == :review) == (@needs == :review)
  }

  needs: Need = if not @is_rejected() or @needs == :review {
    @needs
  } else if is_logged(@category) {
    :vetting
  } else {
    :nothing
  }

  ChargeToVet { ..self, allowed_amount: amount, needs, has_place: @has_place and amount > 0 }
}

// ## When a review lapses

fn lapses(
  charge: ChargeToVet,
  earlier: [ChargeToVet],
  log: CaptainsLog,
  previous: CaptainsLog?,
) -> Bool {
  claim result == is_contradicted(charge, earlier, log, previous)

  category = charge.category
  if not is_logged(category) or charge.jobs == 0 { return false }
  if charge.needs != :nothing or charge.is_rejected() { return false }
  logged = log.work(category)
  if previous?.work(category) is some(was)
      and logged.jobs >= was.jobs
      and logged.hours >= was.hours {
    return false
  }

  jobs = earlier.sum(other => if other.is_already_accepted(category) { other.jobs } else { 0 })
  hours = earlier.sum(other => if other.is_already_accepted(category) { other.hours } else { 0 })
  jobs + charge.jobs > logged.jobs or hours + charge.hours > logged.hours
}

// A charge whose review lapses needs vetting again, and gives up its place. It keeps its amount.
fn lapse_reviews(
  charges: [ChargeToVet],
  log: CaptainsLog,
  previous: CaptainsLog?,
) -> List<ChargeToVet> {
  claim result.size == charges.size
  claim every at, charge in charges {
    result[at]
      == if is_contradicted(charge, charges[..at], log, previous) {
        ChargeToVet { ..charge, needs: :vetting, has_place: false }
      } else {
        charge
      }
  }

  // The reviews that are left fit a first or a lower log.
  claim if is_first_or_lower(log, previous, :pilotage) { reviews_fit(result, :pilotage, log) }
  claim if is_first_or_lower(log, previous, :towage) { reviews_fit(result, :towage, log) }

  var changed = List<ChargeToVet>()
  for at, charge in charges {
    invariant changed.size == at

    // A lapse only takes jobs away, so a review that fitted still does.
    invariant prior_jobs(changed, :pilotage) <= prior_jobs(charges[..at], :pilotage)
      and prior_jobs(changed, :towage) <= prior_jobs(charges[..at], :towage)

    changed.push(
      if lapses(charge, charges[..at], log, previous) {
        ChargeToVet { ..charge, needs: :vetting, has_place: false }
      } else {
        charge
      }
    )
  }

  changed
}

// After a first or a lower log, the owner pays for no more jobs than it has, whoever accepted them.
pub proof fn lower_log_covers_accepted_jobs(
  charges: [ChargeToVet],
  log: CaptainsLog,
  previous: CaptainsLog?,
  category: Category,
) {
  require category is :pilotage | :towage, is_first_or_lower(log, previous, category)
  claim accepted_jobs(holds.vet(after(:log_filed, charges, log, previous), log), category)
    <= logged_jobs(log, category)
}

// ## When an accepted charge loses its place

// One that's about to be held gives up its place first. Otherwise it would hold an earlier one that
// was restored, until the next event.
fn displace(charges: [ChargeToVet], log: CaptainsLog?) -> List<ChargeToVet> {
  claim result.size == charges.size
  claim every at, charge in charges {
    result[at]
      == if is_displaced(charge, charges[..at], log) {
        ChargeToVet { ..charge, has_place: false }
      } else {
        charge
      }
  }

  claim if reviews_fit(charges, :pilotage, log) { reviews_fit(result, :pilotage, log) }
  claim if reviews_fit(charges, :towage, log) { reviews_fit(result, :towage, log) }

  var changed = List<ChargeToVet>()
  for at, charge in charges {
    invariant prior_jobs(changed, :pilotage) <= prior_jobs(charges[..at], :pilotage)
      and prior_jobs(changed, :towage) <= prior_jobs(charges[..at], :towage)

    is_held_now = charge.has_place
      and is_logged(charge.category)
      and holds.verdict(charge, charges[..at], [], log) is :held(_)
    changed.push(if is_held_now { ChargeToVet { ..charge, has_place: false } } else { charge })
  }

  changed
}

// ## When a bill is voided

// The bill may be about to be entered again, so the room that it frees is no reason to pay a stray
// tug.
fn keep_held(charges: [ChargeToVet], log: CaptainsLog?) -> List<ChargeToVet> {
  claim result.size == charges.size
  claim every at, charge in charges {
    result[at]
      == if would_release(charges, at, log) {
        ChargeToVet { ..charge, needs: :review }
      } else {
        charge
      }
  }

  holds.vet(charges, log).map(one => {
    charge = one.charge
    is_held_job = is_logged(charge.category) and not charge.is_already_accepted(charge.category)
    if is_held_job and one.verdict is :accepted(_) {
      ChargeToVet { ..charge, needs: :review }
    } else {
      charge
    }
  })
}

// After a void, no tug or pilot is accepted that wasn't already.
pub proof fn void_releases_no_job(charges: [ChargeToVet], log: CaptainsLog?, at: Int) {
  require 0 <= at < charges.size
  claim not is_released_job(holds.vet(keep_held(charges, log), log)[at])

  kept = keep_held(charges, log)
  count_alike(kept[..at], charges[..at], charges[at].category)
  count_alike(kept[at + 1..], charges[at + 1..], charges[at].category)
}

// Keeping a charge held changes nothing for the others.
proof fn count_alike(kept: [ChargeToVet], charges: [ChargeToVet], category: Category) {
  require kept.size == charges.size
  require every at, charge in charges {
    kept[at] == ChargeToVet { ..charge, needs: kept[at].needs }
      and skips_vetting(kept[at]) == skips_vetting(charge)
  }

  claim unrejected_jobs(kept, category) == unrejected_jobs(charges, category)
    and unrejected_hours(kept, category) == unrejected_hours(charges, category)
    and prior_jobs(kept, category) == prior_jobs(charges, category)
    and prior_hours(kept, category) == prior_hours(charges, category)
}

// ## How a standing is saved

// Shipped migrations name these columns, so they keep the names that they were first given.
// `is_only_corrected` now marks any amount that doesn't let its charge through, so it's also set by
// a lapse or a restoration. A place isn't saved, since just the accepted charges start with one.
pub data Columns is Row { reviewed_amount: Amount?, is_only_corrected: Bool, was_beyond_log: Bool }

pub fn Columns.needs(self) -> Need {
  if @was_beyond_log { return :review }
  if @reviewed_amount is none or @is_only_corrected { :vetting } else { :nothing }
}

pub fn ChargeToVet.columns(self) -> Columns {
  // It's read back as it was saved. Only a decision, which gives an amount, lets a charge through.
  claim result.reviewed_amount == @allowed_amount
  claim if @allowed_amount is not none or @needs != :nothing { result.needs() == @needs }

  Columns {
    reviewed_amount: @allowed_amount,
    is_only_corrected: @allowed_amount is not none and @needs != :nothing,
    was_beyond_log: @needs == :review,
  }
}

// ## What the claims mean
// holds_spec.stet has the other terms.

// Whether the event is a review that accepts all or part of this charge.
spec fn accepts(event: Event, charge: ChargeToVet) -> Bool {
  event is :reviewed(id, amount) and id == charge.id and amount > 0
}

// Whether vetting would hold a tug or a pilot, even if it had to leave no room for later ones.
spec fn is_displaced(charge: ChargeToVet, earlier: [ChargeToVet], log: CaptainsLog?) -> Bool {
  charge.category is :pilotage | :towage
    and not skips_vetting(charge)
    and (charge.needs == :review or not is_covered(charge, earlier, [], log))
}

// Whether a first or a lower log has no room for a reviewed tug or pilot, after the earlier ones
// that were accepted.
spec fn is_contradicted(
  charge: ChargeToVet,
  earlier: [ChargeToVet],
  log: CaptainsLog,
  previous: CaptainsLog?,
) -> Bool {
  category = charge.category
  category is :pilotage | :towage
    and is_first_or_lower(log, previous, category)
    and skips_vetting(charge)
    and is_unrejected(charge, category)
    and charge.jobs > 0
    and (prior_jobs(earlier, category) + charge.jobs > logged_jobs(log, category)
      or prior_hours(earlier, category) + charge.hours.units > logged_hours(log, category))
}
