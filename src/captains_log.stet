// What a captain logs of the pilots and tugs at a call. logs.stet has the routes that file it.
import json { Json }
import sql { Row }
import ./terms { Category }

// A job is one pilot or one tug attending one movement, so two tugs in and two out are four jobs.
// Hours are added up over the jobs.
pub type Jobs = Int where 0 <= it <= 1000
pub type Hours = Decimal(2) where 0 <= it <= 10_000

pub data Work { jobs: Jobs, hours: Hours }

pub data CaptainsLog is Json, Row {
  pilot_jobs: Jobs,
  pilot_hours: Hours,
  tug_jobs: Jobs,
  tug_hours: Hours,
}

// Whether the log can vouch for charges in this category.
pub fn is_logged(category: Category) -> Bool { category is :pilotage | :towage }

pub fn CaptainsLog.work(self, category: Category) -> Work {
  require is_logged(category)

  if category == :pilotage { return Work { jobs: @pilot_jobs, hours: @pilot_hours } }
  Work { jobs: @tug_jobs, hours: @tug_hours }
}

// ## What the claims mean

// The tug jobs for `towage`, and otherwise the pilots'. A log that hasn't been filed has none.
pub spec fn logged_jobs(log: CaptainsLog?, category: Category) -> Int {
  logged = log else return 0
  if category == :towage { logged.tug_jobs } else { logged.pilot_jobs }
}

// Their hours, in hundredths.
pub spec fn logged_hours(log: CaptainsLog?, category: Category) -> Int {
  logged = log else return 0
  if category == :towage { logged.tug_hours.units } else { logged.pilot_hours.units }
}

// Whether the call had no log before, or this one has fewer of the category's jobs or hours.
pub spec fn is_first_or_lower(
  log: CaptainsLog,
  previous: CaptainsLog?,
  category: Category,
) -> Bool {
  previous is none
    or logged_jobs(log, category) < logged_jobs(previous, category)
    or logged_hours(log, category) < logged_hours(previous, category)
}
