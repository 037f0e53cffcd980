import ./captains_log { Hours, Jobs }
import ./terms { Category }

const two_pilots_four_tugs = CaptainsLog {
  pilot_jobs: 2,
  pilot_hours: 3,
  tug_jobs: 4,
  tug_hours: 6,
}

fn billed(category: Category, jobs: Jobs = 0, hours: Hours = 0) -> ChargeToVet {
  ChargeToVet {
    id: 1,
    bill_id: 1,
    category,
    amount: 100,
    jobs,
    hours,
    allowed_amount: none,
    needs: :vetting,
    has_place: false,
  }
}

fn holds_of(charges: [ChargeToVet], log: CaptainsLog? = two_pilots_four_tugs) -> List<Hold?> {
  vet(charges, log).map(one => if one.verdict is :held(hold) { some(hold) } else { none })
}

test "a charge may reach the log, but not pass it" {
  expect holds_of([billed(:towage, 4, 6), billed(:pilotage, 2, 3)]) == [none, none]
  expect holds_of([billed(:towage, 5), billed(:pilotage, 3)]) == [:beyond_log, :beyond_log]
  expect holds_of([billed(:towage, 4, 6.01)]) == [:beyond_log]
}

test "a stray tug counts on top of those that were billed before" {
  stray = ChargeToVet { ..billed(:towage, 1), bill_id: 2 }
  expect holds_of([billed(:towage, 3), stray]) == [none, none]
  expect holds_of([billed(:towage, 4), stray]) == [none, :beyond_log]
}

test "a held charge uses up the log until it's rejected" {
  excessive = billed(:towage, 5)
  expect holds_of([excessive, billed(:towage, 4)]) == [:beyond_log, :beyond_log]
  expect holds_of([ChargeToVet { ..excessive, allowed_amount: 0 }, billed(:towage, 4)])
    == [none, none]
}

test "what the log can't vouch for is held" {
  expect holds_of([billed(:pilotage, 1), billed(:waste)], none) == [:no_log, none]
  expect holds_of([billed(:towage, 0, 1)]) == [:no_job_named]
}

test "another bill's copy of a charge is held, even if the first was rejected" {
  allowed_amount: Amount? = each(none, some(0), some(50))
  first = ChargeToVet {
    ..billed(:waste),
    allowed_amount,
    needs: if allowed_amount is none { :vetting } else { :nothing },
  }

  later = ChargeToVet { ..billed(:waste), bill_id: 2 }
  expect holds_of([first, later]) == [none, :repeats_a_charge]
  expect holds_of([first, billed(:waste)]) == [none, none]
  expect holds_of([first, ChargeToVet { ..later, amount: 99 }]) == [none, none]
  expect holds_of([first, ChargeToVet { ..later, category: :crew }]) == [none, none]
}

test "a held charge waits behind a later one that was reviewed, and an accepted one doesn't" {
  first = billed(:towage, 2, 4)
  reviewed = ChargeToVet {
    ..each(billed(:towage, 3), billed(:towage, 1, 3)),
    allowed_amount: 100,
    needs: :nothing,
  }

  expect holds_of([first, reviewed]) == [:beyond_log, none]
  expect holds_of([first, ChargeToVet { ..reviewed, allowed_amount: 0 }]) == [none, none]
  expect holds_of([ChargeToVet { ..first, has_place: true }, reviewed]) == [none, none]
}
