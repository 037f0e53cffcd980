import sim
import tasks

// 8,000 euros were estimated at $10,000.
const estimated = Totals {
  estimate_rate: 0.8,
  estimated: 8000,
  held: 0,
  accepted: 0,
  cost_usd: 0,
  advanced: 0,
  settled: 0,
  paid_usd: 0,
  refunded: 0,
  refunded_usd: 0,
}

// For a call that has at most one payment to the agent, one refund and one charge.
fn figures_of(totals: Totals) -> Figures {
  figures(totals, exchange.Lists {
    sent: item(totals.advanced + totals.settled, totals.paid_usd),
    back: item(totals.refunded, totals.refunded_usd) + item(totals.accepted, totals.cost_usd),
  })
}

fn item(amount: Amount, usd: UsdTotal) -> List<exchange.Item> {
  if amount == 0 { [] } else { [exchange.Item { amount, usd }] }
}

test "a dearer euro is an exchange difference, and not an overrun" {
  found = figures_of(Totals { ..estimated, accepted: 8000, cost_usd: 12_500 })
  expect found.overrun == 0 and found.overrun_usd == 0 and found.exchange_on_bills_usd == 2500
}

test "a cheaper euro doesn't hide an overrun" {
  found = figures_of(Totals { ..estimated, accepted: 8800, cost_usd: 8800 })
  expect found.overrun == 800 and found.overrun_usd == 1000 and found.exchange_on_bills_usd == -2200
}

test "nothing is gained or lost on payments until there's both a bill and a payment" {
  expect figures_of(Totals {
    ..estimated,
    advanced: 8000,
    paid_usd: 11_000,
  }).exchange_on_payments_usd == 0

  expect figures_of(Totals {
    ..estimated,
    accepted: 8000,
    cost_usd: 12_500,
  }).exchange_on_payments_usd == 0
}

test "an advance that covers half of the bill gains on that half" {
  found = figures_of(Totals {
    ..estimated,
    accepted: 8000,
    cost_usd: 12_500,
    advanced: 4000,
    paid_usd: 5000,
  })

  expect found.balance == 4000 and found.exchange_on_payments_usd == -1250
}

test "a canceled call's advance may come back worth less" {
  found = figures_of(Totals {
    ..estimated,
    advanced: 8000,
    paid_usd: 10_000,
    refunded: 8000,
    refunded_usd: 9900,
  })

  expect found.balance == 0 and found.exchange_on_payments_usd == 100 and found.overrun_usd == 0
}

test "any totals have figures" (totals: Totals, lists: exchange.Lists) {
  _ = figures(totals, lists)
}

test "a call that isn't square has no figures without its lists" {
  square = Totals { ..estimated, accepted: 80, cost_usd: 100, advanced: 80, paid_usd: 110 }
  expect figures(square, none).exchange_on_payments_usd == 10

  sim.allow_panics(1)
  open = Totals { ..square, advanced: each(79, 81) }
  expect tasks.isolated(() => figures(open, none)) fails tasks.StopReport { .. }
}

test "adding figures leaves none out" {
  call = figures_of(Totals {
    ..estimated,
    held: 1,
    accepted: each(7000, 9000),
    cost_usd: 12_000,
    advanced: 2,
    settled: 3,
    paid_usd: 4,
    refunded: 6,
    refunded_usd: 7,
  })

  expect Figures {}.plus(call) == call and call.plus(Figures {}) == call
}
