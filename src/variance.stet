// Explains why a call didn't cost what was estimated: how much is the agent's doing, and how much
// is the exchange rate's. A positive exchange difference is a loss.
import json { Json }
import sql { Row }
import ./exchange
import ./money { Amount, Local, Rate, Usd }

// Each charge is rounded by itself, so a call's total can be a little more than any one Cost.
pub type UsdTotal = Usd where 0 <= it <= 20_000_000_000_000

// The sums of one call's rows. Those that don't end in _usd are in the port's currency.
pub data Totals is Row {
  estimate_rate: Rate,
  estimated: Amount,
  held: Amount,
  accepted: Amount,
  cost_usd: UsdTotal,
  advanced: Amount,
  settled: Amount,
  paid_usd: UsdTotal,  // for the advances and the settlements
  refunded: Amount,
  refunded_usd: UsdTotal,
}

fn Totals.balance(self) -> Local { @accepted + @refunded - @advanced - @settled }

// A positive balance is owed to the agent, and a negative one is the owner's money in their hands.
pub data Figures is Json {
  estimated: Local = 0,
  held: Local = 0,
  accepted: Local = 0,
  overrun: Local = 0,
  advanced: Local = 0,
  settled: Local = 0,
  refunded: Local = 0,
  balance: Local = 0,
  estimated_usd: Usd = 0,
  overrun_usd: Usd = 0,
  unspent_usd: Usd = 0,
  exchange_on_bills_usd: Usd = 0,
  cost_usd: Usd = 0,
  exchange_on_payments_usd: Usd = 0,
}

// Adds another call in the same currency. What one call saved doesn't offset another's overrun.
// Returns none if a sum is too large for its type.
pub fn Figures.plus(self, other: Figures) -> Figures? {
  // An agent's overrun is that of their calls, and no exchange difference gets into it.
  claim if result is some(sum) {
    sum.overrun == @overrun + other.overrun and sum.overrun_usd == @overrun_usd + other.overrun_usd
  }

  claim if result is some(sum) and adds_up(self) and adds_up(other) { adds_up(sum) }
  claim if has_room(self) and has_room(other) { result is not none }
  claim never panics

  Figures {
    estimated: try @estimated.checked_add(other.estimated),
    held: try @held.checked_add(other.held),
    accepted: try @accepted.checked_add(other.accepted),
    overrun: try @overrun.checked_add(other.overrun),
    advanced: try @advanced.checked_add(other.advanced),
    settled: try @settled.checked_add(other.settled),
    refunded: try @refunded.checked_add(other.refunded),
    balance: try @balance.checked_add(other.balance),
    estimated_usd: try @estimated_usd.checked_add(other.estimated_usd),
    overrun_usd: try @overrun_usd.checked_add(other.overrun_usd),
    unspent_usd: try @unspent_usd.checked_add(other.unspent_usd),
    exchange_on_bills_usd: try @exchange_on_bills_usd.checked_add(other.exchange_on_bills_usd),
    cost_usd: try @cost_usd.checked_add(other.cost_usd),
    exchange_on_payments_usd: try @exchange_on_payments_usd.checked_add(
      other.exchange_on_payments_usd
    ),
  }
}

// No figure is over four quadrillion.
spec fn has_room(shown: Figures) -> Bool {
  locals: [Local] = [
    shown.estimated,
    shown.held,
    shown.accepted,
    shown.overrun,
    shown.advanced,
    shown.settled,
    shown.refunded,
    shown.balance,
  ]

  dollars: [Usd] = [
    shown.estimated_usd,
    shown.overrun_usd,
    shown.unspent_usd,
    shown.exchange_on_bills_usd,
    shown.cost_usd,
    shown.exchange_on_payments_usd,
  ]

  most = 4_000_000_000_000_000
  locals.all(sum => -most * 1000 <= sum.units <= most * 1000)
    and dollars.all(sum => -most * 100 <= sum.units <= most * 100)
}

// The balance and the cost can both be worked out from the figures that are shown beside them.
spec fn adds_up(shown: Figures) -> Bool {
  shown.balance == shown.accepted - shown.advanced - shown.settled + shown.refunded
    and shown.cost_usd
      == shown.estimated_usd + shown.overrun_usd - shown.unspent_usd + shown.exchange_on_bills_usd
}

// An agent answers for prices in their own currency, so that's where an overrun is measured.
pub fn overrun(estimated: Amount, accepted: Amount) -> Amount { max(accepted - estimated, 0) }

// Most calls are square, which means that their balance is 0. Every item then counts in full, so
// the totals are enough, and `lists` may be none to save reading them.
pub fn figures(totals: Totals, lists: exchange.Lists?) -> Figures {
  require lists is not none or totals.balance() == 0

  claim result.overrun == max(totals.accepted - totals.estimated, 0)
  claim result.balance == totals.accepted - totals.advanced - totals.settled + totals.refunded
  claim result.estimated == totals.estimated
    and result.held == totals.held
    and result.accepted == totals.accepted
    and result.advanced == totals.advanced
    and result.settled == totals.settled
    and result.refunded == totals.refunded

  // Every cent between the estimate and the cost is explained.
  claim money.is_worth(totals.estimated, totals.estimate_rate, result.estimated_usd)
  claim money.is_worth(
    totals.accepted,
    totals.estimate_rate,
    result.estimated_usd + result.overrun_usd - result.unspent_usd,
  )
  claim result.cost_usd == totals.cost_usd
  claim adds_up(result)
  claim result.overrun_usd >= 0 and result.unspent_usd >= 0

  // An agent who kept to the estimate has no overrun, whatever it cost in dollars.
  claim if totals.accepted <= totals.estimated {
    result.overrun_usd == 0
  } else {
    result.unspent_usd == 0
  }

  // Once the agent is square, every dollar that was paid is either a cost or an exchange
  // difference.
  claim if result.balance == 0 {
    totals.paid_usd - totals.refunded_usd == result.cost_usd + result.exchange_on_payments_usd
  }

  // Until then, it's on just the sums that have been both sent and billed or refunded.
  claim if result.balance != 0 {
    lists is some(open) and result.exchange_on_payments_usd == exchange.on_payments(open)
  }

  claim never panics

  estimated_usd = money.to_usd(totals.estimated, totals.estimate_rate)

  // What the call would have cost if the rate had stayed where it was.
  at_estimate_rate = money.to_usd(totals.accepted, totals.estimate_rate)
  Figures {
    estimated: totals.estimated,
    held: totals.held,
    accepted: totals.accepted,
    overrun: overrun(totals.estimated, totals.accepted),
    advanced: totals.advanced,
    settled: totals.settled,
    refunded: totals.refunded,
    balance: totals.balance(),
    estimated_usd,
    overrun_usd: max(at_estimate_rate - estimated_usd, 0),
    unspent_usd: max(estimated_usd - at_estimate_rate, 0),
    exchange_on_bills_usd: totals.cost_usd - at_estimate_rate,
    cost_usd: totals.cost_usd,
    exchange_on_payments_usd: exchange_on_payments(totals, lists),
  }
}

fn exchange_on_payments(totals: Totals, lists: exchange.Lists?) -> Usd {
  if totals.balance() == 0 {
    return totals.paid_usd - totals.refunded_usd - totals.cost_usd
  }

  exchange.on_payments(lists else panic("a call that isn't square comes with its lists"))
}

// A square call's totals give the figure that its lists would.
pub proof fn square_call_needs_no_lists(totals: Totals, lists: exchange.Lists) {
  require totals.balance() == 0, are_lists_of(totals, lists)
  claim figures(totals, none).exchange_on_payments_usd == exchange.on_payments(lists)
}

// Whether the lists add up to the totals, in the port's currency and in dollars.
spec fn are_lists_of(totals: Totals, lists: exchange.Lists) -> Bool {
  exchange.total(lists.sent) == totals.advanced.units + totals.settled.units
    and exchange.total(lists.back) == totals.refunded.units + totals.accepted.units
    and lists.sent.sum(item => item.usd) == totals.paid_usd
    and lists.back.sum(item => item.usd) == totals.refunded_usd + totals.cost_usd
}

// However the rate moves after the estimate, and whatever is paid, the overrun stays the same.
pub proof fn overrun_ignores_exchange(
  a: Totals,
  b: Totals,
  a_lists: exchange.Lists?,
  b_lists: exchange.Lists?,
) {
  require a.estimate_rate == b.estimate_rate
    and a.estimated == b.estimated
    and a.accepted == b.accepted
  require a_lists is not none or a.balance() == 0, b_lists is not none or b.balance() == 0
  claim figures(a, a_lists).overrun == figures(b, b_lists).overrun
    and figures(a, a_lists).overrun_usd == figures(b, b_lists).overrun_usd
}
