// What was gained or lost in paying a call's agent. Money that was sent is set against what came
// back, first in and first out, so a sum that's still open has no part in it.
import json { Json }
import ./money { Cost, Local, PositiveAmount, Usd }

// A payment or an accepted charge, in the port's currency and in dollars.
pub data Item { amount: PositiveAmount, usd: Cost }

// A call's payments total less than a trillion, and so do its charges, so its lists always fit.
pub type Items = List<Item>
  where it.sum(item => item.amount) <= 2_000_000_000_000
    and it.sum(item => item.usd) <= 40_000_000_000_000

// `sent` has the advances and settlements, in the order that they were entered. `back` has the
// refunds in that order, and then the accepted charges by id.
pub data Lists is Json { sent: Items = [], back: Items = [] }

// A positive result is a loss.
pub fn on_payments(lists: Lists) -> Usd {
  // Both lists are counted as far as the smaller total goes.
  claim result.units == loss_in_cents(lists.sent, lists.back)

  // If they're equal, every dollar is counted.
  claim if total(lists.sent) == total(lists.back) {
    result == lists.sent.sum(item => item.usd) - lists.back.sum(item => item.usd)
  }

  claim never panics

  counted = min(lists.sent.sum(item => item.amount), lists.back.sum(item => item.amount))
  usd_of_first(lists.sent, counted) - usd_of_first(lists.back, counted)
}

fn usd_of_first(items: Items, counted: Local) -> Usd {
  require counted >= 0
  claim result.units == cents_of_first(items, counted.units)
  claim 0 <= result <= items.sum(item => item.usd)
  claim if counted.units >= total(items) { result == items.sum(item => item.usd) }

  var left = counted, usd: Usd = 0
  for at, item in items {
    // Each item gets what the earlier ones have left of the count.
    invariant left.units == max(counted.units - total(items[..at]), 0)
    invariant 0 <= usd <= items[..at].sum(each => each.usd)

    part = min(left, item.amount)
    usd += item.usd_for(part)
    left -= part
  }

  usd
}

fn Item.usd_for(self, part: Local) -> Usd {
  require 0 <= part <= @amount
  claim result.units == share_in_cents(self, part.units) and 0 <= result <= @usd

  // Only one item of a list needs the division, which is slow.
  if part == 0 { return 0 }
  if part == @amount { return @usd }
  @usd.mul_div_decimal(part, @amount, :half_up) else panic("a part is no more than the whole")
}

// A bill that comes when all that was sent is used up adds nothing, whatever its rate.
pub proof fn unpaid_bill_adds_nothing(before: Lists, after: Lists, bill: [Item]) {
  require total(before.sent) <= total(before.back)
  require after.sent == before.sent and after.back == before.back + bill
  claim on_payments(after) == on_payments(before)

  rest_is_not_counted(before.back, bill, total(before.sent))
}

// Nor does an advance that comes when nothing is owed.
pub proof fn unused_advance_adds_nothing(before: Lists, after: Lists, advance: Item) {
  require total(before.back) <= total(before.sent)
  require after.sent == before.sent + [advance] and after.back == before.back
  claim on_payments(after) == on_payments(before)
}

proof fn rest_is_not_counted(items: [Item], rest: [Item], counted: Int) {
  require counted <= total(items)
  claim cents_of_first(items + rest, counted) == cents_of_first(items, counted)

  if not rest.is_empty() { rest_is_not_counted(items, rest[..rest.size - 1], counted) }
}

// ## What the claims mean
// Amounts are in thousandths here.

pub spec fn total(items: [Item]) -> Int { items.sum(item => item.amount.units) }

spec fn loss_in_cents(sent: [Item], back: [Item]) -> Int {
  counted = min(total(sent), total(back))
  cents_of_first(sent, counted) - cents_of_first(back, counted)
}

spec fn cents_of_first(items: [Item], counted: Int) -> Int {
  last = items.last() else return 0
  earlier = items[..items.size - 1]
  cents_of_first(earlier, counted) + share_in_cents(last, counted - total(earlier))
}

// Half a cent is rounded up.
spec fn share_in_cents(item: Item, counted: Int) -> Int {
  if counted <= 0 { return 0 }
  if counted >= item.amount.units { return item.usd.units }
  (2 * item.usd.units * counted + item.amount.units) / (2 * item.amount.units)
}
