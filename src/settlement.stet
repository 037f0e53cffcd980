// Works out where each of a call's charges stands, and who bears it. That follows from the bills,
// the log, the reviews and the terms, so whatever changes one of those calls `settle`.
import json { Json }
import sql { Row }
import server/db { Tx }
import server/row
import ./access
import ./holds { CaptainsLog, Hold, Verdict }
import ./money { Amount, Cost, Rate }
import ./terms { Percent, Terms }

pub type Status = accepted | held | rejected | void
pub Status is Json
pub Status is Row

pub data Outcome is Json, Row {
  status: Status,
  hold: Hold? = none,
  accepted_amount: Amount = 0,
  cost_usd: Cost = 0,
  owner_usd: Cost = 0,
  charterer_usd: Cost = 0,
}

fn outcome_of(verdict: Verdict, rate: Rate, charterer_percent: Percent) -> Outcome {
  claim result.owner_usd + result.charterer_usd == result.cost_usd
  claim (result.status == :accepted) == (verdict is :accepted(_))
  claim if verdict is :accepted(amount) {
    result.accepted_amount == amount
      and money.is_worth(amount, rate, result.cost_usd)
      and terms.is_share(result.cost_usd, charterer_percent, result.charterer_usd)
  }

  // Nobody owes anything for a charge that isn't accepted.
  claim if result.status != :accepted {
    result.accepted_amount == 0 and result.owner_usd == 0 and result.charterer_usd == 0
  }

  match verdict {
    :held(hold) => Outcome { status: :held, hold }
    :rejected => Outcome { status: :rejected }
    :accepted(amount) => {
      cost_usd = money.to_usd(amount, rate)
      split = terms.divide(cost_usd, charterer_percent)
      Outcome {
        status: :accepted,
        accepted_amount: amount,
        cost_usd,
        owner_usd: split.owner,
        charterer_usd: split.charterer,
      }
    }
  }
}

data Saved is Row { id: Int, outcome: Outcome }
data Line is Row { saved: Saved, charge: holds.Charge, rate: Rate }

// Brings the call's charges up to date. It returns nothing, since its caller may be a captain.
pub fn settle(edit tx: Tx, port_call_id: Int) {
  books = access.books_to_settle()
  agreed = row.required(tx.one<json.AsText<Terms>>("""
    select voyage.charterer_percent
    from {books.port_calls} join {books.voyages} on voyage.id = port_call.voyage_id
    where port_call.id = {port_call_id}
    """))

  log = tx.one<CaptainsLog>(
    "select * from {books.logs} where port_call_id = {port_call_id} order by id desc limit 1"
  )

  lines = tx.all<Line>("""
    select charge.*, bill.rate from {books.charges} join {books.bills} on bill.id = charge.bill_id
    where charge.port_call_id = {port_call_id} and bill.port_call_id = {port_call_id}
      and charge.status <> 'void'
    order by charge.id
    """)

  for at, vetted in holds.vet(lines.map(line => line.charge), log) {
    line = lines[at]
    percent = agreed.value.charterer_percent(line.charge.category)
    outcome = outcome_of(vetted.verdict, line.rate, percent)
    tx.save(books.charges, line.saved, Saved { ..line.saved, outcome })
  }
}
