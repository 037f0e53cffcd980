// Works out where each of a call's charges stands, and who bears it. That changes with the bills,
// the log, the reviews and the terms, so whatever changes one of those calls `settle`.
import json { Json }
import sql { Row }
import server/db { Tx }
import server/row
import ./access
import ./holds { CaptainsLog, Hold, Verdict }
import ./money { Amount, Cost, Rate }
import ./terms { Percent, Terms }

pub type Status = accepted | held | rejected | void
pub Status is Json
pub Status is Row

pub data Outcome is Json, Row {
  status: Status,
  hold: Hold? = none,
  accepted_amount: Amount = 0,
  cost_usd: Cost = 0,
  owner_usd: Cost = 0,
  charterer_usd: Cost = 0,
}

fn outcome_of(verdict: Verdict, rate: Rate, charterer_percent: Percent) -> Outcome {
  claim follows(result, verdict, rate, charterer_percent)

  match verdict {
    :held(hold) => Outcome { status: :held, hold }
    :rejected => Outcome { status: :rejected }
    :accepted(amount) => {
      cost_usd = money.to_usd(amount, rate)
      split = terms.divide(cost_usd, charterer_percent)
      Outcome {
        status: :accepted,
        accepted_amount: amount,
        cost_usd,
        owner_usd: split.owner,
        charterer_usd: split.charterer,
      }
    }
  }
}

spec fn follows(outcome: Outcome, verdict: Verdict, rate: Rate, percent: Percent) -> Bool {
  match verdict {
    :accepted(amount) => outcome.status == :accepted
      and outcome.hold is none
      and outcome.accepted_amount == amount
      and money.is_worth(amount, rate, outcome.cost_usd)
      and terms.is_share(outcome.cost_usd, percent, outcome.charterer_usd)
      and outcome.owner_usd + outcome.charterer_usd == outcome.cost_usd
    :held(hold) => outcome.status == :held and outcome.hold == some(hold) and costs_nobody(outcome)
    :rejected => outcome.status == :rejected and outcome.hold is none and costs_nobody(outcome)
  }
}

spec fn costs_nobody(outcome: Outcome) -> Bool {
  outcome.accepted_amount == 0
    and outcome.cost_usd == 0
    and outcome.owner_usd == 0
    and outcome.charterer_usd == 0
}

data Saved is Row { id: Int, outcome: Outcome }
data Line is Row { saved: Saved, charge: holds.Charge, rate: Rate }

// Takes all of a call's lines, in the order that they were entered.
fn outcomes(lines: [Line], log: CaptainsLog?, agreed: Terms) -> List<Outcome> {
  // Each gets its own verdict, its own bill's rate and its own category's percentage.
  claim result.size == lines.size
  claim every at, line in lines {
    verdict = holds.vet(lines.map(each => each.charge), log)[at].verdict
    follows(result[at], verdict, line.rate, agreed.charterer_percent(line.charge.category))
  }

  vetted = holds.vet(lines.map(line => line.charge), log)
  List.filled_by(lines.size, at => {
    line = lines[at]
    outcome_of(vetted[at].verdict, line.rate, agreed.charterer_percent(line.charge.category))
  })
}

// Brings the call's charges up to date. It returns nothing, since its caller may be a captain.
// Only the change that files a log says `has_new_log`, since nothing else makes a review lapse.
pub fn settle(edit tx: Tx, port_call_id: Int, has_new_log: Bool = false) {
  books = access.books_to_settle()
  agreed = row.required(tx.one<json.AsText<Terms>>("""
    select voyage.charterer_percent
    from {books.port_calls} join {books.voyages} on voyage.id = port_call.voyage_id
    where port_call.id = {port_call_id}
    """))

  logs = tx.all<CaptainsLog>(
    "select * from {books.logs} where port_call_id = {port_call_id} order by id desc limit 2"
  )

  var lines = tx.all<Line>("""
    select charge.*, charge.status = 'accepted' as was_accepted, bill.rate
    from {books.charges} join {books.bills} on bill.id = charge.bill_id
    where charge.port_call_id = {port_call_id} and bill.port_call_id = {port_call_id}
      and charge.status <> 'void'
    order by charge.id
    """)

  if has_new_log {
    charges = holds.lapse_reviews(lines.map(line => line.charge), logs[0], previous: logs.get(1))
    var lapsed = List<Int>()
    for at, charge in charges {
      if charge != lines[at].charge { lapsed.push(lines[at].saved.id) }
      lines[at].charge = charge
    }

    tx.execute("update {books.charges} set is_only_corrected = true where id = any({lapsed})")
  }

  for at, outcome in outcomes(lines, logs.first(), agreed.value) {
    saved = lines[at].saved
    tx.save(books.charges, saved, Saved { ..saved, outcome })
  }
}
