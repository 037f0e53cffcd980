// Works out where each of a call's charges stands, and who bears it. Whatever changes the bills,
// the log or the reviews calls `settle`, and whatever changes only who bears a cost calls
// `divide_again`.
import json { Json }
import sql { Row }
import server/db { Tx }
import server/row
import ./access
import ./division { Parts }
import ./holds { CaptainsLog, Hold, Verdict }
import ./money { Amount, Cost, Rate }
import ./terms { Category, Percent, Terms }

pub type Status = accepted | held | rejected | void
pub Status is Json
pub Status is Row

pub data Outcome is Json, Row {
  status: Status,
  hold: Hold? = none,
  accepted_amount: Amount = 0,
  cost_usd: Cost = 0,
}

fn outcome_of(verdict: Verdict, rate: Rate) -> Outcome {
  claim follows(result, verdict, rate)

  match verdict {
    :held(hold) => Outcome { status: :held, hold }
    :rejected => Outcome { status: :rejected }
    :accepted(amount) => Outcome {
      status: :accepted,
      accepted_amount: amount,
      cost_usd: money.to_usd(amount, rate),
    }
  }
}

spec fn follows(outcome: Outcome, verdict: Verdict, rate: Rate) -> Bool {
  match verdict {
    :accepted(amount) => outcome.status == :accepted
      and outcome.hold is none
      and outcome.accepted_amount == amount
      and money.is_worth(amount, rate, outcome.cost_usd)
    :held(hold) => outcome.status == :held and outcome.hold == some(hold) and costs_nobody(outcome)
    :rejected => outcome.status == :rejected and outcome.hold is none and costs_nobody(outcome)
  }
}

spec fn costs_nobody(outcome: Outcome) -> Bool {
  outcome.accepted_amount == 0 and outcome.cost_usd == 0
}

data Saved is Row { id: Int, assigned_percent: Percent?, outcome: Outcome, parts: Parts }
data Line is Row { saved: Saved, charge: holds.Charge, rate: Rate }

// A charge as it was read, and where it now stands.
data Decided { saved: Saved, category: Category, outcome: Outcome }

// Takes all of a call's lines, in the order that they were entered.
fn decide(lines: [Line], log: CaptainsLog?) -> List<Decided> {
  // Each gets its own verdict, and its own bill's rate.
  claim result.size == lines.size
  claim every at, line in lines {
    verdict = holds.vet(lines.map(each => each.charge), log)[at].verdict
    result[at].saved == line.saved
      and result[at].category == line.charge.category
      and follows(result[at].outcome, verdict, line.rate)
  }

  vetted = holds.vet(lines.map(line => line.charge), log)
  List.filled_by(lines.size, at => Decided {
    saved: lines[at].saved,
    category: lines[at].charge.category,
    outcome: outcome_of(vetted[at].verdict, lines[at].rate),
  })
}

fn Decided.to_divide(self) -> division.Charge {
  claim result.category == @category and result.cost_usd == @outcome.cost_usd
  claim result.assigned_percent == @saved.assigned_percent

  division.Charge {
    category: @category,
    cost_usd: @outcome.cost_usd,
    assigned_percent: @saved.assigned_percent,
  }
}

// Returns the charges as they're to be saved.
fn divide(charges: [Decided], agreed: Terms) -> List<Saved> {
  // Each gets its own parts, and dividing it changes neither its status nor its cost.
  claim result.size == charges.size
  claim every at, charge in charges {
    parts = division.divide_all(charges.map(each => each.to_divide()), agreed)[at]
    result[at] == Saved { ..charge.saved, outcome: charge.outcome, parts }
  }

  // Nobody bears a part of one that's held or rejected.
  claim every saved in result {
    if costs_nobody(saved.outcome) {
      saved.parts.owner_usd == 0 and saved.parts.charterer_usd == 0
    }
  }

  parts = division.divide_all(charges.map(charge => charge.to_divide()), agreed)
  List.filled_by(charges.size, at => Saved {
    ..charges[at].saved,
    outcome: charges[at].outcome,
    parts: parts[at],
  })
}

fn save_divided(edit tx: Tx, charges: [Decided], agreed: Terms) {
  books = access.books_to_settle()
  for at, divided in divide(charges, agreed) { tx.save(books.charges, charges[at].saved, divided) }
}

// Brings the call's charges up to date. It returns nothing, since its caller may be a captain.
// Only the change that files a log says `has_new_log`, since nothing else makes a review lapse.
pub fn settle(edit tx: Tx, port_call_id: Int, has_new_log: Bool = false) {
  books = access.books_to_settle()
  agreed = terms_of(edit tx, port_call_id)
  logs = tx.all<CaptainsLog>(
    "select * from {books.logs} where port_call_id = {port_call_id} order by id desc limit 2"
  )

  var lines = tx.all<Line>("""
    select charge.*, charge.status = 'accepted' as was_accepted, bill.rate
    from {books.charges} join {books.bills} on bill.id = charge.bill_id
    where charge.port_call_id = {port_call_id} and bill.port_call_id = {port_call_id}
      and charge.status <> 'void'
    order by charge.id
    """)

  if has_new_log {
    charges = holds.lapse_reviews(lines.map(line => line.charge), logs[0], previous: logs.get(1))
    var lapsed = List<Int>()
    for at, charge in charges {
      if charge != lines[at].charge { lapsed.push(lines[at].saved.id) }
      lines[at].charge = charge
    }

    tx.execute("update {books.charges} set is_only_corrected = true where id = any({lapsed})")
  }

  save_divided(edit tx, decide(lines, logs.first()), agreed)
}

data Stored is Row { saved: Saved, category: Category }

fn Stored.as_decided(self) -> Decided {
  Decided { saved: @saved, category: @category, outcome: @saved.outcome }
}

// Divides the call's costs again. Nothing is vetted, so no status or cost can change.
pub fn divide_again(edit tx: Tx, port_call_id: Int) {
  books = access.books_to_settle()
  agreed = terms_of(edit tx, port_call_id)
  accepted = tx.all<Stored>("""
    select * from {books.charges} where port_call_id = {port_call_id} and status = 'accepted'
    order by id
    """)

  save_divided(edit tx, accepted.map(stored => stored.as_decided()), agreed)
}

fn terms_of(edit tx: Tx, port_call_id: Int) -> Terms {
  books = access.books_to_settle()
  row.required(tx.one<json.AsText<Terms>>("""
    select voyage.charterer_percent
    from {books.port_calls} join {books.voyages} on voyage.id = port_call.voyage_id
    where port_call.id = {port_call_id}
    """)).value
}
