// Divides the costs of a voyage's charges between the owner and the charterer.
import json { Json }
import sql { Row }
import ./caps { Cap, Caps, Limit }
import ./money { Cost, Usd }
import ./terms { Category, Percent, Terms }

// One that isn't accepted costs 0.
pub data Charge {
  port_call_id: Int,
  category: Category,
  cost_usd: Cost,
  assigned_percent: Percent?,
}

// `moved_by_cap_usd` is what a cap added to the charterer's part, so it's negative if it took some.
pub data Parts is Json, Row { owner_usd: Cost, charterer_usd: Cost, moved_by_cap_usd: Usd }

fn by_percent(charge: Charge, agreed: Terms) -> Parts {
  claim result.owner_usd + result.charterer_usd == charge.cost_usd
  claim terms.is_share(
    charge.cost_usd,
    charge.assigned_percent else agreed.charterer_percent(charge.category),
    result.charterer_usd,
  )

  percent = charge.assigned_percent else agreed.charterer_percent(charge.category)
  split = terms.divide(charge.cost_usd, percent)
  Parts { owner_usd: split.owner, charterer_usd: split.charterer, moved_by_cap_usd: 0 }
}

// The capped party bears their part as far as there's room, and the other party bears the rest.
fn fit(parts: Parts, party: caps.Party, edit room: Limit) -> Parts {
  due = if party == :charterer { parts.charterer_usd } else { parts.owner_usd }
  borne = min(due, room)
  room -= borne
  moved = if party == :charterer { borne - due } else { due - borne }
  Parts {
    owner_usd: parts.owner_usd - moved,
    charterer_usd: parts.charterer_usd + moved,
    moved_by_cap_usd: moved,
  }
}

// Takes charges in the order of their ids. With one that's under a cap, it needs all the others
// that share its room.
pub fn divide_all(charges: [Charge], agreed: Terms, all_caps: Caps) -> List<Parts> {
  claim result.size == charges.size
  claim every at, charge in charges {
    result[at].owner_usd + result[at].charterer_usd == charge.cost_usd
      and result[at].charterer_usd - result[at].moved_by_cap_usd
        == by_percent(charge, agreed).charterer_usd
  }

  var parts = charges.map(charge => by_percent(charge, agreed))
  for cap in all_caps { apply(cap, charges, edit parts) }
  parts
}

fn apply(cap: Cap, charges: [Charge], edit parts: List<Parts>) {
  // What's left at each call. A cap on the voyage has one room, whose key is none.
  var rooms = Map<Int?, Limit>()
  for at, charge in charges {
    if charge.assigned_percent is not none or not cap.categories.has(charge.category) { continue }
    key: Int? = if cap.per == :call { charge.port_call_id } else { none }
    edit room = rooms.get_or_insert(key, cap.limit_usd)
    parts[at] = fit(parts[at], cap.party, edit room)
  }
}
