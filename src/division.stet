// Divides the costs of a voyage's charges between the owner and the charterer.
import json { Json }
import sql { Row }
import ./caps { Cap, Caps, Limit }
import ./money { Cost, Usd }
import ./terms { Category, Percent, Terms }

// One that isn't accepted costs 0.
pub data ChargeToDivide {
  port_call_id: Int,
  category: Category,
  cost_usd: Cost,
  assigned_percent: Percent?,
}

// `moved_by_cap_usd` is what a cap added to the charterer's part, so it's negative if it took some.
pub data Parts is Json, Row { owner_usd: Cost, charterer_usd: Cost, moved_by_cap_usd: Usd }

fn by_percent(charge: ChargeToDivide, agreed: Terms) -> Parts {
  percent = charge.assigned_percent else agreed.charterer_percent(charge.category)
  split = terms.divide(charge.cost_usd, percent)
  Parts { owner_usd: split.owner, charterer_usd: split.charterer, moved_by_cap_usd: 0 }
}

// The capped party bears their part as far as there's room, and the other party bears the rest.
fn fit(parts: Parts, party: caps.Party, edit room: Limit) -> Parts {
  due = if party == :charterer { parts.charterer_usd } else { parts.owner_usd }
  borne = min(due, room)
  room -= borne
  moved = if party == :charterer { borne - due } else { due - borne }
  Parts {
    owner_usd: parts.owner_usd - moved,
    charterer_usd: parts.charterer_usd + moved,
    moved_by_cap_usd: moved,
  }
}

pub data Divided { charge: ChargeToDivide, parts: Parts }

// A cap has a room for each call, or else one for the whole voyage.
data Room { place_of_cap: Int, port_call_id: Int? }

fn room_of(place_of_cap: Int, per: caps.Per, port_call_id: Int) -> Room {
  Room { place_of_cap, port_call_id: if per == :call { port_call_id } else { none } }
}

// Takes charges in the order of their ids. With one that's under a cap, it needs all the others
// that share its room.
pub fn divide_all(charges: [ChargeToDivide], agreed: Terms, all_caps: Caps) -> List<Divided> {
  claim result.size == charges.size
  claim every at, one in result {
    one.charge == charges[at] and starts_from_its_percent(one, agreed)
  }

  // The parts add up, and their type keeps them from being negative.
  claim every one in result {
    one.parts.owner_usd + one.parts.charterer_usd == one.charge.cost_usd
  }

  // Nothing is moved of a charge that's assigned, or whose category has no cap.
  claim every one in result {
    one.parts.moved_by_cap_usd == 0 or any cap in all_caps { is_under(one.charge, cap) }
  }

  // The capped party bears the lesser of the limit and what the percentages give them. That holds
  // of the first few charges too, so the earlier ones get the room.
  claim every count in 0..=result.size { keeps_to(result[..count], all_caps) }

  // Nobody ever bears more than their cap, or more of any charge because they have one.
  claim every cap in all_caps {
    every call: Int { total_borne(result, cap, call) <= cap.limit_usd.units }
  }

  claim every cap in all_caps {
    every one in result {
      if is_under(one.charge, cap) { part_of(one, cap.party) <= due_from(one, cap.party) }
    }
  }

  var divided = List<Divided>(), left = Map<Room, Limit>()
  for at, charge in charges {
    invariant divided.size == at
    invariant keeps_to(divided, all_caps)
    invariant every count in 0..=divided.size { keeps_to(divided[..count], all_caps) }
    invariant every place, cap in all_caps {
      every call: Int {
        (left.get(room_of(place, cap.per, call)) else cap.limit_usd).units
          == cap.limit_usd.units - total_borne(divided, cap, call)
      }
    }

    var parts = by_percent(charge, agreed)
    if charge.assigned_percent is none
        and all_caps.find_where(cap => cap.categories.has(charge.category)) is some(place) {
      cap = all_caps[place]
      edit room = left.get_or_insert(room_of(place, cap.per, charge.port_call_id), cap.limit_usd)
      parts = fit(parts, cap.party, edit room)
    }

    divided.push(Divided { charge, parts })
  }

  divided
}

// ## What the claims mean
// Sums are in cents.

// Whether the charterer's part is what the charge's percentage gives, but for what a cap moved.
spec fn starts_from_its_percent(one: Divided, agreed: Terms) -> Bool {
  percent = one.charge.assigned_percent else agreed.charterer_percent(one.charge.category)
  terms.is_share(one.charge.cost_usd, percent, one.parts.charterer_usd - one.parts.moved_by_cap_usd)
}

spec fn is_under(charge: ChargeToDivide, cap: Cap) -> Bool {
  charge.assigned_percent is none and cap.categories.has(charge.category)
}

spec fn counts_at(charge: ChargeToDivide, cap: Cap, call: Int) -> Bool {
  is_under(charge, cap) and (cap.per == :voyage or charge.port_call_id == call)
}

spec fn part_of(one: Divided, party: caps.Party) -> Int {
  if party == :owner { one.parts.owner_usd.units } else { one.parts.charterer_usd.units }
}

spec fn due_from(one: Divided, party: caps.Party) -> Int {
  share = one.parts.charterer_usd.units - one.parts.moved_by_cap_usd.units
  if party == :owner { one.charge.cost_usd.units - share } else { share }
}

spec fn total_borne(divided: [Divided], cap: Cap, call: Int) -> Int {
  divided.sum(one => if counts_at(one.charge, cap, call) { part_of(one, cap.party) } else { 0 })
}

spec fn total_due(divided: [Divided], cap: Cap, call: Int) -> Int {
  divided.sum(one => if counts_at(one.charge, cap, call) { due_from(one, cap.party) } else { 0 })
}

spec fn keeps_to(divided: [Divided], all_caps: [Cap]) -> Bool {
  every cap in all_caps {
    every call: Int {
      total_borne(divided, cap, call) == min(cap.limit_usd.units, total_due(divided, cap, call))
    }
  }
}
