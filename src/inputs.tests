import json
import keys
import unicode
import server/scenarios { Reply }
import ./helpers { admin, bill, line, pay, receipt, test_keys, with_server }
import ./money { Amount, Cost, Rate, Usd }
import ./old_builds { builds_before, upgrade }

with scenarios, Keys, keys.KeyChecks = test_keys()

// Each name that may only be entered once.
type Place = agent | vessel | charterer | voyage | bill | payment | receipt | supplier

fn enter_at(place: Place, name: Str) -> Reply {
  (call, named) = ("/port-calls/1", json.object().put("name", name).finish())
  match place {
    :agent | :vessel | :charterer => admin().post("/{place.name}s", named)
    :voyage => {
      body = json.object().put("vessel_id", 1).put("charterer_id", 1).put("reference", name)
      agreed = json.object().put("unless_listed", 0)
      admin().post("/voyages", body.object("charterer_percent", agreed).finish())
    }
    :bill => bill(call, "late", name, [line("towage", 800, 1)])
    :payment => pay(call, "advance", name, "80", "100")
    :receipt => receipt(call, "towage", name, 800)
    :supplier => {
      body = json.object().put("category", "towage").put("reference", "R1").put("amount", 800)
      admin().post("{call}/receipts", body.put("supplier", name).finish())
    }
  }
}

const original: Str = "ABEZHIKMNOPTYX café οδος-1"

// Each is a part of that name, and another way to write it.
const respellings: List<(Text, Text)> = [
  ("café", "CAFÉ"),
  ("οδος", "ΟΔΟΣ"),
  ("é", "e\u{301}"),
  (" ", "\u{a0}"),
  (" ", "\u{202f}"),
  (" ", "  "),
  (" ", " \u{200b} "),
  ("A", "\u{feff}A"),
  ("-", "\u{ad}-"),
  ("-", "\u{2011}"),
  ("-", "\u{2013}"),
  ("1", "\u{202a}1\u{202c}"),
  ("1", "\u{ff11}"),
  ("ABEZHIK", "\u{391}\u{392}\u{395}\u{396}\u{397}\u{399}\u{39a}"),
  ("MNOPTYX", "\u{39c}\u{39d}\u{39f}\u{3a1}\u{3a4}\u{3a5}\u{3a7}"),
]

test "wherever a name is entered once, one that reads the same is refused, and no other is" {
  with_server(() => {
    (_, place) = (helpers.start_call("Thalia"), each(Place.all))
    expect enter_at(place, original).status() == 201
    for (part, written) in respellings {
      expect enter_at(place, original.replace(part, written)).status() == 409
    }

    for (part, other) in [("1", "2"), ("é", "e"), ("δ", "λ"), ("-", "/"), ("-1", "-01")] {
      expect enter_at(place, original.replace(part, other)).status() == 201
    }
  })
}

// The characters that have a Unicode property.
fn all_that_are(property: Str) -> List<Char> {
  ranges = unicode.property_ranges(property) else panic("Unicode has that property")
  var found = List<Char>()
  for range in ranges.chunks(2) {
    for code in range[0]..=range[1] { found.push(char_at(code)) }
  }

  found
}

fn char_at(code: Int) -> Char { Char.of(u32(code)) else panic("it isn't a surrogate") }

// No text that's stored can have a NUL.
fn controls() -> List<Char> { all_that_are("Cc").filter(c => Int(c) != 0) }

fn is_spacing(control: Char) -> Bool { Int(control) is 0x09..=0x0d | 0x1c..=0x1f | 0x85 }

fn ignored() -> List<Char> {
  all_that_are("Default_Ignorable_Code_Point") + controls().filter(c => not is_spacing(c))
}

fn dashes() -> List<Char> { all_that_are("Dash") + ['\u{2043}'] }

test "every ignorable character, control and dash in Unicode is seen through, in every name" {
  set_time_limit(5m)
  with_server(() => {
    (_, place) = (helpers.start_call("Thalia"), each(Place.all))
    expect enter_at(place, "é 1-2").status() == 201

    // Even between a letter and its accent.
    for run in ignored().chunks(90) {
      expect enter_at(place, "e{run.map(c => "{c}").join("")}\u{301} 1-2").status() == 409
    }

    for c in controls().filter(one => is_spacing(one)) {
      expect enter_at(place, "é{c}1-2").status() == 409
    }

    for c in dashes() { expect enter_at(place, "é 1{c}2").status() == 409 }
  })
}

// The characters that aren't among these, but come just before or after one.
fn neighbors(chars: [Char]) -> List<Char> {
  codes = Set.of(chars.map(c => Int(c)))
  chars
    .flat_map(c => [Int(c) - 1, Int(c) + 1])
    .filter(code => code != 0 and not codes.has(code))
    .map(code => char_at(code))
}

test "the characters beside those still count, and a name is shown as it was typed" {
  with_server(() => {
    pairs = neighbors(ignored()).map(c => ("", "{c}"))
      + neighbors(dashes()).map(c => ("-", "{c}"))
      + [("A", "\u{410}"), ("T-", "\u{422}\u{34f}\u{2043}")]

    for at, (one, other) in pairs {
      for name in ["{at}x{one}x", "{at}x{other}x"] {
        expect enter_at(:agent, name).text_at("name") == name
      }
    }
  })
}

test "a database that already has names that read the same is upgraded, and keeps both" {
  twins: Sql = "insert into agent (name) values ('Maas Agencies'), ('Maas  Agencies')"
  upgrade(each(builds_before(:with_name_keys)), [twins], () => {
    expect enter_at(:agent, "Maas\u{a0}Agencies").status() == 409
    expect admin().get("/agents").int_at("items.size") == 2
  })
}

test "names that only the wider key makes the same are kept too, and no third is let in" {
  twins: Sql = """
    insert into agent (name) values ('A\u{2043}1'), ('A\u{2e3a}1');
    insert into vessel (name) select name from agent;
    insert into charterer (name) select name from agent;
    insert into voyage (vessel_id, charterer_id, reference, charterer_percent)
      select 1, 1, name, '\{"unless_listed":0}' from agent
    """

  upgrade(:with_moves, [twins], () => {
    for place in [Place.agent, :vessel, :charterer, :voyage] {
      expect enter_at(place, "A-1").status() == 409
      expect admin().get("/{place.name}s").int_at("items.size") == 2
    }
  })
}

fn start_call_at(rate: Rate) -> Text {
  call = helpers.start_call("Thalia")
  expect admin().put("{call}/estimate", "\{\"rate\":{rate},\"lines\":[]}").status() == 204
  call
}

// The last usual value and the first unusual one on each side, and whether each is usual.
fn edges(expected: Int) -> List<(Int, Bool)> {
  tenth = expected / 10
  [
    (expected - tenth - 1, false),
    (expected - tenth, true),
    (expected + tenth, true),
    (expected + tenth + 1, false),
  ]
}

test "whatever the estimate's rate, a bill's may be just a tenth from it" (estimated: Rate) {
  with_server(() => {
    call = start_call_at(estimated)
    for at, (units, is_usual) in edges(estimated.units) {
      rate =
        json.try_decode<Rate>("{units / 10.pow(8)}.{(units % 10.pow(8)).zero_pad(8)}") else continue
      reply = bill(call, "late", "L{at}", [line("waste", 800)], "{rate}")
      expect helpers.outcome(reply) == if is_usual { "201" } else { "409 unusual_rate" }
    }
  })
}

// A call's payments have to total less than a trillion dollars, even at the lowest rate.
type Paid = Amount where 0 < it <= 10_000_000_000

test "whatever is paid, its dollars may be just a tenth from its worth" (
  estimated: Rate,
  amount: Paid,
) {
  with_server(() => {
    call = start_call_at(estimated)
    for kind in ["advance", "settlement", "refund"] {
      for at, (cents, is_usual) in edges(money.to_usd(amount, estimated).units) {
        usd = Cost.of(Usd.units(cents)) else continue
        reply = pay(call, kind, "{kind} {at}", "{amount}", "{usd}")
        expect helpers.outcome(reply) == if is_usual { "201" } else { "409 unusual_rate" }
      }
    }
  })
}

test "confirming a rate skips no other check" {
  with_server(() => {
    call = helpers.start_call("Thalia")
    lines = [line("waste", 800)]
    for outcome in ["201", "409 duplicate_bill"] {
      expect helpers.outcome(bill(call, "late", "L1", lines, "1.25", is_confirmed: true)) == outcome
    }

    expect bill(call, "late", "L2", lines, "0.09", is_confirmed: true).status() == 400
    in_dollars = helpers.call_body(1, 1).replace("EUR", "USD").replace("0.8", "1")
    houston = "/port-calls/{helpers.created_id(admin().post("/port-calls", in_dollars))}"
    expect pay(houston, "advance", "A", "100", "200", is_confirmed: true).text_at("field")
      == "amount_usd"
    body = helpers.confirmed(helpers.bill_body("late", "L2", lines, "2")).replace("EUR", "USD")
    expect admin().post("{houston}/bills", body).text_at("field") == "rate"
  })
}
