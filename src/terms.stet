// A voyage's terms, which divide each cost between the owner and the charterer.
import json { Json }
import sql { Row }
import ./money { Cost, Usd }

pub type Category =
  | pilotage
  | towage
  | mooring
  | port_dues
  | canal_dues
  | cargo_handling
  | agency_fee
  | crew
  | supplies
  | waste
  | other

pub Category is Json
pub Category is Row

pub type Percent = Decimal(2) where 0 <= it <= 100

// The percentage of each category that the charterer bears. The owner bears the rest.
pub data Terms {
  unless_listed: Percent,
  pilotage: Percent? = none,
  towage: Percent? = none,
  mooring: Percent? = none,
  port_dues: Percent? = none,
  canal_dues: Percent? = none,
  cargo_handling: Percent? = none,
  agency_fee: Percent? = none,
  crew: Percent? = none,
  supplies: Percent? = none,
  waste: Percent? = none,
  other: Percent? = none,
}

pub Terms is Json { is_saved = true }

pub fn Terms.charterer_percent(self, category: Category) -> Percent {
  claim is_agreed(self, category, result)

  listed = match category {
    :pilotage => @pilotage
    :towage => @towage
    :mooring => @mooring
    :port_dues => @port_dues
    :canal_dues => @canal_dues
    :cargo_handling => @cargo_handling
    :agency_fee => @agency_fee
    :crew => @crew
    :supplies => @supplies
    :waste => @waste
    :other => @other
  }

  listed else @unless_listed
}

// Whether `percent` is what the terms list for `category`, or else what they say for the rest.
pub spec fn is_agreed(terms: Terms, category: Category, percent: Percent) -> Bool {
  listed: [(Category, Percent?)] = [
    (:pilotage, terms.pilotage),
    (:towage, terms.towage),
    (:mooring, terms.mooring),
    (:port_dues, terms.port_dues),
    (:canal_dues, terms.canal_dues),
    (:cargo_handling, terms.cargo_handling),
    (:agency_fee, terms.agency_fee),
    (:crew, terms.crew),
    (:supplies, terms.supplies),
    (:waste, terms.waste),
    (:other, terms.other),
  ]

  listed.has((category, some(percent)))
    or (listed.has((category, none)) and percent == terms.unless_listed)
}

pub data Split { owner: Cost, charterer: Cost }

// Whether `part` is `percent` of `cost` to the nearest cent, with half a cent rounded down.
pub spec fn is_share(cost: Usd, percent: Percent, part: Usd) -> Bool {
  -5000 <= part.units * 10_000 - cost.units * percent.units < 5000
}

// When a cent has to be halved, the owner takes it.
pub fn divide(cost: Cost, charterer_percent: Percent) -> Split {
  claim result.owner + result.charterer == cost
  claim is_share(cost, charterer_percent, result.charterer)

  // Nobody pays a cent of a cost that the terms give wholly to the other.
  claim if charterer_percent == 0 { result.charterer == 0 }
  claim if charterer_percent == 100 { result.owner == 0 }
  claim never panics

  charterer = Usd.units(Int((i128(cost.units) * charterer_percent.units + 4999) / 10_000))
  Split { owner: cost - charterer, charterer }
}

expect divide(100.01, 50) == Split { owner: 50.01, charterer: 50 }
expect divide(100, 33.33) == Split { owner: 66.67, charterer: 33.33 }
expect divide(0.01, 50.01) == Split { owner: 0, charterer: 0.01 }

test "a listed percentage applies to its own category, and to no other" {
  listed = each(Category.all)
  terms = json.decode_strict<Terms>("\{\"unless_listed\":10,\"{listed.name}\":75}")
  for category in Category.all {
    expect terms.charterer_percent(category) == if category == listed { 75 } else { 10 }
  }
}
