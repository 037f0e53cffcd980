// Divides the costs of a voyage's charges between the owner and the charterer.
import sql { Row }
import ./money { Cost }
import ./terms { Category, Terms }

// One that isn't accepted costs 0.
pub data Charge { category: Category, cost_usd: Cost }

pub data Parts is Row { owner_usd: Cost, charterer_usd: Cost }

pub fn divide_all(charges: [Charge], agreed: Terms) -> List<Parts> {
  claim result.size == charges.size
  claim every at, charge in charges {
    result[at].owner_usd + result[at].charterer_usd == charge.cost_usd
      and terms.is_share(
        charge.cost_usd,
        agreed.charterer_percent(charge.category),
        result[at].charterer_usd,
      )
  }

  charges.map(charge => {
    split = terms.divide(charge.cost_usd, agreed.charterer_percent(charge.category))
    Parts { owner_usd: split.owner, charterer_usd: split.charterer }
  })
}
