// Divides the costs of a voyage's charges between the owner and the charterer.
import sql { Row }
import ./money { Cost }
import ./terms { Category, Percent, Terms }

// One that isn't accepted costs 0.
pub data Charge { category: Category, cost_usd: Cost, assigned_percent: Percent? }

pub data Parts is Row { owner_usd: Cost, charterer_usd: Cost }

pub fn divide_all(charges: [Charge], agreed: Terms) -> List<Parts> {
  claim result.size == charges.size
  claim every at, charge in charges {
    result[at].owner_usd + result[at].charterer_usd == charge.cost_usd
      and terms.is_share(
        charge.cost_usd,
        charge.assigned_percent else agreed.charterer_percent(charge.category),
        result[at].charterer_usd,
      )
  }

  charges.map(charge => {
    percent = charge.assigned_percent else agreed.charterer_percent(charge.category)
    split = terms.divide(charge.cost_usd, percent)
    Parts { owner_usd: split.owner, charterer_usd: split.charterer }
  })
}
