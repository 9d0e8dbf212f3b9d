// Estimates how fast a clinic uses an item from just its latest periods.
import ./packs { Tablets }
import ./usage { Period, Rate }

pub type PeriodCount = Int where it >= 1

// Returns the pooled rate of the last `count` periods. They come earliest first, and their total
// use has to fit in an Int.
//
// An empty shelf must never lower the rate, as it would by pushing a busier period out. So for each
// wholly empty period among them, the run may reach back to one more that had stock. The highest of
// those runs' rates is used.
pub fn estimate(periods: [Period], count: PeriodCount) -> Rate? {
  var highest: Rate? = none, tablets: Tablets = 0, days = 0, stocked = 0
  for start, period in reverse periods {
    if period.days_empty < period.days { stocked += 1 }
    if stocked > count { break }

    tablets += period.used
    days += period.days - period.days_empty
    if start <= max(periods.size - count, 0) and days > 0 {
      highest = higher(Rate { tablets, days }, highest)
    }
  }

  highest
}

fn higher(rate: Rate, other: Rate?) -> Rate {
  rival = other else return rate
  if i128(rate.tablets) * rival.days > i128(rival.tablets) * rate.days { rate } else { rival }
}
