// Works out how much of each batch will be used before it expires.
import time { Date }
import ./packs { Tablets }
import ./usage { Rate }

// The tablets of one batch on a clinic's shelf. They can be used up to and including `expiry`.
pub data Lot { batch: Text, expiry: Date, tablets: Tablets }

pub data Outcome { lot: Lot, usable: Tablets, waste: Tablets }

// `cover` is all the demand that the lots meet, in tablets times the rate's days. It isn't rounded
// to whole tablets, since a part of one can be months of a slow item.
pub data Projection { outcomes: List<Outcome>, cover: i128 }

// Returns the days on which the lot can be used, after a count at the end of the day `counted`.
fn Lot.days_to_use(self, counted: Date) -> Int { max(time.days_between(counted, @expiry), 0) }

// Whether no tablet can be used after a count at the end of the day `counted`.
pub fn have_all_expired(lots: [Lot], counted: Date) -> Bool {
  lots.all(lot => lot.tablets == 0 or lot.expiry <= counted)
}

// Whether a clinic gets through this many tablets between the two dates.
pub spec fn is_used_by(tablets: Int, rate: Rate, counted: Date, expiry: Date) -> Bool {
  tablets == 0 or tablets * rate.days <= rate.tablets * (expiry.day_number() - counted.day_number())
}

// The tablets that are still in date once this many days have passed since the count.
pub spec fn in_date_after(lots: [Lot], counted: Date, days: Int) -> Int {
  lots.sum(lot => if lot.expiry.day_number() - counted.day_number() > days {
    lot.tablets
  } else {
    0
  })
}

pub spec fn total_usable(outcomes: [Outcome]) -> Int { outcomes.sum(outcome => outcome.usable) }
pub spec fn total_waste(outcomes: [Outcome]) -> Int { outcomes.sum(outcome => outcome.waste) }

// Whether a lot's usable tablets are used in time, after all that go before them, and it has waste
// only if not even one more could be.
spec fn is_used_fully(outcomes: [Outcome], at: Int, rate: Rate, counted: Date) -> Bool {
  outcome = outcomes[at]
  so_far = total_usable(outcomes[..at + 1])
  is_used_by(so_far, rate, counted, outcome.lot.expiry)
    and (outcome.waste == 0 or not is_used_by(so_far + 1, rate, counted, outcome.lot.expiry))
}

pub fn by_expiry(lots: [Lot]) -> List<Lot> {
  claim is_permutation(result, lots)
  claim every i in 1..result.size {
    result[i - 1].expiry.day_number() <= result[i].expiry.day_number()
  }

  lots.sorted_by(lot => lot.expiry.day_number())
}

// The cover can't be more than the demand of the first days, plus all that's in date after them.
pub spec fn cover_limit(lots: [Lot], counted: Date, rate: Rate, days: Int) -> Int {
  rate.tablets * days + in_date_after(lots, counted, days) * rate.days
}

// Whether the cover is the least of those limits.
pub spec fn is_full_cover(cover: Int, lots: [Lot], counted: Date, rate: Rate) -> Bool {
  (every days: Int { days < 0 or cover <= cover_limit(lots, counted, rate, days) })
    and any days: Int {
      days >= 0 and cover == cover_limit(lots, counted, rate, days)
    }
}

// Uses the lots at a steady rate, beginning with the one that expires first, and returns them in
// that order.
pub fn project(lots: [Lot], counted: Date, rate: Rate) -> Projection {
  // Every tablet is either usable or waste.
  claim result.outcomes.map(outcome => outcome.lot) == by_expiry(lots)
  claim every outcome in result.outcomes { outcome.usable + outcome.waste == outcome.lot.tablets }
  claim every i in 0..result.outcomes.size { is_used_fully(result.outcomes, i, rate, counted) }

  // So all that's usable is gone by the time that one of the lots expires.
  claim total_usable(result.outcomes) == 0 or any lot in lots {
    is_used_by(total_usable(result.outcomes), rate, counted, lot.expiry)
  }

  // The cover is all that the expiry dates allow, and its whole tablets are the usable ones.
  claim is_full_cover(result.cover, lots, counted, rate)
  claim result.cover >= 0 and result.cover / rate.days == total_usable(result.outcomes)

  queue = by_expiry(lots)
  var outcomes = List<Outcome>(), cover: i128 = 0
  spec var limiting_day = 0  // The last day on which an expiry date cut the cover short.
  for at, lot in queue {
    invariant cover >= 0 and cover / rate.days == total_usable(outcomes)
    invariant every i in 0..outcomes.size { is_used_fully(outcomes, i, rate, counted) }
    invariant every days: Int {
      days < 0 or cover <= cover_limit(queue[..at], counted, rate, days)
    }

    invariant limiting_day >= 0 and cover == cover_limit(queue[..at], counted, rate, limiting_day)

    demand = i128(rate.tablets) * lot.days_to_use(counted)
    with_lot = min(cover + i128(lot.tablets) * rate.days, demand)
    spec limiting_day = if with_lot == demand { lot.days_to_use(counted) } else { limiting_day }

    // This rounds down, so that a tablet that's in doubt is shown as waste.
    usable = Int(with_lot / rate.days - cover / rate.days)
    outcomes.push(Outcome { lot, usable, waste: lot.tablets - usable })
    cover = with_lot
  }

  proof reaches_its_limit(cover, lots, counted, rate, limiting_day)

  Projection { outcomes, cover }
}

// This shows the prover which day's limit is the least.
proof fn reaches_its_limit(cover: i128, lots: [Lot], counted: Date, rate: Rate, day: Int) {
  require every days: Int { days < 0 or cover <= cover_limit(lots, counted, rate, days) }
  require day >= 0, cover == cover_limit(lots, counted, rate, day)
  claim is_full_cover(cover, lots, counted, rate)
}

// Projecting the lots neither gains nor loses a tablet in all.
pub proof fn outcomes_add_up(lots: [Lot], counted: Date, rate: Rate) {
  claim if project(lots, counted, rate) returns found {
    total_usable(found.outcomes) + total_waste(found.outcomes) == lots.sum(lot => lot.tablets)
  }

  if project(lots, counted, rate) returns found {
    permutation_sum(found.outcomes.map(outcome => outcome.lot), lots, lot => lot.tablets)
  }
}

// Lots that have all expired are all waste, whatever the rate.
pub proof fn expired_lots_are_waste(lots: [Lot], counted: Date, rate: Rate) {
  claim if have_all_expired(lots, counted) and project(lots, counted, rate) returns found {
    total_waste(found.outcomes) == lots.sum(lot => lot.tablets)
  }

  outcomes_add_up(lots, counted, rate)
  if have_all_expired(lots, counted) {
    // Nothing is in date after the count, so there's no cover.
    prove cover_limit(lots, counted, rate, 0) == 0
  }
}
