// Works out how much of each batch will be used before it expires.
import time { Date }
import ./packs { Tablets }
import ./usage { Rate }

// The tablets of one batch on a clinic's shelf. They can be used up to and including `expiry`.
pub data Lot { batch: Text, expiry: Date, tablets: Tablets }

pub data Outcome { lot: Lot, usable: Tablets, waste: Tablets }

// Returns the days on which the lot can be used, after a count at the end of the day `counted`.
fn Lot.days_to_use(self, counted: Date) -> Int { max(time.days_between(counted, @expiry), 0) }

// Whether a clinic gets through this many tablets between the two dates.
pub spec fn is_used_by(tablets: Int, rate: Rate, counted: Date, expiry: Date) -> Bool {
  tablets == 0 or tablets * rate.days <= rate.tablets * (expiry.day_number() - counted.day_number())
}

// The tablets that are still in date once this many days have passed since the count.
pub spec fn in_date_after(lots: [Lot], counted: Date, days: Int) -> Int {
  lots.sum(lot => if lot.expiry.day_number() - counted.day_number() > days {
    lot.tablets
  } else {
    0
  })
}

pub spec fn total_usable(outcomes: [Outcome]) -> Int { outcomes.sum(outcome => outcome.usable) }
pub spec fn total_waste(outcomes: [Outcome]) -> Int { outcomes.sum(outcome => outcome.waste) }

// Whether a lot's usable tablets are used in time, after all that go before them, and it has waste
// only if not even one more could be.
spec fn is_used_fully(outcomes: [Outcome], at: Int, rate: Rate, counted: Date) -> Bool {
  outcome = outcomes[at]
  so_far = total_usable(outcomes[..at + 1])
  is_used_by(so_far, rate, counted, outcome.lot.expiry)
    and (outcome.waste == 0 or not is_used_by(so_far + 1, rate, counted, outcome.lot.expiry))
}

fn by_expiry(lots: [Lot]) -> List<Lot> {
  claim is_permutation(result, lots)
  claim every i in 1..result.size {
    result[i - 1].expiry.day_number() <= result[i].expiry.day_number()
  }

  lots.sorted_by(lot => lot.expiry.day_number())
}

// Uses the lots at a steady rate, beginning with the one that expires first, and returns them in
// that order.
pub fn project(lots: [Lot], counted: Date, rate: Rate) -> List<Outcome> {
  // Every tablet is either usable or waste.
  claim result.map(outcome => outcome.lot) == by_expiry(lots)
  claim every outcome in result { outcome.usable + outcome.waste == outcome.lot.tablets }
  claim every i in 0..result.size { is_used_fully(result, i, rate, counted) }

  // So all that's usable is gone by the time that one of the lots expires.
  claim total_usable(result) == 0
    or any lot in lots { is_used_by(total_usable(result), rate, counted, lot.expiry) }

  queue = by_expiry(lots)
  var outcomes = List<Outcome>(), used: i128 = 0
  for lot in queue {
    invariant used == total_usable(outcomes)
    invariant every i in 0..outcomes.size { is_used_fully(outcomes, i, rate, counted) }

    // This rounds down, so that a tablet that's in doubt is waste and not cover.
    demand = i128(rate.tablets) * lot.days_to_use(counted) / rate.days
    usable = Int(min(demand - used, lot.tablets))
    outcomes.push(Outcome { lot, usable, waste: lot.tablets - usable })
    used += usable
  }

  prove if outcomes.size > 0 {
    is_used_fully(outcomes, outcomes.size - 1, rate, counted)
      and lots.has(outcomes[outcomes.size - 1].lot)
  }

  outcomes
}

// Projecting the lots neither gains nor loses a tablet in all.
pub proof fn outcomes_add_up(lots: [Lot], counted: Date, rate: Rate) {
  claim if project(lots, counted, rate) returns outcomes {
    total_usable(outcomes) + total_waste(outcomes) == lots.sum(lot => lot.tablets)
  }

  if project(lots, counted, rate) returns outcomes {
    permutation_sum(outcomes.map(outcome => outcome.lot), lots, lot => lot.tablets)
  }
}
