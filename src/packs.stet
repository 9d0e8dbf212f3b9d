// Converts counts of strips, bottles and cartons to tablets.

pub type Tablets = Int where it >= 0
pub type PackSize = Int where it >= 1

pub type Unit = tablet | strip | bottle | carton

// The tablets in each of one batch's packs. It's none for a pack that the batch doesn't come in.
pub data PackSizes { strip: PackSize? = none, bottle: PackSize? = none, carton: PackSize? = none }

// One part of a quantity, such as "3 strips".
pub data Count { number: Int, unit: Unit } where number >= 0

pub type QuantityError = malformed | no_pack_size(Unit) | too_large

fn PackSizes.tablets_in(self, unit: Unit) -> PackSize? {
  match unit {
    :tablet => 1
    :strip => @strip
    :bottle => @bottle
    :carton => @carton
  }
}

spec fn has_size(count: Count, sizes: PackSizes) -> Bool {
  match count.unit {
    :tablet => true
    :strip => sizes.strip is not none
    :bottle => sizes.bottle is not none
    :carton => sizes.carton is not none
  }
}

spec fn contents(count: Count, sizes: PackSizes) -> Int {
  match count.unit {
    :tablet => count.number
    :strip => count.number * (sizes.strip else 0)
    :bottle => count.number * (sizes.bottle else 0)
    :carton => count.number * (sizes.carton else 0)
  }
}

pub fn to_tablets(counts: [Count], sizes: PackSizes) -> Tablets {
  // No tablet is gained or lost.
  claim if succeeds { result == counts.sum(count => contents(count, sizes)) }

  // It's refused only if a pack has no size, or the total doesn't fit in an Int.
  claim succeeds
    == (counts.all(count => has_size(count, sizes))
      and counts.sum(count => contents(count, sizes)) <= Int.max_value())

  var total: Tablets = 0
  for count in counts {
    size = sizes.tablets_in(count.unit) else fail QuantityError.no_pack_size(count.unit)
    tablets = count.number.checked_mul(size) else fail QuantityError.too_large
    total = total.checked_add(tablets) else fail QuantityError.too_large
  }

  total
}

// Reads a quantity such as "2 cartons + 3 strips", in which the + is optional. Only 0 may go
// without a unit, since a bare 12 could mean tablets or cartons.
pub fn parse_counts(text: Str) -> List<Count> {
  if text.trim() == "0" { return [] }

  var counts = List<Count>()
  for part in text.split('+') {
    words = part.words().list()
    if words.is_empty() { fail QuantityError.malformed }
    for pair in words.chunks(2) {
      [digits, word] = pair else fail QuantityError.malformed
      counts.push(Count { number: parse_number(digits), unit: parse_unit(word) })
    }
  }

  counts
}

fn parse_number(digits: Str) -> Int {
  if not digits.bytes.all(byte => byte.is_digit()) { fail QuantityError.malformed }
  digits.to_int() else fail QuantityError.too_large
}

fn parse_unit(word: Str) -> Unit {
  Unit.from_name(word.lower_ascii().trim_suffix("s")) else fail QuantityError.malformed
}
