// The items that the warehouse supplies, and the expiry date and pack sizes of each batch.
import csv
import time { Date }
import unicode
import ./packs { PackSize, PackSizes }
import ./sheet { BadRow, Name }

pub const items_file = "items.csv"
pub const batches_file = "batches.csv"

// One strength of one medicine, spelled as in items.csv, with the carton that it's ordered in.
pub data Item { medicine: Text, strength: Text, carton: PackSize }

pub Item is Shown {
  fn text(self) -> Text { "{@medicine} {@strength}" }
}

pub data Batch { name: Text, expiry: Date, sizes: PackSizes }

// A strength is compared exactly, since even its case can matter, as in mU and MU.
data ItemKey { medicine: Text, strength: Text }

pub type Catalog {
  items: Map<ItemKey, Item>,
  batches: Map<(Item, Text), Batch>,
  batch_rows: ProofOnly<List<BatchRow>> = proof_only([]),  // The rows that were accepted.
}
  claim every key, item in @items {
    item.strength == key.strength and unicode.name_key(item.medicine) == key.medicine
  }
  claim every key, batch in @batches {
    unicode.name_key(batch.name) == key.1 and any row in @batch_rows { row.describes(key.0, batch) }
  }

data ItemRow { medicine: Name, strength: Name, tablets_per_carton: PackSize }
ItemRow is csv.Csv

data BatchRow {
  medicine: Name,
  strength: Name,
  batch: Name,
  expiry: Text,
  tablets_per_strip: PackSize?,
  tablets_per_bottle: PackSize?,
  tablets_per_carton: PackSize?,
}

BatchRow is csv.Csv

// Whether this row is about the item, and gives the batch's name, expiry date and pack sizes.
spec fn BatchRow.describes(self, item: Item, batch: Batch) -> Bool {
  item.is_named(@medicine, @strength)
    and batch.name == @batch
    and parse_expiry(@expiry) returns expiry
    and batch.expiry == expiry
    and batch.sizes.strip == @tablets_per_strip
    and batch.sizes.bottle == @tablets_per_bottle
    and batch.sizes.carton == @tablets_per_carton
}

pub spec fn Item.is_named(self, medicine: Str, strength: Str) -> Bool {
  @strength == strength and unicode.name_key(@medicine) == unicode.name_key(medicine)
}

pub fn Catalog.read(items: Str, batches: Str) -> Catalog {
  var catalog = Catalog { items: Map(), batches: Map() }
  sheet.each_row<ItemRow>(items_file, items, (row, _) => catalog.add_item(row))
  sheet.each_row<BatchRow>(batches_file, batches, (row, _) => catalog.add_batch(row))
  catalog
}

fn item_key(medicine: Str, strength: Str) -> ItemKey {
  ItemKey { medicine: unicode.name_key(medicine), strength }
}

fn Catalog.add_item(edit self, row: ItemRow) {
  key = item_key(row.medicine, row.strength)
  item = Item { medicine: row.medicine, strength: row.strength, carton: row.tablets_per_carton }
  if @items.has(key) { fail BadRow { message: "{item} is listed twice" } }
  @items[key] = item
}

fn Catalog.add_batch(edit self, row: BatchRow) {
  claim @batch_rows == if succeeds { old @batch_rows + [row] } else { old @batch_rows }

  // The row's batch is recorded, and never replaces another.
  claim if succeeds {
    any key, batch in @batches { row.describes(key.0, batch) }
  }

  claim every key, batch in old @batches { @batches.get(key) == batch }

  item = @item(row.medicine, row.strength)
  key = (item, unicode.name_key(row.batch))
  if @batches.has(key) {
    fail BadRow { message: "batch {row.batch} of {item} is listed twice" }
  }

  sizes = PackSizes {
    strip: row.tablets_per_strip,
    bottle: row.tablets_per_bottle,
    carton: row.tablets_per_carton,
  }

  @batches[key] = Batch { name: row.batch, expiry: parse_expiry(row.expiry), sizes }
  @batch_rows = proof_only(@batch_rows + [row])
}

// Packs often give only a month, which means its last day.
fn parse_expiry(text: Str) -> Date {
  if time.YearMonth.parse(text) is some(month) { return month.last_day() }
  Date.parse(text) else fail BadRow { message: "expiry: expected YYYY-MM-DD or YYYY-MM" }
}

pub fn Catalog.item(self, medicine: Str, strength: Str) -> Item {
  // One medicine or strength is never taken for another.
  claim if succeeds { result.is_named(medicine, strength) }
  claim succeeds == any _, item in @items { item.is_named(medicine, strength) }

  @items.get(item_key(medicine, strength))
    else fail BadRow { message: "{medicine} {strength} isn't in {items_file}" }
}

pub fn Catalog.batch(self, item: Item, name: Str) -> Batch {
  // It's the batch of that name that was listed for this very medicine and strength.
  claim if succeeds {
    unicode.name_key(result.name) == unicode.name_key(name)
      and any row in @batch_rows { row.describes(item, result) }
  }

  claim succeeds == any key, batch in @batches {
    key.0 == item and unicode.name_key(batch.name) == unicode.name_key(name)
  }

  @batches.get((item, unicode.name_key(name)))
    else fail BadRow { message: "batch {name} of {item} isn't in {batches_file}" }
}
