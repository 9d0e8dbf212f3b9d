// Reads what the warehouse has sent to each clinic, or will send.
import csv
import time { Date }
import ./catalog { Catalog, Item }
import ./deliveries { Calendar }
import ./expiry { Lot }
import ./quantity
import ./sheet { BadRow, Name }

pub const file = "shipments.csv"

// One batch that arrives at one clinic on one day.
data Row {
  clinic: Name,
  medicine: Name,
  strength: Name,
  batch: Name,
  arrives: Date,
  quantity: Text,
}

Row is csv.Csv

pub type Shipments {
  pub readonly has_file: Bool,
  // By clinic and item, then by day and batch.
  lots: Map<(Text, Item), Map<(Date, Text), Lot>> = Map(),
  days: Map<Text, Set<Date>> = Map(),  // The days for which each clinic has a row.
}

// With no file, nothing was sent.
pub fn Shipments.read(text: Str?, catalog: Catalog, calendar: Calendar) -> Shipments {
  // A row that's refused is never just left out.
  claim if succeeds { Shipments.add never failed }

  var shipments = Shipments { has_file: text is not none }
  if text is some(rows) {
    sheet.each_row<Row>(file, rows, (row, _) => shipments.add(row, catalog, calendar))
  }

  shipments
}

// Returns all of a clinic's shipments of an item, whenever they arrive.
pub fn Shipments.of(self, clinic: Text, item: Item) -> List<Lot> {
  if @lots.get((clinic, item)) is some(own) { own.values() } else { [] }
}

// Returns each clinic and item that has a row.
pub fn Shipments.items(self) -> List<(Text, Item)> { @lots.keys() }

// Whether there's a row for the clinic and day, of any item.
pub fn Shipments.has_day(self, clinic: Str, day: Date) -> Bool {
  @days.get(clinic) is some(own) and own.has(day)
}

spec fn Shipments.has_row(self, clinic: Text, item: Item, arrives: Date, batch: Text) -> Bool {
  @lots.get((clinic, item)) is some(own) and own.has((arrives, batch))
}

fn Shipments.add(edit self, row: Row, catalog: Catalog, calendar: Calendar) {
  // The row is added once, to its own clinic and item and no other, by its own batch's pack sizes.
  // It's refused only if a name is unknown, or it can't be converted or repeats an earlier row.
  claim if calendar.clinic_name(row.clinic) returns own_clinic
      and catalog.item(row.medicine, row.strength) returns own_item
      and catalog.batch(own_item, row.batch) returns own_batch
      and quantity.read("quantity", row.quantity, own_batch.sizes) returns sent {
    added = Lot {
      batch: own_batch.name,
      expiry: own_batch.expiry,
      tablets: sent,
      arrives: row.arrives,
    }

    succeeds == not (old self).has_row(own_clinic, own_item, row.arrives, own_batch.name)
      and (fails or @of(own_clinic, own_item) == (old self).of(own_clinic, own_item) + [added])
      and every key: (Text, Item) {
        key == (own_clinic, own_item) or identical(@lots.get(key), (old @lots).get(key))
      }
  } else {
    fails
  }

  // Its clinic's day is recorded, and no other.
  claim if succeeds and calendar.clinic_name(row.clinic) returns own_clinic {
    every name: Text {
      every day: Date {
        @has_day(name, day)
          == ((old self).has_day(name, day) or (name == own_clinic and day == row.arrives))
      }
    }
  }

  clinic = calendar.clinic_name(row.clinic)
  item = catalog.item(row.medicine, row.strength)
  batch = catalog.batch(item, row.batch)
  tablets = quantity.read("quantity", row.quantity, batch.sizes)

  edit own = @lots.get_or_insert((clinic, item), Map())
  if own.has((row.arrives, batch.name)) {
    fail BadRow { message: "batch {batch.name} is sent twice to this clinic on {row.arrives}" }
  }

  _ = @days.get_or_insert(clinic, Set()).add(row.arrives)
  own[(row.arrives, batch.name)] = Lot {
    batch: batch.name,
    expiry: batch.expiry,
    tablets,
    arrives: row.arrives,
  }
}
