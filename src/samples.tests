// Inputs and helpers that several modules' tests share.
import time { Date }
import ./expiry { Lot }
import ./packs { Tablets }
import ./sheet { BadSheet }

pub const items_header = "medicine,strength,tablets_per_carton\n"

pub const batches_header =
  "medicine,strength,batch,expiry,tablets_per_strip,tablets_per_bottle,tablets_per_carton\n"

pub const items = items_header + "Amoxicillin,250 mg,1000\nAmoxicillin,500 mg,500\n"

// The name A1 is used for a batch of each strength.
pub const batches = batches_header
  + "Amoxicillin,250 mg,A1,2027-02,10,,200\n"
  + "Amoxicillin,250 mg,A2,2028-06-15,14,100,\n"
  + "Amoxicillin,500 mg,A1,2029-01,7,,70\n"

pub const calendar =
  "clinic,date\nHill,2027-01-15\nHill,2027-02-15\n" + "Lake,2027-01-20\nLake,2027-03-20\n"

pub const reports_header = "clinic,medicine,strength,batch,from,to,days_empty,used,left\n"
pub const shipments_header = "clinic,medicine,strength,batch,arrives,quantity\n"

pub fn date(text: Str) -> Date { Date.parse(text) else panic("it's a date") }

// Tests that count days number them from this date.
pub fn day(number: Int) -> Date {
  date("2027-01-07").plus_days(number) else panic("it's a date")
}

pub fn lot(tablets: Tablets, expires: Int, arrives: Int = 0) -> Lot {
  Lot { batch: "A", expiry: day(expires), tablets, arrives: day(arrives) }
}

// Returns the line and message of each problem that reading the rows finds, or "accepted".
pub fn verdict<T>(read: fn([Str]) -> T fails BadSheet, rows: [Str]) -> Text {
  _ = read(rows) catch e {
    return e.problems.map(problem => "{problem.line}: {problem.message}").join("; ")
  }

  "accepted"
}
