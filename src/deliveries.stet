// The clinics, and the days on which each gets a delivery.
import csv
import time { Date }
import unicode
import ./sheet { BadRow, Name }
import ./supply { Schedule }
import ./usage { Days }

pub const file = "deliveries.csv"

// A clinic's name is spelled as on its first row, which is at `line`.
pub data Clinic { name: Text, line: Int, deliveries: List<Date> }

pub type Calendar { pub readonly clinics: Map<Text, Clinic> }
  claim every key, clinic in @clinics { unicode.name_key(clinic.name) == key }

data Row { clinic: Name, date: Date }
Row is csv.Csv

pub fn Calendar.read(text: Str) -> Calendar {
  var calendar = Calendar { clinics: Map() }
  sheet.each_row<Row>(file, text, (row, line) => calendar.add(row, line))
  calendar
}

spec fn Calendar.dates_at(self, key: Text) -> [Date] {
  if @clinics.get(key) is some(clinic) { clinic.deliveries } else { [] }
}

fn Calendar.add(edit self, row: Row, line: Int) {
  // The delivery goes to the row's clinic, and to no other.
  claim every other: Text {
    @dates_at(other)
      == (old self).dates_at(other)
        + if other == unicode.name_key(row.clinic) { [row.date] } else { [] }
  }

  key = unicode.name_key(row.clinic)
  edit clinic = @clinics.get_or_insert(key, Clinic { name: row.clinic, line, deliveries: [] })
  clinic.deliveries.push(row.date)
}

// Whether a clinic's name is spelled exactly so.
pub spec fn Calendar.lists(self, name: Text) -> Bool {
  any _, clinic in @clinics { clinic.name == name }
}

// Returns the calendar's spelling of a clinic's name.
pub fn Calendar.clinic_name(self, name: Str) -> Text {
  // One clinic is never taken for another.
  claim succeeds == @clinics.has(unicode.name_key(name))
  claim if succeeds {
    unicode.name_key(result) == unicode.name_key(name) and @lists(result)
  }

  clinic = @clinics.get(unicode.name_key(name))
    else fail BadRow { message: "the clinic {name} isn't in {file}" }
  clinic.name
}

pub spec fn Clinic.has_two_deliveries_after(self, day: Date) -> Bool {
  any first in @deliveries {
    any second in @deliveries { day < first and first < second }
  }
}

// Returns none unless there are two deliveries after today. It's too late to order for today's.
pub fn Clinic.schedule(self, today: Date, buffer_days: Days) -> Schedule? {
  claim (result is not none) == @has_two_deliveries_after(today)

  // It holds the next two deliveries, and skips none.
  claim if result is some(found) {
    found.today == today
      and found.buffer_days == buffer_days
      and @deliveries.has(found.delivery)
      and @deliveries.has(found.following)
      and every date in @deliveries {
        date <= today or date == found.delivery or date >= found.following
      }
  }

  delivery = try @first_delivery_after(today)
  Schedule { today, delivery, following: try @first_delivery_after(delivery), buffer_days }
}

pub fn Clinic.first_delivery_after(self, day: Date) -> Date? {
  claim (result is none) == every date in @deliveries { date <= day }
  claim if result is some(first) {
    first > day
      and @deliveries.has(first)
      and every date in @deliveries { date <= day or date >= first }
  }

  @deliveries.filter(date => date > day).min()
}
