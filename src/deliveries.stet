// The clinics, and the days on which each gets a delivery.
import csv
import time { Date }
import unicode
import ./sheet { BadRow, Name }
import ./supply { Schedule }
import ./usage { Days }

pub const file = "deliveries.csv"

// A clinic's name is spelled as on its first row, which is at `line`.
pub data Clinic { name: Text, line: Int, deliveries: List<Date> }

pub type Calendar { pub readonly clinics: Map<Text, Clinic> }

data Row { clinic: Name, date: Date }
Row is csv.Csv

pub fn Calendar.read(text: Str) -> Calendar {
  var clinics = Map<Text, Clinic>()
  sheet.each_row<Row>(file, text, (row, line) => {
    key = unicode.name_key(row.clinic)
    clinics.get_or_insert(key, Clinic { name: row.clinic, line, deliveries: [] }).deliveries
      .push(row.date)
  })

  Calendar { clinics }
}

// Returns the calendar's spelling of a clinic's name.
pub fn Calendar.clinic_name(self, name: Str) -> Text {
  clinic = @clinics.get(unicode.name_key(name))
    else fail BadRow { message: "the clinic {name} isn't in {file}" }
  clinic.name
}

// Returns none unless there are two deliveries after today. It's too late to order for today's.
pub fn Clinic.schedule(self, today: Date, buffer_days: Days) -> Schedule? {
  claim (result is not none) == any first in @deliveries {
    any second in @deliveries { today < first and first < second }
  }

  // It holds the next two deliveries, and skips none.
  claim if result is some(found) {
    found.today == today
      and found.buffer_days == buffer_days
      and @deliveries.has(found.delivery)
      and @deliveries.has(found.following)
      and every date in @deliveries {
        date <= today or date == found.delivery or date >= found.following
      }
  }

  delivery = try @first_delivery_after(today)
  Schedule { today, delivery, following: try @first_delivery_after(delivery), buffer_days }
}

pub fn Clinic.first_delivery_after(self, day: Date) -> Date? {
  claim (result is none) == every date in @deliveries { date <= day }
  claim if result is some(first) {
    first > day
      and @deliveries.has(first)
      and every date in @deliveries { date <= day or date >= first }
  }

  @deliveries.filter(date => date > day).min()
}
