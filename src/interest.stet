// Interest on what's overdue.
import json { Json }
import time { Date, YearMonth }
import ./head { FourPlaces }
import ./timeline { Timeline }

// No head can have this name, so no percentage can include interest.
pub const name = "late-interest"

pub type YearlyPercent = FourPlaces where 0 <= it <= 21
pub type DueDay = Int where 1 <= it <= 28

pub data Terms { percent: YearlyPercent, due_day: DueDay, exempt_apartments: Set<Text> = Set() }
pub Terms is Json

// When a month would be due if it were issued now.
pub fn due_date(terms: Timeline<Terms>, month: YearMonth) -> Date {
  if terms.at(month) is some(it) {
    month.first_day().with_day(it.due_day)
  } else {
    month.last_day()
  }
}
