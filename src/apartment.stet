// An apartment's details, month by month.
import time { YearMonth }
import ./field { Value }
import ./timeline { Timeline }

// There are no lower-case letters, so that a-101 can't be billed beside A-101.
pub type ApartmentId = Text where is_id(it), "must be 1 to 32 capital letters, digits or hyphens"

fn is_id(text: Str) -> Bool {
  1 <= text.size <= 32 and text.bytes.all(c => c is 'A'..='Z' | '0'..='9' | '-')
}

// Each field has a timeline of its own, so a correction to one carries past changes to the others.
pub data Apartment {
  billed: Timeline<Bool> = Timeline(),
  details: Map<Text, Timeline<Value>> = Map(),
}

pub fn Apartment.is_billed(self, month: YearMonth) -> Bool { @billed.at(month) == some(true) }

pub fn Apartment.detail(self, field: Str, month: YearMonth) -> Value? {
  timeline = try @details.get(field)
  try timeline.at(month)
}

// None withdraws what was recorded for that month.
pub fn Apartment.record(edit self, field: Str, from: YearMonth, value: Value?) {
  edit timeline = @details.get_or_insert(field, Timeline())
  if value is some(known) { timeline.set(from, known) } else { _ = timeline.withdraw(from) }
  if timeline.entries.is_empty() { @details.retain((name, _) => name != field) }
}

// The number of entries in its longest timeline.
pub fn Apartment.longest_history(self) -> Int {
  max(@billed.entries.size, @details.map((_, timeline) => timeline.entries.size).max() else 0)
}
