// A value that changes over the months. Each entry holds from its month until the next entry's, so
// a backdated correction never overwrites a later change.
import json { Json }
import time { YearMonth }
import server/store

pub const max_entries = 600  // A quota, which allows a change every month for fifty years.

pub data Dated<T> { from: YearMonth, value: T }
pub Dated<T: Json> is Json

pub type Timeline<T> { pub readonly entries: List<Dated<T>> = [] }
  claim every i in 1..@entries.size { @entries[i - 1].from < @entries[i].from }

pub Timeline<T: store.Row> is store.Row

pub fn Timeline.new<T>() -> Timeline<T> { Timeline {} }

// Returns none before the first entry.
pub fn Timeline.at(self, month: YearMonth) -> read T? {
  claim (result is none) == @entries.all(entry => month < entry.from)
  claim every i, entry in @entries {
    if entry.from <= month and (i + 1 == @entries.size or month < @entries[i + 1].from) {
      result is some(value) and identical(value, entry.value)
    }
  }

  begun = @entries.partition_point(entry => entry.from <= month)
  if begun == 0 { none } else { @entries[begun - 1].value }
}

// Replaces the entry for `from`, if there is one.
pub fn Timeline.set(edit self, from: YearMonth, take value: T) {
  claim @at(from) is some(now) and identical(now, old value)
  claim @keeps(old self, from) and (old self).keeps(self, from)

  _ = @withdraw(from)
  @entries.insert(@entries.partition_point(entry => entry.from < from), Dated { from, value })
}

// Removes the entry for `from`, so that the one before it carries on. Returns whether there was
// one.
pub fn Timeline.withdraw(edit self, from: YearMonth) -> Bool {
  claim every entry in @entries { entry.from != from }
  claim @keeps(old self, from) and (old self).keeps(self, from)
  claim result == (old @entries).any(entry => entry.from == from)

  _ = @entries.remove(@entries.find_where(entry => entry.from == from) else return false)
  true
}

// Whether it has each of the other's entries, apart from any for `from`.
spec fn Timeline.keeps(self, other: Timeline<T>, from: YearMonth) -> Bool {
  every entry in other.entries {
    entry.from == from or any kept in @entries { identical(kept, entry) }
  }
}
