// How a bill is stored. A row holds at most 64 MiB, and one bill may have all of a run's
// adjustments, so a long one goes on over several rows.
import time { YearMonth }
import server/private_rows { Private, Reader }
import server/store
import ./bill { Adjustment, Bill, Carried, Line }
import ./state { State }

// An adjustment takes under 2 KB, even if it lists 30 lines and has the longest names.
const adjustments_per_page = 10_000

// Nearly every bill has just this page.
pub data FirstPage {
  lines: List<Line> = [],
  adjustments: List<Adjustment> = [],
  later_pages: Size = 0,
  carried: Carried? = none,
}

// By apartment, month and position, from 0.
pub type LaterPages = store.Table<(Text, YearMonth, Int), Private<List<Adjustment>>>

// Stores an apartment's bill for a month that it has none for.
pub fn insert(edit state: State, id: Text, month: YearMonth, bill: Bill) {
  claim (old state).bills.row((id, month)) is none and identical(state.bill(id, month), bill)
  claim every key: (Text, YearMonth) {
    key == (id, month) or identical(state.bill(key.0, key.1), (old state).bill(key.0, key.1))
  }

  claim state.bills.differs_only_at(old state.bills, (id, month))
    and state.bills.row((id, month))?.owner == some(id)
  claim adds_pages(state.later_pages, old state.later_pages, month)

  all = bill.adjustments
  var done = min(all.size, adjustments_per_page)
  var first = FirstPage { lines: bill.lines, adjustments: all[..done], carried: bill.carried }
  while done < all.size {
    invariant 0 <= done <= all.size and identical(first.lines, bill.lines)
    invariant first.carried == bill.carried
    invariant adds_pages(state.later_pages, old state.later_pages, month)
    invariant every key: (Text, YearMonth, Int) {
      key.0 == id or identical(state.later_pages.row(key), (old state).later_pages.row(key))
    }

    invariant identical(
      first.adjustments + joined(state.later_pages, id, month, first.later_pages),
      all[..done],
    )

    spec before = state.later_pages
    end = min(all.size, done + adjustments_per_page)
    state.later_pages.insert((id, month, first.later_pages), Private(id, copy all[done..end]))
    proof joins_alike(before, state.later_pages, id, month, first.later_pages)
    first.later_pages += 1
    done = end
  }

  state.bills.insert((id, month), Private(id, first))
  prove every key: (Text, YearMonth) {
    every count: Int {
      key == (id, month)
        or identical(
          joined(state.later_pages, key.0, key.1, count),
          joined(old state.later_pages, key.0, key.1, count),
        )
    }
  } by {
    if key != (id, month) {
      joins_alike(old state.later_pages, state.later_pages, key.0, key.1, count)
    }
  }
}

// Whether the only difference is new pages for this month, which their apartments own.
pub spec fn adds_pages(after: LaterPages, before: LaterPages, month: YearMonth) -> Bool {
  every key: (Text, YearMonth, Int) {
    identical(after.row(key), before.row(key))
      or (key.1 == month and before.row(key) is none and after.row(key)?.owner == some(key.0))
  }
}

// Returns none if the apartment has no bill for that month.
pub fn read(state: State, reader: Reader, id: Str, month: YearMonth) -> Bill? {
  proved require reader.owner == id
  claim identical(result else Bill {}, state.bill(id, month))
  claim (result is none) == (state.bills.row((id, month)) is none)

  row = try state.bills.get((id, month))
  first = row.read(reader) else panic("an apartment owns its bills")
  var bill = Bill { lines: first.lines, adjustments: first.adjustments, carried: first.carried }
  for at in 0..first.later_pages {
    invariant identical(bill.lines, first.lines)
      and bill.carried == first.carried
      and identical(bill.adjustments, first.adjustments + joined(state.later_pages, id, month, at))

    page = state.later_pages.get((id, month, at)) else panic("a bill's pages are saved together")
    bill.adjustments.extend(page.read(reader) else panic("an apartment owns its bills"))
  }

  bill
}

// The adjustments on the first `count` of a bill's later pages.
pub spec fn joined(pages: LaterPages, id: Text, month: YearMonth, count: Int) -> [Adjustment] {
  if count <= 0 { return [] }
  earlier = joined(pages, id, month, count - 1)
  row = pages.row((id, month, count - 1)) else return earlier
  page = row.read(private_rows.read_as(id)) else return earlier
  earlier + page
}

pub proof fn joins_alike(a: LaterPages, b: LaterPages, id: Text, month: YearMonth, count: Int) {
  require every at in 0..count { identical(a.row((id, month, at)), b.row((id, month, at))) }
  claim identical(joined(a, id, month, count), joined(b, id, month, count))

  if count > 0 { joins_alike(a, b, id, month, count - 1) }
}
