// The stored data, and the rules that every change to it has to follow.
import time { Date, YearMonth }
import server/private_rows { Private, Reader }
import server/saved_state { Tx }
import server/store
import ./access
import ./apartment { Apartment }
import ./bill { Bill, Carried }
import ./billing
import ./bylaws { Period }
import ./field { Field }
import ./head { Head }
import ./interest
import ./pages { FirstPage, LaterPages }
import ./payment { Posting, Postings }
import ./role { Role }
import ./society { Society }
import ./timeline { Timeline }

pub data Residency { since: Moment }
pub data ResidentIndexes { member: store.Index<Text> }

pub ResidentIndexes is store.Indexes<(Text, Text), Residency> {
  fn add_keys(edit self, key: (Text, Text), _residency: Residency) { @member.add(key.1) }
}

// The record that a month has been billed. Runs from before there were payments have no `due_date`.
pub data Run { issued_at: Moment, due_date: Date? = none }

pub fn Run.due(self, month: YearMonth) -> Date { @due_date else month.last_day() }

pub type State {
  pub fields: store.Table<Text, Field> = store.Table(),
  pub heads: store.Table<Text, Head> = store.Table(),
  // It has at most one row, and is a table so that other changes don't copy it.
  pub interest: store.Table<Text, Timeline<interest.Terms>> = store.Table(),
  // A private row's owner is its apartment's id.
  pub apartments: store.Table<Text, Private<Apartment>> = store.Table(),
  // By apartment and member.
  pub residents: store.Table<(Text, Text), Residency, store.InMemory, ResidentIndexes> =
    store.Table(),
  pub runs: store.Table<YearMonth, Run> = store.Table(),
  pub bills: store.Table<(Text, YearMonth), Private<FirstPage>> = store.Table(),
  pub later_pages: LaterPages = store.Table(),
  pub postings: Postings = store.Table(),
  // How many receipts have been given.
  pub receipts: Int = 0,
  // Counts the changes to whatever the next bills are worked out from.
  pub readonly revision: Int = 0,
}

pub State is store.Tables

pub fn State.new() -> State {
  claim result.is_valid()

  State {}
}

pub const database = saved_state.Database<State>.new()

pub fn State.last_issued(self) -> YearMonth? {
  claim if result is some(last) { @runs.row(last) is not none }
  claim every month: YearMonth {
    @runs.row(month) is none or (result is some(last) and month <= last)
  }

  @runs.all().reversed().limit(1).keys().first()
}

pub fn State.interest_terms(self) -> Timeline<interest.Terms> {
  @interest.get(interest.name) else Timeline()
}

pub fn State.post(edit self, id: Str, posting: Posting) {
  claim @posting_at(id, (old @postings).count_under(id)) == some(posting)
  claim if not payment.is_repeat(old @postings, id, posting) {
    not payment.is_repeat(@postings, id, posting)
  }

  @postings.insert((id, @postings.count_under(id)), Private(id, posting))
}

// One of the reader's own postings.
pub fn State.posting(self, reader: Reader, position: Int) -> Posting {
  row = @postings.get((reader.owner, position)) else panic("postings have no gaps")
  row.read(reader) else panic("an apartment owns its postings")
}

// Each bill is for an issued month and a known apartment, and adjusts only earlier months.
pub spec fn State.is_valid(self) -> Bool {
  every key: (Text, YearMonth) {
    if @bills.row(key) is not none {
      @runs.row(key.1) is not none
        and @apartments.row(key.0) is not none
        and every it in @bill(key.0, key.1).adjustments { it.month < key.1 }
    }
  }
}

pub spec fn State.issued(self) -> List<YearMonth> { @runs.entries().map(it => it.0) }

pub spec fn State.apartment(self, id: Text) -> Apartment? {
  try (try @apartments.row(id)).read(private_rows.read_as(id))
}

// An apartment's bill for a month, which is empty if it has none.
pub spec fn State.bill(self, id: Text, month: YearMonth) -> Bill {
  row = @bills.row((id, month)) else return Bill {}
  first = row.read(private_rows.read_as(id)) else return Bill {}
  adjustments = first.adjustments + pages.joined(@later_pages, id, month, first.later_pages)

  // No real list is that long, but a proof's may be.
  if adjustments.size > Size.max_items() {
    Bill {}
  } else {
    Bill { lines: first.lines, adjustments, carried: first.carried }
  }
}

// All that an apartment's bills have charged for one head of one month, in paise.
pub spec fn State.charged(self, id: Text, month: YearMonth, head: Text) -> Int {
  @issued().sum(billed => @bill(id, billed).charges(billed, month, head))
}

pub spec fn State.posting_at(self, id: Text, position: Int) -> Posting? {
  try (try @postings.row((id, position))).read(private_rows.read_as(id))
}

// An apartment's payments and reversals. Code that reads them panics at a gap, so the filler for
// one is never used.
pub spec fn State.posted(self, id: Text) -> [Posting] {
  filler = Posting { receipt: 0, date: Date { year: 0, month: 1, day: 1 }, amount: 0 }
  range_list(0, @postings.count_under(id)).map(position => @posting_at(id, position) else filler)
}

// The sum of the totals of an apartment's bills for these months, in paise.
pub spec fn State.billed(self, id: Text, months: [YearMonth]) -> Int {
  months.sum(month => @bill(id, month).paise())
}

// Where the last of those bills that lists postings left off.
pub spec fn State.listed(self, id: Text, months: [YearMonth]) -> Int {
  last = months.last() else return 0
  if @bill(id, last).carried is some(it) { it.end } else { @listed(id, months[..months.size - 1]) }
}

// Whether this is what the apartment's next bill should bring forward.
pub spec fn State.carries(self, id: Text, carried: Carried?, due_date: Date) -> Bool {
  carried is some(it)
    and it.due_date == due_date
    and it.first == @listed(id, @issued())
    and it.first <= it.end
    and it.end == @posted(id).size
    and it.previous_balance.units == @billed(id, @issued()) - payment.paise(@posted(id)[..it.first])
}

// All that the interest depends on, for the apartment in this row of the society.
pub spec fn State.history(self, society: Society, row: Int) -> [Period] {
  (id, _) = society.apartments.get(row) else return []
  @runs.entries().map(((month, run)) => {
    @period(id, month, run.due(month), billing.total_due(society, month, row))
  })
}

pub spec fn State.period(
  self,
  id: Text,
  month: YearMonth,
  due_date: Date,
  corrected: Int,
) -> Period {
  bylaws.period(
    @interest_terms(),
    id,
    month,
    due_date,
    @bill(id, month).other_charges(),
    corrected,
    @posted(id),
  )
}

// Whether `society` has just the stored fields, heads and apartments.
pub spec fn State.holds(self, society: Society) -> Bool {
  identical(society.heads, @heads.entries())
    and identical(society.fields, @fields.all().to_map())
    and (every name: Text { identical(society.fields.get(name), @fields.row(name)) })
    and society.apartments.size == @apartments.entries().size
    and every row, (id, apartment) in society.apartments {
      id == @apartments.entries()[row].0 and identical(@apartment(id), some(apartment))
    }
}

// Whether the change is made for a member who has this role now. `tx.role` is the one that they had
// when their request began.
fn holds_office(tx: Tx, office: Role) -> Bool {
  tx.members.get(tx.user_id) is some(member) and member.role == office.rank
}

// Whether this row is an unreversed payment that's a repeat. One that the change's member can't
// open might be, so it counts as one.
fn may_be_repeat(state: State, tx: Tx, id: Str, row: Private<Posting>) -> Bool {
  claim if holds_office(tx, :treasurer) and row.read(private_rows.read_as(id)) is some(it) {
    if it.is_reversal() or not payment.is_repeat(state.postings, id, it) { not result }
  }

  reader = access.reader_for(state, access.writer_for(tx), id) catch _ { return true }
  posting = row.read(reader) else return true
  counts = posting.amount > 0 and not payment.is_reversed(state.postings, posting.receipt)
  counts and payment.repeat_of(state.postings, reader, posting) is not none
}

pub State is saved_state.Stored {
  keeps_members = true

  fn add_to_change(before: State, edit after: State, edit _tx: Tx) {
    is_same = after.heads.all_changes(before.heads, (_, _, _) => false)
      and after.interest.all_changes(before.interest, (_, _, _) => false)
      and after.apartments.all_changes(before.apartments, (_, _, _) => false)
      and after.runs.all_changes(before.runs, (_, _, _) => false)
      and after.postings.all_changes(before.postings, (_, _, _) => false)
    if not is_same { after.revision += 1 }
  }

  fn rules(before: State, after: State, edit tx: Tx) {
    // A new table won't compile until it's listed here.
    State {
      fields,
      heads,
      interest: interest_terms,
      apartments,
      residents,
      runs,
      bills,
      later_pages,
      postings,
      receipts: _,
      revision: _,
    } = after

    bills_are_fixed = bills.all_old_rows(before.bills, _ => false)
      and later_pages.all_old_rows(before.later_pages, _ => false)
      and runs.all_old_rows(before.runs, _ => false)
    kept_bills_are_fixed = tx.keeps_rule("an issued bill never changes", bills_are_fixed)
    proved require kept_bills_are_fixed

    kept_with_run = tx.keeps_rule(
      "a bill is issued with its month's run, and belongs to its apartment",
      bills.all_changes(before.bills, ((id, month), _, row) => {
        runs.has(month) and not before.runs.has(month) and row is some(it) and it.owner == id
      })
        and later_pages.all_changes(before.later_pages, ((id, month, _), _, row) => {
          runs.has(month) and not before.runs.has(month) and row is some(it) and it.owner == id
        }),
    )
    proved require kept_with_run

    kept_in_order = tx.keeps_rule(
      "months are billed in order, one at a time",
      runs.size() <= before.runs.size() + 1 and runs.all_changes(before.runs, (month, _, _) => {
        (before.last_issued() else return true).months_until(month) == 1
      }),
    )
    proved require kept_in_order

    is_treasurer = holds_office(tx, :treasurer)
    kept_treasurer_only = tx.keeps_rule(
      "only the treasurer sets charges and issues bills",
      fields.all_changes(before.fields, (_, _, _) => is_treasurer)
        and heads.all_changes(before.heads, (_, _, _) => is_treasurer)
        and interest_terms.all_changes(before.interest, (_, _, _) => is_treasurer)
        and runs.all_changes(before.runs, (_, _, _) => is_treasurer)
        and bills.all_changes(before.bills, (_, _, _) => is_treasurer)
        and later_pages.all_changes(before.later_pages, (_, _, _) => is_treasurer),
    )
    proved require kept_treasurer_only

    kept_payments_by_treasurer = tx.keeps_rule(
      "only the treasurer records and reverses payments",
      postings.all_changes(before.postings, (_, _, _) => is_treasurer),
    )
    proved require kept_payments_by_treasurer

    kept_postings_are_fixed = tx.keeps_rule(
      "a payment or a reversal never changes, and belongs to its apartment",
      postings.all_changes(before.postings, ((id, _), was, row) => {
        was is none and row is some(it) and it.owner == id
      }),
    )
    proved require kept_postings_are_fixed

    // Looking for a repeat opens private rows as the change's member, and panics if it has none.
    // Testing `is_treasurer` first makes such a change break the rule instead.
    kept_recorded_once = tx.keeps_rule(
      "a payment with a reference isn't recorded again unless it was reversed",
      postings.all_changes(before.postings, ((id, _), _, row) => {
        is_treasurer and row is some(it) and not may_be_repeat(after, tx, id, it)
      }),
    )
    proved require kept_recorded_once

    is_secretary = holds_office(tx, :secretary)
    kept_secretary_only = tx.keeps_rule(
      "only the secretary changes apartments",
      apartments.all_changes(before.apartments, (_, _, _) => is_secretary)
        and residents.all_changes(before.residents, (_, _, _) => is_secretary),
    )
    proved require kept_secretary_only

    // Even one that's no longer billed may be owed an adjustment.
    kept_apartments_stay = tx.keeps_rule(
      "an apartment is never removed, and owns its row",
      apartments.all_changes(before.apartments, (id, _, row) => row is some(it) and it.owner == id),
    )
    proved require kept_apartments_stay

    kept_heads_stay = tx.keeps_rule(
      "a head is never removed",
      heads.all_changes(before.heads, (name, _, _) => heads.has(name)),
    )
    proved require kept_heads_stay

    kept_fields_are_fixed =
      tx.keeps_rule("a field never changes", fields.all_old_rows(before.fields, _ => false))
    proved require kept_fields_are_fixed

    tx.guard_rule(
      "there are at most 50 fields",
      fields.size() <= 50,
      message: "A society can have at most 50 fields.",
    )

    tx.guard_rule(
      "there are at most 100 heads",
      heads.size() <= 100,
      message: "A society can have at most 100 charge heads.",
    )

    tx.guard_rule(
      "there are at most 1,000 apartments",
      apartments.size() <= 1_000,
      message: "A society can have at most 1,000 apartments.",
    )

    if not tx.skips_proof {
      proved require if before.is_valid() { after.is_valid() }
    }
  }
}
