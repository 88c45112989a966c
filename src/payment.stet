// What apartments have paid.
import time { Date }
import server/private_rows { Private, Reader }
import server/store
import ./bylaws
import ./label { Label }
import ./money { Money }

// Up to ₹100 crore.
pub type Paid = Money where 0.01 <= it <= 1_000_000_000

// A payment, or the reversal of one. A reversal has the payment's receipt and date and the opposite
// amount, so the two cancel out of every sum. `note` is the reference or the reason.
pub data Posting { receipt: Int, date: Date, amount: Money, note: Label? = none }

pub fn Posting.is_reversal(self) -> Bool { @amount < 0 }

pub fn Posting.reversal(self, reason: Label) -> Posting {
  require @amount > 0
  claim result.is_reversal()

  Posting { ..self, amount: -@amount, note: reason }
}

pub fn total(postings: [Posting]) -> Money {
  claim result.units == paise(postings)

  postings.sum(it => it.amount)
}

pub spec fn paise(postings: [Posting]) -> Int { postings.sum(it => it.amount.units) }

// The unreversed payments that are dated on or before this day.
pub fn paid_by(postings: [Posting], date: Date) -> Money {
  claim result.units == bylaws.paid_by(postings, date)

  postings.sum(it => if it.date <= date { it.amount } else { Money(0) })
}

// By apartment and position, from 0, in the order that they were recorded.
pub type Postings = store.Table<(Text, Int), Private<Posting>, store.InMemory, PostingIndexes>

// A payment and its reversal are found by receipt. `details` has the apartment, date, paise and
// reference of each payment that has one. It can't be unique, since a reversed payment may be
// recorded again, and earlier releases stored repeats.
pub data PostingIndexes {
  payment: store.Index<Int>,
  reversal: store.Index<Int>,
  details: store.Index<(Text, Date, Int, Text)>,
}

pub PostingIndexes is store.Indexes<(Text, Int), Private<Posting>> {
  fn add_keys(edit self, key: (Text, Int), stored: Private<Posting>) {
    posting = stored.read_for_index(@payment)
    if posting.is_reversal() {
      @reversal.add_unique(posting.receipt)
    } else {
      @payment.add_unique(posting.receipt)
      if posting.note is some(reference) {
        @details.add((key.0, posting.date, posting.amount.units, reference))
      }
    }
  }
}

pub fn is_reversed(postings: Postings, receipt: Int) -> Bool {
  postings.count_by(it => it.reversal, receipt) > 0
}

// If `paid` is a repeat of one of the reader's unreversed payments, the first such receipt.
pub fn repeat_of(postings: Postings, reader: Reader, paid: Posting) -> Int? {
  claim (result is not none) == is_repeat(postings, reader.owner, paid)

  details = (reader.owner, paid.date, paid.amount.units, try paid.note)
  for row in postings.all_with_key(it => it.details, details).values() {
    other = row.read(reader) else panic("an apartment owns its postings")
    if other.receipt != paid.receipt and not is_reversed(postings, other.receipt) {
      return other.receipt
    }
  }

  none
}

// Whether another of the apartment's payments has this one's amount, date and reference, and no
// reversal names it.
pub spec fn is_repeat(postings: Postings, id: Text, paid: Posting) -> Bool {
  paid.note is not none and any position: Int {
    postings.row((id, position)) is some(row)
      and row.read(private_rows.read_as(id)) is some(other)
      and other.amount >= 0
      and (other.amount, other.date, other.note) == (paid.amount, paid.date, paid.note)
      and other.receipt != paid.receipt
      and postings.rows_with(it => it.reversal, other.receipt).size() == 0
  }
}
