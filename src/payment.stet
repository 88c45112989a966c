// What apartments have paid.
import time { Date }
import server/private_rows { Private }
import server/store
import ./head { Label }
import ./money { Money }

// Up to ₹100 crore.
pub type Paid = Money where 0.01 <= it <= 1_000_000_000

// A payment, or the reversal of one. A reversal has the payment's receipt and date and the opposite
// amount, so the two cancel out of every sum. `note` is the reference or the reason.
pub data Posting { receipt: Int, date: Date, amount: Money, note: Label? = none }

pub fn Posting.is_reversal(self) -> Bool { @amount < 0 }

pub fn Posting.reversal(self, reason: Label) -> Posting {
  Posting { ..self, amount: -@amount, note: reason }
}

pub fn total(postings: [Posting]) -> Money {
  claim result.units == paise(postings)

  postings.sum(it => it.amount)
}

pub spec fn paise(postings: [Posting]) -> Int { postings.sum(it => it.amount.units) }

// By apartment and position, from 0, in the order that they were recorded.
pub type Postings = store.Table<(Text, Int), Private<Posting>, store.InMemory, ByReceipt>

pub data ByReceipt { payment: store.Index<Int>, reversal: store.Index<Int> }

pub ByReceipt is store.Indexes<(Text, Int), Private<Posting>> {
  fn add_keys(edit self, _key: (Text, Int), stored: Private<Posting>) {
    posting = stored.read_for_index(@payment)
    if posting.is_reversal() {
      @reversal.add_unique(posting.receipt)
    } else {
      @payment.add_unique(posting.receipt)
    }
  }
}
