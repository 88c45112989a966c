// What an apartment has been billed and has paid, and how that's carried from bill to bill.
import json { Json }
import time { Date }
import ./bill { Bill, Carried }
import ./interest
import ./money { Money }
import ./payment { Posting }

pub data Account {
  postings: List<Posting>,
  // The sum of the bills' totals, and how many of the postings they list.
  billed: Money = 0,
  listed: Size = 0,
  // For each issued month, what its bill came to apart from interest.
  charges: List<Money> = [],
}

// Adds the apartment's bill for the next issued month.
pub fn Account.add_bill(edit self, bill: Bill) {
  claim identical(@postings, old @postings)
  claim @billed.units == (old @billed).units + bill.paise()
  claim @listed == (bill.carried?.end else old @listed)
  claim @charges.size == (old @charges).size + 1 and every at, it in @charges {
    it.units == if (old @charges).get(at) is some(was) { was.units } else { bill.other_charges() }
  }

  @billed += bill.total()
  if bill.carried is some(it) { @listed = it.end }
  @charges.push(
    bill.lines.sum(it => if it.head == interest.name { Money(0) } else { Money(it.amount) })
      + bill.adjustments.sum(it => if it.head == interest.name { Money(0) } else { it.amount })
  )
}

// What the next bill brings forward.
pub fn Account.carry(self, due_date: Date) -> Carried {
  previous_balance = @billed - payment.total(@postings[..@listed])
  Carried { due_date, previous_balance, first: @listed, end: @postings.size }
}

// What a bill asks for, as a resident is shown it.
pub data Dues { due_date: Date, previous_balance: Money, payments: List<Listed>, payable: Money }

// The amount is negative for a reversal.
pub data Listed { receipt: Int, date: Date, amount: Money }
pub Listed is Json

// `postings` is all of the apartment's. Returns none for a bill from before there were payments.
pub fn dues(bill: Bill, postings: [Posting]) -> Dues? {
  claim if bill.carried is some(carried) {
    carried.first <= carried.end <= postings.size
      and result is some(it)
      and it.due_date == carried.due_date
      and it.previous_balance == carried.previous_balance
      and it.payments.size == carried.end - carried.first
      and (every at, paid in postings[carried.first..carried.end] {
        it.payments[at] == Listed { receipt: paid.receipt, date: paid.date, amount: paid.amount }
      })
      and it.payable.units
        == carried.previous_balance.units
          + bill.paise()
          - payment.paise(postings[carried.first..carried.end])
  }

  Carried { due_date, previous_balance, first, end } = try bill.carried
  listed = postings[first..end]
  Dues {
    due_date,
    previous_balance,
    payments: listed.map(it => Listed { receipt: it.receipt, date: it.date, amount: it.amount }),
    payable: previous_balance + bill.total() - payment.total(listed),
  }
}
