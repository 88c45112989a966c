// Recording and reversing payments, and what each apartment owes.
import error
import json { Json }
import system
import time { Date }
import server/http { Created, Request, Response, SignedIn }
import server/verbs { Verbs }
import /src/access { Viewer }
import /src/apartment { ApartmentId }
import /src/calendar
import /src/errors
import /src/label { Label }
import /src/money { Money }
import /src/payment { Paid, Posting }
import /src/state { State, database }
import ./checks { check_input }

pub fn add_routes(edit router: http.Router<Text>) {
  router.write("POST /apartments/:id/payments", record)
  router.write("POST /payments/:receipt/reversal", reverse_payment)

  // These add up bills, and one may have all of a run's adjustments.
  router.with(http.Options { time_limit: 120s, cpu: 60s, memory: system.no_limit }, group => {
    group.read("GET /apartments/:id/account", show_account)
    group.read("GET /arrears", list_arrears)
  })
}

data Reversal is Json { reason: Label }

data PaymentView is Json {
  receipt: Int,
  date: Date,
  amount: Money,
  reference: Label?,
  reversal: Reversal? = none,
}

fn view(paid: Posting) -> PaymentView {
  PaymentView { receipt: paid.receipt, date: paid.date, amount: paid.amount, reference: paid.note }
}

data NewPayment is Json { amount: Paid, date: Date, reference: Label? = none }

fn record(caller: SignedIn<Text>, request: Request, id: ApartmentId, new: NewPayment) -> Response {
  database.write(request, caller, (state, tx) => {
    viewer = access.writer_for(tx)
    viewer.permit(:record_payments)
    if not state.apartments.has(id) { fail error.not_found() }
    check_input(new.date <= calendar.today(tx.now), "date", "can't be after today")

    state.receipts += 1
    paid = Posting {
      receipt: state.receipts,
      date: new.date,
      amount: new.amount,
      note: new.reference,
    }

    reader = access.reader_for(state, viewer, id)
    if payment.repeat_of(state.postings, reader, paid) is some(receipt) {
      message = "That payment has already been recorded, as receipt {receipt}."
      fail errors.conflict("already_recorded", message)
    }

    state.post(id, paid)
    Created(view(paid)).respond()
  })
}

fn reverse_payment(
  caller: SignedIn<Text>,
  request: Request,
  receipt: Int,
  reversal: Reversal,
) -> Response {
  database.write(request, caller, (state, tx) => {
    viewer = access.writer_for(tx)
    viewer.permit(:record_payments)
    ((id, position), _) = error.found(state.postings.find(it => it.payment, receipt))
    if payment.is_reversed(state.postings, receipt) {
      fail error.conflict("that payment has been reversed", code: "already_reversed")
    }

    paid = access.posting(state, viewer, id, position)
    state.post(id, paid.reversal(reversal.reason))
    Created(PaymentView { ..view(paid), reversal }).respond()
  })
}

fn balance(state: State, viewer: Viewer, id: Str) -> Money {
  var billed = Money(0)
  access.each_bill(state, viewer, id, (_, bill) => billed += bill.total())
  billed - payment.total(access.postings(state, viewer, id))
}

data AccountView is Json { apartment: Text, balance: Money, payments: List<PaymentView> }

fn show_account(caller: SignedIn<Text>, request: Request, id: ApartmentId) -> AccountView {
  viewer = access.viewer_for(caller)
  database.read(request, state => {
    var payments = Map<Int, PaymentView>()
    for posting in access.postings(state, viewer, id) {
      if posting.is_reversal() {
        reason = posting.note else panic("a reversal has a reason")
        payments[posting.receipt].reversal = Reversal { reason }
      } else {
        payments[posting.receipt] = view(posting)
      }
    }

    AccountView { apartment: id, balance: balance(state, viewer, id), payments: payments.values() }
  })
}

data Debtor is Json { id: Text, balance: Money }
data Arrears is Json { apartments: List<Debtor>, total: Money }

fn list_arrears(caller: SignedIn<Text>, request: Request) -> Arrears {
  viewer = access.viewer_for(caller)
  viewer.permit(:see_books)
  database.read(request, state => {
    all = state.apartments.all()
      .keys()
      .map(id => Debtor { id, balance: balance(state, viewer, id) })
    owing = all.filter(it => it.balance > 0).sorted_by(it => (-it.balance, it.id[..]))
    Arrears { apartments: owing, total: owing.sum(it => it.balance) }
  })
}
