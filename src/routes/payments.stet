// Recording and reversing payments.
import error
import json { Json }
import time { Date }
import server/http { Created, Request, Response, SignedIn }
import server/verbs { Verbs }
import /src/access
import /src/apartment { ApartmentId }
import /src/billing
import /src/head { Label }
import /src/money { Money }
import /src/payment { Paid, Posting }
import /src/state { database }

pub fn add_routes(edit router: http.Router<Text>) {
  router.write("POST /apartments/:id/payments", record)
  router.write("POST /payments/:receipt/reversal", reverse_payment)
}

data Reversal is Json { reason: Label }

data PaymentView is Json {
  receipt: Int,
  date: Date,
  amount: Money,
  reference: Label?,
  reversal: Reversal? = none,
}

fn view(paid: Posting) -> PaymentView {
  PaymentView { receipt: paid.receipt, date: paid.date, amount: paid.amount, reference: paid.note }
}

data NewPayment is Json { amount: Paid, date: Date, reference: Label? = none }

fn record(caller: SignedIn<Text>, request: Request, id: ApartmentId, new: NewPayment) -> Response {
  database.write(request, caller, (state, tx) => {
    access.writer_for(tx).permit(:record_payments)
    if not state.apartments.has(id) { fail error.not_found() }
    if new.date > billing.today(tx.now) {
      fail error.with_field(error.bad_request("can't be after today"), "date")
    }

    state.receipts += 1
    paid = Posting {
      receipt: state.receipts,
      date: new.date,
      amount: new.amount,
      note: new.reference,
    }

    state.post(id, paid)
    Created(view(paid)).respond()
  })
}

fn reverse_payment(
  caller: SignedIn<Text>,
  request: Request,
  receipt: Int,
  reversal: Reversal,
) -> Response {
  database.write(request, caller, (state, tx) => {
    viewer = access.writer_for(tx)
    viewer.permit(:record_payments)
    ((id, position), _) = error.found(state.postings.find(it => it.payment, receipt))
    if state.postings.count_by(it => it.reversal, receipt) > 0 {
      fail error.conflict("that payment has been reversed", code: "already_reversed")
    }

    paid = access.posting(state, viewer, id, position)
    state.post(id, paid.reversal(reversal.reason))
    Created(PaymentView { ..view(paid), reversal }).respond()
  })
}
