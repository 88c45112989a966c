// An apartment's bills, for its residents and the officers.
import error
import json { Json }
import system
import time { Date, YearMonth }
import server/http { Request, Response, SignedIn }
import server/verbs { Verbs }
import /src/access
import /src/account { Listed }
import /src/apartment { ApartmentId }
import /src/bill { Adjustment, Bill, Line }
import /src/money { Money }
import /src/payment { Posting }
import /src/state { database }
import /src/statement

pub fn add_routes(edit router: http.Router<Text>) {
  // One bill may have all of a run's adjustments.
  router.with(http.Options { cpu: 60s, memory: system.no_limit }, group => {
    group.read("GET /apartments/:id/bills", list)
    group.read("GET /apartments/:id/bills/:month", show)
    group.read("GET /apartments/:id/bills/:month/text", show_text)
  })
}

data BillTotal is Json { month: YearMonth, total: Money }
data BillList is Json { bills: List<BillTotal> }

fn list(caller: SignedIn<Text>, request: Request, id: ApartmentId) -> BillList {
  viewer = access.viewer_for(caller)
  database.read(request, state => {
    var bills = List<BillTotal>()
    access.each_bill(state, viewer, id, (month, bill) => {
      bills.push(BillTotal { month, total: bill.total() })
    })

    BillList { bills }
  })
}

pub data BillView is Json {
  apartment: Text,
  month: YearMonth,
  lines: List<Line>,
  adjustments: List<Adjustment>,
  total: Money,
  due_date: Date?,
  previous_balance: Money?,
  payments: List<Listed>?,
  payable: Money?,
}

pub fn view(id: Str, month: YearMonth, bill: Bill, postings: [Posting]) -> BillView {
  dues = account.dues(bill, postings)
  BillView {
    apartment: id,
    month,
    lines: bill.lines,
    adjustments: bill.adjustments,
    total: bill.total(),
    due_date: dues?.due_date,
    previous_balance: dues?.previous_balance,
    payments: dues?.payments,
    payable: dues?.payable,
  }
}

fn show(caller: SignedIn<Text>, request: Request, id: ApartmentId, month: YearMonth) -> BillView {
  viewer = access.viewer_for(caller)
  database.read(request, state => {
    bill = error.found(access.bill(state, viewer, id, month))
    view(id, month, bill, access.postings(state, viewer, id))
  })
}

fn show_text(
  caller: SignedIn<Text>,
  request: Request,
  id: ApartmentId,
  month: YearMonth,
) -> Response {
  viewer = access.viewer_for(caller)
  database.read(request, state => {
    bill = error.found(access.bill(state, viewer, id, month))
    http.text(200, statement.text(id, month, bill, access.postings(state, viewer, id)))
  })
}
