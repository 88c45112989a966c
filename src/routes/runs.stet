// Previewing and issuing a month's bills.
import error
import format { Flat }
import json { Json }
import time { YearMonth }
import server/http { Created, Request, Response, SignedIn }
import server/private_rows { Private }
import server/verbs { Verbs }
import /src/access { Viewer }
import /src/apartment { ApartmentId }
import /src/bill { Bill }
import /src/billing { TooManyEntries }
import /src/ledger { Ledger }
import /src/society { Unbillable }
import /src/state { Run, State, database }
import /src/summary { Summary }
import ./bills { BillView }
import ./errors

pub fn add_routes(edit router: http.Router<Text>) {
  router.read("GET /runs", list)

  // These go through every apartment's bills.
  router.with(http.Options { time_limit: 120s, cpu: 10s, memory: 2 << 30 }, group => {
    group.read("GET /runs/:month", show)
    group.read("GET /previews/:month", preview)
    group.read("GET /previews/:month/bills/:id", preview_bill)
    group.write("POST /runs", issue)
  })
}

data RunView is Json { month: YearMonth, issued_at: Moment }
data RunList is Json { runs: List<RunView> }

fn list(caller: SignedIn<Text>, request: Request) -> RunList {
  database.read(request, state => {
    access.viewer_for(caller).permit(:see_books)
    rows = state.runs.all().to_list()
    RunList { runs: rows.map(((month, run)) => RunView { month, issued_at: run.issued_at }) }
  })
}

data RunTotals is Json { month: YearMonth, issued_at: Moment, summary: Flat<Summary> }

fn show(caller: SignedIn<Text>, request: Request, month: YearMonth) -> RunTotals {
  database.read(request, state => {
    viewer = access.viewer_for(caller)
    viewer.permit(:see_books)
    run = error.found(state.runs.get(month))
    issued = state.apartments.all()
      .keys()
      .filter_map(id => (id, try access.bill(state, viewer, id, month)))
    RunTotals { month, issued_at: run.issued_at, summary: Flat(summary.summarize(issued)) }
  })
}

fn check_turn(state: State, month: YearMonth, now: Moment) {
  last = state.last_issued()
  billing.check_turn(last, month, now) catch e {
    fail match e {
      :already_issued =>
        errors.conflict("already_issued", "{month} or a later month has been issued.")
      :earlier_month_first =>
        errors.conflict("earlier_month_first", "The months before {month} come first.")
      :too_early => errors.conflict("too_early", "Bills are issued at most a month in advance.")
    }
  }
}

// The bills that a month would get, as of this revision of the State.
data Draft { revision: Int, bills: List<(Text, Bill)> }

fn draft(state: State, viewer: Viewer, month: YearMonth, now: Moment) -> Draft {
  society = access.society(state, viewer)
  check_turn(state, month, now)

  var charged = Ledger(society.apartments.size)
  for row, (id, _) in society.apartments {
    access.each_bill(state, viewer, id, (past, bill) => charged.add_bill(row, past, bill))
  }

  drafted = billing.draft(society, month, state.runs.all().keys(), charged) catch e {
    fail match e {
      Unbillable(it) => errors.conflict(it.reason.code(), it.message())
      TooManyEntries(_) => errors.conflict(
        "too_many",
        "A run can have {billing.max_entries.with_commas()} entries. Correct fewer months at a time.",
      )
    }
  }

  // The first run fixes where billing starts, so an empty one is surely a mistake.
  if drafted.is_empty() and state.runs.size() == 0 {
    fail errors.conflict("nothing_to_bill", "No apartment has a charge for {month}.")
  }

  Draft { revision: state.revision, bills: drafted }
}

data Preview is Json { month: YearMonth, revision: Int, summary: Flat<Summary> }

fn preview(caller: SignedIn<Text>, request: Request, month: YearMonth) -> Preview {
  now = Clock.now()
  database.read(request, state => {
    next = draft(state, access.viewer_for(caller), month, now)
    Preview { month, revision: next.revision, summary: Flat(summary.summarize(next.bills)) }
  })
}

fn preview_bill(
  caller: SignedIn<Text>,
  request: Request,
  month: YearMonth,
  id: ApartmentId,
) -> BillView {
  now = Clock.now()
  database.read(request, state => {
    next = draft(state, access.viewer_for(caller), month, now)
    bills.view(id, month, error.found(next.bills.first_where(it => it.0 == id)).1)
  })
}

// With a preview's `revision`, exactly those bills are issued, or none are.
data NewRun is Json { month: YearMonth, revision: Int? = none }
type Drafted = ready(Draft) | refused(error.Error)

// The bills are worked out before the change, so that other writers don't wait for them. A refusal
// is kept until inside the change, since a repeated request has to get its first response instead.
fn issue(caller: SignedIn<Text>, request: Request, new: NewRun) -> Response {
  access.viewer_for(caller).permit(:set_charges)
  now = Clock.now()
  drafted = database.read(request, state => {
    Drafted.ready(draft(state, access.viewer_for(caller), new.month, now)) catch e { :refused(e) }
  })

  database.write(request, caller, (state, tx) => {
    access.writer_for(tx).permit(:set_charges)
    match drafted {
      :refused(refusal) => fail refusal
      :ready(ready) => save(edit state, new, ready, tx.now)
    }

    Created(RunView { month: new.month, issued_at: tx.now }).respond()
  })
}

fn save(edit state: State, new: NewRun, ready: Draft, now: Moment) {
  month = new.month
  check_turn(state, month, now)
  if state.revision != ready.revision or (new.revision else ready.revision) != ready.revision {
    fail errors.conflict("changed", "Something changed after these bills were worked out.")
  }

  state.runs.insert(month, Run { issued_at: now })
  for (id, bill) in ready.bills {
    invariant every key: (Text, YearMonth) {
      if (old state).bills.row(key) is some(issued) {
        state.bills.row(key) is some(kept) and identical(kept, issued)
      }
    }

    state.bills.insert((id, month), Private(id, bill))
  }
}
