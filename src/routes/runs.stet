// Previewing and issuing a month's bills.
import error
import format { Flat }
import json { Json }
import system
import time { YearMonth }
import server/http { Created, Request, Response, SignedIn }
import server/verbs { Verbs }
import /src/access
import /src/apartment { ApartmentId }
import /src/run { Draft }
import /src/state { database }
import /src/summary { Summary }
import ./bills { BillView }

pub fn add_routes(edit router: http.Router<Text>) {
  router.read("GET /runs", list)

  // These go through every apartment's bills. Only a run's quotas may limit its size.
  router.with(http.Options { time_limit: 120s, cpu: 60s, memory: system.no_limit }, group => {
    group.read("GET /runs/:month", show)
    group.read("GET /previews/:month", preview)
    group.read("GET /previews/:month/bills/:id", preview_bill)
    group.write("POST /runs", issue)
  })
}

data RunView is Json { month: YearMonth, issued_at: Moment }
data RunList is Json { runs: List<RunView> }

fn list(caller: SignedIn<Text>, request: Request) -> RunList {
  access.viewer_for(caller).permit(:see_books)
  database.read(request, state => {
    rows = state.runs.all().to_list()
    RunList { runs: rows.map(((month, it)) => RunView { month, issued_at: it.issued_at }) }
  })
}

data RunTotals is Json { month: YearMonth, issued_at: Moment, summary: Flat<Summary> }

fn show(caller: SignedIn<Text>, request: Request, month: YearMonth) -> RunTotals {
  viewer = access.viewer_for(caller)
  viewer.permit(:see_books)
  database.read(request, state => {
    issued_at = error.found(state.runs.get(month)).issued_at
    issued = state.apartments.all()
      .keys()
      .filter_map(id => (id, try access.bill(state, viewer, id, month)))
    RunTotals { month, issued_at, summary: Flat(summary.summarize(issued)) }
  })
}

data Preview is Json { month: YearMonth, revision: Int, summary: Flat<Summary> }

fn preview(caller: SignedIn<Text>, request: Request, month: YearMonth) -> Preview {
  viewer = access.viewer_for(caller)
  now = Clock.now()
  database.read(request, state => {
    next = run.draft(state, viewer, month, now)
    Preview { month, revision: next.revision, summary: Flat(summary.summarize(next.bills)) }
  })
}

fn preview_bill(
  caller: SignedIn<Text>,
  request: Request,
  month: YearMonth,
  id: ApartmentId,
) -> BillView {
  viewer = access.viewer_for(caller)
  now = Clock.now()
  database.read(request, state => {
    next = run.draft(state, viewer, month, now)
    (_, bill) = error.found(next.bills.first_where(it => it.0 == id))
    bills.view(id, month, bill, access.postings(state, viewer, id))
  })
}

// With a preview's `revision`, exactly those bills are issued, or none are.
data NewRun is Json { month: YearMonth, revision: Int? = none }
type Drafted = ready(Draft) | refused(error.Error)

// The bills are worked out before the change, so that other writers don't wait for them. A refusal
// is kept until inside the change, since a repeated request has to get its first response instead.
fn issue(caller: SignedIn<Text>, request: Request, new: NewRun) -> Response {
  viewer = access.viewer_for(caller)
  viewer.permit(:issue_bills)
  now = Clock.now()
  drafted = database.read(request, state => {
    Drafted.ready(run.draft(state, viewer, new.month, now)) catch e { :refused(e) }
  })

  database.write(request, caller, (state, tx) => {
    access.writer_for(tx).permit(:issue_bills)
    match drafted {
      :refused(refusal) => fail refusal
      :ready(ready) => run.save(edit state, ready, new.revision, tx.now)
    }

    Created(RunView { month: new.month, issued_at: tx.now }).respond()
  })
}
