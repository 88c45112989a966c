// The treasurer's terms for interest.
import error
import json { Json }
import time { YearMonth }
import server/http { Request, Response, SignedIn }
import server/verbs { Verbs }
import /src/access
import /src/interest { DueDay, Terms, YearlyPercent }
import /src/state { State, database }
import /src/timeline { Dated, Timeline }
import ./checks { check_entries, check_exempt_apartments }

pub fn add_routes(edit router: http.Router<Text>) {
  router.read("GET /interest", list)
  router.write("PUT /interest/from/:month", set_terms)
  router.write("DELETE /interest/from/:month", withdraw_terms)
}

// As for a head, `whole_rupees` is shown only if it's true, and the list even if it's empty.
data TermsView {
  percent: YearlyPercent,
  due_day: DueDay,
  exempt_apartments: Set<Text>,
  whole_rupees: Bool = false,
}

TermsView is Json { omits_defaults = true }

data TermsList is Json { terms: List<Dated<TermsView>> }

fn view(dated: Timeline<Terms>) -> TermsList {
  terms = dated.entries.map(it => {
    Terms { percent, due_day, exempt_apartments, whole_rupees } = it.value
    Dated { from: it.from, value: TermsView { percent, due_day, exempt_apartments, whole_rupees } }
  })

  TermsList { terms }
}

fn list(caller: SignedIn<Text>, request: Request) -> TermsList {
  access.viewer_for(caller).permit(:see_books)
  database.read(request, state => view(state.interest_terms()))
}

fn save(edit state: State, changed: Timeline<Terms>) -> Response {
  check_entries(changed.entries.size, "interest")
  state.interest.put(interest.name, changed)
  http.json_of(200, view(changed))
}

fn set_terms(caller: SignedIn<Text>, request: Request, month: YearMonth, terms: Terms) -> Response {
  database.write(request, caller, (state, tx) => {
    access.writer_for(tx).permit(:set_charges)
    check_exempt_apartments(state, terms.exempt_apartments)
    var changed = state.interest_terms()
    changed.set(month, terms)
    save(edit state, changed)
  })
}

fn withdraw_terms(caller: SignedIn<Text>, request: Request, month: YearMonth) -> Response {
  database.write(request, caller, (state, tx) => {
    access.writer_for(tx).permit(:set_charges)
    var changed = state.interest_terms()
    if not changed.withdraw(month) { fail error.not_found() }
    save(edit state, changed)
  })
}
