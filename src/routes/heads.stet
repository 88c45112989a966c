// The treasurer's charge heads.
import error
import json { Json }
import time { YearMonth }
import server/http { Created, Request, Response, SignedIn }
import server/verbs { Verbs }
import /src/access
import /src/errors
import /src/field { Kind, Name }
import /src/head { ByRate, ByShare, Head, Method, Terms }
import /src/label { Label }
import /src/money { Amount }
import /src/state { State, database }
import /src/timeline { Dated }
import ./checks { check_entries, check_exempt_apartments, check_input }

pub fn add_routes(edit router: http.Router<Text>) {
  router.read("GET /heads", list)
  router.read("GET /heads/:name", show)
  router.write("PATCH /heads/:name", relabel)

  // These look for a circle in each later month in which any head changes, and there may be 60,000.
  router.with(http.Options { cpu: 10s }, group => {
    group.write("POST /heads", define)
    group.write("PUT /heads/:name/from/:month", set_terms)
    group.write("DELETE /heads/:name/from/:month", withdraw_terms)
  })
}

data HeadName is Json { name: Text, label: Text }
data HeadList is Json { heads: List<HeadName> }

fn list(caller: SignedIn<Text>, request: Request) -> HeadList {
  access.viewer_for(caller).permit(:see_books)
  database.read(request, state => {
    rows = state.heads.all().to_list()
    HeadList { heads: rows.map(((name, head)) => HeadName { name, label: head.label }) }
  })
}

// Terms show `whole_rupees` only if it's true, but show their lists even if they're empty.
data TermsView {
  method: Method,
  cap: Amount?,
  only_if: Set<Text>,
  exempt_if: Set<Text>,
  exempt_apartments: Set<Text>,
  whole_rupees: Bool = false,
}

TermsView is Json { omits_defaults = true }

fn view_terms(terms: Terms) -> TermsView {
  Terms { method, cap, only_if, exempt_if, exempt_apartments, whole_rupees } = terms
  TermsView { method, cap, only_if, exempt_if, exempt_apartments, whole_rupees }
}

data HeadView is Json { name: Text, label: Text, terms: List<Dated<TermsView>> }

fn view(name: Str, head: Head) -> HeadView {
  terms = head.terms.entries.map(it => Dated { from: it.from, value: view_terms(it.value) })
  HeadView { name, label: head.label, terms }
}

fn show(caller: SignedIn<Text>, request: Request, name: Name) -> HeadView {
  access.viewer_for(caller).permit(:see_books)
  database.read(request, state => view(name, error.found(state.heads.get(name))))
}

fn has_fields(state: State, names: Set<Text>, kind: Kind) -> Bool {
  names.all(name => state.fields.get(name)?.kind == some(kind))
}

// Fields, heads and apartments are never removed, so what's checked here stays true.
fn check_terms(state: State, terms: Terms) {
  match terms.method {
    :rate(ByRate { per: some(name), .. }) =>
      check_input(state.fields.has(name), "method.per", "isn't a field")
    :share(ByShare { by: some(name), .. }) =>
      check_input(state.fields.has(name), "method.by", "isn't a field")
    :percent(by) =>
      check_input(by.of.all(name => state.heads.has(name)), "method.of", "must name heads")
    :rate(_) | :share(_) | :stopped => {}
  }

  check_input(has_fields(state, terms.only_if, :flag), "only_if", "must name flags")
  check_input(has_fields(state, terms.exempt_if, :flag), "exempt_if", "must name flags")
  check_exempt_apartments(state, terms.exempt_apartments)
}

// Saves a head whose entry for `from` has been set or withdrawn.
fn save_terms(edit state: State, name: Str, changed: Head, from: YearMonth) {
  check_entries(changed.terms.entries.size, "a head")
  state.heads.put(name, changed)
  if head.first_circular_month(state.heads.all().to_list(), name, from) is some(month) {
    fail errors.conflict("circular", "A head would be a percentage of itself in {month}.")
  }
}

data NewHead is Json { name: Name, label: Label, from: YearMonth, terms: Terms }

fn define(caller: SignedIn<Text>, request: Request, new: NewHead) -> Response {
  database.write(request, caller, (state, tx) => {
    access.writer_for(tx).permit(:set_charges)
    if state.heads.has(new.name) { fail error.conflict("that head exists", code: "taken") }
    check_terms(state, new.terms)

    var defined = Head { label: new.label }
    defined.terms.set(new.from, Frozen.of(new.terms))
    save_terms(edit state, new.name, defined, new.from)
    Created(view(new.name, defined)).respond()
  })
}

data NewLabel is Json { label: Label }

fn relabel(caller: SignedIn<Text>, request: Request, name: Name, new: NewLabel) -> Response {
  database.write(request, caller, (state, tx) => {
    access.writer_for(tx).permit(:set_charges)
    var changed = error.found(state.heads.get(name))
    changed.label = new.label
    state.heads.put(name, changed)
    http.json_of(200, view(name, changed))
  })
}

fn edit_terms(
  caller: SignedIn<Text>,
  request: Request,
  name: Name,
  from: YearMonth,
  change: pure fn(State, edit Head) fails error.Error,
) -> Response {
  database.write(request, caller, (state, tx) => {
    access.writer_for(tx).permit(:set_charges)
    var changed = error.found(state.heads.get(name))
    change(state, edit changed)
    save_terms(edit state, name, changed, from)
    http.json_of(200, view(name, changed))
  })
}

fn set_terms(
  caller: SignedIn<Text>,
  request: Request,
  name: Name,
  month: YearMonth,
  terms: Terms,
) -> Response {
  edit_terms(caller, request, name, month, (state, changed) => {
    check_terms(state, terms)
    changed.terms.set(month, Frozen.of(terms))
  })
}

fn withdraw_terms(
  caller: SignedIn<Text>,
  request: Request,
  name: Name,
  month: YearMonth,
) -> Response {
  edit_terms(caller, request, name, month, (_, changed) => {
    if not changed.terms.withdraw(month) { fail error.not_found() }
  })
}
