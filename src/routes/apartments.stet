// The secretary's register of apartments.
import error
import json { Json }
import time { YearMonth }
import server/http { Created, Request, Response, SignedIn }
import server/private_rows { Private }
import server/verbs { Verbs }
import /src/access
import /src/apartment { Apartment, ApartmentId }
import /src/field { Name, Value }
import /src/state { State, database }
import /src/timeline { Dated }
import ./checks { check_entries, check_input }

pub fn add_routes(edit router: http.Router<Text>) {
  router.read("GET /apartments", list)
  router.read("GET /apartments/:id", show)
  router.write("POST /apartments", add)
  router.write("PATCH /apartments/:id/from/:month", change)
}

data ApartmentList is Json { apartments: List<Text> }

fn list(caller: SignedIn<Text>, request: Request) -> ApartmentList {
  access.viewer_for(caller).permit(:see_books)
  database.read(request, state => ApartmentList { apartments: state.apartments.all().keys() })
}

data ApartmentView is Json {
  id: Text,
  billed: List<Dated<Bool>>,
  details: Map<Text, List<Dated<Value>>>,
}

fn view(id: Str, apartment: Apartment) -> ApartmentView {
  details = apartment.details.map((name, timeline) => (name, timeline.entries))
  ApartmentView { id, billed: apartment.billed.entries, details: Map.of_pairs(details) }
}

fn show(caller: SignedIn<Text>, request: Request, id: ApartmentId) -> ApartmentView {
  viewer = access.viewer_for(caller)
  database.read(request, state => view(id, access.apartment(state, viewer, id)))
}

// What's left out stays as it is, and a null withdraws what was recorded for that month.
data Changes is Json { billed: Bool?? = none, details: Map<Name, Value?> = Map() }

fn changed(
  state: State,
  take apartment: Apartment,
  from: YearMonth,
  changes: Changes,
) -> Apartment {
  match changes.billed {
    some(some(is_billed)) => apartment.billed.set(from, is_billed)
    some(none) => _ = apartment.billed.withdraw(from)
    none => {}
  }

  for name, value in changes.details {
    field = error.check_field("details.{name}", state.fields.get(name), "isn't a field")
    if value is some(given) {
      check_input(given.kind() == field.kind, "details.{name}", "must be a {field.kind}")
    }

    apartment.record(name, from, value)
  }

  check_entries(apartment.longest_history(), "a detail")
  apartment
}

data NewApartment is Json { id: ApartmentId, from: YearMonth, details: Map<Name, Value?> = Map() }

fn add(caller: SignedIn<Text>, request: Request, new: NewApartment) -> Response {
  database.write(request, caller, (state, tx) => {
    access.writer_for(tx).permit(:keep_register)
    if state.apartments.has(new.id) { fail error.conflict("that apartment exists", code: "taken") }

    apartment =
      changed(state, Apartment {}, new.from, Changes { billed: true, details: new.details })
    state.apartments.insert(new.id, Private(new.id, apartment))
    Created(view(new.id, apartment)).respond()
  })
}

fn change(
  caller: SignedIn<Text>,
  request: Request,
  id: ApartmentId,
  month: YearMonth,
  changes: Changes,
) -> Response {
  database.write(request, caller, (state, tx) => {
    viewer = access.writer_for(tx)
    viewer.permit(:keep_register)

    apartment = changed(state, access.apartment(state, viewer, id), month, changes)
    state.apartments.put(id, Private(id, apartment))
    http.json_of(200, view(id, apartment))
  })
}
