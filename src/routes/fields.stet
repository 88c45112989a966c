// Defining the fields that apartments have.
import error
import json { Json }
import server/http { Created, Request, Response, SignedIn }
import server/verbs { Verbs }
import /src/access
import /src/field { Field, Kind, Name, Value }
import /src/state { database }
import ./checks { check_input }

pub fn add_routes(edit router: http.Router<Text>) {
  router.read("GET /fields", list)
  router.write("POST /fields", define)
}

data NamedField is Json { name: Name, kind: Kind, default: Value? = none }

data FieldList is Json { fields: List<NamedField> }

fn list(caller: SignedIn<Text>, request: Request) -> FieldList {
  access.viewer_for(caller).permit(:see_books)
  database.read(request, state => {
    rows = state.fields.all().to_list()
    FieldList {
      fields: rows.map(((name, it)) => NamedField { name, kind: it.kind, default: it.default }),
    }
  })
}

fn define(caller: SignedIn<Text>, request: Request, new: NamedField) -> Response {
  database.write(request, caller, (state, tx) => {
    access.writer_for(tx).permit(:set_charges)
    if new.default is some(value) {
      check_input(value.kind() == new.kind, "default", "must be a {new.kind}")
    }

    if state.fields.has(new.name) { fail error.conflict("that field exists", code: "taken") }
    state.fields.insert(new.name, Field { kind: new.kind, default: new.default })
    Created(new).respond()
  })
}
