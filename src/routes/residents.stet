// Which members may see which apartments.
import error
import json { Json }
import server/http { Request, Response, SignedIn }
import server/verbs { Verbs }
import /src/access
import /src/apartment { ApartmentId }
import /src/role { Role }
import /src/state { Residency, database }

pub fn add_routes(edit router: http.Router<Text>) {
  router.read("GET /me", show_self)
  router.read("GET /apartments/:id/residents", list)
  router.write("PUT /apartments/:id/residents/:name", move_in)
  router.write("DELETE /apartments/:id/residents/:name", move_out)
}

fn name_of(member_id: Str) -> Text {
  (database.members().get(member_id) else panic("members are never removed")).name
}

data Profile is Json { name: Text, role: Role, apartments: List<Text> }

fn show_self(caller: SignedIn<Text>, request: Request) -> Profile {
  homes = database.read(request, state => {
    state.residents.all_with_key(it => it.member, caller.id).keys().map(((id, _)) => id)
  })

  // The role is only shown, and permits nothing, so the one from sign-in will do.
  Profile { name: name_of(caller.id), role: Role.of_rank(caller.role), apartments: homes }
}

data Resident is Json { name: Text, since: Moment }
data ResidentList is Json { residents: List<Resident> }

fn list(caller: SignedIn<Text>, request: Request, id: ApartmentId) -> ResidentList {
  access.viewer_for(caller).permit(:see_books)
  rows = database.read(request, state => {
    if not state.apartments.has(id) { fail error.not_found() }
    state.residents.all().under(id).to_list()
  })

  ResidentList {
    residents: rows.map(((key, it)) => Resident { name: name_of(key.1), since: it.since }),
  }
}

fn move_in(caller: SignedIn<Text>, request: Request, id: ApartmentId, name: Str) -> Response {
  database.write(request, caller, (state, tx) => {
    access.writer_for(tx).permit(:keep_register)
    if not state.apartments.has(id) { fail error.not_found() }
    key = (id, error.found(tx.members.by_name(name)).id)
    if not state.residents.has(key) { state.residents.insert(key, Residency { since: tx.now }) }
    http.empty(204)
  })
}

fn move_out(caller: SignedIn<Text>, request: Request, id: ApartmentId, name: Str) -> Response {
  database.write(request, caller, (state, tx) => {
    access.writer_for(tx).permit(:keep_register)
    key = (id, error.found(tx.members.by_name(name)).id)
    if not state.residents.has(key) { fail error.not_found() }
    state.residents.remove(key)
    http.empty(204)
  })
}
