// Who may do what. Handlers don't test the caller themselves.
import error
import time { YearMonth }
import server/http
import server/members { Members }
import server/private_rows { Reader }
import server/saved_state { Tx }
import ./apartment { Apartment }
import ./bill { Bill }
import ./pages
import ./payment { Posting }
import ./role { Role }
import ./society { Society }
import ./state { State, database }

// Who is asking. The fields are private, so that handlers can't test a role themselves.
pub check Viewer { id: Text, role: Role }

// The role is looked up afresh. Sign-in's is from before the request's body arrived, and the caller
// decides how long that takes.
fn viewer_among(members: Members, id: Str) -> Viewer {
  claim result.id == id and members.get(id) is some(member) and result.role.rank == member.role

  Viewer { id, role: Role.of_rank((members.get(id) else panic("members are never removed")).role) }
}

pub fn viewer_for(caller: http.SignedIn<Text>) -> Viewer {
  claim result.id == caller.id
  claim any saved_state.Database.members returned found {
    found.get(caller.id) is some(member) and result.role.rank == member.role
  }

  viewer_among(database.members(), caller.id)
}

// Who a change is made for.
pub fn writer_for(tx: Tx) -> Viewer {
  claim result.id == tx.user_id
  claim tx.members.get(tx.user_id) is some(member) and result.role.rank == member.role

  viewer_among(tx.members, tx.user_id)
}

pub type Action =
  | see_books
  | set_charges
  | issue_bills
  | record_payments
  | keep_register
  | see_members

table may(role: Role, action: Action) -> Bool {
  :treasurer | :see_books or :set_charges or :issue_bills or :record_payments => true
  :secretary | :see_books or :see_members or :keep_register => true
  :admin     | :see_members => true
  _          | _            => false
}

pub fn Viewer.permit(self, action: Action) {
  if not may(@role, action) {
    fail error.forbidden("your role can't do that", code: "not_allowed")
  }
}

pub spec fn Viewer.is_outsider(self, state: State, apartment_id: Text) -> Bool {
  @role is :resident | :admin and state.residents.row((apartment_id, @id)) is none
}

// The only way to look inside an apartment's rows. Anyone else gets 404, as if it didn't exist.
pub fn reader_for(state: State, viewer: Viewer, apartment_id: Str) -> Reader {
  claim succeeds
    == (viewer.role is :treasurer | :secretary
      or state.residents.row((apartment_id, viewer.id)) is not none)
  claim if succeeds { result.owner == apartment_id }

  if not may(viewer.role, :see_books) and not state.residents.has((apartment_id, viewer.id)) {
    fail error.not_found()
  }

  private_rows.read_as(apartment_id)
}

pub fn apartment(state: State, viewer: Viewer, id: Str) -> Apartment {
  claim if succeeds { identical(state.apartment(id), some(result)) }

  reader = reader_for(state, viewer, id)
  error.found(state.apartments.get(id)).read(reader) else panic("an apartment owns its row")
}

// Returns none if the apartment has no bill for that month.
pub fn bill(state: State, viewer: Viewer, id: Str, month: YearMonth) -> Bill? {
  claim if succeeds { identical(result else Bill {}, state.bill(id, month)) }

  pages.read(state, reader_for(state, viewer, id), id, month)
}

// Visits the apartment's bills, oldest first.
pub fn each_bill(state: State, viewer: Viewer, id: Str, visit: fn(YearMonth, Bill)) {
  reader = reader_for(state, viewer, id)
  if not state.apartments.has(id) { fail error.not_found() }
  for (_, month) in state.bills.all().under(id).keys() {
    visit(month, pages.read(state, reader, id, month) else panic("its key was just found"))
  }
}

pub fn posting(state: State, viewer: Viewer, id: Str, position: Int) -> Posting {
  state.posting(reader_for(state, viewer, id), position)
}

// The apartment's payments and reversals, in the order that they were recorded.
pub fn postings(state: State, viewer: Viewer, id: Str) -> List<Posting> {
  claim if succeeds { identical(result[..], state.posted(id)) }

  reader = reader_for(state, viewer, id)
  List.filled_by(state.postings.count_under(id), position => state.posting(reader, position))
}

pub fn society(state: State, viewer: Viewer) -> Society {
  claim if succeeds { state.holds(result) and result.has_no_repeats() }

  viewer.permit(:see_books)
  Society {
    fields: state.fields.all().to_map(),
    heads: state.heads.all().to_list(),
    apartments: state.apartments.all().keys().map(id => (id, apartment(state, viewer, id))),
  }
}
