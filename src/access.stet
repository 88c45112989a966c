// Who may do what. Handlers don't test the caller themselves.
import error
import server/http
import server/saved_state { Tx }
import ./role { Role }

// Who is asking. The fields are private, so that handlers can't test a role themselves.
pub check Viewer { id: Text, role: Role }

pub fn viewer_for(caller: http.SignedIn<Text>) -> Viewer {
  Viewer { id: caller.id, role: Role.of_rank(caller.role) }
}

// Who a change is made for.
pub fn writer_for(tx: Tx) -> Viewer { Viewer { id: tx.user_id, role: Role.of_rank(tx.role) } }

pub type Action = see_books | set_charges | see_members

table may(role: Role, action: Action) -> Bool {
  :treasurer | :see_books or :set_charges => true
  :secretary | :see_books or :see_members => true
  :admin     | :see_members               => true
  _          | _                          => false
}

pub fn Viewer.permit(self, action: Action) {
  if not may(@role, action) {
    fail error.forbidden("your role can't do that", code: "not_allowed")
  }
}
