// Signing up, logging in and appointing the officers. Anyone may sign up, since an account by
// itself gives access to nothing.
import error
import json { Json }
import server/account
import server/http { Anyone, NoLimit, Request, Response, SignedIn, Staff }
import server/members
import server/verbs { Verbs }
import /src/access
import /src/role { Role }
import /src/state { database }
import ./checks { check_input }

pub fn add_routes(edit router: http.Router<Text>) {
  router.write("POST /logout", log_out)
  router.read("GET /members", list)
  router.write("PUT /members/:name/role", appoint)

  // These hash a password, so they get a longer time limit.
  router.with(members.slow, group => {
    group.write("POST /join", join)
    group.write("POST /login", log_in)
    group.write("POST /password", change_password)
  })
}

// server/members limits the rate of these two itself.
fn join(_: Anyone<NoLimit>, request: Request) -> Response {
  // Nothing here confirms an address, so such a member could never be found by name.
  check_input(not account.text_in(request, "name").has('@'), "name", "can't be an e-mail address")
  members.sign_up_by_name(request, database)
}

fn log_in(_: Anyone<NoLimit>, request: Request) -> Response {
  members.log_in_by_name(request, database)
}

fn log_out(caller: SignedIn<Text>, request: Request) -> Response {
  members.log_out(request, caller, database)
}

data PasswordChange is Json { old_password: account.Password, new_password: account.Password }

fn change_password(caller: SignedIn<Text>, request: Request, change: PasswordChange) -> Response {
  PasswordChange { old_password, new_password } = change
  members.new_password(request, caller, old_password, new_password, database, (_, _) => {
    http.json(200, `{}`)  // The library adds the new session's token.
  })
}

data MemberView is Json { name: Text, role: Role }

type PageSize = Int where 1 <= it <= 1_000
data Wanted is http.Query { after: Text = "", limit: PageSize = 200 }
data MemberPage is Json { members: List<MemberView>, next: Text? }

fn list(caller: SignedIn<Text>, wanted: Wanted) -> MemberPage {
  access.viewer_for(caller).permit(:see_members)
  page = database.members().list(wanted.after, wanted.limit)
  MemberPage {
    members: page.items.map(it => MemberView { name: it.name, role: Role.of_rank(it.role) }),
    next: page.next,
  }
}

data Appointment is Json { role: Role }

fn appoint(admin: Staff<Text>, request: Request, name: Str, new: Appointment) -> Response {
  // Only a start makes an admin (src/admin.stet). `as_staff` stops this from unmaking one.
  check_input(new.role is not :admin, "role", "can't be admin")
  database.write(request, admin, (_, tx) => {
    member = error.found(tx.members.by_name(name))
    members.set_role(edit tx, member.id, new.role.rank, members.as_staff(admin), database)
    http.json_of(200, MemberView { name: member.name, role: new.role })
  })
}
