// Who the admin is after each start.
import server/members
import server/rules
import server/saved_state
import server/scenarios { TestClient, kill, main_host, start }
import /src/main { with_server }
import /src/role { Role }
import /src/state { database }
import ./steps { appoint, log_in, move_in, restart_with_admin, set_role, set_up_society, sign_up }

// Each member's name and role, in the order that they joined.
fn roles(by: TestClient) -> List<Text> {
  page = by.get("/members")
  List.filled_by(page.int_at("members.size"), i => {
    "{page.text_at("members.{i}.name")} {page.text_at("members.{i}.role")}"
  })
}

test "a new admin replaces the old, who is then an ordinary member for good" with scenarios {
  with_server(() => {
    secretary = set_up_society().secretary
    (old_token, ann) = (log_in("chair"), move_in(secretary, "ann", "A-1"))
    expect secretary.put("/apartments/A-1/residents/chair", "").status() == 204

    restart_with_admin("meera")
    meera = log_in("meera")
    expected: List<Text> = [
      "chair resident", "tara treasurer", "sam secretary", "ann resident", "meera admin",
    ]
    expect roles(meera) == expected
    for chair in [old_token, log_in("chair")] {
      expect set_role(chair, "ann", :treasurer).status() == 403
      expect chair.get("/members").status() == 403
      expect chair.get("/apartments/A-1").status() == 200
      refusal = chair.get("/apartments/A-2")
      expect refusal.status() == 404 and refusal.body == ann.get("/apartments/A-2").body
    }

    for name in ["chair", "tara", ""] {
      restart_with_admin(name)
      expect roles(meera) == expected
    }

    expect set_role(meera, "chair", :secretary).status() == 200
  })
}

// Adds an admin beside the others while the service is down, as earlier releases did.
fn store_extra_admin(name: Str) {
  kill()
  main_host().run_function(() => {
    with saved_state.Store = database.open_in("data") {
      password = members.hash_password("{name} password", database)
      database.change(rules.no_caller(), (_, tx) => {
        id = members.add_account(edit tx, name, password, database).id
        members.set_role(edit tx, id, Role.admin.rank, members.allowed_by_app(), database)
      })

      database.close()
    }
  })

  restart_with_admin("")
}

test "of several stored admins, the one who's named stays, even with no password given"
    with scenarios {
  with_server(() => {
    for name in ["meera", "old@example.com"] { store_extra_admin(name) }
    meera = log_in("meera")
    expect roles(meera) == ["chair admin", "meera admin", "old@example.com admin"]

    start(["ADMIN_NAME=Meera", "ADMIN_PASSWORD="])
    expect roles(meera) == ["chair resident", "meera admin", "old@example.com resident"]
  })
}

test "a new admin who can't be added replaces nobody" with scenarios {
  with_server(() => {
    start(["ADMIN_NAME=meera", "ADMIN_PASSWORD=short"])
    expect roles(log_in("chair")) == ["chair admin"]
  })
}

test "an admin who's named by an e-mail address can be replaced, and then appointed"
    with scenarios {
  with_server(() => {
    restart_with_admin("meera@example.com")
    expect roles(log_in("meera@example.com")) == ["chair resident", "meera@example.com admin"]
    restart_with_admin("ravi")
    expect set_role(log_in("ravi"), "meera@example.com", :secretary).status() == 200
  })
}

test "whatever fails during a handover, the service has just one admin" with scenarios {
  with_server(() => {
    secretary = appoint("sam", :secretary)
    simulate(() => restart_with_admin("meera"))

    // If the clock was set back, meera isn't listed last.
    handed_over: List<Text> = ["chair resident", "meera admin", "sam secretary"]
    found = roles(secretary).sorted()
    expect found == handed_over or found == ["chair admin", "sam secretary"]

    restart_with_admin("meera")
    expect roles(secretary).sorted() == handed_over
  })
}

type Person = chair | meera | tara | ann

type Event =
  | joins(Person)
  | appoints(by: Person, whom: Person, role: Role)
  | was_added_by_old_release(Person)
  | start_names(Person, in_capitals: Bool, has_password: Bool)
  | start_names_nobody

// Each member keeps the first token that they got.
data Account { client: TestClient, role: Role }
type Roll { accounts: Map<Person, Account> }

fn Roll.is_admin(self, person: Person) -> Bool { @accounts.get(person)?.role == some(:admin) }

// Does it to the service, and records the roles that README.md says should come of it.
fn Roll.play(edit self, event: Event) {
  match event {
    :joins(person) => if not @accounts.has(person) {
      @accounts[person] = Account { client: sign_up(person.name), role: :resident }
    }
    :appoints(by, whom, role) => {
      reply = set_role((@accounts.get(by) else return).client, whom.name, role)
      is_allowed =
        @is_admin(by) and @accounts.has(whom) and not @is_admin(whom) and role is not :admin
      expect (reply.status() == 200) == is_allowed
      if is_allowed { @accounts[whom].role = role }
    }
    :was_added_by_old_release(person) => if not @accounts.has(person) {
      store_extra_admin(person.name)
      @accounts[person] = Account { client: log_in(person.name), role: :admin }
    }
    :start_names(person, in_capitals, has_password) => {
      name = if in_capitals { person.name.upper_ascii() } else { Text(person.name) }
      password = if has_password { "{person.name} password" } else { "" }
      start(["ADMIN_NAME={name}", "ADMIN_PASSWORD={password}"])
      if has_password and not @accounts.has(person) {
        @accounts[person] = Account { client: log_in(person.name), role: :admin }
      }

      if not @is_admin(person) { return }
      for other in @accounts.keys() {
        if other != person and @is_admin(other) { @accounts[other].role = :resident }
      }
    }
    :start_names_nobody => restart_with_admin("")
  }
}

type Events = List<Event> where it.size <= 12

test "whoever each start names, members have just the roles and powers that they should" (
  events: Events,
) with scenarios {
  set_time_limit(120s)
  with_server(() => {
    var roll = Roll { accounts: Map() }
    roll.accounts[:chair] = Account { client: log_in("chair"), role: :admin }
    for event in events {
      roll.play(event)
      expect Person.all.any(person => roll.is_admin(person))
      for _, Account { client, role } in roll.accounts {
        expect client.get("/me").text_at("role") == role.name
        expect (client.get("/members").status() == 200) == (role is :admin | :secretary)
        expect (set_role(client, "nobody", :treasurer).status() == 403) == (role is not :admin)
      }
    }
  })
}
