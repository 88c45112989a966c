// Who the admin is. Whoever starts the service decides that, and no route does.
import settings
import server/members { Member, Members }
import server/rules
import server/saved_state { Tx }
import ./role { Role }
import ./state { database }

// Makes the admin that ADMIN_NAME names the only one, and adds them if the name is new. If it names
// no admin, nothing changes. Don't serve after this fails, since a former admin may still be one.
pub fn install() {
  members.add_admin_from_env_with(
    "ADMIN_NAME",
    "ADMIN_PASSWORD",
    database,
    Role.admin.rank,
    (draft, added) => dismiss_all_but(edit draft.tx, added.id),
  )

  // Earlier releases kept every admin, so one who's already there may have others beside them.
  stored = database.members()
  named = stored.by_name(settings.text("ADMIN_NAME") else return) else return
  if named.role == Role.admin.rank and admins(stored).size > 1 {
    database.change(rules.no_caller(), (_, tx) => dismiss_all_but(edit tx, named.id))
  }
}

fn admins(all: Members) -> List<Member> {
  all.list().items.filter(it => it.role == Role.admin.rank)
}

fn dismiss_all_but(edit tx: Tx, kept_id: Str) {
  tx.allow_when_full()
  for admin in admins(tx.members) {
    if admin.id != kept_id {
      members.set_role(edit tx, admin.id, Role.resident.rank, members.allowed_by_app(), database)
    }
  }
}
