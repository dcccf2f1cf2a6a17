// What a head butcher does to other people's accounts. Nobody can change their own, so a head
// butcher is always left. The shop needs no email: each person is handed a code, and chooses their
// password with it.
import error
import server/backend { ShownOnce, Staff, Tx }
import server/members
import server/password_reset
import ../share/spelling
import ./naming
import ./roles { Role }
import ./state { database, Name, State }

// If the role went to whoever came first, a stranger could take over a new server.
pub fn add_first_head_butcher() {
  members.add_admin_from_env_with(
    "ADMIN_NAME",
    "ADMIN_PASSWORD",
    database,
    Role.head_butcher.rank(),
    (draft, head) => { draft.state.names.insert(head.id, head.name) },
  )
}

pub data Person {
  key id: Text,
  name: Text,
  role: Role,
  is_invited: Bool,
  is_disabled: Bool,
  is_me: Bool,
}

export query list(staff: Staff) -> List<Person> {
  everyone = database.members().list().items.sorted_by(member => member.name)
  everyone.map(member => Person {
    id: member.id,
    name: database.state().name_of(member.id),
    role: roles.with_rank(member.role),
    is_invited: member.invited,
    is_disabled: member.disabled,
    is_me: member.id == staff.id,
  })
}

// Adds a cutter, and returns their code.
export mutation invite(staff: Staff, edit db: State, edit tx: Tx, name: Name) -> ShownOnce {
  claim if succeeds { db.names.size() == (old db).names.size() + 1 }
  claim if succeeds { not is_taken(old db, name) }

  // `invite_by_hand` would hand over the account of a namesake who has no password yet.
  if naming.is_taken(db.names, name, it => it) {
    fail error.conflict("That name or email address already has an account.", code: "taken")
  }

  plain_name = spelling.as_it_reads(name)
  (member, code) =
    password_reset.invite_by_hand(edit tx, plain_name, members.as_staff(staff), database)
  db.names.insert(member.id, plain_name)
  backend.show_once(code)
}

spec fn is_taken(db: State, name: Text) -> Bool {
  any id: Text {
    db.names.row(id) is some(other) and spelling.key(other) == spelling.key(name)
  }
}

// For a lost code or a forgotten password, which stops working.
export mutation renew_code(staff: Staff, edit db: State, edit tx: Tx, id: Text) -> ShownOnce {
  members.set_password(edit tx, id, members.no_password(), members.as_staff(staff), database)
  (_, code) =
    password_reset.invite_by_hand(edit tx, db.name_of(id), members.as_staff(staff), database)
  backend.show_once(code)
}

export mutation set_role(staff: Staff, edit _db: State, edit tx: Tx, id: Text, role: Role) {
  members.set_role(edit tx, id, role.rank(), members.as_staff(staff), database)
}

// For someone who has left. They're signed out and can't sign in, and their entries stay.
export mutation set_disabled(
  staff: Staff,
  edit _db: State,
  edit tx: Tx,
  id: Text,
  is_disabled: Bool,
) {
  if is_disabled {
    members.disable(edit tx, id, members.as_staff(staff), database)
  } else {
    members.enable(edit tx, id, members.as_staff(staff), database)
  }
}
