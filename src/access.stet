// Who is calling, and which rows they may reach. Each mixing session is a tenant. A statement takes
// each table from one of these functions, so it only reaches the rows of the caller's session.

import sql
import server/db { Tx }
import server/http { SignedIn }
import server/members_sql
import server/owned
import server/row_ids
import server/tables { Admits, OfTenant }
import server/verbs

// ## Callers

data InSession { session: Text }

// An engineer on the crew of the session in the path. Anyone else gets 404.
pub check Engineer { session: owned.Tenant }

pub Engineer is verbs.Caller<Text> {
  checks = ["crew"]
  fn admit(take by: SignedIn<Text>, given: InSession, edit tx: Tx) -> Engineer {
    (session, _) = Crew.admit_in(edit tx, by.owner(), given.session)
    Engineer { session }
  }
}

// ## Sessions and their crews

pub type Sessions {}

Sessions is tables.OfTenant {
  name = "mix_session"
  tenant_column = "id"
}

pub Sessions is row_ids.Table {
  fn column() -> row_ids.Column { Sessions.whole().ids_in("id") }
}

type Crew = tables.Seats<tables.NoColumns>

// Everyone on a crew has the same rights.
const crew_role: Str = "engineer"

// Starts a session whose crew is the caller, and returns the table to add its row to.
pub fn new_session(edit tx: Tx, caller: SignedIn<Text>) -> sql.Writable<Sessions> {
  Sessions.writable(owned.create_tenant(edit tx, caller.owner(), crew_role))
}

pub fn sessions_of(caller: SignedIn<Text>) -> sql.Rows<Sessions> {
  Sessions.readable_in(Crew.tenants_of(caller.owner()))
}

pub fn crew(engineer: Engineer) -> sql.Rows<members_sql.MemberName> {
  """
    select id, name from {members_sql.member_names()} named
    where id in (select who from {Crew.readable(engineer.session)})
    """
}

// Returns false if no engineer has that name.
pub fn add_to_crew(edit tx: Tx, engineer: Engineer, name: Str) -> Bool {
  id = tx.one<Text>("select id from {members_sql.member_names()} named where name = {name}")
    else return false
  tx.execute("""
    insert into {Crew.writable(engineer.session)} (who, role) values ({id}, {crew_role})
    on conflict (tenant, who) do nothing
    """)
  true
}

pub fn remove_from_crew(edit tx: Tx, engineer: Engineer, id: Str) {
  tx.must_change("delete from {Crew.writable(engineer.session)} where who = {id}")
}
