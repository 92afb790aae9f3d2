// A show's mixing session, and the crew of engineers who share it.
import json { Json }
import sql { Row }
import server/db { Page, Tx }
import server/http { Created, SignedIn }
import server/owned
import server/row
import server/row_ids { Id }
import server/verbs { Verbs }
import ./access { Engineer, Sessions }
import ./refusals

pub fn add_routes(edit router: http.Router<Text>) {
  router.change("POST /sessions", add_session)
  router.query("GET /sessions", list_sessions)
  router.query("GET /sessions/:session/crew", list_crew)
  router.change("POST /sessions/:session/crew", add_to_crew)
  router.change("DELETE /sessions/:session/crew/:id", remove_from_crew)
}

// The name of a session, a console or a scene.
pub type Name = Text where 1 <= it.char_count() <= 200

// A list's `after` and `limit`, from the query string.
pub type Paging = owned.Wanted<100>

data Named is Json { name: Name }
data Listed is Json, Row { id: Id<Sessions>, name: Text }

fn add_session(caller: SignedIn<Text>, edit tx: Tx, new: Named) -> Created<Listed> {
  sessions = access.new_session(edit tx, caller)
  Created(
    row.required(
      tx.execute_one<Listed>("insert into {sessions} (name) values ({new.name}) returning *")
    )
  )
}

fn list_sessions(caller: SignedIn<Text>, edit tx: Tx, paging: Paging) -> Page<Listed> {
  tx.page<Listed>(access.sessions_of(caller), "name, id", paging.page())
}

data CrewMember is Json, Row { id: Text, name: Text }

fn list_crew(engineer: Engineer, edit tx: Tx, paging: Paging) -> Page<CrewMember> {
  tx.page<CrewMember>(access.crew(engineer), "name, id", paging.page())
}

fn add_to_crew(engineer: Engineer, edit tx: Tx, new: Named) {
  if not access.add_to_crew(edit tx, engineer, new.name) {
    fail refusals.to_error(:unknown_engineer)
  }
}

// Admitting an Engineer locks the session, so the last two can't both leave at once.
fn remove_from_crew(engineer: Engineer, edit tx: Tx, id: Str) {
  if tx.one<Text>("select id from {access.crew(engineer)} crew where id <> {id} limit 1") is none {
    fail refusals.to_error(:last_engineer)
  }

  access.remove_from_crew(edit tx, engineer, id)
}
