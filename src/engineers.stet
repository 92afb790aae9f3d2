// Engineers' accounts. Nobody signs up by themselves: an admin adds them.
import server/account
import server/http { Anyone, NoLimit, Request, Response, SignedIn, Staff }
import server/members
import server/members_sql
import server/verbs { Verbs }

pub const accounts = members_sql.Accounts {}
pub const admin_role = 1

pub fn add_routes(edit router: http.Router<Text>) {
  router.write("POST /logout", log_out)
  router.with(members.slow, group => {
    group.write("POST /login", log_in)
    group.write("POST /engineers", add_engineer)
    group.write("POST /password", change_password)
  })
}

fn log_in(_: Anyone<NoLimit>, request: Request) -> Response {
  members.log_in_by_name(request, accounts)
}

fn log_out(caller: SignedIn<Text>, request: Request) -> Response {
  members.log_out(request, caller, accounts)
}

fn add_engineer(_: Staff<Text>, request: Request) -> Response {
  login = members.login_in(request, "name")
  members.sign_up(request, login, accounts, (_, added) => added.to_member().to_response(201))
}

// This ends all of the caller's logins, and the reply has a new token.
fn change_password(caller: SignedIn<Text>, request: Request) -> Response {
  current = account.password_in(request)
  new = account.password_in(request, "new_password")
  members.new_password(request, caller, current, new, accounts, (_, member) => member.to_response())
}
