import json
import server/scenarios { anonymous, as_user }
import /src/main { password_of, with_server }
import ./show { add_engineer, log_in, login_body }

with main

test "the admin logs in with the password from the settings" {
  with_server(() => {
    expect anonymous().post("/login", login_body("admin", password_of("admin"))).status() == 200
    expect anonymous().post("/login", login_body("admin", "a wrong guess")).status() == 401
  })
}

test "only an admin adds engineers" {
  with_server(() => {
    (ann, bo) = (add_engineer("ann"), login_body("bo", password_of("bo")))
    expect ann.post("/engineers", bo).status() == 403
    expect anonymous().post("/engineers", bo).status() == 401
    expect log_in("admin").post("/engineers", login_body("ann", password_of("bo"))).status() == 409
  })
}

test "a new password ends the old one and its logins, and logging out ends a login" {
  with_server(() => {
    ann = add_engineer("ann")
    body = json.object().put("password", password_of("ann")).put("new_password", "ann's own secret")
    renewed = as_user("ann").with_login(ann.post("/password", body.finish()))
    expect anonymous().post("/login", login_body("ann", password_of("ann"))).status() == 401
    expect ann.post("/logout", "").status() == 401
    expect renewed.post("/logout", "").status() == 204
    expect renewed.post("/logout", "").status() == 401
  })
}
