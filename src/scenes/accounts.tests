// Logging in and out, and deleting an account.
import json
import server/scenarios { Reply, TestClient, day, wait }
import ./samples { add_pattern, costume_with_needed_sheets, robe_with_needed_sheets }
import ./steps { error_of, log_in, print_piece, sign_up, with_server }

with scenarios

// Each way of sending a password, as a content type and a body. curl's -d calls JSON a form.
fn bodies_with(password: Str) -> List<(Text, Text)> {
  object = json.object().put("password", password).finish()
  form = "password={password.percent_encode()}"
  part = "--b\r\nContent-Disposition: form-data; name=\"password\"\r\n\r\n{password}\r\n--b--\r\n"
  [
    ("application/json", object),
    ("application/x-www-form-urlencoded", object),
    ("text/plain", object),
    ("application/x-www-form-urlencoded", form),
    ("multipart/form-data; boundary=b", part),
  ]
}

fn leave(member: TestClient, content_type: Str, body: Str) -> Reply {
  member.with_header("content-type", content_type).call("DELETE", "/me", body)
}

test "logging out ends just that session" {
  with_server(() => {
    (robe, first) = (add_pattern(sign_up("ann"), robe_with_needed_sheets), sign_up("bo"))
    second = log_in("bo")
    expect second.post("/logout", "").status() == 204
    expect second.get(robe).status() == 401 and first.get(robe).status() == 200
  })
}

test "a wrong password doesn't delete an account, however recent the login" {
  with_server(() => {
    (ann, bo) = (sign_up("ann"), sign_up("bo"))
    robe = add_pattern(ann, robe_with_needed_sheets)
    print_piece(bo, robe, "sleeve:S")
    for body in [`{"password":"not the password"}`, `{"password":""}`] {
      expect error_of(ann.call("DELETE", "/me", body)) == "403 bad_password"
    }

    wait(1m)
    expect ann.get(robe).status() == 200 and bo.get(robe).status() == 200
    expect ann.call("DELETE", "/me", `{"password":"ann password"}`).status() == 204
    expect bo.delete("/me").status() == 204
  })
}

test "a password that's sent has to be right, however and whenever it's sent" {
  set_time_limit(5m)
  with_server(() => {
    ann = sign_up("ann")
    wait(each(0s, day))
    way = each(0..bodies_with("").size)
    for wrong in ["", " ", "bo password", "Ann password"] {
      (content_type, body) = bodies_with(wrong)[way]
      expect error_of(leave(ann, content_type, body)) == "403 bad_password"
    }

    for value in ["12345678", "false", `["ann password"]`] {
      body = "\{\"reason\":1,\"password\":{value}}"
      expect error_of(leave(ann, "application/json", body)) == "403 bad_password"
    }

    (right_type, right) = bodies_with("ann password")[way]
    expect leave(ann, right_type, right).status() == 204
  })
}

test "a recent login needs no password" {
  with_server(() => {
    (body, body_type) = each(
      ("", scenarios.BodyType.json),
      ("\{}", :json),
      (`{"password":null}`, :json),
      (`{"Password":"not the password"}`, :json),
      (`{"reason":"password"}`, :json),
      ("reason=password", :form),
    )
    expect sign_up("ann").call("DELETE", "/me", body, body_type).status() == 204
  })
}

test "an old session needs the password to delete the account" {
  with_server(() => {
    ann = sign_up("ann")
    wait(day)
    expect ann.delete("/me").status() == 403
    expect ann.call("DELETE", "/me", `{"password":"ann password"}`).status() == 204
  })
}

test "a designer's patterns leave with them" {
  with_server(() => {
    (ann, bo) = (sign_up("ann"), sign_up("bo"))
    gone = add_pattern(ann, costume_with_needed_sheets)
    kept = add_pattern(bo, costume_with_needed_sheets)
    print_piece(bo, gone, "sleeve:S")
    expect ann.delete("/me").status() == 204
    wait(1m)
    expect bo.get(gone).status() == 404
    print_piece(bo, kept, "sleeve:S")
  })
}
