import json
import server/scenarios { Reply, TestClient, anonymous, as_user, checkpoint, day, start, wait }
import ./playing { refusal }
import ./scenes {
  ann_and_bob, club_of, found_club, member_path, new_member, sign_up, time_passes, with_server,
}

with scenarios

// `invitation` is that field's JSON, if it's sent.
fn join_as(name: Str, invitation: Str?) -> Reply {
  field = if invitation is some(value) { `,"invitation":` + value } else { "" }
  anonymous()
    .post("/join", `{"password":"a long password","name":` + json.quote(name) + field + `}`)
}

const wrong_invitations: List<Text?> = [
  none,
  `"Moss and stone"`,
  `""`,
  `"moss"`,
  `"moss and stones"`,
  `" moss and stone "`,
  `"moss and stone\u0000"`,
  "null",
  "true",
  "0",
  `["moss and stone"]`,
]

test "while an invitation is set, it takes exactly that text to sign up, and none to log in" {
  with_server(() => {
    _ = sign_up("ann")
    start(["INVITATION=moss and stone"])
    for wrong in wrong_invitations {
      (free, taken) = (join_as("bob", wrong), join_as("ann", wrong))
      expect free.status() == 403 and free.text_at("error") == "not_invited"
      expect taken.status() == 403 and taken.body == free.body
    }

    for body in ["", `{`, "[]"] { expect anonymous().post("/join", body).status() == 403 }

    bob = as_user("bob").with_login(join_as("bob", `"moss and stone"`))
    expect bob.get("/clubs").status() == 200 and scenes.log_in("ann").get("/clubs").status() == 200
    expect join_as("ann", `"moss and stone"`).text_at("error") == "taken"

    form = "name=cy&password=a+long+password"
    expect anonymous().post("/join", form, :form).status() == 403
    expect anonymous().post("/join", "{form}&invitation=moss+and+stone", :form).status() == 200
  })
}

test "with no invitation set, or an empty one, anyone can sign up, whatever they send" {
  with_server(() => {
    if each(false, true) { start(["INVITATION="]) }
    for i, sent in wrong_invitations { expect join_as("member{i}", sent).status() == 200 }
  })
}

test "the invitation is in no reply or log" {
  with_server(() => {
    since = checkpoint()
    start(["INVITATION=moss and stone"])
    replies = [
      join_as("ann", none),
      join_as("ann", `"Moss and stone"`),
      join_as("ann", `["moss and stone"]`),
      join_as("", `"moss and stone"`),
      join_as("ann", `"moss and stone"`),
      join_as("ann", `"moss and stone"`),
      anonymous().post("/join?invitation=moss+and+stone", ""),
    ]

    expect replies.map(reply => reply.status()) == [403, 403, 403, 400, 200, 409, 403]
    expect not replies.any(reply => reply.contains("stone"))
    log = since.log_lines().join("\n")
    expect log.contains("/join") and not log.contains("stone")
  })
}

test "a wrong password doesn't delete an account, even a minute after logging in" {
  with_server(() => {
    ann = sign_up("ann")
    club = found_club(ann)
    _ = [new_member(ann, club, "bob"), new_member(ann, club, "cy")]
    (bob, cy) = (scenes.log_in("bob"), scenes.log_in("cy"))
    wait(1m)

    refused = cy.call("DELETE", "/me", `{"password": "not the password"}`)
    expect refused.status() == 403 and refused.text_at("error") == "bad_password"
    wait(1m)
    expect cy.get(club).text_at("members.2.name") == "cy"
    expect cy.call("DELETE", "/me", `{"password": "cy password"}`).status() == 204
    expect bob.delete("/me").status() == 204
  })
}

// The ways that someone might send a password, or try to.
type Sending = in_json | in_form | mislabelled | misnamed | in_a_list | as_a_number

fn delete_with(client: TestClient, password: Str, sending: Sending) -> Reply {
  quoted = json.quote(password)
  match sending {
    :in_json => client.call("DELETE", "/me", "\{\"password\":{quoted}\}")
    :in_form => client.call("DELETE", "/me", "password={password.percent_encode()}", :form)
    :mislabelled => client.call("DELETE", "/me", "\{\"password\":{quoted}\}", :form)
    :misnamed => client.call("DELETE", "/me", "\{\"pasword\":{quoted}\}")
    :in_a_list => client.call("DELETE", "/me", "\{\"password\":[{quoted}]\}")
    :as_a_number => client.call("DELETE", "/me", "\{\"password\":{password.size}\}")
  }
}

test "however a wrong password is sent, a new login is refused just as an old one is" (
  wrong: Text,
) {
  if wrong == "ann password" { return }

  with_server(() => {
    old_login = sign_up("ann")
    wait(11m)
    new_login = scenes.log_in("ann")
    for sending in Sending.all {
      (usual, reply) =
        (delete_with(old_login, wrong, sending), delete_with(new_login, wrong, sending))
      expect usual.status() is 400..=415
      expect (reply.status(), reply.body) == (usual.status(), usual.body)
      wait(1m)  // Guesses are limited to two a minute.
    }

    expect new_login.call("DELETE", "/me", each("", `{}`, `{"password":null}`)).status() == 204
  })
}

test "signing up, logging in and deleting with the right password ignore an unknown field" {
  with_server(() => {
    dee = `{"name":"dee","password":"dee password","colour":"green"}`
    expect anonymous().post("/join", dee).status() == 200
    logged_in = anonymous().post("/login", dee)
    expect logged_in.status() == 200

    client = as_user("dee").with_login(logged_in)
    expect refusal(client.call("DELETE", "/me", `{"colour":"green"}`)) == "403 bad_password"
    with_password = `{"colour":"green","password":"dee password"}`
    expect client.call("DELETE", "/me", with_password).status() == 204
  })
}

test "discarding, removing and logging out take an empty object, and another login goes on" {
  with_server(() => {
    (first, _, tree) = ann_and_bob()
    second = scenes.log_in("ann")
    expect first.call("DELETE", tree, `{}`).status() == 204
    expect first.call("DELETE", member_path(first, club_of(tree), 1), `{}`).status() == 204
    expect first.post("/logout", `{}`).status() == 204
    expect first.get("/clubs").status() == 401 and second.get("/clubs").status() == 200
  })
}

test "a login lasts 30 days" {
  with_server(() => {
    ann = sign_up("ann")
    time_passes(day * 29)
    expect ann.get("/clubs").status() == 200
    time_passes(day + 1m)
    expect ann.get("/clubs").status() == 401 and scenes.log_in("ann").get("/clubs").status() == 200
  })
}
