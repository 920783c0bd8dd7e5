import server/scenarios { anonymous }
import ./scenes { sign_up, with_server }

with scenarios

test "a club's founder is its judge" {
  with_server(() => {
    ann = sign_up("ann")
    club = ann.post("/clubs", `{"name":"Moss"}`)
    expect club.status() == 201 and club.text_at("members.0.name") == "ann"
    expect club.text_at("judge") == club.text_at("members.0.id")
    expect ann.post("/clubs", `{"name":" "}`).status() == 400
    expect anonymous().post("/clubs", `{"name":"Moss"}`).status() == 401
  })
}
