import tasks
import server/scenarios { anonymous }
import ./scenes { found_club, join_with, new_member, sign_up, with_server }

with scenarios

test "a club's founder is its judge" {
  with_server(() => {
    ann = sign_up("ann")
    club = ann.post("/clubs", `{"name":"Moss"}`)
    expect club.status() == 201 and club.text_at("members.0.name") == "ann"
    expect club.text_at("judge") == club.text_at("members.0.id")
    expect ann.post("/clubs", `{"name":" "}`).status() == 400
    expect anonymous().post("/clubs", `{"name":"Moss"}`).status() == 401
  })
}

test "people join with a code that only the judge sees" {
  with_server(() => {
    (ann, bo) = (sign_up("ann"), sign_up("bo"))
    club = found_club(ann)
    code = ann.get(club).text_at("code")
    expect bo.get(club).status() == 404 and bo.get("/clubs").int_at("clubs.size") == 0
    expect join_with(bo, "a guess").status() == 404

    joined = join_with(bo, code)
    expect joined.status() == 201 and joined.text_at("members.1.name") == "bo"
    expect bo.get("/clubs").text_at("clubs.0.name") == "Moss"
    expect not [joined, bo.get(club), bo.get("/clubs")].any(reply => reply.contains(code))
    expect join_with(bo, code).text_at("error") == "already_member"
  })
}

test "when two people ask for a club's last place, only one gets it" {
  with_server(() => {
    ann = sign_up("ann")
    club = found_club(ann)
    for i in 0..10 { _ = new_member(ann, club, "member{i}") }
    code = ann.get(club).text_at("code")
    rivals = [sign_up("bo"), sign_up("cy")]
    statuses =
      simulate(only: [], () => tasks.map_index(2, i => join_with(rivals[i], code).status()))
    expect statuses.sorted() == [201, 409] and ann.get(club).int_at("members.size") == 12
  })
}
