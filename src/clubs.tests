import sim
import tasks
import server/scenarios { anonymous, becomes_true, checkpoint, main_host, wait }
import ./scenes {
  days_pass, found_club, join_with, log_in, member_path, new_member, new_tree, sign_up, with_server,
}

with scenarios

test "a club's founder is its judge" {
  with_server(() => {
    ann = sign_up("ann")
    club = ann.post("/clubs", `{"name":"Moss"}`)
    expect club.status() == 201 and club.text_at("members.0.name") == "ann"
    expect club.text_at("judge") == club.text_at("members.0.id")
    expect ann.post("/clubs", `{"name":" "}`).status() == 400
    expect anonymous().post("/clubs", `{"name":"Moss"}`).status() == 401
  })
}

test "people join with a code that only the judge sees" {
  with_server(() => {
    (ann, bob) = (sign_up("ann"), sign_up("bob"))
    club = found_club(ann)
    code = ann.get(club).text_at("code")
    expect bob.get(club).status() == 404 and bob.get("/clubs").int_at("clubs.size") == 0
    expect join_with(bob, "a guess").status() == 404

    joined = join_with(bob, code)
    expect joined.status() == 201 and joined.text_at("members.1.name") == "bob"
    expect bob.get("/clubs").text_at("clubs.0.name") == "Moss"
    expect not [joined, bob.get(club), bob.get("/clubs")].any(reply => reply.contains(code))
    expect join_with(bob, code).text_at("error") == "already_member"
  })
}

test "when two people ask for a club's last place, only one gets it" {
  with_server(() => {
    ann = sign_up("ann")
    club = found_club(ann)
    for i in 0..10 { _ = new_member(ann, club, "member{i}") }
    code = ann.get(club).text_at("code")
    rivals = [sign_up("bob"), sign_up("cy")]
    statuses =
      simulate(only: [], () => tasks.map_index(2, i => join_with(rivals[i], code).status()))
    expect statuses.sorted() == [201, 409] and ann.get(club).int_at("members.size") == 12
  })
}

test "the judge can remove a member, whose old code no longer works" {
  with_server(() => {
    ann = sign_up("ann")
    club = found_club(ann)
    (bob, cy) = (new_member(ann, club, "bob"), new_member(ann, club, "cy"))
    (code, bob_path) = (ann.get(club).text_at("code"), member_path(ann, club, 1))
    expect cy.delete(bob_path).status() == 403
    expect ann.delete(bob_path).status() == 204 and ann.delete(bob_path).status() == 404
    expect bob.get(club).status() == 404 and join_with(bob, code).status() == 404
    expect bob.get("/clubs").int_at("clubs.size") == 0
  })
}

test "the next member succeeds a judge who leaves, and the club ends with the last" {
  with_server(() => {
    ann = sign_up("ann")
    club = found_club(ann)
    bob = new_member(ann, club, "bob")
    expect ann.delete(member_path(ann, club, 0)).status() == 204
    seen = bob.get(club)
    expect seen.text_at("members.0.name") == "bob"
    expect seen.text_at("judge") == seen.text_at("members.0.id")
    expect bob.delete(member_path(bob, club, 0)).status() == 204
    expect join_with(ann, seen.text_at("code")).status() == 404
  })
}

test "deleting an account takes it out of its clubs, and an old session needs the password" {
  with_server(() => {
    ann = sign_up("ann")
    club = found_club(ann)
    bob = new_member(ann, club, "bob")
    days_pass(1)
    expect bob.delete("/me").status() == 403
    expect bob.call("DELETE", "/me", `{"password":"bob password"}`).status() == 204
    expect becomes_true(10s, () => ann.get(club).int_at("members.size") == 1)
  })
}

test "whatever fails, two deleted accounts leave every club, and nothing of anyone else's is lost" {
  with_server(() => {
    ann = sign_up("ann")
    (moss, fern, own) = (found_club(ann), found_club(ann, "Fern"), found_club(ann, "Lichen"))
    trees = [moss, fern, own].map(club => new_tree(ann, club))
    own_code = ann.get(own).text_at("code")
    (bob, cy) = (new_member(ann, moss, "bob"), new_member(ann, moss, "cy"))
    for client in [cy, bob] { _ = join_with(client, ann.get(fern).text_at("code")) }
    days_pass(4)
    before = trees[..2].map(tree => (cy.get(tree).json_at("limbs"), cy.get("{tree}/years").body))

    leavers = [log_in("ann"), log_in("bob")]
    since = checkpoint()
    sim.allow_panics(5)
    simulate(() => {
      _ = tasks.map_index(2, i => leavers[i].delete("/me"))
      wait(2s)
    })

    // The store stops a job with a panic when a read from the disk fails, and then tries it again.
    expect sim.panic_count() == 0 or since.was_logged("couldn't be read from the disk")

    // Either request may have been lost.
    for leaver in leavers { _ = leaver.delete("/me") }
    wait(1m)
    expect [moss, fern].all(club => cy.get(club).int_at("members.size") == 1)
    expect join_with(cy, own_code).status() == 404
    expect cy.get("/clubs").body.count(`"code"`) == 2
    for i, (limbs, years) in before {
      expect cy.get(trees[i]).json_at("limbs") == limbs
      expect years.contains(`,"name":"ann"`)
      expect cy.get("{trees[i]}/years").body == years.replace(`,"name":"ann"`, "")
      expect cy.post("{trees[i]}/limbs/2/cut", "").status() == 200
    }
  })
}

test "even when the disk is full, a member can be removed, leave, or delete their account" {
  with_server(() => {
    ann = sign_up("ann")
    club = found_club(ann)
    bob = new_member(ann, club, "bob")
    bobs_tree = [new_tree(ann, club), new_tree(ann, club)][1]
    bob_path = member_path(ann, club, 1)
    main_host().edit_disk(disk => disk.free_bytes = 0)
    expect ann.post("/clubs", `{"name":"Fern"}`).status() == 507

    (client, path) = each((ann, bob_path), (bob, bob_path), (bob, "/me"))
    expect client.delete(path).status() == 204
    expect becomes_true(10s, () => ann.get(club).int_at("members.size") == 1)
    expect ann.get(bobs_tree).text_at("caretaker.name") == "ann"
    expect ann.delete(member_path(ann, club, 0)).status() == 204
  })
}
