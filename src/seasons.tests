import server/scenarios { becomes_true, day, kill, move_clock, start, wait }
import ./scenes {
  ann_and_bob, found_club, join_with, new_member, new_tree, sign_up, time_passes, with_server,
}

with scenarios

test "a tree ages a season each day, and passes to the next member each spring" {
  with_server(() => {
    ann = sign_up("ann")
    club = found_club(ann)
    _ = [new_member(ann, club, "bob"), new_member(ann, club, "cy")]
    tree = new_tree(ann, club)
    limbs = ann.get(tree).int_at("limbs.size")

    // These waits are exact, so a season that came a minute early or late would show.
    time_passes(day - 1m)
    expect ann.get(tree).text_at("season") == "spring"
    wait(2m)

    var diary = List<Text>()
    for _ in 0..12 {
      seen = ann.get(tree)
      diary.push("{seen.text_at("season")} {seen.text_at("caretaker.name")}")
      time_passes(day)
    }

    expect diary.join(", ")
      == "summer ann, autumn ann, winter ann, "
        + "spring bob, summer bob, autumn bob, winter bob, "
        + "spring cy, summer cy, autumn cy, winter cy, spring ann"
    expect ann.get(tree).int_at("limbs.size") > limbs
  })
}

test "a tree makes up the seasons that passed while the server was down" {
  with_server(() => {
    (ann, _, tree) = ann_and_bob()
    kill()
    wait(day * 13 + 1h)
    start([])
    expect becomes_true(10s, () => ann.get(tree).int_at("age") == 25)

    // Setting the clock back doesn't make it younger, or repeat a season.
    move_clock(-48h)
    time_passes(day * 2)
    seen = ann.get(tree)
    expect seen.int_at("age") == 25 and seen.text_at("caretaker.name") == "bob"
    expect seen.text_at("next_season_at").starts_with("2027-03-15T09:00")
  })
}

test "whatever fails as a season turns, it turns once" {
  with_server(() => {
    ann = sign_up("ann")
    tree = new_tree(ann, found_club(ann))
    move_clock(day - 5s)
    simulate(() => wait(10s))
    expect becomes_true(5m, () => ann.get(tree).int_at("age") > 12)
    expect ann.get(tree).int_at("age") == 13
  })
}

// In these two the clock jumps, so that a request comes before the job has noticed.
test "someone who joins while seasons are overdue isn't given a year that's already past" {
  with_server(() => {
    (ann, bob) = (sign_up("ann"), sign_up("bob"))
    club = found_club(ann)
    (tree, code) = (new_tree(ann, club), ann.get(club).text_at("code"))
    move_clock(day * 8 + 1h)
    expect becomes_true(10s, () => join_with(bob, code).status() == 201)
    expect becomes_true(10s, () => ann.get("{tree}/years").int_at("years.size") == 2)
    expect ann.get("{tree}/years").text_at("years.1.caretaker.name") == "ann"
  })
}

test "a caretaker who leaves while spring is overdue keeps their year, and nobody misses a turn" {
  with_server(() => {
    ann = sign_up("ann")
    club = found_club(ann)
    (bob, _) = (new_member(ann, club, "bob"), new_member(ann, club, "cy"))
    (tree, anns_id) = (new_tree(ann, club), ann.get(club).text_at("judge"))
    (path, body) = each(("{club}/members/{anns_id}", ""), ("/me", `{"password":"ann password"}`))
    move_clock(day * 4 + 1h)
    expect becomes_true(10s, () => ann.call("DELETE", path, body).status() == 204)
    wait(5m)
    expect bob.get(club).int_at("members.size") == 2
    expect bob.get("{tree}/years").text_at("years.0.caretaker.id") == anns_id
    expect bob.get(tree).text_at("caretaker.name") == "bob"
  })
}
