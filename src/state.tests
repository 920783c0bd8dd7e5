// These tests break each rule in `State.rules` on purpose. The routes never do, so nothing else
// would notice if a rule were weakened or removed.
import ./club { Member }

fn put_club(edit state: State, id: Str, member_ids: [Str]) {
  members = member_ids.map(member_id => Member { id: member_id, name: member_id })
  state.clubs.put(id, Private(id, Club { name: "Moss", code: id, members }))
}

// Returns the name of the rule that stops `user_id` from making this edit, if one does. It starts
// from a club "moss", in which Ann is the judge and Bo is a member.
fn broken_rule(user_id: Str, make_edit: fn(edit State)) -> Text? {
  var before = State {}
  put_club(edit before, "moss", ["ann", "bo"])
  var after = copy before, tx = saved_state.fake_tx(user_id, Moment.epoch())
  make_edit(edit after)
  saved_state.run_rules(before, after, edit tx)
  tx.broken_rule.map(e => "{e.text()}")
}

test "nobody else can add you to a club" {
  rule = "nobody else can add you to a club"
  expect broken_rule("cy", state => put_club(edit state, "fern", ["cy"])) is none
  expect broken_rule("cy", state => put_club(edit state, "moss", ["ann", "bo", "cy"])) is none
  expect broken_rule("cy", state => put_club(edit state, "fern", ["bo", "cy"])) == rule
  expect broken_rule("ann", state => put_club(edit state, "moss", ["ann", "bo", "cy"])) == rule
}

test "a member has at most 20 clubs" {
  expect broken_rule("bo", state => for i in 1..20 { put_club(edit state, "{i}", ["bo"]) }) is none
  expect broken_rule("bo", state => for i in 0..20 { put_club(edit state, "{i}", ["bo"]) })
    == "You're in too many clubs."
}

test "only the judge can remove someone else" {
  rule = "only the judge can remove someone else"
  expect broken_rule("ann", state => put_club(edit state, "moss", ["ann"])) is none
  expect broken_rule("bo", state => put_club(edit state, "moss", ["ann"])) is none
  expect broken_rule("bo", state => put_club(edit state, "moss", ["bo"])) == rule
  expect broken_rule("bo", state => state.clubs.remove("moss")) == rule
}
