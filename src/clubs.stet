// The routes for clubs and their members.
part leaving

import codec
import error
import json { Json }
import server/http { Created, Reply, Request, Response, SignedIn }
import server/private_rows { Private }
import server/saved_state { Tx }
import server/verbs { Verbs }
import ./access { Viewer }
import ./bonsai { Bonsai }
import ./club { Club, Member, Name, joining_keeps_order, leaving_keeps_order, max_members }
import ./no_body { NoBody }
import ./refusals
import ./state { State, TreeKey, database, edits_trees_of_one_club }

pub fn add_routes(edit router: http.Router<Text>) {
  router.write("POST /clubs", found)
  router.write("POST /memberships", join)
  router.read("GET /clubs", list)
  router.read("GET /clubs/:club", show)
  router.write("DELETE /clubs/:club/members/:member", remove)
}

data MemberView is Json { id: Text, name: Text }

// Only the judge is shown the code.
data ClubView is Json { id: Text, name: Text, judge: Text, members: List<MemberView>, code: Text? }

fn club_view(viewer: Viewer) -> ClubView {
  club = viewer.club
  ClubView {
    id: viewer.club_id(),
    name: club.name,
    judge: club.judge(),
    members: club.members.map(member => MemberView { id: member.id, name: member.name }),
    code: if viewer.is_judge() { club.code } else { none },
  }
}

pub proof fn only_the_judge_sees_the_code(one: Viewer, other: Viewer) {
  require one.member_id == other.member_id, one.club_id() == other.club_id()
  require other.club == Club { ..one.club, code: other.club.code }
  claim if one.member_id == one.club.members[0].id {
    club_view(one).code == one.club.code
  } else {
    club_view(one) == club_view(other)
  }
}

fn new_code() -> Text { codec.hex(Random.bytes(16)) }

fn caller_as_member(tx: Tx) -> Member {
  account = tx.members.get(tx.user_id) else panic("the store refuses a removed member's change")
  Member { id: account.id, name: account.name }
}

data NewClub is Json { name: Name }

fn found(caller: SignedIn<Text>, request: Request, new: NewClub) -> Response {
  database.write(request, caller, (state, tx) => {
    id = tx.new_id()
    club = Club { name: new.name, code: new_code(), members: [caller_as_member(tx)] }
    state.clubs.insert(id, Private(id, club))
    tx.mark_response_secret()
    Created(club_view(access.admit(state, tx.user_id, id))).respond()
  })
}

// Overdue seasons have to turn with the members of their time, or a year goes to the wrong one.
fn require_trees_up_to_date(state: State, viewer: Viewer, now: Moment) {
  for (_, bonsai) in viewer.trees(state) { refusals.require_up_to_date(bonsai, now) }
}

data ClubCode is Json { code: Text }

// Adds the caller to the club that has this code, and returns its id.
fn add_member(edit state: State, tx: Tx, code: Str) -> Text {
  claim if succeeds { state.clubs.differs_only_at((old state).clubs, result) }
  claim if succeeds {
    (old state).club_at(result) is some(was)
      and state.club_at(result) is some(now)
      and now.keeps_order_of(was)
      and was.members.all(member => now.has(member.id))
      and now.members.all(member => member.id == tx.user_id or was.has(member.id))
      and (now.lists_nobody_twice() or not was.lists_nobody_twice())
  }

  (id, club) = access.club_with_code(state, code)
  if club.has(tx.user_id) {
    fail error.conflict("You're in this club.", code: "already_member")
  }

  if club.members.size == max_members {
    fail error.conflict("The club is full.", code: "club_full")
  }

  spec was = club
  larger = Club { ..club, members: club.members + [caller_as_member(tx)] }
  proof joining_keeps_order(was, larger)
  state.clubs.put(id, Private(id, larger))
  id
}

fn join(caller: SignedIn<Text>, request: Request, sent: ClubCode) -> Response {
  database.write(request, caller, (state, tx) => {
    id = add_member(edit state, tx, sent.code)
    viewer = access.admit(state, tx.user_id, id)
    require_trees_up_to_date(state, viewer, tx.now)
    Created(club_view(viewer)).respond()
  })
}

data ClubList is Json { clubs: List<ClubView> }

fn list(caller: SignedIn<Text>, request: Request) -> ClubList {
  database.read(request, state => {
    ids = state.clubs.all_with_key(it => it.member, caller.id).keys()
    ClubList { clubs: ids.map(id => club_view(access.admit(state, caller.id, id))) }
  })
}

fn show(caller: SignedIn<Text>, request: Request, club: Str) -> ClubView {
  database.read(request, state => club_view(access.admit(state, caller.id, club)))
}

fn remove(caller: SignedIn<Text>, request: Request, club: Str, member: Str, _: NoBody) -> Response {
  database.write(request, caller, (state, tx) => {
    viewer = access.admit(state, tx.user_id, club)
    viewer.require_may_remove(member)
    if not viewer.club.has(member) { fail error.not_found() }

    remove_member(edit state, viewer, member, tx.now)
    tx.withhold_stored_responses(member)
    tx.allow_when_full()
    http.empty(204)
  })
}
