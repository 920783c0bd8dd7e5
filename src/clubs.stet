// The routes for clubs and their members.
import json { Json }
import server/http { Created, Reply, Request, Response, SignedIn }
import server/private_rows { Private }
import server/saved_state { Tx }
import server/verbs { Verbs }
import ./club { Club, Member, Name }
import ./state { database }

pub fn add_routes(edit router: http.Router<Text>) { router.write("POST /clubs", found) }

data MemberView is Json { id: Text, name: Text }
data ClubView is Json { id: Text, name: Text, judge: Text, members: List<MemberView> }

fn club_view(id: Str, club: Club) -> ClubView {
  members = club.members.map(member => MemberView { id: member.id, name: member.name })
  ClubView { id, name: club.name, judge: club.judge(), members }
}

fn caller_as_member(tx: Tx) -> Member {
  account = tx.members.get(tx.user_id) else panic("the store refuses a removed member's change")
  Member { id: account.id, name: account.name }
}

data NewClub is Json { name: Name }

fn found(caller: SignedIn<Text>, request: Request, new: NewClub) -> Response {
  database.write(request, caller, (state, tx) => {
    id = tx.new_id()
    club = Club { name: new.name, members: [caller_as_member(tx)] }
    state.clubs.insert(id, Private(id, club))
    Created(club_view(id, club)).respond()
  })
}
