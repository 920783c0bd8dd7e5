// Who may do what. Handlers look inside rows only through these functions, and don't test the
// caller themselves.
import error
import settings
import sha256
import server/private_rows { Private, Reader }
import ./bonsai { Bonsai }
import ./club { Club }
import ./state { State, TreeKey }

// The text that it takes to sign up. With none, anyone may.
pub type Invitation { secret: settings.Secret? }

pub fn Invitation.from_settings() -> Invitation {
  Invitation { secret: settings.secret("INVITATION") }
}

pub fn Invitation.require_match(self, sent: Str?) {
  claim succeeds
    == if @secret is some(secret) {
      sent is some(text) and text.bytes == secret.expose().text().bytes
    } else {
      true
    }

  secret = @secret else return
  if sent is some(text) and sha256.constant_time_eq(secret.expose(), text) { return }
  fail error.forbidden("You need an invitation to sign up.", code: "not_invited")
}

// A member of one club, who may read all of its rows.
pub check Viewer { reader: Reader, pub readonly member_id: Text, pub readonly club: Club }

// Someone else's club gets 404, as if it didn't exist.
pub fn admit(state: State, member_id: Str, club_id: Str) -> Viewer {
  claim if succeeds {
    result.reader.owner == club_id and result.member_id == member_id
  }

  claim if succeeds { state.club_at(club_id) == result.club }
  claim if succeeds { result.club.members.any(member => member.id == member_id) }

  // Every member gets in, and everyone else gets the same refusal, whether or not the club exists.
  claim succeeds == (state.club_at(club_id)?.has(member_id) == true)
  claim if fails refusal { identical(refusal, error.not_found()) }

  reader = private_rows.read_as(club_id)
  stored = error.found(state.clubs.get(club_id))
  club = error.found(stored.read(reader))
  if not club.has(member_id) { fail error.not_found() }
  Viewer { reader, member_id, club }
}

pub fn Viewer.club_id(self) -> Str { @reader.owner }

pub fn Viewer.is_judge(self) -> Bool { @club.judge() == @member_id }

// The club that a code lets its holder join, and its id.
pub fn club_with_code(state: State, code: Str) -> (Text, Club) {
  (id, stored) = error.found(state.clubs.find(it => it.code, code))
  (id, error.found(stored.read(private_rows.read_as(id))))
}

pub fn Viewer.require_judge(self) {
  claim succeeds == (@club.members[0].id == @member_id)

  if not @is_judge() {
    fail error.forbidden("Only the judge can do that.", code: "not_judge")
  }
}

// Anyone may leave, but only the judge may remove someone else.
pub fn Viewer.require_may_remove(self, member_id: Str) {
  if member_id != @member_id { @require_judge() }
}

// Another club's row gets 404.
pub fn Viewer.read<T: Copy>(self, row: Private<T>) -> T { error.found(copy row.read(@reader)) }

pub fn Viewer.tree(self, state: State, id: Str) -> Bonsai {
  claim if succeeds { identical(state.tree_at((@reader.owner, id)), some(result)) }

  @read(error.found(state.trees.get((@club_id(), id))))
}

// The club's trees and their ids, oldest first.
pub fn Viewer.trees(self, state: State) -> List<(Text, Bonsai)> {
  state.trees.all().under(@club_id()).keys().map(((_, id)) => (id, @tree(state, id)))
}

// A tree and its club, for the job that ages it. No route may call this.
pub fn for_season(state: State, key: TreeKey) -> (Club, Bonsai) {
  reader = private_rows.read_as(key.0)
  club = copy state.clubs.get(key.0)?.read(reader) else panic("a tree has a club")
  bonsai = copy state.trees.get(key)?.read(reader) else panic("a tree that's due is there")
  (club, bonsai)
}
