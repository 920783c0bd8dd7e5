// A club, and the order in which its members take turns.

pub type Name = Text where 1 <= it.char_count() <= 80 and not it.is_blank()

// `id` and `name` are those of the member's account.
pub data Member { id: Text, name: Text }

pub const max_members = 12

// The members are in the order that they joined. A club ends when its last member leaves.
// Whoever has the code may join.
pub data Club { name: Name, code: Text, members: List<Member> }
  where 1 <= members.size <= max_members

// The judge is whoever has been a member for longest.
pub fn Club.judge(self) -> Str { @members[0].id }

pub fn Club.has(self, member_id: Str) -> Bool {
  // The routes and the rules both call this, so only this claim would notice a slip.
  claim result == any member in @members { member.id == member_id }

  @members.any(member => member.id == member_id)
}

spec fn all_differ(members: [Member]) -> Bool {
  every i in 0..members.size {
    every j in 0..i { members[i].id != members[j].id }
  }
}

pub spec fn Club.lists_nobody_twice(self) -> Bool { all_differ(@members) }

pub fn Club.members_without(self, member_id: Str) -> List<Member> {
  claim every member in result { member.id != member_id and @has(member.id) }
  claim every member in @members { member.id == member_id or result.has(member) }
  claim if @lists_nobody_twice() { all_differ(result) }

  @members.filter(member => member.id != member_id)
}

// Whether those who have stayed are in the same order as before, and ahead of any newcomer.
pub fn Club.keeps_order_of(self, earlier: Club) -> Bool {
  stayed = earlier.members.filter(member => @has(member.id))
  @members.first_items(stayed.size) == stayed
}

pub proof fn joining_keeps_order(was: Club, now: Club) {
  require now.members.first_items(was.members.size) == was.members
  claim now.keeps_order_of(was)
}

pub proof fn leaving_keeps_order(was: Club, now: Club, leaver: Str) {
  require now.members == was.members.filter(member => member.id != leaver)
  claim now.keeps_order_of(was)
}

pub spec fn Club.is_followed_by(self, member_id: Str, next_id: Str) -> Bool {
  any i in 0..@members.size {
    @members[i].id == member_id
      and next_id == @members[if i == @members.size - 1 { 0 } else { i + 1 }].id
  }
}

// Whose turn follows this member's.
pub fn Club.next_after(self, member_id: Str) -> Str {
  claim @is_followed_by(member_id, result)

  // Nobody keeps a tree for a second year while someone else is waiting.
  claim if @members.size > 1 and @lists_nobody_twice() { result != member_id }

  place = @members.find_where(member => member.id == member_id) else panic("they're a member")
  @members[(place + 1) % @members.size].id
}

// The member who appears least often among `caretakers`, or of several, the first to have joined.
pub fn Club.least_busy(self, caretakers: [Text]) -> Str {
  place = @members.find_min_by(member => caretakers.count(id => id == member.id))
  @members[place else panic("a club has a member")].id
}
