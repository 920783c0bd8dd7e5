// A club, and the order in which its members take turns.

pub type Name = Text where 1 <= it.char_count() <= 80 and not it.is_blank()

// `id` and `name` are those of the member's account.
pub data Member { id: Text, name: Text }

pub const max_members = 12

// The members are in the order that they joined. A club ends when its last member leaves.
// Whoever has the code may join.
pub data Club { name: Name, code: Text, members: List<Member> }
  where 1 <= members.size <= max_members

// The judge is whoever has been a member for longest.
pub fn Club.judge(self) -> Str { @members[0].id }

pub fn Club.has(self, member_id: Str) -> Bool { @members.any(member => member.id == member_id) }

spec fn Club.lists_nobody_twice(self) -> Bool {
  every i in 0..@members.size {
    every j in 0..i { @members[i].id != @members[j].id }
  }
}

// Whose turn follows this member's.
pub fn Club.next_after(self, member_id: Str) -> Str {
  claim any i in 0..@members.size {
    @members[i].id == member_id
      and result == @members[if i == @members.size - 1 { 0 } else { i + 1 }].id
  }

  // Nobody keeps a tree for a second year while someone else is waiting.
  claim if @members.size > 1 and @lists_nobody_twice() { result != member_id }

  place = @members.find_where(member => member.id == member_id) else panic("they're a member")
  @members[(place + 1) % @members.size].id
}

// The member who appears least often among `caretakers`, or of several, the first to have joined.
pub fn Club.least_busy(self, caretakers: [Text]) -> Str {
  place = @members.find_min_by(member => caretakers.count(id => id == member.id))
  @members[place else panic("a club has a member")].id
}
