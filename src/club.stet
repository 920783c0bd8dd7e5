// A club, and the order in which its members take turns.

pub type Name = Text where 1 <= it.char_count() <= 80 and not it.is_blank()

// `id` and `name` are those of the member's account.
pub data Member { id: Text, name: Text }

pub const max_members = 12

// The members are in the order that they joined. A club ends when its last member leaves.
// Whoever has the code may join.
pub data Club { name: Name, code: Text, members: List<Member> }
  where 1 <= members.size <= max_members

// The judge is whoever has been a member for longest.
pub fn Club.judge(self) -> Str { @members[0].id }

pub fn Club.has(self, member_id: Str) -> Bool { @members.any(member => member.id == member_id) }
