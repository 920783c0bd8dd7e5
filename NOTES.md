# Notes

## Open questions
SPEC.md is a short brief, so these were decided here. The owner may want them otherwise.

- **When does a day begin?** Each tree has its own: it ages every 24 hours from when it was planted.
- **How long is "long enough" for a wire?** Two changes of season, and more for thicker wood.
- **Who is the judge, and do they take turns too?** The club's founder is, and they do.
- **Can the trunk be cut?** No, since that would leave nothing to pass along.
- **Should anyone be able to sign up?** They can, 600 an hour from one address, and writes have no rate
  limit. An account's 480 trees come to take some 70 MB of disk, so a stranger could fill it. The
  alternative is to ask for an invitation, or to cap the number of accounts.
- **Should a removal wait for an overdue season?** It does, so that each year goes to the right member.
  But a full disk stops the seasons, and from then until it has room nobody can be removed. The
  alternative is to remove them at once, and risk giving their year to the next member.
- **Should a pinch outlast winter's shade?** It doesn't, and on a dense tree many pinched buds are
  shaded enough to sleep. One can then be woken, and grow before the `rests_until` that was shown.
- **Should a bend that hasn't set count toward a year's score?** It does, so a wire that's put on in
  winter earns points, though the limb may spring back for the next caretaker.

## Rules that must always hold
1. A cut removes exactly that branch and everything growing from it, and none of it ever comes back.
2. New growth never exceeds the energy that the tree has gathered.
3. A wired limb keeps its bend only if the wire stayed on long enough.
4. Only the current caretaker can cut, pinch or wire a tree, and only the judge can set its shape.
5. A tree ages exactly one season a day, even if nobody visits or the server is down, and passes to
   the next member each spring.
6. A limb's history is never rewritten, and outlasts the limb.
7. Nobody outside a club can see or change its trees.
8. No reply gives away a tree's seed, and only a club's judge is shown its code.
9. A scar is for life.
10. A pinch lasts two years, unless winter puts the bud to sleep.
11. A club's members stay in the order that they joined, so nobody can take the judge's place.

## Other rules
- A tree is planted as a sapling in its fourth spring. Its history from the nursery only says when
  each limb grew.
- A new tree goes to the member with the fewest trees, or of several, the first to have joined.
- Turns follow the order of joining. In a club of one, the tree stays with that member.
- When a caretaker leaves, their trees go to the next member at once, and still pass on in spring. A
  year's score goes to whoever has the tree as its winter ends.
- When the judge leaves, the longest-standing member takes over. When the last member leaves, the
  club and its trees are deleted.
- A club's code changes whenever someone leaves. Records keep a leaver's id, but not their name.
- Discarding a tree deletes its history and its years.
- A wire's time is counted in changes of season, winter included, and is fixed when it goes on: two,
  and one more for each 6 mm of thickness. It scars four seasons after it has set. Time under
  separate wires doesn't add up, and an unset bend is lost entirely.
- A limb can't be bent past 120 degrees from its parent, nor the trunk past 70 from upright.
- A tree never dies, and never sheds a limb by itself. At 400 limbs its pot is full, and it grows no
  shoots until it's pruned. It stores at most 40,000 units of energy.
- Side buds on young wood sometimes wake by themselves, except on the trunk.
- A pinched bud in deep shade sleeps in winter like any other, which ends its two years' rest.
- A bare twig counts against neatness, as a stray tuft does.
- While a tree's season is overdue, as for a moment after an outage, working on it, changing its
  shape or changing who is in its club gets 503 with Retry-After, and a deleted account leaves the
  club afterwards. Reads show the tree as it was last saved.
- When the disk is full, writes get 507, but a member can still leave or be removed, and a tree can be
  discarded.
- A club has at most 12 members and 24 trees, a person is in at most 20 clubs, and a tree takes at
  most 1,000 actions a season. A club's or a tree's name has 1 to 80 characters.
