# Notes

## Rules that must always hold
1. A cut removes exactly that branch and everything growing from it, and none of it ever comes back.
2. New growth never exceeds the energy that the tree has gathered.
3. A wired limb keeps its bend only if the wire stayed on long enough.
4. A scar is for life.
5. A pinched bud stays pinched for its full two years, unless its limb is cut away.
6. Stripping changes nothing about a tree but that limb's buds.
7. Only the current caretaker can cut, pinch, strip, wire or unwire a tree, and only the judge can set
   its shape.
8. A tree ages exactly one season a day, even if nobody visits or the server is down, and passes to
   the next member each spring.
9. A year is recorded with the `year_score` that the tree had at the end of its winter. That score counts
   no bend that could still spring back, and one scar for each limb that has one by the time spring
   begins, whoever put the wire on.
10. A limb's history outlasts the limb. Neither it nor a recorded year is ever rewritten, even if the way
    of scoring changes.
11. Each step of a trial or a plan does exactly what its single action does. A trial changes nothing. A
    plan either changes nothing, or leaves the tree and its histories as its steps would one at a time,
    and gives the `results` and `tree` of the trial with the same steps and `version`.
12. Nobody outside a club can see or change its trees.
13. No reply, not even a trial's, gives away a tree's seed, and only a club's judge is shown its code.
14. A club's members stay in the order that they joined, so nobody can take the judge's place.
15. While an invitation is set, nobody signs up without it. No reply or log gives it away.
16. A deleted account always leaves all of its clubs, and nobody else's place, tree or record is lost.
17. A request with a body that its route doesn't take, or with a wrong password, changes nothing.

## Other rules

**Clubs and turns**
- The judge takes turns like any other member. In a club of one, the tree stays with that member.
- A new tree goes to the member with the fewest trees, or of several, the first to have joined.
- When a caretaker leaves, their trees go to the next member at once, and still pass on in spring. A
  year's score goes to whoever has the tree as its winter ends.
- When the judge leaves, the longest-standing member takes over. When the last member leaves, the
  club and its trees are deleted.
- A club's code changes whenever someone leaves. Records keep a leaver's id, but not their name.
- Discarding a tree deletes its history and its years.

**Trees**
- A sapling's history from the nursery only says when each limb grew.
- A tree never dies, and never sheds a limb by itself. At 400 limbs its pot is full, and it grows no
  shoots until it's pruned. It stores at most 40,000 units of energy.
- Dormant buds on young wood, even stripped ones, sometimes wake by themselves, except on the trunk.
- A tree can be stripped of its last leaf, and then gathers nothing until a bud wakes.
- A strip is one action, and records its tufts in the order `tip`, `upper`, `lower`.
- From its `rests_until` a pinched bud is like any other, so if that's in winter, shade can put it to
  sleep at once.
- A wire's time is counted in changes of season, winter included, and is fixed when it goes on. Time under
  separate wires doesn't add up, and an unset bend is lost entirely.
- A limb can't be bent past 120 degrees from its parent, nor the trunk past 70 from upright.
- A bare twig is any limb with no leaves and no branch, even the trunk. `strays` is for the tree as it
  stands, like `score`.
- Unless a backup is restored, a `version` never comes back, even if the shape or the caretaker does.
  Setting the shape that a tree already has leaves its `version` good.

**Refusals**
- An action's or a plan's 400 for a bad body comes before `not_caretaker`, and before a 404 for a club,
  tree or limb that isn't there. A step that its single action would refuse with 400, such as a `bend` of
  0, makes the whole list a bad body.
- That 400 has no `step`. Nor do an overdue season's 503, `not_caretaker` and `tree_changed`.
- A strip gets the refusals that all actions share, then `is_trunk`, and then `no_leaves`.
- While a tree's season is overdue, as for a moment after an outage, working on it, trying steps on it,
  changing its shape or changing who is in its club gets 503 with Retry-After, and a deleted account
  leaves the club afterwards. Reads show the tree as it was last saved.
- When the disk is full, writes get 507, but a member can still leave or be removed, and a tree can be
  discarded. Once that has made a season overdue, leaving and removal wait until there's room.

**Accounts**
- The invitation is checked before the name and the password, and one that can't be read as text is
  wrong. Changing it doesn't affect existing accounts.
- `DELETE /me` sends no password just if its body is empty, `{}` or `{"password": null}`. Any other body
  needs the right one, however new the login is.
- Signing up, logging in and a `DELETE /me` with the right password ignore fields that they don't know.

**Sizes**
- A club has at most 12 members, and a club's or a tree's name has 1 to 80 characters.
