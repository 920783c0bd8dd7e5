# Notes

## Open question
- Does rule 20 reach beyond the actions on a limb? The ticket only names cutting, stripping and unwiring.
  For now, discarding a tree, removing a member and logging out refuse a body in the same way. Signing up,
  logging in and a `DELETE /me` with the right password still ignore fields that they don't know.

## Rules that must always hold
1. A cut removes exactly that branch and everything growing from it, and none of it ever comes back.
2. New growth never exceeds the energy that the tree has gathered.
3. A wired limb keeps its bend only if the wire stayed on long enough.
4. Only the current caretaker can cut, pinch, strip or wire a tree, and only the judge can set its shape.
5. A tree ages exactly one season a day, even if nobody visits or the server is down, and passes to
   the next member each spring.
6. A limb's history is never rewritten, and outlasts the limb.
7. Nobody outside a club can see or change its trees.
8. No reply gives away a tree's seed, and only a club's judge is shown its code.
9. A scar is for life.
10. A pinched bud stays pinched for its full two years, unless its limb is cut away.
11. A club's members stay in the order that they joined, so nobody can take the judge's place.
12. A bend that could still spring back never counts toward a recorded year, and the recorded score is
    the `year_score` that the tree had at the end of its winter.
13. While an invitation is set, nobody signs up without it. No reply or log gives it away.
14. A trial changes nothing, and gives away nothing about the seed.
15. A plan leaves the tree and its histories exactly as its steps would one at a time, or else changes
    nothing.
16. A plan that's accepted gives exactly the `results` and `tree` of the trial with the same steps and
    `version`.
17. Stripping changes nothing about a tree but that limb's buds. Its wood, its wire, its branches and the
    tree's energy stay as they were.
18. A strip in a trial or a plan does exactly what the single action does.
19. A deleted account always leaves all of its clubs, and nobody else's place, tree or record is lost.
20. A request with a body that its action doesn't take, or with a wrong password, changes nothing.
21. A wire that has bitten by the time spring begins counts as a scar in the year that's ending, and no
    limb counts twice.

## Other rules
- A tree is planted as a sapling in its fourth spring. Its history from the nursery only says when
  each limb grew.
- Each tree has its own day: it ages every 24 hours from when it was planted.
- A club's founder is its judge, and takes turns like any other member.
- The trunk can't be cut, since that would leave nothing to pass along.
- A new tree goes to the member with the fewest trees, or of several, the first to have joined.
- Turns follow the order of joining. In a club of one, the tree stays with that member.
- When a caretaker leaves, their trees go to the next member at once, and still pass on in spring. A
  year's score goes to whoever has the tree as its winter ends.
- When the judge leaves, the longest-standing member takes over. When the last member leaves, the
  club and its trees are deleted.
- A deleted account leaves its clubs one at a time, and within a minute unless a season is overdue.
- A club's code changes whenever someone leaves. Records keep a leaver's id, but not their name.
- Discarding a tree deletes its history and its years.
- A wire's time is counted in changes of season, winter included, and is fixed when it goes on: two,
  and one more for each 6 mm of thickness. It scars four seasons after it has set. Time under
  separate wires doesn't add up, and an unset bend is lost entirely.
- A limb can't be bent past 120 degrees from its parent, nor the trunk past 70 from upright.
- A tree never dies, and never sheds a limb by itself. At 400 limbs its pot is full, and it grows no
  shoots until it's pruned. It stores at most 40,000 units of energy.
- Dormant buds on young wood, even stripped ones, sometimes wake by themselves, except on the trunk.
- A tree can be stripped of its last leaf. It then gathers nothing until a bud wakes, and any cut wakes one.
- A strip gets the refusals that all actions share, then `is_trunk`, and then `no_leaves`. It's one action,
  and records a `bud_slept` for each tuft that it takes, in the order `tip`, `upper`, `lower`.
- A pinched bud keeps its leaves in any shade. From its `rests_until` it's like any other, so if that's
  in winter, shade can put it to sleep at once. A bud that was saved as dormant has no rest to finish.
- `year_score` counts a wire, whoever put it on, just if it sets by the start of the next spring. Any
  other wired limb is scored as if it had sprung back. A wire that will have bitten by then counts as a
  scar, whoever put it on. A scar costs every later year too.
- A year's score never changes once it's recorded, even if the way of scoring does.
- A tree that was saved with a 32-bit seed gets a new one before its next season.
- A bare twig counts against neatness, as a stray tuft does. It's any limb with no leaves and no
  branch, even the trunk. `strays` is for the tree as it stands, like `score`.
- Unless a backup is restored, a `version` never comes back, even if the shape or the caretaker does.
  Setting the shape that a tree already has leaves its `version` good.
- A step that its single action would refuse with 400, such as a `bend` of 0, makes the list malformed.
  That 400 comes before any other refusal, as it does for a single action, and has no `step`. Nor do an
  overdue season's 503, `not_caretaker` and `tree_changed`.
- A cut, a strip or an unwiring checks its body when a pinch would, so its 400 comes before
  `not_caretaker`, and before a 404 for a club, tree or limb that isn't there.
- Trials have no rate limit, and the numbers on a crowded picture may overlap.
- While a tree's season is overdue, as for a moment after an outage, working on it, trying steps on it,
  changing its shape or changing who is in its club gets 503 with Retry-After, and a deleted account
  leaves the club afterwards. Reads show the tree as it was last saved.
- When the disk is full, writes get 507, but a member can still leave or be removed, and a tree can be
  discarded. Once that has made a season overdue, leaving and removal wait until there's room.
- The invitation is checked before the name and the password, and one that can't be read as text is
  wrong. Wrong guesses have no rate limit. Changing the invitation doesn't affect existing accounts.
- `DELETE /me` sends no password just if its body is empty, `{}` or `{"password": null}`. Any other body
  needs the right one, however new the login is.
- A club has at most 12 members and 24 trees, a person is in at most 20 clubs, and a tree takes at
  most 1,000 actions a season, counting each step of a plan. A club's or a tree's name has 1 to 80
  characters.
