# Reviews

## 2027-01-08, at b2a8893

**No bug found.** I tried these on the built server. To pass time, a scratch build back-dated the trees' next
seasons, and the real one was restarted on that data.
- Twenty game years of random play on five trees, one of each style: 2,500 accepted actions and steps, and 564
  refused. Limbs, buds, wires, scars, strays, neatness and refusals matched a separate model. Plans and single
  actions matched their trials, and the paged histories and years matched the replies.
- Strangers, leavers, a reused name, odd names, invitations, numbers and cursors, and the 1,000th action.
- Repeats across a restart, races for a tuft, a `version` and each quota of trees and clubs, kills during plans,
  a second server on the same data, and data from the first finished build. A full disk was tried in a scene.
- The largest sizes. A 200-step plan on a tree of some 400 limbs took 0.2 s. After a 60-day outage, 480 trees
  caught up in 38 s, and an account deleted meanwhile then left its 20 clubs. Trees of 380 game years still work.

**For the owner to decide.** Each of these is allowed by README.md or NOTES.md, but could hurt a player.
1. **A caretaker can leave scars that only the next one pays for.** I wired all 30 limbs at age 14, so each
   `bites_at` was 20. The caretaker of ages 16 to 19 left them on, and that year was recorded as 33, with no scars.
   The next got the tree at 20 with 30 scars and a score of 0, and no chance to unwire it. Should a wire that
   bites as spring begins count against the year that's ending?
2. **With the disk full, the judge soon can't remove anyone.** Three days after it filled, the tree hadn't aged,
   removal got 503, and the member could still read the tree. Once there was room, the three seasons passed at
   once, so a caretaker can lose their turn that way, as in any outage. Should removal work meanwhile?
3. **A strip doesn't take a pinched tuft,** though the ticket says that every tuft comes off. A limb whose only
   tuft was pinched got 409 `no_leaves`, and kept `strays` of 1. For two years only a cut removes that stray.
   This is the open question in NOTES.md.
4. **Guesses at the invitation aren't limited.** One client made 3,000 in 2 s, so a dictionary word would fall in
   about a minute. Whoever gets in can fill the disk. Should the server refuse a short `INVITATION`?
5. **A tree with no leaves and no young wood stays that way.** One that I stripped bare gathered nothing for ten
   years, and no reply says why. One cut did revive it. Should spring wake a bud on a leafless tree?
