# Reviews

## 2027-01-08, at b2a8893

**No bug found.** I tried these on the built server. To pass time, a scratch build back-dated the trees' next
seasons, and the real one was restarted on that data.
- Twenty game years of random play on five trees, one of each style: 2,500 accepted actions and steps, and 564
  refused. Limbs, buds, wires, scars, strays, neatness and refusals matched a separate model. Plans and single
  actions matched their trials, and the paged histories and years matched the replies.
- Strangers, leavers, a reused name, odd names, invitations, numbers and cursors, and the 1,000th action.
- Repeats across a restart, races for a tuft, a `version` and each quota of trees and clubs, kills during plans,
  a second server on the same data, and data from the first finished build. A full disk was tried in a scene.
- The largest sizes. A 200-step plan on a tree of some 400 limbs took 0.2 s. After a 60-day outage, 480 trees
  caught up in 38 s, and an account deleted meanwhile then left its 20 clubs. Trees of 380 game years still work.

**For the owner to decide.** Each of these is allowed by README.md or NOTES.md, but could hurt a player.
1. **A caretaker can leave scars that only the next one pays for.** I wired all 30 limbs at age 14, so each
   `bites_at` was 20. The caretaker of ages 16 to 19 left them on, and that year was recorded as 33, with no scars.
   The next got the tree at 20 with 30 scars and a score of 0, and no chance to unwire it. Should a wire that
   bites as spring begins count against the year that's ending?
2. **With the disk full, the judge soon can't remove anyone.** Three days after it filled, the tree hadn't aged,
   removal got 503, and the member could still read the tree. Once there was room, the three seasons passed at
   once, so a caretaker can lose their turn that way, as in any outage. Should removal work meanwhile?
3. **A strip doesn't take a pinched tuft,** though the ticket says that every tuft comes off. A limb whose only
   tuft was pinched got 409 `no_leaves`, and kept `strays` of 1. For two years only a cut removes that stray.
   This is the open question in NOTES.md.
4. **Guesses at the invitation aren't limited.** One client made 3,000 in 2 s, so a dictionary word would fall in
   about a minute. Whoever gets in can fill the disk. Should the server refuse a short `INVITATION`?
5. **A tree with no leaves and no young wood stays that way.** One that I stripped bare gathered nothing for ten
   years, and no reply says why. One cut did revive it. Should spring wake a bud on a leafless tree?

## 2027-01-08, at 9a884f2

**Two bugs found.** I looked where the review above didn't. To pass time, I shifted the wall clock that the built
server saw as it ran.

1. **With little memory, a deleted account with many old trees stays in its clubs, and stays their judge.**
   - *Input:* Start on empty data with `STET_MEMORY=128M`. Ann founds 20 clubs and plants 24 trees in each, and then
     Bob joins each. Let 80 days pass, until every tree is 92 seasons old and back with Ann. She sends `DELETE /me`.
   - *Right answer:* She leaves every club, and Bob becomes its judge and gets her trees. NOTES.md says that a deleted
     account leaves, that a leaver's trees go to the next member at once, and that records lose their name. All of
     this is within the quotas, and the server had room to age, list and work on those trees.
   - *What it did:* It replied 204, but she was still in all 20 clubs after four minutes, a restart and eight more
     days. Bob was shown no code, and got 403 `not_judge` for removing her or setting a shape, and `not_caretaker`
     for a cut. Year 24 was recorded under the name "ann", and the tree came back to her at age 100. Only the log
     tells: "members.clean_up_removed is stuck … it ran out of memory".
   - *Its reach:* Under the 40M of test/crowd.stet, five such clubs were enough (watched for 40 s), and three weren't.
     With 256M or no limit, she left all 20 in a second. Another member's deletion wasn't held up.
2. **A tuft can be shaded by one that's level with it.** This is minor, and took an exactly level limb near the soil.
   - *Input:* On a new tree, wire the trunk to an `angle` of 60 and limb 2 to 30, so that limb 2 is level. Cut the
     branches of limb 2, and wait a day for its three buds to wake.
   - *Right answer:* Each has a `light` of 100. README.md says that leaves "shade those below", and none is above
     these. With the angles 30 and 60, the same limb is level 15 mm higher up, and each does get 100.
   - *What it did:* The limb ran from [35, 20] to [75, 20], and its `tip`, `upper` and `lower` had 100, 100 and 70,
     on three trees out of three. Random play met such a bud once in 72,000 readings.

**What I tried, with nothing else found**
- Thirty game years on five trees, with 1,800 actions, changing shapes, and 62 joins, leavings, removals and deleted
  accounts. Positions, light, energy, winter's sleep, fill, lean, both scores, pictures, turns and recorded years
  matched a separate model. Stronger buds got the growth, and only wood that fed leaves thickened.
- Forty-eight of the longest trials at once on 400-limb trees, and 24 such plans. While 32 clients kept sending
  plans that fail at step 200, another club's writes took 0.1 s at most.
- One `idempotency-key` across members, limbs and a leaving, a 200-step plan repeated after a kill, steps with doubled
  or odd fields, and twelve kills while 48 trees caught up and 432 were being discarded.
- Data files that were cut short, missing, overwritten or replaced in use, each of which got a refusal or a line in
  the log, and a data folder reached through a link.

**For the owner to decide**
1. **A caretaker can ruin a tree and leave, and the next member takes the blame and loses their turn.** On winter's
   day Bob cut a tree that scored 39 down to its trunk, and left. The year was recorded as Cat's, at 17, and in spring
   the tree went on to Ann. NOTES.md allows it. Should a stand-in keep their own year?
2. **A `version` can come back after a restore.** I wired a trunk by 20, kept a trial's `version`, put back an earlier
   copy of the data, and wired it by -20. The plan was accepted, and cut a tree that wasn't the trial's. NOTES.md
   says that a `version` never comes back. Should that cover a backup?
3. **A wrong clock ages trees for good.** With it eight days fast, a tree passed two years. Once it was put right, the
   tree's next season was nine days off. The server can't tell that from an outage. Should catching up have a limit?
4. **For ten minutes after a login, `DELETE /me` accepts a wrong password,** as well as none. README.md's "takes
   `password`, ten minutes after logging in" allows that. Should a password that's sent always be checked?
