// A tree in a club's care: whose turn it is, what it should become, and when it next grows.
import random
import ./club { Club, Name }
import ./growth
import ./limb { Site }
import ./shape { Shape }
import ./tree { Bend, Tree, only_grew }
import ./tree_changes

pub const season_length = 24h

// A tree comes from the nursery in its fourth spring, so its first caretaker has a full year and
// something to prune.
const nursery_seasons = 12

pub data Bonsai {
  name: Name,
  shape: Shape,
  tree: Tree,
  seed: u64,        // It's never shown, or a player could work out the tree's future.
  caretaker: Text,  // A member's id.
  next_season_at: Moment,
  actions_this_season: Size = 0,
  revision: Size = 0,  // Counts its actions, its seasons and its changes of shape or caretaker.
}

pub fn new_seed() -> u64 { Random.bytes(8).load_le64(0) }

pub fn from_nursery(seed: u64) -> Tree {
  var rng = random.new(seed)
  var sapling = tree.seedling(rng.between(-12, 12))
  for _ in 0..nursery_seasons { growth.advance(edit sapling, seed) }
  sapling
}

// Anyone who sees a tree can test a guess at its seed, and trying all of 32 bits takes seconds.
pub fn Bonsai.has_guessable_seed(self) -> Bool { @seed <= 0xffff_ffff }

// A copy to try steps on, which has no secret to give away.
pub fn Bonsai.without_seed(self) -> Bonsai { Bonsai { ..self, seed: 0 } }

pub fn Bonsai.turn_season(edit self, club: Club) {
  proved require not @has_guessable_seed()
  claim @tree.age == (old @tree).age + 1 and @next_season_at == old @next_season_at + 24h
  claim only_grew(old @tree, @tree) and tree_changes.all_hold(old @tree, @tree)
  claim @shape == old @shape and @revision == old @revision + 1
  claim if @tree.age % 4 == 0 {
    @caretaker == club.next_after(old @caretaker)
      and club.is_followed_by(old @caretaker, @caretaker)
  } else {
    @caretaker == old @caretaker
  }

  growth.advance(edit @tree, @seed)
  @next_season_at += season_length
  @actions_this_season = 0
  @revision += 1
  if growth.season_at(@tree.age) is :spring { @caretaker = club.next_after(@caretaker) }
}

// Each action adds to a limb's history, so this limits how much one caretaker can store.
const max_actions_a_season = 1_000

pub type Action = cut | pinch(Site) | wire(Bend) | unwire | strip

// An action on one limb, whether it's sent alone or in a trial or a plan.
pub data Step { limb: Int, action: Action }

pub type Refusal = season_is_turning | not_caretaker | enough_for_today | by_tree(tree.Refusal)

// The job that ages a tree may run late. Until it has, nobody knows whose turn it is.
pub fn Bonsai.is_behind(self, now: Moment) -> Bool { now >= @next_season_at }

spec fn is_possible(on: Tree, step: Step) -> Bool {
  match step.action {
    :cut => on.can_cut(step.limb)
    :pinch(site) => on.can_pinch(step.limb, site)
    :wire(bend) => on.can_wire(step.limb, bend)
    :unwire => on.can_unwire(step.limb)
    :strip => on.can_strip(step.limb)
  }
}

spec fn was_done(before: Tree, after: Tree, step: Step) -> Bool {
  match step.action {
    :cut => tree.was_cut(before, after, step.limb)
    :pinch(site) => tree.was_pinched(before, after, step.limb, site)
    :wire(bend) => tree.was_wired(before, after, step.limb, bend)
    :unwire => tree.was_unwired(before, after, step.limb)
    :strip => tree.was_stripped(before, after, step.limb)
  }
}

// This member is the caretaker, and the season isn't overdue.
pub spec fn Bonsai.is_turn_of(self, member_id: Str, now: Moment) -> Bool {
  member_id == @caretaker and now < @next_season_at
}

spec fn Bonsai.can_take(self, step: Step) -> Bool {
  @actions_this_season < 1_000 and is_possible(@tree, step)
}

// Only its tree has changed, within the rules and without growing, in this many actions.
pub spec fn was_worked_on(before: Bonsai, after: Bonsai, actions: Int) -> Bool {
  tree_changes.all_hold(before.tree, after.tree)
    and tree_changes.has_not_grown(before.tree, after.tree)
    and after.actions_this_season == before.actions_this_season + actions
    and after.revision == before.revision + actions
    and identical(after, Bonsai {
      ..before,
      tree: after.tree,
      actions_this_season: after.actions_this_season,
      revision: after.revision,
    })
}

// The step was allowed, and did just what it asks to the limb that it names, as one action.
pub spec fn took_step(before: Bonsai, after: Bonsai, step: Step) -> Bool {
  before.can_take(step)
    and was_done(before.tree, after.tree, step)
    and was_worked_on(before, after, 1)
}

pub fn Bonsai.require_up_to_date(self, now: Moment) {
  if @is_behind(now) { fail Refusal.season_is_turning }
}

pub fn Bonsai.require_turn(self, member_id: Str, now: Moment) {
  @require_up_to_date(now)
  if member_id != @caretaker { fail Refusal.not_caretaker }
}

// Takes one step for a member.
pub fn Bonsai.tend(edit self, member_id: Str, now: Moment, step: Step) {
  claim succeeds == ((old self).is_turn_of(member_id, now) and (old self).can_take(step))
  claim if succeeds { took_step(old self, self, step) } else { identical(self, old self) }

  @require_turn(member_id, now)
  @act(step)
}

// Every step comes here, whoever is asking.
fn Bonsai.act(edit self, step: Step) {
  claim succeeds == (old self).can_take(step)
  claim if succeeds { took_step(old self, self, step) } else { identical(self, old self) }

  if @actions_this_season >= max_actions_a_season { fail Refusal.enough_for_today }

  Step { limb, action } = step
  {
    match action {
      :cut => @tree.cut(limb)
      :pinch(site) => @tree.pinch(limb, site)
      :wire(bend) => @tree.wire(limb, bend)
      :unwire => @tree.unwire(limb)
      :strip => @tree.strip(limb)
    }
  } catch reason {
    fail Refusal.by_tree(reason)
  }

  prove tree_changes.bends_are_earned(old @tree, @tree) by { cases action }
  prove tree_changes.scars_last(old @tree, @tree) by { cases action }
  @actions_this_season += 1
  @revision += 1
}

// `place` counts from 1.
pub data RefusedStep { place: Int, refusal: Refusal }

// Whether these steps could each be taken in turn as a single action, and so make `end` of `start`.
pub spec fn leads_to(start: Bonsai, steps: [Step], end: Bonsai) -> Bool {
  last = steps.last() else return identical(start, end)
  any before: Bonsai {
    leads_to(start, steps[..steps.size - 1], before) and took_step(before, end, last)
  }
}

// Whether the steps before this place can be taken, and the one there then can't.
spec fn stops_at(start: Bonsai, steps: [Step], place: Int) -> Bool {
  1 <= place <= steps.size and any before: Bonsai {
    leads_to(start, steps[..place - 1], before) and not before.can_take(steps[place - 1])
  }
}

// What the tree would become if its caretaker took these steps today. `watch` is shown it before
// and after each one.
pub fn Bonsai.after_steps(self, steps: [Step], watch: fn(Bonsai, Bonsai)) -> Bonsai {
  claim if succeeds {
    leads_to(self, steps, result) and was_worked_on(self, result, steps.size)
  }

  claim if fails refused { stops_at(self, steps, refused.place) }

  var reached = copy self
  for done, step in steps {
    invariant leads_to(self, steps[..done], reached) and was_worked_on(self, reached, done)

    before = copy reached
    reached.act(step) catch refusal { fail RefusedStep { place: done + 1, refusal } }

    proof tree_changes.work_adds_up(@tree, before.tree, reached.tree)
    watch(before, reached)
  }

  reached
}
