// Proves that what members are shown of a tree doesn't depend on its seed, or on its club's code.
// Nothing calls this. secrets.tests tries the routes themselves.
import error
import markup
import ./bonsai { Bonsai, RefusedStep, Step }
import ./club { Club }
import ./plans { Tried }
import ./refusals
import ./views { Outcome }

spec fn differs_only_in_seed(a: Bonsai, b: Bonsai) -> Bool {
  identical(b, Bonsai { ..a, seed: b.seed })
}

spec fn differs_only_in_code(a: Club, b: Club) -> Bool { b == Club { ..a, code: b.code } }

pub proof fn views_show_no_secret(
  club: Club,
  other_club: Club,
  id: Str,
  one: Bonsai,
  other: Bonsai,
) {
  require differs_only_in_code(club, other_club), differs_only_in_seed(one, other)
  claim views.person(club, id) == views.person(other_club, id)
  claim views.summary(club, id, one) == views.summary(other_club, id, other)
  claim identical(views.tree_view(club, id, one), views.tree_view(other_club, id, other))
}

type Answer = done(Outcome) | refused(error.Error)

fn answer(before: Bonsai, member_id: Str, now: Moment, step: Step) -> Answer {
  var after = copy before
  after.tend(member_id, now, step) catch refusal { return :refused(refusals.explain(refusal)) }
  :done(views.outcome(before, after))
}

// A caretaker can't probe for the seed, even by being refused.
pub fn actions_show_no_seed(
  one: Bonsai,
  other_seed: u64,
  member_id: Str,
  now: Moment,
  step: Step,
) -> ProofOnly<Bool> fails nothing {
  claim result

  first = answer(one, member_id, now, step)
  second = answer(Bonsai { ..one, seed: other_seed }, member_id, now, step)
  proof_only(identical(first, second))
}

type TrialAnswer = shown(Tried, Html) | refused(RefusedStep)

fn trial_answer(club: Club, id: Str, start: Bonsai, steps: [Step], numbers: Bool) -> TrialAnswer {
  TrialAnswer.shown(
    plans.try_on(club, id, start, steps),
    plans.draw_after(start, steps, numbers),
  ) catch step {
    :refused(step)
  }
}

// Nor can a member, with a trial or its picture.
pub proof fn trials_show_no_seed(
  club: Club,
  id: Str,
  one: Bonsai,
  other: Bonsai,
  steps: [Step],
  numbers: Bool,
) {
  require differs_only_in_seed(one, other)
  claim if trial_answer(club, id, one, steps, numbers) returns first
      and trial_answer(club, id, other, steps, numbers) returns second {
    identical(first, second)
  }
}
