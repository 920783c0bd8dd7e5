// What a client is told when it can't work on a tree.
import error
import ./bonsai { Bonsai, Refusal }

pub fn explain(refusal: Refusal) -> error.Error {
  match refusal {
    :season_is_turning => error.with_retry_after(error.unavailable("a season is turning"), 1s)
    :not_caretaker => error.forbidden("It isn't your turn with this tree.", code: "not_caretaker")
    :enough_for_today =>
      error.conflict("Let the tree rest until next season.", code: "enough_for_today")
    :by_tree(:no_such_limb) => error.not_found()
    // These two have one code, and differ in their message.
    :by_tree(:cuts_trunk) => error.conflict("The trunk can't be cut.", code: "is_trunk")
    :by_tree(:strips_trunk) => error.conflict("The trunk can't be stripped.", code: "is_trunk")
    :by_tree(:bud_not_awake) => error.conflict("That bud isn't awake.", code: "bud_not_awake")
    :by_tree(:already_wired) => error.conflict("That limb has a wire.", code: "already_wired")
    :by_tree(:bend_too_sharp) =>
      error.conflict("That limb won't bend so far.", code: "bend_too_sharp")
    :by_tree(:not_wired) => error.conflict("That limb has no wire.", code: "not_wired")
    :by_tree(:no_leaves) => error.conflict("That limb has no leaves to take.", code: "no_leaves")
  }
}

// Gives 503 while the tree's season is overdue, as an action on it would.
pub fn require_up_to_date(bonsai: Bonsai, now: Moment) {
  bonsai.require_up_to_date(now) catch refusal { fail explain(refusal) }
}
