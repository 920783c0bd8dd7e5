// The routes by which a caretaker works on a tree.
import error
import json { Json }
import server/http { Request, Response, SignedIn }
import server/saved_state { Tx }
import server/verbs { Verbs }
import ./access
import ./bonsai { Bonsai, Refusal, Step, took_step }
import ./history { Event }
import ./limb { Site }
import ./no_body { NoBody }
import ./shape { Score }
import ./state { State, database }
import ./tree { Bend }

pub fn add_routes(edit router: http.Router<Text>) {
  router.write("POST /clubs/:club/trees/:tree/limbs/:limb/cut", cut)
  router.write("POST /clubs/:club/trees/:tree/limbs/:limb/pinch", pinch)
  router.write("POST /clubs/:club/trees/:tree/limbs/:limb/wire", wire)
  router.write("DELETE /clubs/:club/trees/:tree/limbs/:limb/wire", unwire)
  router.write("POST /clubs/:club/trees/:tree/limbs/:limb/strip", strip)
}

type Caller = SignedIn<Text>

fn cut(caller: Caller, request: Request, club: Str, tree: Str, limb: Int, _: NoBody) -> Response {
  handle_step(caller, request, club, tree, Step { limb, action: :cut })
}

data Pinch is Json { site: Site }

fn pinch(
  caller: Caller,
  request: Request,
  club: Str,
  tree: Str,
  limb: Int,
  body: Pinch,
) -> Response {
  handle_step(caller, request, club, tree, Step { limb, action: :pinch(body.site) })
}

data Wiring is Json { bend: Bend }

fn wire(
  caller: Caller,
  request: Request,
  club: Str,
  tree: Str,
  limb: Int,
  body: Wiring,
) -> Response {
  handle_step(caller, request, club, tree, Step { limb, action: :wire(body.bend) })
}

fn unwire(
  caller: Caller,
  request: Request,
  club: Str,
  tree: Str,
  limb: Int,
  _: NoBody,
) -> Response {
  handle_step(caller, request, club, tree, Step { limb, action: :unwire })
}

fn strip(caller: Caller, request: Request, club: Str, tree: Str, limb: Int, _: NoBody) -> Response {
  handle_step(caller, request, club, tree, Step { limb, action: :strip })
}

pub data Change is Json { limb: Int, event: Event }
pub data Outcome is Json { changes: List<Change>, score: Score, year_score: Score }

fn handle_step(caller: Caller, request: Request, club: Str, id: Str, step: Step) -> Response {
  database.write(request, caller, (state, tx) => {
    http.json_of(200, save_step(edit state, tx, club, id, step))
  })
}

fn save_step(edit state: State, tx: Tx, club: Str, id: Str, step: Step) -> Outcome {
  // What's saved is the tree that was named, with just this step taken by its caretaker.
  claim if succeeds {
    (old state).tree_at((club, id)) is some(was)
      and state.tree_at((club, id)) is some(now)
      and was.is_turn_of(tx.user_id, tx.now)
      and took_step(was, now, step)
  }

  claim state.trees.differs_only_at((old state).trees, (club, id))

  before = access.admit(state, tx.user_id, club).tree(state, id)
  var after = copy before
  after.tend(tx.user_id, tx.now, step) catch refusal { fail explain(refusal) }
  state.save_tree(club, id, after)
  outcome(before, after)
}

pub fn outcome(before: Bonsai, after: Bonsai) -> Outcome {
  happenings = history.between(before.tree, after.tree)
  Outcome {
    changes: happenings.map(each => Change { limb: each.limb, event: each.event }),
    score: shape.score(after.tree, after.shape),
    year_score: shape.year_score(after.tree, after.shape),
  }
}

pub fn explain(refusal: Refusal) -> error.Error {
  match refusal {
    :season_is_turning => error.with_retry_after(error.unavailable("a season is turning"), 1s)
    :not_caretaker => error.forbidden("It isn't your turn with this tree.", code: "not_caretaker")
    :enough_for_today =>
      error.conflict("Let the tree rest until next season.", code: "enough_for_today")
    :by_tree(:no_such_limb) => error.not_found()
    :by_tree(:is_trunk) => error.conflict("The trunk can't be cut.", code: "is_trunk")
    :by_tree(:bud_not_awake) => error.conflict("That bud isn't awake.", code: "bud_not_awake")
    :by_tree(:already_wired) => error.conflict("That limb has a wire.", code: "already_wired")
    :by_tree(:bend_too_sharp) =>
      error.conflict("That limb won't bend so far.", code: "bend_too_sharp")
    :by_tree(:not_wired) => error.conflict("That limb has no wire.", code: "not_wired")
    :by_tree(:trunk_keeps_leaves) =>
      error.conflict("The trunk can't be stripped.", code: "is_trunk")
    :by_tree(:no_leaves) => error.conflict("That limb has no leaves to take.", code: "no_leaves")
  }
}
