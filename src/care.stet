// The routes by which a caretaker works on a tree.
import json { Json }
import server/http { Request, Response, SignedIn }
import server/saved_state { Tx }
import server/verbs { Verbs }
import ./access
import ./bonsai { Step, took_step }
import ./limb { Site }
import ./no_body { NoBody }
import ./refusals
import ./state { State, database }
import ./tree { Bend }
import ./views { Outcome }

pub fn add_routes(edit router: http.Router<Text>) {
  router.write("POST /clubs/:club/trees/:tree/limbs/:limb/cut", cut)
  router.write("POST /clubs/:club/trees/:tree/limbs/:limb/pinch", pinch)
  router.write("POST /clubs/:club/trees/:tree/limbs/:limb/wire", wire)
  router.write("DELETE /clubs/:club/trees/:tree/limbs/:limb/wire", unwire)
  router.write("POST /clubs/:club/trees/:tree/limbs/:limb/strip", strip)
}

type Caller = SignedIn<Text>

fn cut(caller: Caller, request: Request, club: Str, tree: Str, limb: Int, _: NoBody) -> Response {
  handle_step(caller, request, club, tree, Step { limb, action: :cut })
}

data PinchBody is Json { site: Site }

fn pinch(
  caller: Caller,
  request: Request,
  club: Str,
  tree: Str,
  limb: Int,
  body: PinchBody,
) -> Response {
  handle_step(caller, request, club, tree, Step { limb, action: :pinch(body.site) })
}

data WireBody is Json { bend: Bend }

fn wire(
  caller: Caller,
  request: Request,
  club: Str,
  tree: Str,
  limb: Int,
  body: WireBody,
) -> Response {
  handle_step(caller, request, club, tree, Step { limb, action: :wire(body.bend) })
}

fn unwire(
  caller: Caller,
  request: Request,
  club: Str,
  tree: Str,
  limb: Int,
  _: NoBody,
) -> Response {
  handle_step(caller, request, club, tree, Step { limb, action: :unwire })
}

fn strip(caller: Caller, request: Request, club: Str, tree: Str, limb: Int, _: NoBody) -> Response {
  handle_step(caller, request, club, tree, Step { limb, action: :strip })
}

fn handle_step(caller: Caller, request: Request, club: Str, id: Str, step: Step) -> Response {
  database.write(request, caller, (state, tx) => {
    http.json_of(200, save_step(edit state, tx, club, id, step))
  })
}

fn save_step(edit state: State, tx: Tx, club: Str, id: Str, step: Step) -> Outcome {
  // What's saved is the tree that was named, with just this step taken by its caretaker.
  claim if succeeds {
    (old state).tree_at((club, id)) is some(was)
      and state.tree_at((club, id)) is some(now)
      and was.is_turn_of(tx.user_id, tx.now)
      and took_step(was, now, step)
  }

  claim state.trees.differs_only_at((old state).trees, (club, id))

  before = access.admit(state, tx.user_id, club).tree(state, id)
  var after = copy before
  after.tend(tx.user_id, tx.now, step) catch refusal { fail refusals.explain(refusal) }
  state.save_tree(club, id, after)
  views.outcome(before, after)
}
