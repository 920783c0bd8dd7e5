// The routes that try a list of steps on a tree, and then carry it out whole.
import error
import json { Json }
import markup
import server/http { Request, Response, SignedIn }
import server/saved_state { Tx }
import server/verbs { Verbs }
import ./access
import ./bonsai { Bonsai, RefusedStep, Step, leads_to, was_worked_on }
import ./club { Club }
import ./limb { Site }
import ./picture
import ./refusals
import ./state { State, database }
import ./tree { Bend }
import ./views { Outcome, PictureOptions, TreeView, send_picture }

pub fn add_routes(edit router: http.Router<Text>) {
  router.read("POST /clubs/:club/trees/:tree/trial", trial)
  router.read("POST /clubs/:club/trees/:tree/trial/picture", trial_picture)
  router.write("POST /clubs/:club/trees/:tree/plan", carry_out)
}

data PlainStep is Json { limb: Int }
data PinchStep is Json { limb: Int, site: Site }
data WireStep is Json { limb: Int, bend: Bend }

type SentStep =
  | cut(PlainStep)
  | pinch(PinchStep)
  | wire(WireStep)
  | unwire(PlainStep)
  | strip(PlainStep)

SentStep is Json { tag = :member("do") }

type SentSteps = List<SentStep> where 1 <= it.size <= 200

fn steps_of(sent: SentSteps) -> List<Step> {
  sent.map(step => match step {
    :cut(at) => Step { limb: at.limb, action: :cut }
    :pinch(at) => Step { limb: at.limb, action: :pinch(at.site) }
    :wire(at) => Step { limb: at.limb, action: :wire(at.bend) }
    :unwire(at) => Step { limb: at.limb, action: :unwire }
    :strip(at) => Step { limb: at.limb, action: :strip }
  })
}

// No two trees have the same id, so none takes another's version.
fn version_of(id: Str, bonsai: Bonsai) -> Text { "{id}-{bonsai.revision}" }

// The tree after these steps, and what each one's single action would reply.
fn rehearse(start: Bonsai, steps: [Step]) -> (Bonsai, List<Outcome>) {
  claim if succeeds {
    leads_to(start.without_seed(), steps, result.0.without_seed())
      and was_worked_on(start, result.0, steps.size)
  }

  var results = List<Outcome>()
  end = start.without_seed()
    .after_steps(steps, (before, after) => { results.push(views.outcome(before, after)) })

  (Bonsai { ..end, seed: start.seed }, results)
}

data StepError is Json { error: Text, message: Text, step: Int }

// The single action's refusal, with the step's place added.
fn refuse(request: Request, step: RefusedStep) -> Response {
  usual = refusals.explain(step.refusal)
  body = StepError {
    error: http.error_code(request, usual),
    message: usual.public_message(),
    step: step.place,
  }

  http.json(usual.status, json.encode(body)).with_failure(usual)
}

data Trial is Json { steps: SentSteps }
pub data Tried is Json { results: List<Outcome>, tree: TreeView, version: Text }

pub fn try_on(club: Club, id: Str, start: Bonsai, steps: [Step]) -> Tried {
  (end, results) = rehearse(start, steps)
  Tried { results, tree: views.tree_view(club, id, end), version: version_of(id, start) }
}

pub fn draw_after(start: Bonsai, steps: [Step], with_numbers: Bool) -> Html {
  end = start.without_seed().after_steps(steps, (_, _) => {})
  picture.draw(end.tree, end.shape, with_numbers)
}

// What a trial and its picture share. `reply` is given the club, and the tree as it stands.
fn handle_trial(
  caller: SignedIn<Text>,
  request: Request,
  club: Str,
  id: Str,
  reply: fn(Club, Bonsai) -> Response fails RefusedStep,
) -> Response {
  now = Clock.now()
  database.read(request, state => {
    viewer = access.admit(state, caller.id, club)
    start = viewer.tree(state, id)
    refusals.require_up_to_date(start, now)
    reply(viewer.club, start)
  }) catch RefusedStep(step) {
    refuse(request, step)
  }
}

fn trial(caller: SignedIn<Text>, request: Request, club: Str, tree: Str, body: Trial) -> Response {
  handle_trial(caller, request, club, tree, (its_club, start) => {
    http.json_of(200, try_on(its_club, tree, start, steps_of(body.steps)))
  })
}

fn trial_picture(
  caller: SignedIn<Text>,
  request: Request,
  club: Str,
  tree: Str,
  options: PictureOptions,
  body: Trial,
) -> Response {
  handle_trial(caller, request, club, tree, (_, start) => {
    send_picture(draw_after(start, steps_of(body.steps), options.numbers))
  })
}

data Plan is Json { steps: SentSteps, version: Text }
data Done is Json { results: List<Outcome>, tree: TreeView }

fn carry_out(
  caller: SignedIn<Text>,
  request: Request,
  club: Str,
  tree: Str,
  plan: Plan,
) -> Response {
  database.write(request, caller, (state, tx) => {
    done = save_plan(
      edit state,
      tx,
      club,
      tree,
      steps_of(plan.steps),
      plan.version,
    ) catch RefusedStep(step) {
      return refuse(request, step)
    }

    http.json_of(200, done)
  })
}

fn save_plan(edit state: State, tx: Tx, club: Str, id: Str, steps: [Step], version: Str) -> Done {
  // What's saved is the tree that the version names, with just these steps taken by its caretaker.
  claim if succeeds {
    (old state).tree_at((club, id)) is some(was)
      and state.tree_at((club, id)) is some(now)
      and was.is_turn_of(tx.user_id, tx.now)
      and version == version_of(id, was)
      and leads_to(was.without_seed(), steps, now.without_seed())
      and was_worked_on(was, now, steps.size)
  }

  // Its reply is that of a trial on the same tree, and shows the tree that's saved.
  claim if succeeds {
    (old state).tree_at((club, id)) is some(was)
      and state.tree_at((club, id)) is some(now)
      and state.club_at(club) is some(members)
      and try_on(members, id, was, steps) returns tried
      and result.results == tried.results
      and identical(result.tree, tried.tree)
      and identical(result.tree, views.tree_view(members, id, now))
  }

  claim state.trees.differs_only_at((old state).trees, (club, id))
  claim if fails { identical(state, old state) }

  viewer = access.admit(state, tx.user_id, club)
  start = viewer.tree(state, id)
  start.require_turn(tx.user_id, tx.now) catch refusal { fail refusals.explain(refusal) }
  if version != version_of(id, start) {
    fail error.conflict("The tree has changed since that trial.", code: "tree_changed")
  }

  (end, results) = rehearse(start, steps)
  state.save_tree(club, id, end)

  // A history is worked out by comparing the tree before and after. That shows all that a single
  // action did, but not a step that a later one undid, so the records need a plan's steps too.
  state.steps_taken.insert((club, id), steps)
  prove identical(state.tree_at((club, id)), some(end))
  Done { results, tree: views.tree_view(viewer.club, id, end) }
}
