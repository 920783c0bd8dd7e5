// The routes that plant, show, shape and discard a club's trees.
import error
import json { Json }
import server/http { Created, Reply, Request, Response, SignedIn }
import server/verbs { Verbs }
import ./access { Viewer }
import ./bonsai { Bonsai, season_length }
import ./club { Name }
import ./no_body { NoBody }
import ./picture
import ./refusals
import ./shape { Shape }
import ./state { State, database }
import ./views { PictureOptions, Summary, TreeView, send_picture }

pub fn add_routes(edit router: http.Router<Text>) {
  router.write("POST /clubs/:club/trees", plant)
  router.read("GET /clubs/:club/trees", list)
  router.read("GET /clubs/:club/trees/:tree", show)
  router.read("GET /clubs/:club/trees/:tree/picture", show_picture)
  router.write("PUT /clubs/:club/trees/:tree/shape", set_shape)
  router.write("DELETE /clubs/:club/trees/:tree", discard)
}

data NewTree is Json { name: Name, shape: Shape }

fn plant(caller: SignedIn<Text>, request: Request, club: Str, new: NewTree) -> Response {
  seed = bonsai.new_seed()
  sapling = bonsai.from_nursery(seed)
  database.write(request, caller, (state, tx) => {
    viewer = access.admit(state, tx.user_id, club)
    viewer.require_judge()

    caretakers = viewer.trees(state).map(((_, other)) => other.caretaker)
    planted = Bonsai {
      name: new.name,
      shape: new.shape,
      tree: sapling,
      seed,
      caretaker: viewer.club.least_busy(caretakers),
      next_season_at: tx.now + season_length,
    }

    id = tx.new_id()
    state.plant_tree(club, id, planted)
    Created(views.tree_view(viewer.club, id, planted)).respond()
  })
}

data TreeList is Json { trees: List<Summary> }

fn list(caller: SignedIn<Text>, request: Request, club: Str) -> TreeList {
  database.read(request, state => {
    viewer = access.admit(state, caller.id, club)
    TreeList {
      trees: viewer.trees(state).map(((id, each)) => views.summary(viewer.club, id, each)),
    }
  })
}

fn show(caller: SignedIn<Text>, request: Request, club: Str, tree: Str) -> TreeView {
  database.read(request, state => {
    viewer = access.admit(state, caller.id, club)
    views.tree_view(viewer.club, tree, viewer.tree(state, tree))
  })
}

fn show_picture(
  caller: SignedIn<Text>,
  request: Request,
  club: Str,
  tree: Str,
  options: PictureOptions,
) -> Response {
  svg = database.read(request, state => {
    found = access.admit(state, caller.id, club).tree(state, tree)
    picture.draw(found.tree, found.shape, with_numbers: options.numbers)
  })

  send_picture(svg)
}

fn set_shape(
  caller: SignedIn<Text>,
  request: Request,
  club: Str,
  tree: Str,
  shape: Shape,
) -> Response {
  database.write(request, caller, (state, tx) => {
    viewer = access.admit(state, tx.user_id, club)
    viewer.require_judge()
    reshaped = save_shape(edit state, viewer, tree, shape, tx.now)
    http.json_of(200, views.summary(viewer.club, tree, reshaped))
  })
}

fn save_shape(edit state: State, viewer: Viewer, id: Str, shape: Shape, now: Moment) -> Bonsai {
  spec club = viewer.club_id()
  claim state.trees.differs_only_at((old state).trees, (club, id))
  claim if succeeds {
    (old state).tree_at((club, id)) is some(was)
      and state.tree_at((club, id)) is some(saved)
      and identical(saved, Bonsai { ..was, shape, revision: saved.revision })
      and saved.revision == was.revision + (if shape == was.shape { 0 } else { 1 })
      and saved.tree == was.tree
  }

  var reshaped = viewer.tree(state, id)
  if shape != reshaped.shape { reshaped.revision += 1 }
  reshaped.shape = shape

  // Otherwise a year that's over could be scored against the new shape.
  refusals.require_up_to_date(reshaped, now)

  state.save_tree(viewer.club_id(), id, reshaped)
  reshaped
}

fn discard(caller: SignedIn<Text>, request: Request, club: Str, tree: Str, _: NoBody) -> Response {
  database.write(request, caller, (state, tx) => {
    access.admit(state, tx.user_id, club).require_judge()
    if not state.trees.has((club, tree)) { fail error.not_found() }

    state.discard_tree((club, tree), tx.now)
    http.empty(204)
  })
}
