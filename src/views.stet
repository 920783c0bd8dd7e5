// What members are shown of a tree. Stored rows have no JSON form, so a field that's added to one
// isn't sent by accident.
import format
import json { Json }
import markup
import server/http { Response }
import ./bonsai { Bonsai }
import ./canopy { Canopy, Percent, Point, Segment, millimetres }
import ./club { Club }
import ./growth { Season, season_at, year_at }
import ./history { Event }
import ./limb { Bud, Limb, Site }
import ./shape { Pad, Score, Shape }

// Someone who has left the club has no name.
pub data Person is Json { id: Text, name: Text? }

pub fn person(club: Club, id: Str) -> Person {
  Person { id, name: club.members.first_where(member => member.id == id)?.name }
}

pub data Summary is Json {
  id: Text,
  name: Text,
  age: Int,
  year: Int,
  season: Season,
  next_season_at: Moment,
  caretaker: Person,
  shape: Shape,
  score: Score,
  year_score: Score,
}

pub fn summary(club: Club, id: Str, bonsai: Bonsai) -> Summary {
  Summary {
    id,
    name: bonsai.name,
    age: bonsai.tree.age,
    year: year_at(bonsai.tree.age),
    season: season_at(bonsai.tree.age),
    next_season_at: bonsai.next_season_at,
    caretaker: person(club, bonsai.caretaker),
    shape: bonsai.shape,
    score: shape.score(bonsai.tree, bonsai.shape),
    year_score: shape.year_score(bonsai.tree, bonsai.shape),
  }
}

data BudView is Json { site: Site, state: Literal, light: Percent, rests_until: Int? }
data WireView is Json { bend: Int, put_on: Int, sets_at: Int, bites_at: Int }

data LimbView is Json {
  id: Int,
  parent: Int?,
  site: Site,
  born: Int,
  length: Int,
  thickness: Int,
  angle: Int,
  start: (Int, Int),
  end: (Int, Int),
  buds: List<BudView>,
  wire: WireView?,
  max_bend: Int,
  seasons_to_set: Int,
  is_scarred: Bool,
  strays: Int,
}

// None for a bud that's now a limb.
fn bud_view(bud: Bud, site: Site, light: Percent) -> BudView? {
  match bud {
    :dormant => BudView { site, state: "dormant", light, rests_until: none }
    :stirring => BudView { site, state: "stirring", light, rests_until: none }
    :awake => BudView { site, state: "awake", light, rests_until: none }
    :pinched(until) => BudView { site, state: "pinched", light, rests_until: until }
    :grown => none
  }
}

fn coordinates(point: Point) -> (Int, Int) { (millimetres(point.x), millimetres(point.y)) }

fn limb_view(id: Int, limb: Limb, canopy: Canopy, age: Int, strays: Int) -> LimbView {
  segment = canopy.segments[id]
  LimbView {
    id,
    parent: limb.parent,
    site: limb.site,
    born: limb.born,
    length: limb.length,
    thickness: limb.thickness(),
    angle: limb.held_angle(),
    start: coordinates(segment.start),
    end: coordinates(segment.end),
    buds: Site.all.filter_map(
      site => bud_view(limb.bud(site), site, canopy.light_at(segment.at(site)))
    ),
    wire: limb.wire.map(wire => WireView {
      bend: wire.angle - limb.angle,
      put_on: wire.put_on,
      sets_at: wire.sets_at(),
      bites_at: wire.bites_at(),
    }),
    max_bend: limb.max_bend(),
    seasons_to_set: limb.seasons_to_set(),
    is_scarred: limb.is_scarred(age),
    strays,
  }
}

// What has become of all that the tree has gathered.
data EnergyView is Json { gathered: Int, in_wood: Int, pruned: Int, reserve: Int }

data LeanView is Json { now: Int, wanted: Int }

pub data TreeView is Json {
  summary: format.Flat<Summary>,
  energy: EnergyView,
  lean: LeanView,
  pads: List<Pad>,
  limbs: List<LimbView>,
}

pub fn tree_view(club: Club, id: Str, bonsai: Bonsai) -> TreeView {
  tree = bonsai.tree
  canopy = Canopy(tree)
  pads = bonsai.shape.pads()
  strays = shape.strays(tree, canopy, pads)
  TreeView {
    summary: format.Flat(summary(club, id, bonsai)),
    energy: EnergyView {
      gathered: tree.gathered,
      in_wood: tree.limbs.values().sum(limb => limb.wood),
      pruned: tree.pruned,
      reserve: tree.reserve,
    },
    lean: LeanView { now: shape.trunk_lean(tree, canopy), wanted: bonsai.shape.style.lean },
    pads,
    limbs: tree.limbs.map(
      (limb_id, limb) => limb_view(limb_id, limb, canopy, tree.age, strays[limb_id])
    ),
  }
}

data Change is Json { limb: Int, event: Event }

// The reply to an action.
pub data Outcome is Json { changes: List<Change>, score: Score, year_score: Score }

pub fn outcome(before: Bonsai, after: Bonsai) -> Outcome {
  happenings = history.between(before.tree, after.tree)
  Outcome {
    changes: happenings.map(each => Change { limb: each.limb, event: each.event }),
    score: shape.score(after.tree, after.shape),
    year_score: shape.year_score(after.tree, after.shape),
  }
}

pub data PictureOptions is http.Query { numbers: Bool = false }

pub fn send_picture(svg: Html) -> Response { http.bytes(200, "image/svg+xml", svg.text().bytes) }
