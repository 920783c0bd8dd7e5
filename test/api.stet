// The API's JSON as a client sees it, for the scenes in src/ and the scripts here. It's declared
// apart from the server's own types, so that a change to the names in those fails a test.
import json { Json }
import /src/limb { Site }

// One step of a trial or a plan.
pub data ClientStep is Json { do: Text, limb: Int, site: Site? = none, bend: Int? = none }

pub fn cut(limb: Int) -> ClientStep { ClientStep { do: "cut", limb } }
pub fn pinch(limb: Int, site: Site = :tip) -> ClientStep { ClientStep { do: "pinch", limb, site } }
pub fn wire(limb: Int, bend: Int) -> ClientStep { ClientStep { do: "wire", limb, bend } }
pub fn unwire(limb: Int) -> ClientStep { ClientStep { do: "unwire", limb } }
pub fn strip(limb: Int) -> ClientStep { ClientStep { do: "strip", limb } }

// This many steps, which wire a limb by 10 and unwire it in turn.
pub fn wire_and_unwire(limb: Int, count: Size) -> List<ClientStep> {
  List.filled_by(count, i => if i % 2 == 0 { wire(limb, 10) } else { unwire(limb) })
}

pub fn trial_body(steps: [ClientStep]) -> Text { json.object().put("steps", steps).finish() }

pub fn plan_body(steps: [ClientStep], version: Str) -> Text {
  json.object().put("steps", steps).put("version", version).finish()
}

// A bud's `light` is left out, since work on one limb changes it on others, and tests compare
// those.
pub data ShownBud is Json { site: Site, state: Text, rests_until: Int? }
pub data ShownWire is Json { bend: Int, put_on: Int, sets_at: Int, bites_at: Int }

pub data ShownLimb is Json {
  id: Int,
  parent: Int?,
  site: Site,
  born: Int,
  length: Int,
  thickness: Int,
  angle: Int,
  buds: List<ShownBud>,
  wire: ShownWire?,
  is_scarred: Bool,
  strays: Int,
}

// The sites of its buds that are in this state.
pub fn ShownLimb.sites(self, state: Str) -> List<Site> {
  @buds.filter(bud => bud.state == state).map(bud => bud.site)
}

pub data ShownPerson is Json { id: Text, name: Text? }

pub data ShownTree is Json {
  age: Int,
  season: Text,
  caretaker: ShownPerson,
  limbs: List<ShownLimb>,
}

pub fn ShownTree.branches(self, id: Int) -> List<ShownLimb> {
  @limbs.filter(limb => limb.parent == id)
}

pub fn ShownTree.limbs_in_leaf(self) -> List<Int> {
  @limbs.filter(limb => not limb.sites("awake").is_empty()).map(limb => limb.id)
}
