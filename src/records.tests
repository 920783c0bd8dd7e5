import server/scenarios { day, wait }
import ./scenes { found_club, new_tree, sign_up, with_server }

with scenarios

test "a limb's history begins in the nursery, and goes on between visits" {
  with_server(() => {
    ann = sign_up("ann")
    tree = new_tree(ann, found_club(ann))
    first = ann.get("{tree}/limbs/1/history?limit=1")
    expect first.json_at("entries")
      == `[{"age":0,"year":1,"season":"spring","event":{"kind":"sprouted","length":40}}]`
    second = ann.get("{tree}/limbs/1/history?limit=1&from={first.text_at("next")}")
    expect second.json_at("entries.0.event") == `{"kind":"branched","branch":2}`

    wait(day * 2 + 1m, jumps: 4)
    thickness = ann.get(tree).int_at("limbs.0.thickness")
    expect ann.get("{tree}/limbs/1/history").body
      .contains(`"season":"autumn","event":{"kind":"thickened","thickness":` + "{thickness}\}\}")
    for limb in [0, 1000] {
      expect ann.get("{tree}/limbs/{limb}/history").status() == 404
    }
  })
}
