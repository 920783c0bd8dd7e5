import ./club { Member }

const due = Moment.epoch() + 24h

fn elm() -> Bonsai {
  shape = Shape { style: :broom, size: 200 }
  Bonsai {
    name: "Elm",
    shape,
    tree: from_nursery(1),
    seed: 1 << 40,
    caretaker: "ann",
    next_season_at: due,
  }
}

fn on_limb_2(action: Action) -> Step { Step { limb: 2, action } }

test "nobody can work on a tree whose season is overdue" {
  var bonsai = elm()
  expect bonsai.tend(each("ann", "bo"), due, on_limb_2(:cut)) fails :season_is_turning
  expect bonsai.tend("ann", due - 1ms, on_limb_2(:cut)) succeeds
}

test "a caretaker has 1,000 actions a season" {
  var bonsai = elm()
  for _ in 0..500 {
    bonsai.tend("ann", Moment.epoch(), on_limb_2(:wire(10)))
    bonsai.tend("ann", Moment.epoch(), on_limb_2(:unwire))
  }

  expect bonsai.tend("ann", Moment.epoch(), on_limb_2(:cut)) fails :enough_for_today
  bonsai.turn_season(Club { name: "Moss", code: "", members: [Member { id: "ann", name: "Ann" }] })
  expect bonsai.tend("ann", due, on_limb_2(:cut)) succeeds
}
