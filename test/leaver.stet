// Has a judge with many old trees delete her account, on the built server and with little memory.
import exec
import io
import json { Json }
import tasks
import web
import server/rules
import server/saved_state
import server/saved_state_disk
import ./api { ShownPerson }
import ./harness { check, max_trees, sign_up, start }
import /src/access
import /src/bonsai { Bonsai }
import /src/growth
import /src/shape { Shape }
import /src/state { database }

data Club is Json { id: Text, judge: Text, members: List<ShownPerson>, code: Text? }
data Clubs is Json { clubs: List<Club> }
data Tree is Json { id: Text, age: Int, caretaker: ShownPerson }
data Trees is Json { trees: List<Tree> }

// The built server's clock can't be moved, so this plants trees that are already 92 seasons old,
// while it's stopped.
fn plant_old_trees(clubs: [Club]) {
  seed = bonsai.new_seed()
  var tree = bonsai.from_nursery(seed)
  while tree.age < 92 { growth.advance(edit tree, seed) }

  opened = saved_state_disk.open(database)
  operator = opened.operator()
  with saved_state.Store = take opened {
    for club in clubs {
      for _ in 0..max_trees {
        database.change(rules.no_caller(), (state, tx) => {
          tx.act_for(operator, club.judge)
          access.admit(state, tx.user_id, club.id).require_judge()
          state.plant_tree(club.id, tx.new_id(), Bonsai {
            name: "Elm",
            shape: Shape { style: :broom, size: 220 },
            tree,
            seed,
            caretaker: tx.user_id,
            next_season_at: tx.now + 24h,
          })
        })
      }
    }

    // This moves the rows out of the journal, as the server's upkeep would have long ago.
    database.erase_removed_data()
    database.close()
  }
}

fn trees_of(client: web.Client, club: Club) -> List<Tree> {
  client.get_json<Trees>("/clubs/{club.id}/trees").trees
}

fn judge_leaves(club_count: Size, memory: Setting, is_killed: Bool) {
  var server = start(memory)
  (ann, bob) = (sign_up("ann"), sign_up("bob"))
  clubs = List.filled_by(club_count, _ => {
    club = ann.post_json<Club>("/clubs", `{"name":"Moss"}`)
    bob.post_json<Club>("/memberships", json.object().put("code", club.code).finish())
  })

  _ = exec.stop(server, :kill, 0s)
  plant_old_trees(clubs)
  server = start(memory)
  for club in clubs {
    in_care = trees_of(ann, club).count(tree => tree.caretaker.name == "ann")
    check(in_care == max_trees, "the server has the memory to show Ann's trees")
  }

  _ = ann.request("/me", web.Request { method: "DELETE" })
  if is_killed {
    _ = exec.stop(server, :kill, 0s)
    server = start(memory)
  }

  deadline = Clock.monotonic() + 1m
  while bob.get_json<Clubs>("/clubs").clubs.any(club => club.members.size > 1) {
    check(Clock.monotonic() < deadline, "Ann leaves every club within a minute")
    _ = tasks.sleep(200ms)
  }

  for club in clubs {
    check(bob.get_json<Club>("/clubs/{club.id}").code is not none, "Bob is shown the code")
    trees = trees_of(bob, club)
    check(trees.count(tree => tree.caretaker.name == "bob") == max_trees, "Bob has every tree")
    _ = bob.request("/clubs/{club.id}/trees/{trees[0].id}/limbs/2/cut", web.Request {
      method: "POST",
    })
  }

  _ = exec.stop(server, :kill, 0s)
  io.remove_tree("data")
}

fn main() {
  judge_leaves(20, "40M", is_killed: false)
  judge_leaves(5, "40M", is_killed: true)
  judge_leaves(20, "128M", is_killed: true)
}
