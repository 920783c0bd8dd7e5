// Keeps each limb's history, and has the route that shows it.
import error
import json { Json }
import server/http { Request, SignedIn }
import server/private_rows { Private }
import server/saved_state { Tx }
import server/verbs { Verbs }
import ./access
import ./bonsai { Bonsai }
import ./growth { Season, season_at, year_at }
import ./history { Event }
import ./state { Entry, State, TreeKey, database }
import ./views { Person }

pub fn add_routes(edit router: http.Router<Text>) {
  router.read("GET /clubs/:club/trees/:tree/limbs/:limb/history", show_history)
}

// Adds to the records of a tree that this change has planted or edited.
pub fn add(edit state: State, edit tx: Tx, key: TreeKey, was: Bonsai?, now: Bonsai) {
  (club_id, tree_id) = key
  happenings = if was is some(before) {
    history.between(before.tree, now.tree)
  } else {
    history.of_new_tree(now.tree)
  }

  is_by_hand = was?.tree.age == now.tree.age
  for each in happenings {
    entry = Entry {
      age: each.age,
      by: if is_by_hand { tx.user_id } else { none },
      event: each.event,
    }

    state.history.insert((club_id, tree_id, each.limb, tx.new_id()), Private(club_id, entry))
  }
}

type PageSize = Int where 1 <= it <= 500
data Wanted is http.Query { from: Text = "", limit: PageSize = 100 }

data EntryView is Json { age: Int, year: Int, season: Season, event: Event, by: Person? }
data HistoryPage is Json { entries: List<EntryView>, next: Text? }

// This works for a limb that has been cut, too.
fn show_history(
  caller: SignedIn<Text>,
  request: Request,
  club: Str,
  tree: Str,
  limb: Int,
  wanted: Wanted,
) -> HistoryPage {
  database.read(request, state => {
    viewer = access.admit(state, caller.id, club)
    if not 1 <= limb < viewer.tree(state, tree).tree.next_id { fail error.not_found() }

    page = state.history.all()
      .under((club, tree, limb))
      .page(wanted.from, wanted.limit, (_, row) => {
        Entry { age, by, event } = viewer.read(row)
        person = by.map(id => views.person(viewer.club, id))
        EntryView { age, year: year_at(age), season: season_at(age), event, by: person }
      })

    HistoryPage { entries: page.items, next: page.next }
  })
}
