// Keeps each limb's history and each year's score, and has the routes that show them.
import error
import json { Json }
import server/http { Request, SignedIn }
import server/jobs
import server/private_rows { Private }
import server/saved_state { Tx }
import server/verbs { Verbs }
import ./access
import ./bonsai { Bonsai, Step }
import ./growth { Season, season_at, year_at }
import ./history { Event, Happening }
import ./shape { Score, Shape }
import ./state { Entry, EntryKey, State, TreeKey, Year, YearKey, database, is_fair_record }
import ./views { Person }

pub fn add_routes(edit router: http.Router<Text>) {
  router.read("GET /clubs/:club/trees/:tree/limbs/:limb/history", show_history)
  router.read("GET /clubs/:club/trees/:tree/years", show_years)
  router.background(
    () => jobs.when_due(database, s => s.discarded.times(it => it.next_sweep), sweep)
  )
}

// The only changes are new records, of trees that are there.
pub spec fn only_added_to(before: State, after: State) -> Bool {
  keeps_history = every key: EntryKey {
    identical(after.history.row(key), before.history.row(key))
      or (before.history.row(key) is none and after.trees.row((key.0, key.1)) is not none)
  }

  keeps_years = every key: YearKey {
    identical(after.years.row(key), before.years.row(key))
      or (before.years.row(key) is none and after.trees.row((key.0, key.1)) is not none)
  }

  keeps_history
    and keeps_years
    and identical(after.clubs, before.clubs)
    and identical(after.trees, before.trees)
}

// Each year that's been added since `before` has ended since `start`, and is fairly scored.
pub spec fn adds_fair_years(start: State, before: State, after: State) -> Bool {
  every key: YearKey {
    identical(after.years.row(key), before.years.row(key))
      or is_fair_record(
        after.record_at(key),
        key.2,
        start.tree_at((key.0, key.1)),
        after.tree_at((key.0, key.1)),
      )
  }
}

// What happened to a tree on its way from `was` to `now`. Comparing just those two would miss a
// step that a later one undid, so it goes through the steps, and then adds what they don't explain.
fn retrace(was: Bonsai, steps: [Step], now: Bonsai) -> List<Happening> {
  var found = List<Happening>()
  reached = was.after_steps(
    steps,
    (before, after) => found.append(history.between(before.tree, after.tree)),
  ) catch _ {
    panic("these steps have just been taken")
  }

  found + history.between(reached.tree, now.tree)
}

// Adds to the records of a tree that this change has planted or edited.
pub fn add(edit state: State, edit tx: Tx, key: TreeKey, was: Bonsai?, now: Bonsai) {
  claim only_added_to(old state, state)
  claim every at: YearKey {
    identical(state.years.row(at), (old state).years.row(at))
      or ((at.0, at.1) == key and is_fair_record(state.record_at(at), at.2, was, now))
  }

  if not state.trees.has(key) { panic("only a tree that's there gets records") }

  (club_id, tree_id) = key
  steps = state.steps_taken.get(key) else []
  state.steps_taken.remove(key)
  happenings = if was is some(before) {
    retrace(before, steps, now)
  } else {
    history.of_new_tree(now.tree)
  }

  is_by_hand = was?.tree.age == now.tree.age
  for each in happenings {
    entry = Entry {
      age: each.age,
      by: if is_by_hand { tx.user_id } else { none },
      event: each.event,
    }

    state.history.insert((club_id, tree_id, each.limb, tx.new_id()), Private(club_id, entry))
  }

  if was is some(before) and year_at(before.tree.age) < year_at(now.tree.age) {
    score = shape.year_score(before.tree, before.shape)
    year = Year { caretaker: before.caretaker, shape: before.shape, score }
    state.years.insert((club_id, tree_id, year_at(before.tree.age)), Private(club_id, year))
  }
}

const sweep_size = 1_000

// Removes some of a discarded tree's records, and comes back for the rest.
fn sweep(edit state: State, edit tx: Tx, key: TreeKey) {
  if state.trees.has(key) { panic("a discarded tree's id isn't used again") }

  entries = state.history.remove_range(:under(key), sweep_size)
  years = state.years.remove_range(:under(key), sweep_size)
  if entries.is_empty() and years.is_empty() {
    state.discarded.remove(key)
    tx.log_after_commit("swept the records of tree {key.1}")
  } else {
    // `when_due` saves nothing unless the row is removed or gets another time. This one is still
    // due, so the sweep goes on at once.
    _ = state.discarded.update(key, at => at += 1ms)
  }
}

type PageSize = Int where 1 <= it <= 500
data Wanted is http.Query { from: Text = "", limit: PageSize = 100 }

data EntryView is Json { age: Int, year: Int, season: Season, event: Event, by: Person? }
data HistoryPage is Json { entries: List<EntryView>, next: Text? }

// This works for a limb that has been cut, too.
fn show_history(
  caller: SignedIn<Text>,
  request: Request,
  club: Str,
  tree: Str,
  limb: Int,
  wanted: Wanted,
) -> HistoryPage {
  database.read(request, state => {
    viewer = access.admit(state, caller.id, club)
    if not 1 <= limb < viewer.tree(state, tree).tree.next_id { fail error.not_found() }

    page = state.history.all()
      .under((club, tree, limb))
      .page(wanted.from, wanted.limit, (_, row) => {
        Entry { age, by, event } = viewer.read(row)
        person = by.map(id => views.person(viewer.club, id))
        EntryView { age, year: year_at(age), season: season_at(age), event, by: person }
      })

    HistoryPage { entries: page.items, next: page.next }
  })
}

data YearView is Json { year: Int, caretaker: Person, shape: Shape, score: Score }
data YearsPage is Json { years: List<YearView>, next: Text? }

fn show_years(
  caller: SignedIn<Text>,
  request: Request,
  club: Str,
  tree: Str,
  wanted: Wanted,
) -> YearsPage {
  database.read(request, state => {
    viewer = access.admit(state, caller.id, club)
    if not state.trees.has((club, tree)) { fail error.not_found() }

    rows = state.years.all().under((club, tree))
    page = rows.page(wanted.from, wanted.limit, ((_, _, year), row) => {
      past = viewer.read(row)
      caretaker = views.person(viewer.club, past.caretaker)
      YearView { year, caretaker, shape: past.shape, score: past.score }
    })

    YearsPage { years: page.items, next: page.next }
  })
}
