// A tree in a club's care: whose turn it is, what it should become, and when it next grows.
import random
import ./club { Club, Name }
import ./growth
import ./shape { Shape }
import ./tree { Tree }

pub const season_length = 24h

// A tree comes from the nursery in its fourth spring, so its first caretaker has a full year and
// something to prune.
const nursery_seasons = 12

pub data Bonsai {
  name: Name,
  shape: Shape,
  tree: Tree,
  seed: u32,        // It's never shown, or a player could work out the tree's future.
  caretaker: Text,  // A member's id.
  next_season_at: Moment,
}

pub fn from_nursery(seed: u32) -> Tree {
  var rng = random.new(seed)
  var sapling = tree.seedling(rng.between(-12, 12))
  for _ in 0..nursery_seasons { growth.advance(edit sapling, seed) }
  sapling
}

pub fn Bonsai.turn_season(edit self, club: Club) {
  claim @tree.age == (old @tree).age + 1 and @next_season_at == old @next_season_at + 24h
  claim if @tree.age % 4 == 0 {
    @caretaker == club.next_after(old @caretaker)
  } else {
    @caretaker == old @caretaker
  }

  growth.advance(edit @tree, @seed)
  @next_season_at += season_length
  if growth.season_at(@tree.age) is :spring { @caretaker = club.next_after(@caretaker) }
}
