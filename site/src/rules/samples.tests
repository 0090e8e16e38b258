// Pools and summers for the tests of the rules.
import ./crabs { Crab }
import ./pool { Pool }
import ./shells { Shell, Species }
import ./summer { Summer, Visit }

pub fn shell(size: Size, species: Species = :whelk) -> Shell {
  Shell { species, tint: :amber, size }
}

// The crabs measure 90, 80 and so on down to 10, and each is in a whelk that fits it exactly.
pub fn settled_pool() -> Pool {
  pool_in_whelks([90, 80, 70, 60, 50, 40, 30, 20, 10], [90, 80, 70, 60, 50, 40, 30, 20, 10])
}

// Each crab has outgrown its whelk, which would fit the next crab down exactly.
pub fn outgrown_pool() -> Pool {
  pool_in_whelks([90, 80, 70, 60, 50, 40, 30, 20, 10], [80, 70, 60, 50, 40, 30, 20, 10, 5])
}

pub fn pool_in_whelks(sizes: [Size; 9], shell_sizes: [Size; 9]) -> Pool {
  var homes = [shell(0); 9]
  for i, size in shell_sizes { homes[i] = shell(size) }
  Pool(sizes, homes)
}

// The sizes are close together, so that crabs often tie and compete.
pub type CloseSize = Int where 20 <= it <= 32
pub data Lodger { size: CloseSize, shell_size: CloseSize, species: Species }

pub fn crowded_pool(lodgers: [Lodger; 9]) -> Pool {
  var sizes: [Size; 9] = [0; 9]
  var homes = [shell(0); 9]
  for i, lodger in lodgers {
    sizes[i] = lodger.size
    homes[i] = shell(lodger.shell_size, species: lodger.species)
  }

  Pool(sizes, homes)
}

pub data Day { snacks: [Crab?; 3], pick: u8 }

// A summer that's been played up to this visit, whose snacks and find are chosen but not yet home.
pub fn planned_summer(seed: Int, days: [Day; 12], visit: Visit) -> Summer {
  var season = Summer(seed)
  for day in days[..visit] {
    if season.bring_home() { _ = season.turn_tide() }
    for crab in day.snacks.filter_map(snack => snack) { season.feed(crab) }
    season.choose(season.finds[day.pick % season.finds.size])
  }

  season
}
