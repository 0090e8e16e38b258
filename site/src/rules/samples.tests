// Pools and summers for the tests of the rules.
import ./crabs { Crab }
import ./pool { Pool }
import ./shells { Shell, Species }
import ./summer { Summer, Visit }

pub fn shell(size: Size, species: Species = :whelk) -> Shell {
  Shell { species, tint: :amber, size }
}

// The crabs measure 90, 80 and so on down to 10, and each is in a whelk that fits it exactly.
pub fn settled_pool() -> Pool {
  pool_in_whelks([90, 80, 70, 60, 50, 40, 30, 20, 10], [90, 80, 70, 60, 50, 40, 30, 20, 10])
}

// Each crab has outgrown its whelk, which would fit the next crab down exactly.
pub fn outgrown_pool() -> Pool {
  pool_in_whelks([90, 80, 70, 60, 50, 40, 30, 20, 10], [80, 70, 60, 50, 40, 30, 20, 10, 5])
}

pub fn pool_in_whelks(sizes: [Size; 9], shell_sizes: [Size; 9]) -> Pool {
  var homes = [shell(0); 9]
  for i, size in shell_sizes { homes[i] = shell(size) }
  Pool(sizes, homes)
}

// The sizes are close together, so that crabs often tie and compete.
pub type CloseSize = Int where 20 <= it <= 32
pub data Lodger { size: CloseSize, shell_size: CloseSize, species: Species }

pub fn crowded_pool(lodgers: [Lodger; 9]) -> Pool {
  var sizes: [Size; 9] = [0; 9]
  var homes = [shell(0); 9]
  for i, lodger in lodgers {
    sizes[i] = lodger.size
    homes[i] = shell(lodger.shell_size, species: lodger.species)
  }

  Pool(sizes, homes)
}

pub data Day {
  snacks: [Crab?; 3],
  pick: u8,
  spare: u8 = 0,
  keeps: [Bool; 4] = [false; 4],
  request: u8? = none,
}

// A summer that's been played up to this visit, whose snacks, find and spare are chosen but not yet
// home.
pub fn planned_summer(seed: Int, days: [Day; 12], visit: Visit) -> Summer {
  var season = Summer(seed)
  for day in days[..visit] {
    if season.bring_home() {
      for i, loose in season.keepable() {
        if day.keeps[i] { _ = season.keep(loose) } else { season.let_go(loose) }
      }

      _ = season.turn_tide()
    }

    season.ask_for(day.request.map(pick => pick % season.morning.shells.size))
    season.set_out(season.spares.get(day.spare % 3))
    for crab in day.snacks.filter_map(snack => snack) { season.feed(crab) }
    season.choose(season.finds[day.pick % season.finds.size])
  }

  season
}

// The first summer has only one shell of each name.
pub fn named(season: Summer, title: Str) -> Size {
  season.morning.shells.find_where(shell => shell.title() == title) else panic("there's no {title}")
}

// The first summer, with these finds brought home in turn. A leftover that's named beside its find
// is kept, and the tide then turns.
pub fn after_visits(visits: [(Str, Str?)]) -> Summer {
  var season = Summer(7)
  for (find, leftover) in visits {
    season.choose(named(season, find))
    expect season.bring_home()
    if leftover is some(title) { expect season.keep(named(season, title)) }
    expect season.turn_tide()
  }

  season
}

// A summer with the first find on the beach chosen every time. This visit's isn't home yet.
pub fn first_finds(visit: Visit, seed: Int = 7) -> Summer {
  planned_summer(seed, [Day { snacks: [none; 3], pick: 0 }; 12], visit)
}

// The same for the first summer, if every shell is kept that there's room for.
pub fn keeping_all(visit: Visit) -> Summer {
  planned_summer(7, [Day { snacks: [none; 3], pick: 0, keeps: [true; 4] }; 12], visit)
}

// Visit 3, with nothing kept and the Rose Wentletrap chosen.
pub fn third_plan() -> Summer {
  var season = after_visits([("Indigo Bubble", none), ("Rose Turban", none)])
  season.choose(named(season, "Rose Wentletrap"))
  season
}

// That evening, when the Indigo Bubble has just been left over.
pub fn third_evening() -> Summer {
  var season = third_plan()
  expect season.bring_home()
  season
}

// The morning of visit 3, with a full ledge.
pub fn third_morning() -> Summer {
  after_visits([("Indigo Bubble", "Amber Bubble"), ("Rose Turban", "Sky Moon Snail")])
}

// The morning of visit 4, with the Indigo Bubble on the ledge in the Amber Bubble's place.
pub fn fourth_morning() -> Summer {
  var season = third_morning()
  season.choose(named(season, "Rose Wentletrap"))
  expect season.bring_home()
  season.let_go(named(season, "Amber Bubble"))
  expect season.keep(named(season, "Indigo Bubble")) and season.turn_tide()
  season
}
