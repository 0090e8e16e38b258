// The pools, summers and saves that the tests start from.
import ./crabs { Crab }
import ./pool { Pool, ShellId }
import ./shells { Shell, Species }
import ./summer { Summer, Visit }

pub fn shell(size: Size, species: Species = :whelk) -> Shell {
  Shell { species, tint: :amber, size }
}

// The crabs measure 90, 80 and so on down to 10, and each is in a whelk that fits it exactly.
pub fn settled_pool() -> Pool {
  pool_in_whelks([90, 80, 70, 60, 50, 40, 30, 20, 10], [90, 80, 70, 60, 50, 40, 30, 20, 10])
}

// Each crab has outgrown its whelk, which would fit the next crab down exactly.
pub fn outgrown_pool() -> Pool {
  pool_in_whelks([90, 80, 70, 60, 50, 40, 30, 20, 10], [80, 70, 60, 50, 40, 30, 20, 10, 5])
}

pub fn pool_in_whelks(sizes: [Size; 9], shell_sizes: [Size; 9]) -> Pool {
  var homes = [shell(0); 9]
  for i, size in shell_sizes { homes[i] = shell(size) }
  Pool(sizes, homes)
}

// The sizes are close together, so that crabs often tie and compete.
pub type CloseSize = Int where 20 <= it <= 32
pub data Lodger { size: CloseSize, shell_size: CloseSize, species: Species }

pub fn crowded_pool(lodgers: [Lodger; 9]) -> Pool {
  var sizes: [Size; 9] = [0; 9]
  var homes = [shell(0); 9]
  for i, lodger in lodgers {
    sizes[i] = lodger.size
    homes[i] = shell(lodger.shell_size, species: lodger.species)
  }

  Pool(sizes, homes)
}

// A visit's choices. The numbers are taken modulo what's on offer, so that any Day can be played.
pub data Day {
  snacks: [Crab?; 3],
  pick: u8,
  spare: u8 = 0,
  // Which of the previous evening's shells are kept.
  keeps: [Bool; 4] = [false; 4],
  request: u8? = none,
}

// The first find is chosen, and nothing is fed, kept or asked for.
pub const plain_day = Day { snacks: [none; 3], pick: 0 }

// The glutton gets any snacks that the day leaves, since drawn days seldom all use all three.
pub fn topped_up(take day: Day, glutton: Crab?) -> Day {
  for edit snack in day.snacks {
    if snack is none { snack = glutton }
  }

  day
}

pub fn sort_out_ledge(edit season: Summer, keeps: [Bool; 4]) {
  for i, loose in season.keepable() {
    if keeps[i] { _ = season.keep(loose) } else { season.let_go(loose) }
  }
}

pub fn plan(edit season: Summer, day: Day) {
  season.ask_for(day.request.map(pick => pick % season.morning.shells.size))
  season.set_out(season.spares.get(day.spare % 3))
  for crab in day.snacks.filter_map(snack => snack) { season.feed(crab) }
  season.choose(season.finds[day.pick % season.finds.size])
}

// A summer that's been played up to this visit, whose snacks, find and spare are chosen but not yet
// home.
pub fn planned_summer(seed: Int, days: [Day; 12], visit: Visit) -> Summer {
  var season = Summer(seed)
  for day in days[..visit] {
    if season.bring_home() {
      sort_out_ledge(edit season, day.keeps)
      _ = season.turn_tide()
    }

    plan(edit season, day)
  }

  season
}

// A summer with the first find on the beach chosen every time. This visit's isn't home yet.
pub fn first_finds(visit: Visit, seed: Int = 7) -> Summer {
  planned_summer(seed, [plain_day; 12], visit)
}

// The same for the first summer, if every shell is kept that there's room for.
pub fn keeping_all(visit: Visit) -> Summer {
  planned_summer(7, [Day { ..plain_day, keeps: [true; 4] }; 12], visit)
}

// A summer has only one shell of each name.
pub fn named(season: Summer, title: Str) -> ShellId {
  season.morning.shells.find_where(shell => shell.title() == title) else panic("there's no {title}")
}

pub fn titles(season: Summer, shells: [ShellId]) -> Text {
  shells.map(shell => season.morning.shells[shell].title()).join(", ")
}

pub const no_such_shell: ShellId = 99

pub fn choosing(take season: Summer, find: Str) -> Summer {
  season.choose(named(season, find))
  season
}

pub fn brought_home(take season: Summer) -> Summer {
  expect season.bring_home()
  season
}

// The first summer, with these finds brought home in turn. A leftover that's named beside its find
// is kept, and the tide then turns.
pub fn after_visits(visits: [(Str, Str?)]) -> Summer {
  var season = Summer(7)
  for (find, leftover) in visits {
    season = brought_home(choosing(season, find))
    if leftover is some(title) { expect season.keep(named(season, title)) }
    expect season.turn_tide()
  }

  season
}

// The same, with nothing kept.
pub fn after_finds(finds: [Str]) -> Summer { after_visits(finds.map(find => (find, none))) }

// Visit 1 of the first summer, with this find chosen.
pub fn first_plan(find: Str) -> Summer { choosing(Summer(7), find) }

// The scenes below are all from the first summer too, and begin with these finds.
pub const first_three = ["Indigo Bubble", "Rose Turban", "Rose Wentletrap"]

// Visit 3, with nothing kept and the Rose Wentletrap chosen.
pub fn third_plan() -> Summer { choosing(after_finds(first_three[..2]), "Rose Wentletrap") }

// That evening, when the Indigo Bubble has just been left over.
pub fn third_evening() -> Summer { brought_home(third_plan()) }

// The morning of visit 3, with a full ledge.
pub fn third_morning() -> Summer {
  after_visits([("Indigo Bubble", "Amber Bubble"), ("Rose Turban", "Sky Moon Snail")])
}

// That evening, when there's no room to keep the Indigo Bubble.
pub fn full_ledge_evening() -> Summer { brought_home(choosing(third_morning(), "Rose Wentletrap")) }

// The morning of visit 4, with the Indigo Bubble on the ledge in the Amber Bubble's place.
pub fn fourth_morning() -> Summer {
  var season = full_ledge_evening()
  season.let_go(named(season, "Amber Bubble"))
  expect season.keep(named(season, "Indigo Bubble")) and season.turn_tide()
  season
}

// That visit's plan, in which the Rose Star Shell starts one chain and the Indigo Bubble a second.
pub fn two_chain_plan() -> Summer {
  var season = choosing(fourth_morning(), "Rose Star Shell")
  season.set_out(named(season, "Indigo Bubble"))
  season
}

// A list of shells, as a save writes it.
pub fn saved_list(season: Summer, titles: [Str]) -> Text {
  "[{titles.map(title => "{named(season, title)}").join(",")}]"
}

// The ledge of `fourth_morning`, as a save writes it.
pub fn fourth_ledge() -> Text {
  saved_list(fourth_morning(), ["Sky Moon Snail", "Indigo Bubble"])
}

// The same with a third shell, one shell twice, a home, a find, or a shell that doesn't exist.
pub fn impossible_ledges() -> List<Text> {
  season = fourth_morning()
  [
    saved_list(season, ["Sky Moon Snail", "Indigo Bubble", "Amber Bubble"]),
    saved_list(season, ["Sky Moon Snail", "Sky Moon Snail"]),
    saved_list(season, ["Sky Moon Snail", "Jade Turban"]),
    saved_list(season, ["Sky Moon Snail", "Indigo Miter"]),
    "[{named(season, "Sky Moon Snail")},{no_such_shell}]",
  ]
}

// A whole summer, as the page's first release saved it.
pub const first_release_save: Str = embed "golden/first_release.json"

// The page wrote this before there was a ledge, just after the Indigo Bubble came home.
pub const save_before_the_ledge: Str = embed "golden/before_the_ledge.json"

// The rules wrote this for `fourth_morning`, before a shell could be asked for.
pub const save_before_requests: Str = embed "golden/before_requests.json"
