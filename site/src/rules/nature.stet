// What the player can't choose: the family as it's first met, what washes up, and who grows.
import random { Rng }
import ./crabs { Crab }
import ./pool { Pool, ShellId }
import ./shells { Shell, Species, Tint }

pub fn first_pool() -> Pool {
  Pool(
    [38, 35, 32, 29, 26, 23, 20, 17, 14],
    [
      Shell { species: :turban, tint: :jade, size: 36 },
      Shell { species: :miter, tint: :coral, size: 34 },
      Shell { species: :moon, tint: :sky, size: 31 },
      Shell { species: :wentletrap, tint: :lemon, size: 29 },
      Shell { species: :star, tint: :violet, size: 26 },
      Shell { species: :crown, tint: :amber, size: 23 },
      Shell { species: :whelk, tint: :indigo, size: 19 },
      Shell { species: :conch, tint: :rose, size: 16 },
      Shell { species: :bubble, tint: :amber, size: 11 },
    ],
  )
}

// A new shell that the crab could live in. No two shells in a pool have the same name, and a summer
// uses fewer than half of the names that there are.
fn new_shell(pool: Pool, crab: Crab, edit rng: Rng) -> Shell {
  claim pool.size_of(crab) <= result.size <= pool.size_of(crab) + 3

  size = pool.size_of(crab) + rng.between(0, 3)
  var unused = List<Shell>()
  for species in Species.all {
    for tint in Tint.all {
      if pool.shells.any(shell => shell.species == species and shell.tint == tint) { continue }
      unused.push(Shell { species, tint, size })
    }
  }

  rng.choice(unused) else panic("every shell's name is taken")
}

// Adds three shells to the pool. One is sized for the largest crab, one for the second or third,
// and one for any of the first five.
pub fn wash_up(
  edit pool: Pool,
  edit rng: Rng,
  spares: [ShellId] = [],
  request: ShellId? = none,
) -> List<ShellId> {
  claim pool.homes == old pool.homes and pool.stays == old pool.stays
  claim 3 <= result.size <= 4 and every find in result { pool.is_vacant(find) }

  // The shells that were here stay as they were. Three finds are new, and any fourth is a castoff
  // that somebody wants.
  spec known = old pool.shells.size
  claim pool.shells.size == known + 3 and pool.shells[..known] == old pool.shells
  claim every i in 0..3 { result[i] == known + i }
  claim if result.get(3) is some(shell) {
    is_wanted_castoff(old pool, shell) and not spares.has(shell)
  }

  // A shell that was asked for is that fourth find, if it could be one at all.
  claim if request is some(shell) and is_wanted_castoff(old pool, shell) and not spares.has(shell) {
    result.get(3) == shell
  }

  old_friend = returning_shell(pool, spares, request)
  var finds = add_new_shells(edit pool, edit rng)
  if old_friend is some(shell) { finds.push(shell) }
  finds
}

// This isn't told the request, so asking can't change what's new.
fn add_new_shells(edit pool: Pool, edit rng: Rng) -> List<ShellId> {
  line = pool.line_up()
  var finds = List<ShellId>()
  for place in [0, rng.between(1, 2), rng.between(0, 4)] {
    finds.push(pool.add_shell(new_shell(pool, line[place], edit rng)))
  }

  finds
}

// Of the castoffs that somebody wants, the tide brings back the one that was asked for, or else the
// most lived-in. It can't reach the ledge.
fn returning_shell(pool: Pool, spares: [ShellId], request: ShellId?) -> ShellId? {
  claim if result is some(shell) { is_wanted_castoff(pool, shell) and not spares.has(shell) }
  claim if request is some(shell) and is_wanted_castoff(pool, shell) and not spares.has(shell) {
    result == shell
  }

  castoffs = pool.stays
    .map(stay => stay.shell)
    .filter(shell => pool.is_vacant(shell) and not spares.has(shell))
  wanted = castoffs.filter(shell => Crab.all.any(crab => pool.wants(crab, shell)))
  if request is some(shell) and wanted.has(shell) { return shell }
  wanted.max_by(shell => pool.tenants(shell).size)
}

pub spec fn is_wanted_castoff(pool: Pool, shell: ShellId) -> Bool {
  pool.is_vacant(shell)
    and pool.stays.any(stay => stay.shell == shell)
    and any crab: Crab { pool.wants(crab, shell) }
}

pub type Refusal = lived_in(Crab) | on_ledge | unwanted

// What keeps the tide from bringing back a shell of the family's, if anything does.
pub fn refusal(pool: Pool, ledge: [ShellId], shell: ShellId) -> Refusal? {
  // The reason that's given is true, and there is one unless the shell is free and wanted.
  claim match result {
    some(:lived_in(crab)) => pool.home_of(crab) == shell
    some(:on_ledge) => ledge.has(shell)
    some(:unwanted) => every crab: Crab { not pool.wants(crab, shell) }
    none => not pool.homes.has(shell)
      and not ledge.has(shell)
      and any crab: Crab { pool.wants(crab, shell) }
  }

  if pool.resident(shell) is some(crab) { return :lived_in(crab) }
  if ledge.has(shell) { return :on_ledge }
  if Crab.all.any(crab => pool.wants(crab, shell)) { none } else { :unwanted }
}

// Between two visits, each crab grows by 2 or 3 mm. One that's bursting grows by just 1, which lets
// a player catch up after a bad visit. Returns how much each of them grew.
pub fn grow_family(edit pool: Pool, edit rng: Rng) -> [Size; 9] {
  claim pool.homes == old pool.homes and pool.stays == old pool.stays
  claim pool.shells == old pool.shells
  claim every crab: Crab {
    spurt = result[Int(crab)]
    is_spurt(old pool, crab, spurt) and pool.size_of(crab) == (old pool).size_of(crab) + spurt
  }

  var spurts: [Size; 9] = [0; 9]
  for crab in Crab.all {
    is_stunted = pool.opinion_of_home(crab).fit == :bursting
    spurts[Int(crab)] = if is_stunted { 1 } else { rng.between(2, 3) }
    pool.grow(crab, spurts[Int(crab)])
  }

  spurts
}

// Whether the crab may grow by this much before the next visit.
pub spec fn is_spurt(pool: Pool, crab: Crab, millimeters: Int) -> Bool {
  is_bursting = pool.size_of(crab) >= pool.shells[pool.home_of(crab)].size + 3
  if is_bursting { millimeters == 1 } else { 2 <= millimeters <= 3 }
}
