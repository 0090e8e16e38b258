// A visit's choices, what they'd earn, and the best that could be done.
import ./crabs { Crab }
import ./outcomes { Outcome }
import ./pool { Pool, ShellId }

pub const snacks_per_visit = 3

// A crab is listed once for each snack that it gets.
pub data Plan { snacks: List<Crab>, find: ShellId, spare: ShellId? = none }

pub data Score { moved: Size, comfy: Size }

// There's a pearl for each crab that moves house, and one for each that ends up with room.
pub fn Score.pearls(self) -> Int { @moved + @comfy }

pub fn score_of(outcome: Outcome) -> Score {
  // A crab that moves twice counts once, and room is counted after both chains.
  claim result.moved == Crab.all.count(crab => outcomes.is_a_mover(outcome, crab))
  claim result.comfy == Crab.all.count(crab => has_room(outcome.after(), crab))
  claim result.moved <= result.comfy <= 9

  prove every crab: Crab {
    if outcome.has_moved(crab) { has_room(outcome.after(), crab) }
  }

  Score {
    moved: Crab.all.count(crab => outcome.has_moved(crab)),
    comfy: Crab.all.count(crab => outcome.after().opinion_of_home(crab).fit.is_comfy),
  }
}

spec fn has_room(pool: Pool, crab: Crab) -> Bool {
  0 <= pool.shells[pool.home_of(crab)].size - pool.size_of(crab) <= 6
}

// Each snack adds a millimeter.
pub fn after_snacks(pool: Pool, snacks: [Crab]) -> Pool {
  claim result.homes == pool.homes and result.shells == pool.shells and result.stays == pool.stays
  claim every crab: Crab {
    result.size_of(crab) == pool.size_of(crab) + snacks.count(eater => eater == crab)
  }

  var fed = pool
  for crab in snacks { fed.grow(crab, 1) }
  fed
}

pub fn Plan.outcome(self, pool: Pool, visit: Size) -> Outcome {
  proved require outcomes.can_offer(pool, @find, @spare)

  outcomes.run(after_snacks(pool, @snacks), @find, @spare, visit)
}

// Every way to hand out the snacks, with the ways that use fewer first.
fn menus() -> List<List<Crab>> {
  var all: List<List<Crab>> = [[]]
  for size in 0..snacks_per_visit {
    for menu in all.filter(menu => menu.size == size) {
      // The order of the snacks makes no difference, so only one order is listed.
      first = Int(menu.last() else Crab.duchess)
      for crab in Crab.all[first..] { all.push(menu + [crab]) }
    }
  }

  all
}

pub data Best { plan: Plan, pearls: Int }

// Tries every plan. Of those that earn the most, this returns one with no spare if it can, and then
// with the fewest snacks.
pub fn best(pool: Pool, finds: [ShellId], spares: [ShellId]) -> Best? {
  proved require every find in finds { pool.is_vacant(find) }
  proved require every spare in spares { pool.is_vacant(spare) and not finds.has(spare) }

  var leader: Best? = none
  for snacks in menus() {
    for find in finds { consider(edit leader, Plan { snacks, find }, pool) }
  }

  for snacks in menus() {
    for find in finds {
      for spare in spares { consider(edit leader, Plan { snacks, find, spare }, pool) }
    }
  }

  leader
}

// The plan that was tried first wins a tie.
fn consider(edit leader: Best?, plan: Plan, pool: Pool) {
  proved require outcomes.can_offer(pool, plan.find, plan.spare)

  pearls = score_of(plan.outcome(pool, 0)).pearls()
  if pearls > (leader?.pearls else -1) { leader = Best { plan, pearls } }
}
