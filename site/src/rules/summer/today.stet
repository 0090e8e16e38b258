// What follows from today's choices: the exchange, the pool and the shells that can be kept.
part of summer

// The chains that the chosen find and spare would start, or did start once the visit is settled.
pub fn Summer.outcome(self) -> Outcome? {
  claim result?.first.find == @choice
  claim if result is some(outcome) {
    is_as_fed(self, outcome.before())
      and outcome.spare() == @spare_out
      and outcome.after().stays
        == @morning.stays + outcome.moves().map(move => exchange.stay_after(move, @visit))
  }

  Plan { snacks: @snacks, find: try @choice, spare: @spare_out }.outcome(@morning, @visit)
}

pub fn Summer.fed_pool(self) -> Pool {
  claim is_as_fed(self, result)

  plans.after_snacks(@morning, @snacks)
}

// The pool is this morning's, apart from a millimeter for each snack.
spec fn is_as_fed(summer: Summer, pool: Pool) -> Bool {
  pool.shells == summer.morning.shells
    and pool.homes == summer.morning.homes
    and pool.stays == summer.morning.stays
    and every crab: Crab {
      pool.size_of(crab)
        == summer.morning.size_of(crab) + summer.snacks.count(eater => eater == crab)
    }
}

pub fn Summer.pool(self) -> Pool {
  // Nobody moves until the find is home, and then only as its exchange says.
  claim if not @is_settled() { is_as_fed(self, result) }
  claim if @is_settled() and @outcome() returns outcome { outcome?.after() == result }

  // Whatever the player has done today, no crab is in a shell that it likes less than this
  // morning's.
  claim every crab: Crab {
    result.home_of(crab) == @morning.home_of(crab)
      or result.opinion_of_home(crab).hearts > result.opinion(crab, @morning.home_of(crab)).hearts
  }

  if @is_settled() and @outcome() is some(outcome) { outcome.after() } else { @fed_pool() }
}

// The shells that may be on the ledge now. Once the find is home, those are the leftovers and the
// spares that are still empty.
pub fn Summer.keepable(self) -> List<ShellId> {
  claim if @is_settled() and @outcome() returns some(outcome) {
    every shell: ShellId {
      result.has(shell)
        == (shell == outcome.first.leftover
          or shell == outcome.second?.leftover
          or (@spares.has(shell) and outcome.after().is_vacant(shell)))
    }
  }

  // None of them is a crab's home, or a find that's on the beach.
  claim if @pool() returns pool {
    every shell in result {
      pool.is_vacant(shell) and (not @finds.has(shell) or (@is_settled() and @choice == shell))
    }
  }

  if @is_settled() and @outcome() is some(outcome) {
    outcome.leftovers() + @spares.filter(spare => outcome.after().is_vacant(spare))
  } else {
    @spares
  }
}

// Every summer that's started, read or played has a sound ledge, and this is what that comes to.
pub proof fn spares_are_free(summer: Summer) {
  spec ledge = summer.ledge
  claim ledge.size <= 2 and every i in 0..ledge.size { not ledge[..i].has(ledge[i]) }
  claim if has_sound_ledge(summer) and summer.pool() returns pool {
    every spare in ledge {
      is_home_from_beach = summer.is_settled() and summer.choice == spare
      not pool.homes.has(spare) and (is_home_from_beach or not summer.finds.has(spare))
    }
  }
}

// What the tide would take if it turned now.
pub fn Summer.unkept(self) -> List<ShellId> { @keepable().filter(shell => not @ledge.has(shell)) }

// Shells can be kept or let go once the find is home, if there's a visit still to come.
pub fn Summer.is_keeping_time(self) -> Bool { @is_settled() and @is_tide_to_come() }

// Why the last tide didn't bring the shell that it was asked for.
pub fn Summer.refusal(self) -> Refusal? { nature.refusal(@morning, @spares, try @refused) }

// The summer with today's choices made, but the find not yet home.
pub fn Summer.as_planned(self) -> Summer {
  Summer { ..self, ledge: @spares, log: @log[..@visit - 1] }
}

// The summer as it was this morning, before any of today's steps.
pub fn Summer.at_dawn(self) -> Summer {
  Summer {
    ..self,
    snacks: [],
    choice: none,
    spare_out: none,
    ledge: @spares,
    log: @log[..@visit - 1],
    request: none,
  }
}

pub fn Summer.best(self) -> Best {
  plans.best(@morning, @finds, @spares) else panic("there's always a find on the beach")
}
