// A whole visit's moves: the find's chain, and then the spare's if one was set out.
import ./crabs { Crab }
import ./exchange { Exchange }
import ./pool { Move, Pool, ShellId }

// Each chain is an Exchange, so it keeps all of that type's rules.
pub type Outcome { pub readonly first: Exchange, pub readonly second: Exchange? }
  // The spare is offered to the crabs in the homes that the first chain left them in.
  claim if @second is some(second) { second.before == @first.after }
  // It was empty all along, and isn't the find.
  claim if @second is some(second) {
    @first.before.is_vacant(second.find) and second.find != @first.find
  }

pub fn run(pool: Pool, find: ShellId, spare: ShellId?, visit: Size) -> Outcome {
  proved require can_offer(pool, find, spare)
  claim result.before() == pool and result.first.find == find and result.spare() == spare

  // The shells keep their earlier tenants, and gain one for each move of either chain.
  claim result.after().stays
    == pool.stays + result.moves().map(move => exchange.stay_after(move, visit))

  first = exchange.run(pool, find, visit)
  shell = spare else return Outcome { first, second: none }
  second = exchange.run(first.after, shell, visit)
  Outcome { first, second }
}

pub spec fn can_offer(pool: Pool, find: ShellId, spare: ShellId?) -> Bool {
  pool.is_vacant(find) and if spare is some(shell) { pool.is_vacant(shell) and shell != find }
}

pub fn Outcome.before(self) -> read Pool { @first.before }

pub fn Outcome.after(self) -> read Pool {
  if @second is some(second) { second.after } else { @first.after }
}

pub fn Outcome.spare(self) -> ShellId? { @second?.find }

pub fn Outcome.moves(self) -> List<Move> {
  if @second is some(second) { @first.moves + second.moves } else { @first.moves }
}

// Whether somebody moved in each of them.
pub fn Outcome.has_two_chains(self) -> Bool {
  not @first.moves.is_empty() and @second is some(second) and not second.moves.is_empty()
}

// A spare that ends up empty goes back on the ledge, so it isn't one of these.
pub fn Outcome.leftovers(self) -> List<ShellId> {
  if @second is some(second) and second.leftover != second.find {
    [@first.leftover, second.leftover]
  } else {
    [@first.leftover]
  }
}

// What each chain promises is still true when both are over.
pub proof fn holds_through_both(outcome: Outcome, crab: Crab) {
  spec before = outcome.before()
  spec after = outcome.after()

  // Nobody ends up worse off than if the find and the spare had stayed where they were.
  claim after.home_of(crab) == before.home_of(crab) or before.wants(crab, after.home_of(crab))

  // No crab is left wishing for a shell that a smaller crab took.
  claim every move in outcome.moves() {
    if before.outranks(crab, move.crab) { not after.wants(crab, move.to) }
  }

  // The leftovers are empty, and nobody wants one.
  claim every shell in outcome.leftovers() {
    after.is_vacant(shell) and not after.wants(crab, shell)
  }

  // The spare ends up empty if, and only if, there's no second leftover.
  claim if outcome.spare() is some(spare) {
    after.is_vacant(spare) == (outcome.leftovers().size == 1)
  }
}

pub fn Outcome.has_moved(self, crab: Crab) -> Bool {
  claim result == is_a_mover(self, crab)

  // No crab moves and then ends up where it began, even by way of both chains.
  claim result == (@after().home_of(crab) != @before().home_of(crab))

  @first.has_moved(crab) or (@second is some(second) and second.has_moved(crab))
}

pub spec fn is_a_mover(outcome: Outcome, crab: Crab) -> Bool {
  outcome.first.moves.any(move => move.crab == crab)
    or (outcome.second is some(second) and second.moves.any(move => move.crab == crab))
}

// A crab that stayed put and wants a shell lost it to one that's ahead in the line.
pub proof fn lost_fairly(outcome: Outcome, crab: Crab, move: Move) {
  require outcome.first.moves.has(move)
    or (outcome.second is some(second) and second.moves.has(move))
  claim if not outcome.has_moved(crab) and outcome.before().wants(crab, move.to) {
    outcome.before().outranks(move.crab, crab)
  }

  if not outcome.has_moved(crab) and outcome.before().wants(crab, move.to) {
    prove move.crab != crab and outcome.first.after.wants(crab, move.to)
    if outcome.second is some(second) and second.moves.has(move) {
      prove second.after.wants(crab, move.to)
    }
  }
}
