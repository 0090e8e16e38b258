// A whole visit's moves: the find's chain, and then the spare's if one was set out.
import ./crabs { Crab }
import ./exchange { Exchange }
import ./pool { Move, Pool, ShellId }

// Each chain is an Exchange, so it keeps all of that type's rules.
pub type Outcome { pub readonly first: Exchange, pub readonly second: Exchange? }
  // The spare is offered to the crabs in the homes that the first chain left them in.
  claim if @second is some(second) { second.before == @first.after }
  // It was empty all along, and isn't the find.
  claim if @second is some(second) {
    @first.before.is_vacant(second.find) and second.find != @first.find
  }

pub fn run(pool: Pool, find: ShellId, spare: ShellId?, visit: Size) -> Outcome {
  proved require can_offer(pool, find, spare)
  claim result.before() == pool and result.first.find == find and result.spare() == spare

  // The shells keep their earlier tenants, and gain one for each move of either chain.
  claim result.after().stays
    == pool.stays + result.moves().map(move => exchange.stay_after(move, visit))

  first = exchange.run(pool, find, visit)
  shell = spare else return Outcome { first, second: none }
  second = exchange.run(first.after, shell, visit)
  Outcome { first, second }
}

pub spec fn can_offer(pool: Pool, find: ShellId, spare: ShellId?) -> Bool {
  pool.is_vacant(find) and if spare is some(shell) { pool.is_vacant(shell) and shell != find }
}

pub fn Outcome.before(self) -> read Pool { @first.before }

pub fn Outcome.after(self) -> read Pool {
  if @second is some(second) { second.after } else { @first.after }
}

pub fn Outcome.spare(self) -> ShellId? { @second?.find }

pub fn Outcome.moves(self) -> List<Move> {
  if @second is some(second) { @first.moves + second.moves } else { @first.moves }
}

// Whether somebody moved in each of them.
pub fn Outcome.has_two_chains(self) -> Bool {
  not @first.moves.is_empty() and @second is some(second) and not second.moves.is_empty()
}

// A spare that ends up empty goes back on the ledge, so it isn't one of these.
pub fn Outcome.leftovers(self) -> List<ShellId> {
  if @second is some(second) and second.leftover != second.find {
    [@first.leftover, second.leftover]
  } else {
    [@first.leftover]
  }
}

pub fn Outcome.has_moved(self, crab: Crab) -> Bool {
  // No crab moves and then ends up where it began.
  claim result == @moves().any(move => move.crab == crab)

  @after().home_of(crab) != @before().home_of(crab)
}
