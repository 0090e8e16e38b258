// A vacancy chain. Each crab that moves leaves a shell, which is offered to all of them in turn.
import ./crabs { Crab }
import ./opinions { max_hearts }
import ./pool { Move, Pool, ShellId, Stay }

// The leftover is the shell that nobody wanted. That's the find itself if nobody moved.
pub data Exchange { before: Pool, after: Pool, find: ShellId, moves: List<Move>, leftover: ShellId }

pub fn run(pool: Pool, find: ShellId, visit: Size) -> Exchange {
  proved require pool.is_vacant(find)
  claim terminates
  claim result.before == pool and result.find == find
  claim result.after.shells == pool.shells and result.after.sizes == pool.sizes

  // Nobody ends up worse off than if the find had stayed on the beach.
  claim every crab: Crab {
    result.after.home_of(crab) == pool.home_of(crab) or pool.wants(crab, result.after.home_of(crab))
  }

  // No crab is left wishing for a shell that a smaller crab took.
  claim every move in result.moves {
    every rival: Crab {
      if pool.outranks(rival, move.crab) { not result.after.wants(rival, move.to) }
    }
  }

  // The chain never stops early.
  claim every crab: Crab { not result.after.wants(crab, result.leftover) }
  claim result.leftover == (result.moves.last()?.from else find)

  // The shells keep their earlier tenants, and gain one for each move.
  claim result.after.stays == pool.stays + result.moves.map(move => stay_after(move, visit))

  var after = pool, vacancy = find, moves = List<Move>()
  loop {
    // Every move gains a heart, and there are only so many to gain.
    decreases Crab.all.sum(crab => hearts_to_gain(after, crab))

    spec earlier = after
    move = after.offer(vacancy, visit) else break
    proof sum_differs_at(
      Crab.all,
      Int(move.crab),
      crab => hearts_to_gain(after, crab),
      crab => hearts_to_gain(earlier, crab),
    )
    moves.push(move)
    vacancy = move.from
  }

  Exchange { before: pool, after, find, moves, leftover: vacancy }
}

spec fn hearts_to_gain(pool: Pool, crab: Crab) -> Int {
  max_hearts - pool.opinion_of_home(crab).hearts
}

spec fn stay_after(move: Move, visit: Size) -> Stay {
  Stay { crab: move.crab, shell: move.to, visit }
}

pub fn Exchange.has_moved(self, crab: Crab) -> Bool {
  @after.home_of(crab) != @before.home_of(crab)
}
