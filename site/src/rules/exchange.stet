// A vacancy chain. Each crab that moves leaves a shell, which is offered to all of them in turn.
import ./crabs { Crab }
import ./opinions { max_hearts }
import ./pool { Move, Pool, ShellId, Stay }

// The rules are claims on this type, so they hold for every exchange that the page gets hold of.
// The leftover is the shell that nobody wanted. That's the find itself if nobody moved.
pub type Exchange {
  pub readonly before: Pool,
  pub readonly after: Pool,
  pub readonly find: ShellId,
  pub readonly moves: List<Move>,
  pub readonly leftover: ShellId,
}
  claim @after.shells == @before.shells and @after.sizes == @before.sizes
  claim @before.is_vacant(@find) and @after.is_vacant(@leftover)
  // The find is lived in unless it's the leftover, and any other empty shell is left alone.
  claim @after.is_vacant(@find) == (@leftover == @find)
  claim every shell in 0..@before.shells.size {
    if @before.is_vacant(shell) and shell != @find {
      @after.is_vacant(shell) and shell != @leftover
    }
  }
  claim every move in @moves {
    move.from < @before.shells.size and move.to < @before.shells.size
  }
  // The moves form one chain, from the find to the leftover.
  claim every i in 0..@moves.size {
    @moves[i].to == if i == 0 { @find } else { @moves[i - 1].from }
  }
  claim @leftover == (@moves.last()?.from else @find)
  // Replayed one at a time, each move keeps the rules, and together they lead to the new homes.
  claim every i in 0..@moves.size { is_fair(@before, @moves[..i], @moves[i]) }
  claim every crab: Crab { @after.home_of(crab) == home_after(@before, @moves, crab) }
  // Nobody ends up worse off than if the find had stayed on the beach.
  claim every crab: Crab {
    @after.home_of(crab) == @before.home_of(crab) or @before.wants(crab, @after.home_of(crab))
  }
  claim every move in @moves { @before.wants(move.crab, @after.home_of(move.crab)) }
  // No crab is left wishing for a shell that a smaller crab took.
  claim every move in @moves {
    every rival: Crab {
      if @before.outranks(rival, move.crab) { not @after.wants(rival, move.to) }
    }
  }
  // The chain never stops early.
  claim every crab: Crab { not @after.wants(crab, @leftover) }

spec fn home_after(pool: Pool, moves: [Move], crab: Crab) -> ShellId {
  moves.last_where(move => move.crab == crab)?.to else pool.home_of(crab)
}

// After the earlier moves, the crab leaves its own shell for an empty one that it prefers, and no
// crab that's ahead of it prefers that one too.
spec fn is_fair(pool: Pool, earlier: [Move], move: Move) -> Bool {
  opaque

  move.from == home_after(pool, earlier, move.crab)
    and prefers(pool, move.crab, move.to, move.from)
    and every other: Crab {
      home = home_after(pool, earlier, other)
      home != move.to
        and not (pool.outranks(other, move.crab) and prefers(pool, other, move.to, home))
    }
}

spec fn prefers(pool: Pool, crab: Crab, shell: ShellId, home: ShellId) -> Bool {
  offered = pool.opinion(crab, shell)
  offered.fit.is_comfy and offered.hearts > pool.opinion(crab, home).hearts
}

pub fn run(pool: Pool, find: ShellId, visit: Size) -> Exchange {
  proved require pool.is_vacant(find)
  claim terminates
  claim result.before == pool and result.find == find

  // The shells keep their earlier tenants, and gain one for each move.
  claim result.after.stays == pool.stays + result.moves.map(move => stay_after(move, visit))

  var after = pool, vacancy = find, moves = List<Move>()
  loop {
    // Every move gains a heart, and there are only so many to gain.
    decreases Crab.all.sum(crab => hearts_to_gain(after, crab))
    invariant every crab: Crab { after.home_of(crab) == home_after(pool, moves, crab) }
    invariant every i in 0..moves.size { is_fair(pool, moves[..i], moves[i]) }
    invariant after.stays == pool.stays + moves.map(made => stay_after(made, visit))
    invariant after.is_vacant(find) == (vacancy == find)
    invariant every shell in 0..pool.shells.size {
      if pool.is_vacant(shell) and shell != find { after.is_vacant(shell) and shell != vacancy }
    }

    invariant every made in moves {
      every rival: Crab {
        if pool.outranks(rival, made.crab) { not after.wants(rival, made.to) }
      }
    }

    spec earlier = after
    move = after.offer(vacancy, visit) else break
    proof sum_differs_at(
      Crab.all,
      Int(move.crab),
      crab => hearts_to_gain(after, crab),
      crab => hearts_to_gain(earlier, crab),
    )
    prove is_fair(pool, moves, move)
    moves.push(move)
    vacancy = move.from
  }

  Exchange { before: pool, after, find, moves, leftover: vacancy }
}

spec fn hearts_to_gain(pool: Pool, crab: Crab) -> Int {
  max_hearts - pool.opinion_of_home(crab).hearts
}

pub spec fn stay_after(move: Move, visit: Size) -> Stay {
  Stay { crab: move.crab, shell: move.to, visit }
}

pub fn Exchange.has_moved(self, crab: Crab) -> Bool {
  // No crab moves and then ends up where it began.
  claim result == @moves.any(move => move.crab == crab)

  @after.home_of(crab) != @before.home_of(crab)
}
