// Who lives in which shell. Other files can't write a Pool's fields, and `offer` is the only
// function here that moves a crab, so its claims cover every move that's ever made.
import json { Json }
import ./crabs { Crab }
import ./opinions { Opinion, opinion_of }
import ./shells { Shell }

// A shell's position in its pool's list of shells.
pub type ShellId = Size

// A crab's arrival in a shell. Visit 0 is the time before the player came.
pub data Stay { crab: Crab, shell: ShellId, visit: Size }

pub data Move { crab: Crab, from: ShellId, to: ShellId }

pub type Pool {
  // These are all the shells that have ever turned up, including the empty ones.
  pub readonly shells: List<Shell>,
  pub readonly sizes: [Size; 9],
  pub readonly homes: [ShellId; 9],
  pub readonly stays: List<Stay>,
}
  // Every crab has a home.
  claim every i in 0..9 { @homes[i] < @shells.size }
  // No shell holds two crabs.
  claim every i in 0..9 {
    every j in 0..9 { i == j or @homes[i] != @homes[j] }
  }
  claim every stay in @stays { stay.shell < @shells.size }
  // The record of tenants begins with each crab's first home, and ends where it lives now.
  claim @stays.size >= 9 and every crab in Crab.all {
    @stays[Int(crab)] == Stay { crab, shell: Int(crab), visit: 0 }
  }
  claim every crab in Crab.all { home_on_record(@stays, crab) == @homes[Int(crab)] }
  // No shell has ever held two crabs: each was empty when its next tenant arrived.
  // allow(slow-guard): a whole summer has about a hundred stays.
  claim every i in 0..@stays.size {
    every crab in Crab.all { home_on_record(@stays[..i], crab) != @stays[i].shell }
  }

pub Pool is Json

// The shell that a crab moved into last.
pub fn home_on_record(stays: [Stay], crab: Crab) -> ShellId? {
  stays.last_where(stay => stay.crab == crab)?.shell
}

// Each crab starts out in the shell at its own position.
pub fn Pool.new(sizes: [Size; 9], shells: [Shell; 9]) -> Pool {
  stays = Crab.all.map(crab => Stay { crab, shell: Int(crab), visit: 0 })
  Pool { shells: shells[..], sizes, homes: [0, 1, 2, 3, 4, 5, 6, 7, 8], stays }
}

pub fn Pool.size_of(self, crab: Crab) -> Size { @sizes[Int(crab)] }
pub fn Pool.home_of(self, crab: Crab) -> ShellId { @homes[Int(crab)] }

pub fn Pool.is_vacant(self, shell: ShellId) -> Bool {
  shell < @shells.size and not @homes.has(shell)
}

pub fn Pool.is_too_small_for_anyone(self, shell: ShellId) -> Bool {
  // A shell that's marked so is never one that a crab would take.
  claim if result {
    every crab: Crab { not @wants(crab, shell) }
  }

  @sizes.all(size => @shells[shell].size < size)
}

pub fn Pool.resident(self, shell: ShellId) -> Crab? {
  claim every crab: Crab { (result == crab) == (@home_of(crab) == shell) }

  Crab.all.first_where(crab => @home_of(crab) == shell)
}

// Everyone who has lived in a shell, from the first to the latest.
pub fn Pool.tenants(self, shell: ShellId) -> List<Stay> {
  claim if @resident(shell) is some(crab) { result.last()?.crab == crab }

  prove every crab: Crab { nobody_came_after(self, crab) } by { stayed_put(self, crab) }
  @stays.filter(stay => stay.shell == shell)
}

// A crab's latest stay is also the latest in its shell.
pub spec fn nobody_came_after(pool: Pool, crab: Crab) -> Bool {
  latest = pool.stays.find_last_where(stay => stay.crab == crab) else return false
  pool.stays[latest].shell == pool.home_of(crab)
    and every i in latest + 1..pool.stays.size { pool.stays[i].shell != pool.home_of(crab) }
}

pub proof fn stayed_put(pool: Pool, crab: Crab) {
  claim nobody_came_after(pool, crab)

  if pool.stays.find_last_where(stay => stay.crab == crab) is some(latest) {
    prove every i in latest + 1..pool.stays.size {
      home_on_record(pool.stays[..i], crab) == pool.home_of(crab)
    }
  }
}

pub fn Pool.opinion(self, crab: Crab, shell: ShellId) -> Opinion {
  opinion_of(crab, @size_of(crab), @shells[shell])
}

// The hearts in plain numbers, without any of the code's tables or helpers.
pub proof fn hearts_add_up(pool: Pool, crab: Crab, id: ShellId) {
  require id < pool.shells.size

  spec shell = pool.shells[id]
  spec weight = if shell.species.weight == crab.dream.weight { 1 } else { 0 }
  spec opening = if shell.species.opening == crab.dream.opening { 1 } else { 0 }
  spec shape = if shell.species.shape == crab.dream.shape { 1 } else { 0 }
  spec fuss = match crab.fussy_about {
    :weight => weight
    :opening => opening
    :shape => shape
  }

  spec fit = match shell.size - pool.sizes[Int(crab)] {
    -2 | -1 => 2
    0..=3 => 6
    4..=6 => 4
    else => 0
  }

  claim pool.opinion(crab, id).hearts == fit + weight + opening + shape + fuss
}

pub fn Pool.opinion_of_home(self, crab: Crab) -> Opinion { @opinion(crab, @home_of(crab)) }

pub fn Pool.wants(self, crab: Crab, shell: ShellId) -> Bool {
  @opinion(crab, shell).beats(@opinion_of_home(crab))
}

// The larger crab goes first, and the elder if they're the same size.
pub fn Pool.outranks(self, crab: Crab, other: Crab) -> Bool {
  claim result
    == if @size_of(crab) == @size_of(other) {
      Int(crab) < Int(other)
    } else {
      @size_of(crab) > @size_of(other)
    }

  @size_of(crab) > @size_of(other) or (@size_of(crab) == @size_of(other) and Int(crab) < Int(other))
}

pub fn Pool.line_up(self) -> List<Crab> {
  claim is_permutation(result, Crab.all)
  claim every i in 1..result.size { @size_of(result[i - 1]) >= @size_of(result[i]) }
  claim every i in 1..result.size { @outranks(result[i - 1], result[i]) }

  Crab.all.sorted_by(crab => -Int(@size_of(crab)))
}

fn Pool.first_taker(self, vacancy: ShellId) -> Crab? {
  claim if result is some(taker) { @wants(taker, vacancy) }
  claim every crab: Crab {
    if @wants(crab, vacancy) { result is some(taker) and not @outranks(crab, taker) }
  }

  var first: Crab? = none
  for crab in Crab.all {
    if not @wants(crab, vacancy) { continue }
    if first is some(ahead) and @outranks(ahead, crab) { continue }
    first = crab
  }

  first
}

// Offers an empty shell to the crabs. Returns none if nobody wants it.
pub fn Pool.offer(edit self, vacancy: ShellId, visit: Size) -> Move? {
  proved require @is_vacant(vacancy)
  claim @shells == old @shells and @sizes == old @sizes
  claim (result is none) == every crab: Crab { not (old self).wants(crab, vacancy) }
  claim if result is none { identical(self, old self) }
  claim if result is some(move) {
    // A crab moves only into a shell that it prefers to its own.
    (old self).wants(move.crab, vacancy)
      // Of those who want the shell, the largest gets it.
      and every rival: Crab {
        if (old self).wants(rival, vacancy) { not @outranks(rival, move.crab) }
      }
  }

  claim if result is some(move) {
    move.to == vacancy
      and move.from == (old self).home_of(move.crab)
      // Nobody else moves, and the shell gains just this tenant.
      and every crab: Crab {
        @home_of(crab) == if crab == move.crab { vacancy } else { (old self).home_of(crab) }
      }
      and @stays == old @stays + [Stay { crab: move.crab, shell: vacancy, visit }]
  }

  // These two don't lean on `beats` or `outranks`, so a slip in either can't hide behind the above.
  claim if result is some(move) {
    @opinion(move.crab, vacancy).hearts > @opinion(move.crab, move.from).hearts
      and @size_of(move.crab) <= @shells[vacancy].size <= @size_of(move.crab) + 6
  }

  claim every rival: Crab {
    offered = @opinion(rival, vacancy)
    if offered.fit.is_comfy and offered.hearts > (old self).opinion_of_home(rival).hearts {
      result is some(move) and @size_of(move.crab) >= @size_of(rival)
    }
  }

  crab = try @first_taker(vacancy)
  from = @home_of(crab)
  @homes[Int(crab)] = vacancy
  @stays.push(Stay { crab, shell: vacancy, visit })
  Move { crab, from, to: vacancy }
}

pub fn Pool.grow(edit self, crab: Crab, millimeters: Size) {
  claim identical(self, Pool { ..old self, sizes: @sizes })
  claim every other: Crab {
    @size_of(other) == (old self).size_of(other) + if other == crab { millimeters } else { 0 }
  }

  @sizes[Int(crab)] += millimeters
}

pub fn Pool.add_shell(edit self, shell: Shell) -> ShellId {
  claim identical(self, Pool { ..old self, shells: @shells })
  claim @shells == old @shells + [shell] and result == old @shells.size

  @shells.push(shell)
  @shells.size - 1
}
