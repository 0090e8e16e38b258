// A whole game. Each visit is planned, then settled by bringing one find home, and then the tide
// leads to the next. A step that's asked for at the wrong time does nothing. This file has the
// steps, and its parts in summer/ only read a summer.
import json { Json }
import random
import ./crabs { Crab }
import ./exchange
import ./nature { Refusal }
import ./outcomes { Outcome }
import ./plans { Best, Plan, Score, snacks_per_visit }
import ./pool { Pool, ShellId }
import ./staying { Reason }

part summer/today, summer/saves, summer/advice, summer/requests

pub const visits_per_summer = 12
pub const ledge_places = 2

pub type Visit = Int where 1 <= it <= visits_per_summer

// How a visit went, and the most pearls that it could have earned.
pub data Entry { find: ShellId, spare: ShellId? = none, score: Score, best: Int }

pub fn Entry.is_perfect(self) -> Bool { @score.pearls() == @best }

pub type Summer {
  pub readonly seed: Int,
  pub readonly visit: Visit = 1,
  // This is the pool as the player found it today. The snacks and the moves are worked out from it.
  pub readonly morning: Pool,
  pub readonly spurts: [Size; 9] = [0; 9],
  pub readonly finds: List<ShellId>,
  pub readonly snacks: List<Crab> = [],
  pub readonly choice: ShellId? = none,
  pub readonly spare_out: ShellId? = none,
  // The spares are what was on the ledge this morning, and `ledge` is what's on it now.
  pub readonly spares: List<ShellId> = [],
  pub readonly ledge: List<ShellId> = [],
  pub readonly log: List<Entry> = [],
  // The shell that the player has asked the next tide for.
  pub readonly request: ShellId? = none,
  // The one that the last tide was asked for and didn't bring, so that the page can say why.
  pub readonly refused: ShellId? = none,
}
  claim @finds.size >= 3 and every find in @finds { @morning.is_vacant(find) }
  // No find is on the beach twice.
  // allow(slow-guard): the size is tested first.
  claim @finds.size <= 4 and every i in 0..@finds.size { not @finds[..i].has(@finds[i]) }
  claim if @choice is some(find) { @finds.has(find) }
  claim @snacks.size <= snacks_per_visit
  // The ledge holds at most two different shells, which aren't homes or finds in the morning.
  claim fits_on_ledge(@spares) and fits_on_ledge(@ledge)
  // allow(slow-guard): the sizes are tested first.
  claim every spare in @spares { @morning.is_vacant(spare) and not @finds.has(spare) }
  claim if @spare_out is some(spare) { @spares.has(spare) }
  claim @log.size == @visit or @ledge == @spares
  claim if @request is some(shell) { @visit < visits_per_summer and shell < @morning.shells.size }
  claim if @refused is some(shell) { shell < @morning.shells.size and not @finds.has(shell) }
  // One find came home on each earlier visit, and at most one has today.
  claim @log.size == @visit - 1 or (@log.size == @visit and @choice is not none)
  claim every entry in @log { entry.find < @morning.shells.size }
  claim every entry in @log {
    if entry.spare is some(spare) { spare < @morning.shells.size }
  }
  claim if @log.size == @visit { @log.last()?.find == @choice }
  claim if @log.size == @visit { @log.last()?.spare == @spare_out }
  // The tenants are in order of date, and all of them arrived before today.
  claim every i in 1..@morning.stays.size { @morning.stays[i - 1].visit <= @morning.stays[i].visit }
  claim every stay in @morning.stays { stay.visit < @visit }
  // No step rewrites the log, a tenant or a shell, including any step that's added later.
  claim every method { keeps_the_past(old self, self) }
  // No step takes a summer past the limits on a save, which would lose it at the next reload.
  claim every method {
    if is_plausible(old self) { is_plausible(self) }
  }
  // No step puts a shell on the ledge that isn't free to be there. This can't be a plain claim,
  // since decoding would then run today's exchange on numbers that haven't been checked.
  claim every method {
    if has_sound_ledge(old self) { has_sound_ledge(self) }
  }

pub Summer is Json

fn fits_on_ledge(shells: [ShellId]) -> Bool {
  shells.size < ledge_places or (shells.size == ledge_places and shells[0] != shells[1])
}

fn has_sound_ledge(summer: Summer) -> Bool {
  keepable = summer.keepable()
  summer.ledge.all(shell => keepable.has(shell))
}

spec fn keeps_the_past(was: Summer, now: Summer) -> Bool {
  now.log.starts_with(was.log)
    and now.morning.stays.starts_with(was.morning.stays)
    and now.morning.shells.starts_with(was.morning.shells)
}

pub fn Summer.new(seed: Int) -> Summer {
  claim is_plausible(result)
  claim result.ledge.is_empty() and has_sound_ledge(result)

  var morning = nature.first_pool(), rng = random.stream(seed, 1)
  finds = nature.wash_up(edit morning, edit rng)
  Summer { seed, morning, finds }
}

pub fn Summer.is_settled(self) -> Bool { @log.size == @visit }
pub fn Summer.is_over(self) -> Bool { @log.size == visits_per_summer }
pub fn Summer.is_tide_to_come(self) -> Bool { @visit < visits_per_summer }
pub fn Summer.snacks_left(self) -> Int { snacks_per_visit - @snacks.size }

pub type Step =
  | feed(Crab)
  | take_back_snack(Crab)
  | choose(ShellId)
  | set_out(ShellId?)
  | bring_home
  | keep(ShellId)
  | let_go(ShellId)
  | ask_for(ShellId?)
  | turn_tide

// Returns false if the find can't come home, the ledge is full, or the tide can't turn.
pub fn Summer.play(edit self, step: Step) -> Bool {
  // Nothing is kept unless the player asks.
  claim every shell in @ledge { (old @ledge).has(shell) or step == :keep(shell) }

  // A request stands until the player changes it or the tide turns, and only the player makes one.
  claim @request == old @request
    or step == :ask_for(@request)
    or (step == :turn_tide and result and @request is none)

  // A spare leaves only when a crab moves in or the player lets it go.
  claim every shell in old @ledge {
    @ledge.has(shell)
      or step == :let_go(shell)
      or (step == :bring_home and if @pool() returns evening { evening.homes.has(shell) })
  }

  match step {
    :feed(crab) => @feed(crab)
    :take_back_snack(crab) => @take_back_snack(crab)
    :choose(find) => @choose(find)
    :set_out(spare) => @set_out(spare)
    :bring_home => return @bring_home()
    :keep(shell) => return @keep(shell)
    :let_go(shell) => @let_go(shell)
    :ask_for(shell) => @ask_for(shell)
    :turn_tide => return @turn_tide()
  }

  true
}

pub fn Summer.feed(edit self, crab: Crab) {
  claim identical(self, Summer { ..old self, snacks: @snacks })
  claim if @is_settled() { identical(self, old self) }
  claim if not @is_settled() {
    @snacks == if old @snacks.size < 3 { old @snacks + [crab] } else { old @snacks }
  }

  if not @is_settled() and @snacks_left() > 0 { @snacks.push(crab) }
}

pub fn Summer.take_back_snack(edit self, crab: Crab) {
  claim identical(self, Summer { ..old self, snacks: @snacks })
  claim if @is_settled() { identical(self, old self) }
  claim if not @is_settled() and old @snacks.has(crab) {
    is_permutation(@snacks + [crab], old @snacks)
  } else {
    @snacks == old @snacks
  }

  if not @is_settled() and @snacks.find(crab) is some(at) { _ = @snacks.remove(at) }
}

pub fn Summer.choose(edit self, find: ShellId) {
  claim identical(self, Summer { ..old self, choice: @choice })
  claim if @is_settled() { identical(self, old self) }
  claim if not @is_settled() {
    @choice == if @finds.has(find) { some(find) } else { old @choice }
  }

  if not @is_settled() and @finds.has(find) { @choice = find }
}

pub fn Summer.set_out(edit self, spare: ShellId?) {
  claim identical(self, Summer { ..old self, spare_out: @spare_out })
  claim if @is_settled() { identical(self, old self) }
  claim if not @is_settled() {
    @spare_out
      == if spare is some(shell) and not @ledge.has(shell) { old @spare_out } else { spare }
  }

  if @is_settled() or (spare is some(shell) and not @spares.has(shell)) { return }
  @spare_out = spare
}

// Returns false if no find is chosen, or today's is already home.
pub fn Summer.bring_home(edit self) -> Bool {
  claim result == (not (old self).is_settled() and old @choice is not none)
  claim if result { @is_settled() } else { identical(self, old self) }
  claim identical(self, Summer { ..old self, ledge: @ledge, log: @log })

  // The forecast comes true, and the log gains just its entry.
  claim if result and (old self).outcome() returns some(forecast) and @pool() returns evening {
    evening == forecast.after()
      and @log.last() is some(entry)
      and @log == old @log + [entry]
      and entry.find == forecast.first.find
      and entry.spare == forecast.spare()
      and entry.score == plans.score_of(forecast)
  }

  // A spare stays on the ledge if, and only if, it ends up empty.
  claim if result and @pool() returns evening {
    @ledge == (old @ledge).filter(spare => evening.is_vacant(spare))
  }

  if @is_settled() { return false }
  outcome = @outcome() else return false
  entry = Entry {
    find: outcome.first.find,
    spare: @spare_out,
    score: plans.score_of(outcome),
    best: @best().pearls,
  }

  @log.push(entry)
  @ledge.retain(spare => outcome.after().is_vacant(spare))

  true
}

// Returns false if the shell could be kept but for the ledge being full.
pub fn Summer.keep(edit self, shell: ShellId) -> Bool {
  claim identical(self, Summer { ..old self, ledge: @ledge })
  claim if (old self).keepable() returns keepable {
    is_loose = @is_settled() and @visit < 12 and keepable.has(shell) and not (old @ledge).has(shell)
    result == not (is_loose and old @ledge.size == 2)
      and @ledge == if is_loose and result { old @ledge + [shell] } else { old @ledge }
  }

  if not @is_keeping_time() or not @keepable().has(shell) or @ledge.has(shell) { return true }
  if @ledge.size == ledge_places { return false }
  @ledge.push(shell)
  true
}

pub fn Summer.let_go(edit self, shell: ShellId) {
  claim identical(self, Summer { ..old self, ledge: @ledge })
  claim @ledge
    == if @is_settled() and @visit < 12 {
      (old @ledge).filter(other => other != shell)
    } else {
      old @ledge
    }

  if @is_keeping_time() { @ledge.retain(other => other != shell) }
}

// Any shell in the album can be asked for, even a home or a spare, since it may be free by the time
// the tide turns. Asking for none takes the request back.
pub fn Summer.ask_for(edit self, request: ShellId?) {
  claim identical(self, Summer { ..old self, request: @request })
  claim if (old self).pool() returns pool {
    is_allowed = if request is some(shell) {
      @visit < 12 and pool.stays.any(stay => stay.shell == shell)
    } else {
      true
    }

    @request == if is_allowed { request } else { old @request }
  }

  if not @is_tide_to_come() { return }
  if request is some(shell) and @pool().tenants(shell).is_empty() { return }
  @request = request
}

// Returns false if today's visit isn't settled, or was the last.
pub fn Summer.turn_tide(edit self) -> Bool {
  require has_sound_ledge(self)
  claim result == ((old self).is_settled() and old @visit < 12)
  claim if result { @visit == old @visit + 1 } else { identical(self, old self) }
  claim if result {
    @snacks.is_empty() and @choice is none and @spare_out is none and @request is none
  }

  claim @log == old @log and @seed == old @seed and @ledge == old @ledge

  // The tide moves nobody, and leaves every list of tenants as it was.
  claim if result and (old self).pool() returns evening {
    @morning.homes == evening.homes and @morning.stays == evening.stays
  }

  // It brings three new shells and alters none, and each crab grows by the spurt that's shown.
  claim if result and (old self).pool() returns evening {
    @morning.shells.size == evening.shells.size + 3
      and @morning.shells[..evening.shells.size] == evening.shells
      and every crab: Crab {
        spurt = @spurts[Int(crab)]
        nature.is_spurt(evening, crab, spurt)
          and @morning.size_of(crab) == evening.size_of(crab) + spurt
      }
  }

  // The new shells are the finds, and any fourth is a castoff that somebody wants now it has grown.
  claim if result {
    every i in 0..3 { @finds[i] == old @morning.shells.size + i }
  }

  claim if result and @finds.get(3) is some(shell) { nature.is_wanted_castoff(@morning, shell) }

  // An heirloom that was asked for is the fourth find, unless it's a home, a spare or unwanted.
  claim if result and old @request is some(shell) and nature.is_wanted_castoff(@morning, shell) {
    @ledge.has(shell) or @finds.get(3) == shell
  }

  // No request fails without a reason, and none is said to have failed unless it did.
  claim if result {
    @refused == if @finds.get(3) == old @request { none } else { old @request }
  }

  claim if result and @refused is some(shell) and @morning.stays.any(stay => stay.shell == shell) {
    if @refusal() returns reason { reason is not none }
  }

  if not @is_settled() or not @is_tide_to_come() { return false }
  var morning = @pool(), rng = random.stream(@seed, @visit + 1)
  prove every i in 0..morning.stays.size {
    morning.stays[i].visit == if i < @morning.stays.size { @morning.stays[i].visit } else { @visit }
  }

  prove every spare in @ledge { morning.is_vacant(spare) }
  spurts = nature.grow_family(edit morning, edit rng)
  spares = copy @ledge
  finds = nature.wash_up(edit morning, edit rng, spares: spares, request: @request)
  refused = if @request is some(shell) and not finds.has(shell) { @request } else { none }
  self = Summer {
    seed: @seed,
    visit: @visit + 1,
    morning,
    spurts,
    finds,
    spare_out: none,
    spares,
    ledge: spares,
    log: @log,
    request: none,
    refused,
  }

  true
}
