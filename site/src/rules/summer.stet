// A whole game. Each visit is planned, then settled by bringing one find home, and then the tide
// leads to the next. A step that's asked for at the wrong time does nothing.
import json { Json }
import random
import ./crabs { Crab }
import ./exchange
import ./nature { Refusal }
import ./outcomes { Outcome }
import ./plans { Best, Plan, Score, snacks_per_visit }
import ./pool { Pool, ShellId }
import ./staying { Reason }

pub const visits_per_summer = 12
pub const ledge_places = 2

pub type Visit = Int where 1 <= it <= visits_per_summer

// How a visit went, and the most pearls that it could have earned.
pub data Entry { find: ShellId, spare: ShellId? = none, score: Score, best: Int }

pub fn Entry.is_perfect(self) -> Bool { @score.pearls() == @best }

pub type Summer {
  pub readonly seed: Int,
  pub readonly visit: Visit = 1,
  // This is the pool as the player found it today. The snacks and the moves are worked out from it.
  pub readonly morning: Pool,
  pub readonly spurts: [Size; 9] = [0; 9],
  pub readonly finds: List<ShellId>,
  pub readonly snacks: List<Crab> = [],
  pub readonly choice: ShellId? = none,
  pub readonly spare_out: ShellId? = none,
  // The spares are what was on the ledge this morning, and `ledge` is what's on it now.
  pub readonly spares: List<ShellId> = [],
  pub readonly ledge: List<ShellId> = [],
  pub readonly log: List<Entry> = [],
  // The shell that the player has asked the next tide for.
  pub readonly request: ShellId? = none,
  // The one that the last tide was asked for and didn't bring, so that the page can say why.
  pub readonly refused: ShellId? = none,
}
  claim @finds.size >= 3 and every find in @finds { @morning.is_vacant(find) }
  // No find is on the beach twice.
  // allow(slow-guard): the size is tested first.
  claim @finds.size <= 4 and every i in 0..@finds.size { not @finds[..i].has(@finds[i]) }
  claim if @choice is some(find) { @finds.has(find) }
  claim @snacks.size <= snacks_per_visit
  // The ledge holds at most two different shells, which aren't homes or finds in the morning.
  claim fits_on_ledge(@spares) and fits_on_ledge(@ledge)
  // allow(slow-guard): the sizes are tested first.
  claim every spare in @spares { @morning.is_vacant(spare) and not @finds.has(spare) }
  claim if @spare_out is some(spare) { @spares.has(spare) }
  claim @log.size == @visit or @ledge == @spares
  claim if @request is some(shell) { @visit < visits_per_summer and shell < @morning.shells.size }
  claim if @refused is some(shell) { shell < @morning.shells.size and not @finds.has(shell) }
  // One find came home on each earlier visit, and at most one has today.
  claim @log.size == @visit - 1 or (@log.size == @visit and @choice is not none)
  claim every entry in @log { entry.find < @morning.shells.size }
  claim every entry in @log {
    if entry.spare is some(spare) { spare < @morning.shells.size }
  }
  claim if @log.size == @visit { @log.last()?.find == @choice }
  claim if @log.size == @visit { @log.last()?.spare == @spare_out }
  // The tenants are in order of date, and all of them arrived before today.
  claim every i in 1..@morning.stays.size { @morning.stays[i - 1].visit <= @morning.stays[i].visit }
  claim every stay in @morning.stays { stay.visit < @visit }
  // No step rewrites the log, a tenant or a shell, including any step that's added later.
  claim every method { keeps_the_past(old self, self) }
  // No step takes a summer past the limits on a save, which would lose it at the next reload.
  claim every method {
    if is_plausible(old self) { is_plausible(self) }
  }
  // No step puts a shell on the ledge that isn't free to be there. This can't be a plain claim,
  // since decoding would then run today's exchange on numbers that haven't been checked.
  claim every method {
    if has_sound_ledge(old self) { has_sound_ledge(self) }
  }

pub Summer is Json

fn fits_on_ledge(shells: [ShellId]) -> Bool {
  shells.size < ledge_places or (shells.size == ledge_places and shells[0] != shells[1])
}

fn has_sound_ledge(summer: Summer) -> Bool {
  keepable = summer.keepable()
  summer.ledge.all(shell => keepable.has(shell))
}

spec fn keeps_the_past(was: Summer, now: Summer) -> Bool {
  now.log.starts_with(was.log)
    and now.morning.stays.starts_with(was.morning.stays)
    and now.morning.shells.starts_with(was.morning.shells)
}

// Decoding checks the claims on Summer and Pool. This also refuses numbers that no summer reaches,
// since growing from them could overflow, or use up the shells' names, pearls that don't add up,
// and a kept shell that today's exchange didn't leave free.
pub fn from_save(text: Str) -> Summer? {
  claim if result is some(summer) { has_sound_ledge(summer) }

  saved = try json.try_decode<Summer>(text)
  if is_plausible(saved) and saved.pearls_add_up() and has_sound_ledge(saved) {
    saved
  } else {
    none
  }
}

// The largest crab starts at 38 mm, and gains at most 3 from each visit's snacks and 3 from its
// tide. There are nine shells to start with, and each visit brings three.
fn is_plausible(summer: Summer) -> Bool {
  Crab.all.all(crab => summer.morning.size_of(crab) <= 38 + 6 * (summer.visit - 1))
    and summer.morning.shells.size == 9 + 3 * summer.visit
}

// Only today's exchange can be run again, so the earlier scores just have to be possible.
fn Summer.pearls_add_up(self) -> Bool {
  if @is_settled() and @outcome().map(plans.score_of) != @log.last()?.score { return false }
  @log.all(entry => {
    entry.score.moved <= entry.score.comfy <= 9 and entry.score.pearls() <= entry.best <= 18
  })
}

pub fn Summer.new(seed: Int) -> Summer {
  claim is_plausible(result)
  claim result.ledge.is_empty() and has_sound_ledge(result)

  var morning = nature.first_pool(), rng = random.stream(seed, 1)
  finds = nature.wash_up(edit morning, edit rng)
  Summer { seed, morning, finds }
}

pub fn Summer.is_settled(self) -> Bool { @log.size == @visit }
pub fn Summer.is_over(self) -> Bool { @log.size == visits_per_summer }
pub fn Summer.is_tide_to_come(self) -> Bool { @visit < visits_per_summer }
pub fn Summer.snacks_left(self) -> Int { snacks_per_visit - @snacks.size }

// The chains that the chosen find and spare would start, or did start once the visit is settled.
pub fn Summer.outcome(self) -> Outcome? {
  claim result?.first.find == @choice
  claim if result is some(outcome) {
    is_as_fed(self, outcome.before())
      and outcome.spare() == @spare_out
      and outcome.after().stays
        == @morning.stays + outcome.moves().map(move => exchange.stay_after(move, @visit))
  }

  Plan { snacks: @snacks, find: try @choice, spare: @spare_out }.outcome(@morning, @visit)
}

// Why a crab stays out of that exchange. Returns none if it moves, or if no find is chosen.
pub fn Summer.reason_to_stay(self, crab: Crab) -> Reason? {
  outcome = try @outcome()
  if outcome.has_moved(crab) { none } else { staying.reason(outcome, crab, @snacks_to_move(crab)) }
}

// The fewest of the snacks that are left that would move the crab. A snack also changes what it
// thinks of its home, and its place in the line, so the whole exchange has to be run again.
fn Summer.snacks_to_move(self, crab: Crab) -> Size? {
  claim if result is some(needed) {
    1 <= needed <= @snacks_left() and moves_if_fed(self, crab, needed)
  }

  claim every fewer in 1..(result else @snacks_left() + 1) { not moves_if_fed(self, crab, fewer) }

  for extra in 1..=@snacks_left() {
    plan = Plan {
      snacks: copy @snacks + List.filled(extra, crab),
      find: try @choice,
      spare: @spare_out,
    }

    if plan.outcome(@morning, @visit).has_moved(crab) { return extra }
  }

  none
}

// Feeding a crab the snacks that its row asks for makes it move, and feeding it fewer doesn't.
pub proof fn advice_comes_true(summer: Summer, crab: Crab) {
  claim if not summer.is_settled() and summer.reason_to_stay(crab) returns some(:too_small(asked)) {
    1 <= asked <= summer.snacks_left()
      and every given in 1..=asked { moves_if_fed(summer, crab, given) == (given == asked) }
  }

  // Nor is a crab that the snacks could move ever told that nothing fits.
  claim if summer.reason_to_stay(crab) returns some(:nothing_fits) {
    every given in 1..=summer.snacks_left() { not moves_if_fed(summer, crab, given) }
  }
}

spec fn moves_if_fed(summer: Summer, crab: Crab, snacks: Size) -> Bool {
  fed = Summer { ..summer, snacks: summer.snacks + List.filled(snacks, crab) }
  fed.outcome() is some(outcome) and outcome.has_moved(crab)
}

pub fn Summer.fed_pool(self) -> Pool {
  claim is_as_fed(self, result)

  plans.after_snacks(@morning, @snacks)
}

// The pool is this morning's, apart from a millimeter for each snack.
spec fn is_as_fed(summer: Summer, pool: Pool) -> Bool {
  pool.shells == summer.morning.shells
    and pool.homes == summer.morning.homes
    and pool.stays == summer.morning.stays
    and every crab: Crab {
      pool.size_of(crab)
        == summer.morning.size_of(crab) + summer.snacks.count(eater => eater == crab)
    }
}

pub fn Summer.pool(self) -> Pool {
  // Nobody moves until the find is home, and then only as its exchange says.
  claim if not @is_settled() { is_as_fed(self, result) }
  claim if @is_settled() and @outcome() returns outcome { outcome?.after() == result }

  // Whatever the player has done today, no crab is in a shell that it likes less than this
  // morning's.
  claim every crab: Crab {
    result.home_of(crab) == @morning.home_of(crab)
      or result.opinion_of_home(crab).hearts > result.opinion(crab, @morning.home_of(crab)).hearts
  }

  if @is_settled() and @outcome() is some(outcome) { outcome.after() } else { @fed_pool() }
}

// The shells that may be on the ledge now. Once the find is home, those are the leftovers and the
// spares that are still empty.
pub fn Summer.keepable(self) -> List<ShellId> {
  claim if @is_settled() and @outcome() returns some(outcome) {
    every shell: ShellId {
      result.has(shell)
        == (shell == outcome.first.leftover
          or shell == outcome.second?.leftover
          or (@spares.has(shell) and outcome.after().is_vacant(shell)))
    }
  }

  // None of them is a crab's home, or a find that's on the beach.
  claim if @pool() returns pool {
    every shell in result {
      pool.is_vacant(shell) and (not @finds.has(shell) or (@is_settled() and @choice == shell))
    }
  }

  if @is_settled() and @outcome() is some(outcome) {
    outcome.leftovers() + @spares.filter(spare => outcome.after().is_vacant(spare))
  } else {
    @spares
  }
}

// Every summer that's started, read or played has a sound ledge, and this is what that comes to.
pub proof fn spares_are_free(summer: Summer) {
  spec ledge = summer.ledge
  claim ledge.size <= 2 and every i in 0..ledge.size { not ledge[..i].has(ledge[i]) }
  claim if has_sound_ledge(summer) and summer.pool() returns pool {
    every spare in ledge {
      is_home_from_beach = summer.is_settled() and summer.choice == spare
      not pool.homes.has(spare) and (is_home_from_beach or not summer.finds.has(spare))
    }
  }
}

// What the tide would take if it turned now.
pub fn Summer.unkept(self) -> List<ShellId> { @keepable().filter(shell => not @ledge.has(shell)) }

// Shells can be kept or let go once the find is home, if there's a visit still to come.
pub fn Summer.is_keeping_time(self) -> Bool { @is_settled() and @is_tide_to_come() }

// Why the last tide didn't bring the shell that it was asked for.
pub fn Summer.refusal(self) -> Refusal? { nature.refusal(@morning, @spares, try @refused) }

// The summer with today's choices made, but the find not yet home.
pub fn Summer.as_planned(self) -> Summer {
  Summer { ..self, ledge: @spares, log: @log[..@visit - 1] }
}

// The summer as it was this morning, before any of today's steps.
pub fn Summer.at_dawn(self) -> Summer {
  Summer {
    ..self,
    snacks: [],
    choice: none,
    spare_out: none,
    ledge: @spares,
    log: @log[..@visit - 1],
    request: none,
  }
}

pub fn Summer.best(self) -> Best {
  plans.best(@morning, @finds, @spares) else panic("there's always a find on the beach")
}

pub type Step =
  | feed(Crab)
  | take_back_snack(Crab)
  | choose(ShellId)
  | set_out(ShellId?)
  | bring_home
  | keep(ShellId)
  | let_go(ShellId)
  | ask_for(ShellId?)
  | turn_tide

// Returns false if the find can't come home, the ledge is full, or the tide can't turn.
pub fn Summer.play(edit self, step: Step) -> Bool {
  // Nothing is kept unless the player asks.
  claim every shell in @ledge { (old @ledge).has(shell) or step == :keep(shell) }

  // A request stands until the player changes it or the tide turns, and only the player makes one.
  claim @request == old @request
    or step == :ask_for(@request)
    or (step == :turn_tide and result and @request is none)

  // A spare leaves only when a crab moves in or the player lets it go.
  claim every shell in old @ledge {
    @ledge.has(shell)
      or step == :let_go(shell)
      or (step == :bring_home and if @pool() returns evening { evening.homes.has(shell) })
  }

  match step {
    :feed(crab) => @feed(crab)
    :take_back_snack(crab) => @take_back_snack(crab)
    :choose(find) => @choose(find)
    :set_out(spare) => @set_out(spare)
    :bring_home => return @bring_home()
    :keep(shell) => return @keep(shell)
    :let_go(shell) => @let_go(shell)
    :ask_for(shell) => @ask_for(shell)
    :turn_tide => return @turn_tide()
  }

  true
}

pub fn Summer.feed(edit self, crab: Crab) {
  claim identical(self, Summer { ..old self, snacks: @snacks })
  claim if @is_settled() { identical(self, old self) }
  claim if not @is_settled() {
    @snacks == if old @snacks.size < 3 { old @snacks + [crab] } else { old @snacks }
  }

  if not @is_settled() and @snacks_left() > 0 { @snacks.push(crab) }
}

pub fn Summer.take_back_snack(edit self, crab: Crab) {
  claim identical(self, Summer { ..old self, snacks: @snacks })
  claim if @is_settled() { identical(self, old self) }
  claim if not @is_settled() and old @snacks.has(crab) {
    is_permutation(@snacks + [crab], old @snacks)
  } else {
    @snacks == old @snacks
  }

  if not @is_settled() and @snacks.find(crab) is some(at) { _ = @snacks.remove(at) }
}

pub fn Summer.choose(edit self, find: ShellId) {
  claim identical(self, Summer { ..old self, choice: @choice })
  claim if @is_settled() { identical(self, old self) }
  claim if not @is_settled() {
    @choice == if @finds.has(find) { some(find) } else { old @choice }
  }

  if not @is_settled() and @finds.has(find) { @choice = find }
}

pub fn Summer.set_out(edit self, spare: ShellId?) {
  claim identical(self, Summer { ..old self, spare_out: @spare_out })
  claim if @is_settled() { identical(self, old self) }
  claim if not @is_settled() {
    @spare_out
      == if spare is some(shell) and not @ledge.has(shell) { old @spare_out } else { spare }
  }

  if @is_settled() or (spare is some(shell) and not @spares.has(shell)) { return }
  @spare_out = spare
}

// Returns false if no find is chosen, or today's is already home.
pub fn Summer.bring_home(edit self) -> Bool {
  claim result == (not (old self).is_settled() and old @choice is not none)
  claim if result { @is_settled() } else { identical(self, old self) }
  claim identical(self, Summer { ..old self, ledge: @ledge, log: @log })

  // The forecast comes true, and the log gains just its entry.
  claim if result and (old self).outcome() returns some(forecast) and @pool() returns evening {
    evening == forecast.after()
      and @log.last() is some(entry)
      and @log == old @log + [entry]
      and entry.find == forecast.first.find
      and entry.spare == forecast.spare()
      and entry.score == plans.score_of(forecast)
  }

  // A spare stays on the ledge if, and only if, it ends up empty.
  claim if result and @pool() returns evening {
    @ledge == (old @ledge).filter(spare => evening.is_vacant(spare))
  }

  if @is_settled() { return false }
  outcome = @outcome() else return false
  entry = Entry {
    find: outcome.first.find,
    spare: @spare_out,
    score: plans.score_of(outcome),
    best: @best().pearls,
  }

  @log.push(entry)
  @ledge.retain(spare => outcome.after().is_vacant(spare))

  true
}

// Returns false if the shell could be kept but for the ledge being full.
pub fn Summer.keep(edit self, shell: ShellId) -> Bool {
  claim identical(self, Summer { ..old self, ledge: @ledge })
  claim if (old self).keepable() returns keepable {
    is_loose = @is_settled() and @visit < 12 and keepable.has(shell) and not (old @ledge).has(shell)
    result == not (is_loose and old @ledge.size == 2)
      and @ledge == if is_loose and result { old @ledge + [shell] } else { old @ledge }
  }

  if not @is_keeping_time() or not @keepable().has(shell) or @ledge.has(shell) { return true }
  if @ledge.size == ledge_places { return false }
  @ledge.push(shell)
  true
}

pub fn Summer.let_go(edit self, shell: ShellId) {
  claim identical(self, Summer { ..old self, ledge: @ledge })
  claim @ledge
    == if @is_settled() and @visit < 12 {
      (old @ledge).filter(other => other != shell)
    } else {
      old @ledge
    }

  if @is_keeping_time() { @ledge.retain(other => other != shell) }
}

// Any shell in the album can be asked for, even a home or a spare, since it may be free by the time
// the tide turns. Asking for none takes the request back.
pub fn Summer.ask_for(edit self, request: ShellId?) {
  claim identical(self, Summer { ..old self, request: @request })
  claim if (old self).pool() returns pool {
    is_allowed = if request is some(shell) {
      @visit < 12 and pool.stays.any(stay => stay.shell == shell)
    } else {
      true
    }

    @request == if is_allowed { request } else { old @request }
  }

  if not @is_tide_to_come() { return }
  if request is some(shell) and @pool().tenants(shell).is_empty() { return }
  @request = request
}

// Returns false if today's visit isn't settled, or was the last.
pub fn Summer.turn_tide(edit self) -> Bool {
  require has_sound_ledge(self)
  claim result == ((old self).is_settled() and old @visit < 12)
  claim if result { @visit == old @visit + 1 } else { identical(self, old self) }
  claim if result {
    @snacks.is_empty() and @choice is none and @spare_out is none and @request is none
  }

  claim @log == old @log and @seed == old @seed and @ledge == old @ledge

  // The tide moves nobody, and leaves every list of tenants as it was.
  claim if result and (old self).pool() returns evening {
    @morning.homes == evening.homes and @morning.stays == evening.stays
  }

  // It brings three new shells and alters none, and each crab grows by the spurt that's shown.
  claim if result and (old self).pool() returns evening {
    @morning.shells.size == evening.shells.size + 3
      and @morning.shells[..evening.shells.size] == evening.shells
      and every crab: Crab {
        spurt = @spurts[Int(crab)]
        nature.is_spurt(evening, crab, spurt)
          and @morning.size_of(crab) == evening.size_of(crab) + spurt
      }
  }

  // The new shells are the finds, and any fourth is a castoff that somebody wants now it has grown.
  claim if result {
    every i in 0..3 { @finds[i] == old @morning.shells.size + i }
  }

  claim if result and @finds.get(3) is some(shell) { nature.is_wanted_castoff(@morning, shell) }

  // An heirloom that was asked for is the fourth find, unless it's a home, a spare or unwanted.
  claim if result and old @request is some(shell) and nature.is_wanted_castoff(@morning, shell) {
    @ledge.has(shell) or @finds.get(3) == shell
  }

  // No request fails without a reason, and none is said to have failed unless it did.
  claim if result {
    @refused == if @finds.get(3) == old @request { none } else { old @request }
  }

  claim if result and @refused is some(shell) and @morning.stays.any(stay => stay.shell == shell) {
    if @refusal() returns reason { reason is not none }
  }

  if not @is_settled() or not @is_tide_to_come() { return false }
  var morning = @pool(), rng = random.stream(@seed, @visit + 1)
  prove every i in 0..morning.stays.size {
    morning.stays[i].visit == if i < @morning.stays.size { @morning.stays[i].visit } else { @visit }
  }

  prove every spare in @ledge { morning.is_vacant(spare) }
  spurts = nature.grow_family(edit morning, edit rng)
  spares = copy @ledge
  finds = nature.wash_up(edit morning, edit rng, spares: spares, request: @request)
  refused = if @request is some(shell) and not finds.has(shell) { @request } else { none }
  self = Summer {
    seed: @seed,
    visit: @visit + 1,
    morning,
    spurts,
    finds,
    spare_out: none,
    spares,
    ledge: spares,
    log: @log,
    request: none,
    refused,
  }

  true
}

// Two summers that differ only in their request have the same day.
pub proof fn asking_leaves_today(summer: Summer, other: Summer) {
  require identical(other, Summer { ..summer, request: other.request })
  claim if summer.outcome() returns outcome and other.outcome() returns same { same == outcome }
  claim if summer.pool() returns pool and other.pool() returns same { same == pool }
  claim if summer.best() returns best and other.best() returns same { same == best }
  claim identical(other.at_dawn(), summer.at_dawn())
}

// After the tide, they differ only in the fourth find, and in what's said to have been refused.
pub proof fn asking_leaves_tomorrow(summer: Summer, other: Summer) {
  require identical(other, Summer { ..summer, request: other.request })
  claim if after_tide(summer) returns some(usual) and after_tide(other) returns some(asked) {
    identical(asked, Summer { ..usual, finds: asked.finds, refused: asked.refused })
      and asked.finds[..3] == usual.finds[..3]
  }
}

// A claim can't make a call that edits its argument, so it calls this.
fn after_tide(summer: Summer) -> Summer? {
  var next = summer
  if next.turn_tide() { next } else { none }
}
