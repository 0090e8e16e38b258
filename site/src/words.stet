// The sentences that the page works out from the state of the pool. A panel keeps only its fixed
// words, and those that just fill in a name or a number.
import ./rules/crabs { Crab, Feature }
import ./rules/exchange { Exchange }
import ./rules/heirlooms { Tenancy }
import ./rules/nature { Refusal }
import ./rules/opinions { Opinion }
import ./rules/outcomes { Outcome }
import ./rules/plans { Plan }
import ./rules/pool { Pool, ShellId }
import ./rules/shells { Shell, Species }
import ./rules/staying { Reason }
import ./rules/summer { Summer }
import ./stage/script { Act }

pub fn feature_of(species: Species, feature: Feature) -> Str {
  match feature {
    :weight => species.weight.name
    :opening => species.opening.name
    :shape => species.shape.name
  }
}

pub fn features(species: Species) -> Text {
  Feature.all.map(feature => feature_of(species, feature)).join(" · ")
}

pub fn sized(shell: Shell) -> Text { "{shell.size} mm {shell.title()}" }

// Says where each of a crab's hearts for a shell comes from.
pub fn reasoning(crab: Crab, shell: Shell, opinion: Opinion) -> Text {
  var sum = "{opinion.fit.label} {opinion.fit.hearts}"
  for feature in Feature.all {
    hearts = crab.hearts_for(feature, shell.species)
    if hearts > 0 { sum.add(" + {feature_of(shell.species, feature)} {hearts}") }
  }

  sum
}

fn listing(items: [Text]) -> Text {
  last = items.last() else return "nobody"
  if items.size == 1 { last } else { "{items[..items.size - 1].join(", ")} and {last}" }
}

pub fn names(family: [Crab]) -> Text { listing(family.map(crab => "{crab.title}")) }

fn shell_names(pool: Pool, shells: [ShellId]) -> Text {
  listing(shells.map(shell => pool.shells[shell].title()))
}

fn feeding(snacks: [Crab]) -> Text {
  var helpings = List<Text>()
  for crab in Crab.all {
    match snacks.count(eater => eater == crab) {
      0 => {}
      1 => helpings.push(crab.title)
      2 => helpings.push("{crab.title} (twice)")
      else => helpings.push("{crab.title} (three times)")
    }
  }

  if helpings.is_empty() { "feed nobody" } else { "feed only {listing(helpings)}" }
}

// The first hint names the find and any spare, and the second adds the snacks.
pub fn hint(pool: Pool, ledge: [ShellId], plan: Plan, names_snacks: Bool) -> Text {
  spare: Text = match plan.spare {
    some(id) => " with the {pool.shells[id].title()} set out"
    none => if ledge.is_empty() { "" } else { " with no spare" }
  }

  snacks: Text = if names_snacks { ", and {feeding(plan.snacks)}" } else { "" }
  "Try the {pool.shells[plan.find].title()}{spare}{snacks}."
}

pub fn excuse(reason: Reason) -> Text {
  match reason {
    :beaten_by(rival) => "{rival.title} picks first"
    :best_offer(hearts) => "best offer is ♥{hearts}"
    :too_small(millimeters) => "must grow {millimeters} mm"
    :nothing_fits => "nothing fits"
    :too_large => "nothing big enough"
  }
}

pub fn leftover_forecast(chain: Exchange) -> Text {
  "The {sized(chain.after.shells[chain.leftover])} would be left over."
}

pub fn spare_forecast(chain: Exchange) -> Text {
  if chain.leftover != chain.find { return leftover_forecast(chain) }
  "The {sized(chain.after.shells[chain.find])} would go back on the ledge."
}

pub fn caption(act: Act, outcome: Outcome) -> Text {
  find = outcome.before().shells[outcome.first.find]
  first = outcome.first.moves.first()?.crab
  match (act, first) {
    (:sinking, _) => "The {sized(find)} sinks to the sand."
    (:inspecting, _) => "Everyone has a look, and an opinion."
    (:lining_up, _) => "They line up by size…"
    (:rushing, some(crab)) => "{crab.title} goes first!"
    _ if outcome.second is some(second) => spare_caption(act, outcome, second)
    (_, none) => "Nobody wants it."
    else => left_over(outcome)
  }
}

fn spare_caption(act: Act, outcome: Outcome, second: Exchange) -> Text {
  spare = second.before.shells[second.find].title()
  match (act, second.moves.first()?.crab) {
    (:lowering_spare, _) if outcome.first.moves.is_empty() =>
      "Nobody wants it, so down comes the spare {spare}."
    (:lowering_spare, _) => "Down comes the spare {spare}."
    (:rushing_again, some(crab)) => "{crab.title} takes the spare!"
    (:cheering, none) => "Nobody wants the spare."
    _ if second.leftover == second.find => "The {spare} goes back on the ledge."
    else => left_over(outcome)
  }
}

pub table headline(moved: Size, has_two_chains: Bool) -> Text {
  0 | _     => "Nobody moved"
  1 | _     => "One crab moved house"
  9 | _     => "All nine moved house!"
  _ | false => "A chain of {moved}!"
  _ | true  => "{moved} moved in two chains!"
}

fn left_over(outcome: Outcome) -> Text {
  leftovers = outcome.leftovers()
  verb = if leftovers.size == 1 { "is" } else { "are" }
  "The {shell_names(outcome.after(), leftovers)} {verb} left over."
}

pub fn aftermath(season: Summer, outcome: Outcome) -> Text {
  pool = outcome.after()
  fate = if season.is_tide_to_come() {
    tide_takes(pool, season.unkept())
  } else {
    left_over(outcome)
  }

  "{comfort(pool)} {fate}"
}

fn comfort(pool: Pool) -> Text {
  cramped = Crab.all.filter(crab => not pool.opinion_of_home(crab).fit.is_comfy)
  match cramped.size {
    0 => "Everyone has room."
    1 => "{names(cramped)} is still cramped."
    else => "{names(cramped)} are still cramped."
  }
}

fn tide_takes(pool: Pool, shells: [ShellId]) -> Text {
  if shells.is_empty() { return "The tide takes nothing." }
  "The tide takes the {shell_names(pool, shells)}."
}

// Tells of the most lived-in shell that changed hands, if any was a hand-me-down.
pub fn heritage(outcome: Outcome) -> Text? {
  histories = outcome.moves().map(move => heirlooms.history(outcome.after(), move.to))
  oldest = try histories.max_by(heirloom => heirloom.crab_count())
  if oldest.crab_count() < 2 { return none }
  "The {outcome.after().shells[oldest.id].title()} has now housed {names(oldest.crabs())}."
}

// The pool is the summer's own. It's passed in so that each card needn't run the exchange again.
pub fn whereabouts(season: Summer, pool: Pool, id: ShellId) -> Text {
  if pool.resident(id) is some(crab) { return "Home to {crab.title}" }
  if season.ledge.has(id) { return "On the ledge" }

  // Once one find is home, the others are no longer on offer.
  if season.finds.has(id) and not season.is_settled() { return "Washed back up" }
  if season.unkept().has(id) { "Left over" } else { "Out with the tide" }
}

// How a request looks as things stand. The tide goes by how they are once the crabs have grown, so
// a shell that's unwanted now still has a chance, unless they've all outgrown it.
pub fn prospects(pool: Pool, ledge: [ShellId], id: ShellId) -> Text {
  match nature.refusal(pool, ledge, id) {
    some(:lived_in(crab)) => "The tide can't bring it while {crab.title} lives in it."
    some(:on_ledge) => "The tide can't bring it while it's on the ledge."
    some(:unwanted) if pool.is_too_small_for_anyone(id) =>
      "The tide won't bring it, since it's too small for anyone."
    some(:unwanted) | none => "The tide will bring it if somebody wants it then."
  }
}

pub fn apology(shell: Shell, refusal: Refusal) -> Text {
  reason: Text = match refusal {
    :lived_in(crab) => "{crab.title} lives in it"
    :on_ledge => "it's on the ledge"
    :unwanted => "nobody wanted it this morning"
  }

  "The tide didn't bring the {shell.title()}, since {reason}."
}

pub fn dates(tenancy: Tenancy) -> Text {
  match (tenancy.since, tenancy.until) {
    (0, none) => "from the start"
    (0, some(last)) => "until visit {last}"
    (first, none) => "since visit {first}"
    (first, some(last)) if first == last => "briefly, visit {first}"
    (first, some(last)) => "visits {first}–{last}"
  }
}

expect dates(Tenancy { crab: :pip, since: 2, until: 5 }) == "visits 2–5"
expect dates(Tenancy { crab: :pip, since: 2, until: 2 }) == "briefly, visit 2"
expect feeding([:pip, :otis, :pip]) == "feed only Otis and Pip (twice)"
expect feeding([:pip, :pip, :pip]) == "feed only Pip (three times)"
expect feeding([]) == "feed nobody"
expect names([:pip]) == "Pip"
expect names([:otis, :wren, :pip]) == "Otis, Wren and Pip"
