// The sentences that the page makes from the state of the pool.
import ./rules/crabs { Crab, Feature }
import ./rules/exchange { Exchange }
import ./rules/heirlooms { Tenancy }
import ./rules/nature { Refusal }
import ./rules/opinions { Opinion }
import ./rules/outcomes { Outcome }
import ./rules/pool { Pool, ShellId }
import ./rules/shells { Shell, Species }
import ./rules/staying { Reason }

pub fn feature_of(species: Species, feature: Feature) -> Str {
  match feature {
    :weight => species.weight.name
    :opening => species.opening.name
    :shape => species.shape.name
  }
}

pub fn features(species: Species) -> Text {
  Feature.all.map(feature => feature_of(species, feature)).join(" · ")
}

pub fn sized(shell: Shell) -> Text { "{shell.size} mm {shell.title()}" }

// Says where each of a crab's hearts for a shell comes from.
pub fn reasoning(crab: Crab, shell: Shell, opinion: Opinion) -> Text {
  var sum = "{opinion.fit.label} {opinion.fit.hearts}"
  for feature in Feature.all {
    hearts = crab.hearts_for(feature, shell.species)
    if hearts > 0 { sum.add(" + {feature_of(shell.species, feature)} {hearts}") }
  }

  sum
}

fn listing(items: [Text]) -> Text {
  last = items.last() else return "nobody"
  if items.size == 1 { last } else { "{items[..items.size - 1].join(", ")} and {last}" }
}

pub fn names(family: [Crab]) -> Text { listing(family.map(crab => "{crab.title}")) }

fn shell_names(pool: Pool, shells: [ShellId]) -> Text {
  listing(shells.map(shell => pool.shells[shell].title()))
}

pub fn feeding(snacks: [Crab]) -> Text {
  var helpings = List<Text>()
  for crab in Crab.all {
    match snacks.count(eater => eater == crab) {
      0 => {}
      1 => helpings.push(crab.title)
      2 => helpings.push("{crab.title} (twice)")
      else => helpings.push("{crab.title} (three times)")
    }
  }

  if helpings.is_empty() { "feed nobody" } else { "feed only {listing(helpings)}" }
}

pub fn excuse(reason: Reason) -> Text {
  match reason {
    :beaten_by(rival) => "{rival.title} picks first"
    :best_offer(hearts) => "best offer is ♥{hearts}"
    :too_small(millimeters) => "must grow {millimeters} mm"
    :nothing_fits => "nothing fits"
    :too_large => "nothing big enough"
  }
}

pub fn leftover_forecast(chain: Exchange) -> Text {
  "The {sized(chain.after.shells[chain.leftover])} would be left over."
}

pub fn spare_forecast(chain: Exchange) -> Text {
  if chain.leftover != chain.find { return leftover_forecast(chain) }
  "The {sized(chain.after.shells[chain.find])} would go back on the ledge."
}

pub table headline(moved: Size, has_two_chains: Bool) -> Text {
  0 | _     => "Nobody moved"
  1 | _     => "One crab moved house"
  9 | _     => "All nine moved house!"
  _ | false => "A chain of {moved}!"
  _ | true  => "{moved} moved in two chains!"
}

pub fn left_over(outcome: Outcome) -> Text {
  leftovers = outcome.leftovers()
  verb = if leftovers.size == 1 { "is" } else { "are" }
  "The {shell_names(outcome.after(), leftovers)} {verb} left over."
}

pub fn aftermath(outcome: Outcome, unkept: [ShellId], is_tide_to_come: Bool) -> Text {
  cramped = Crab.all.filter(crab => not outcome.after().opinion_of_home(crab).fit.is_comfy)
  comfort = match cramped.size {
    0 => "Everyone has room."
    1 => "{names(cramped)} is still cramped."
    else => "{names(cramped)} are still cramped."
  }

  if not is_tide_to_come { return "{comfort} {left_over(outcome)}" }
  taken = if unkept.is_empty() { "nothing" } else { "the {shell_names(outcome.after(), unkept)}" }
  "{comfort} The tide takes {taken}."
}

// Tells of the most lived-in shell that changed hands, if any was a hand-me-down.
pub fn heritage(outcome: Outcome) -> Text? {
  histories = outcome.moves().map(move => heirlooms.history(outcome.after(), move.to))
  oldest = try histories.max_by(heirloom => heirloom.crab_count())
  if oldest.crab_count() < 2 { return none }
  var tenants = List<Crab>()
  for tenancy in oldest.tenancies {
    if not tenants.has(tenancy.crab) { tenants.push(tenancy.crab) }
  }

  "The {outcome.after().shells[oldest.id].title()} has now housed {names(tenants)}."
}

pub fn apology(shell: Shell, refusal: Refusal) -> Text {
  reason: Text = match refusal {
    :lived_in(crab) => "{crab.title} lives in it"
    :on_ledge => "it's on the ledge"
    :unwanted => "nobody wanted it this morning"
  }

  "The tide didn't bring the {shell.title()}, since {reason}."
}

pub fn dates(tenancy: Tenancy) -> Text {
  match (tenancy.since, tenancy.until) {
    (0, none) => "from the start"
    (0, some(last)) => "until visit {last}"
    (first, none) => "since visit {first}"
    (first, some(last)) if first == last => "briefly, visit {first}"
    (first, some(last)) => "visits {first}–{last}"
  }
}

expect dates(Tenancy { crab: :pip, since: 2, until: 5 }) == "visits 2–5"
expect dates(Tenancy { crab: :pip, since: 2, until: 2 }) == "briefly, visit 2"
expect feeding([:pip, :otis, :pip]) == "feed only Otis and Pip (twice)"
expect feeding([:pip, :pip, :pip]) == "feed only Pip (three times)"
expect feeding([]) == "feed nobody"
expect names([:pip]) == "Pip"
expect names([:otis, :wren, :pip]) == "Otis, Wren and Pip"
