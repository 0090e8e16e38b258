// The sentences that the page makes from the state of the pool.
import ./rules/crabs { Crab, Feature }
import ./rules/exchange { Exchange }
import ./rules/opinions { Opinion }
import ./rules/shells { Shell, Species }

pub fn feature_of(species: Species, feature: Feature) -> Str {
  match feature {
    :weight => species.weight.name
    :opening => species.opening.name
    :shape => species.shape.name
  }
}

pub fn features(species: Species) -> Text {
  Feature.all.map(feature => feature_of(species, feature)).join(" · ")
}

pub fn sized(shell: Shell) -> Text { "{shell.size} mm {shell.title()}" }

// Says where each of a crab's hearts for a shell comes from.
pub fn reasoning(crab: Crab, shell: Shell, opinion: Opinion) -> Text {
  var sum = "{opinion.fit.label} {opinion.fit.hearts}"
  for feature in Feature.all {
    hearts = crab.hearts_for(feature, shell.species)
    if hearts > 0 { sum.add(" + {feature_of(shell.species, feature)} {hearts}") }
  }

  sum
}

pub fn names(family: [Crab]) -> Text {
  last = family.last() else return "nobody"
  others = family[..family.size - 1].map(crab => crab.title).join(", ")
  if others.is_empty() { last.title } else { "{others} and {last.title}" }
}

pub table headline(moved: Size) -> Text {
  0    => "Nobody moved"
  1    => "One crab moved house"
  9    => "All nine moved house!"
  else => "A chain of {moved}!"
}

pub fn aftermath(outcome: Exchange) -> Text {
  cramped = Crab.all.filter(crab => not outcome.after.opinion_of_home(crab).fit.is_comfy)
  comfort = match cramped.size {
    0 => "Everyone has room."
    1 => "{names(cramped)} is still cramped."
    else => "{names(cramped)} are still cramped."
  }

  "{comfort} The tide takes the {outcome.after.shells[outcome.leftover].title()}."
}

expect names([:pip]) == "Pip"
expect names([:otis, :wren, :pip]) == "Otis, Wren and Pip"
