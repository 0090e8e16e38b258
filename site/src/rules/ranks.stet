// What the crabs name the player once the summer is over.

// Choosing finds at random earns about 125 pearls, and the best plan on every visit about 185.
pub table Rank | title: Str             | threshold: Size {
  beachcomber  | "Beachcomber"          | 0
  friend       | "Friend of the Family" | 130
  broker       | "Shell Broker"         | 160
  keeper       | "Keeper of the Tides"  | 180
}

pub fn rank_for(pearls: Size) -> Rank {
  Rank.all.last_where(rank => rank.threshold <= pearls) else panic("the first rank takes no pearls")
}

pub data Shortfall { rank: Rank, pearls: Int }

// The next rank up, and how many more pearls would have earned it.
pub fn shortfall(pearls: Size) -> Shortfall? {
  claim (result is none) == (rank_for(pearls) == :keeper)
  claim if result is some(short) {
    Int(short.rank) == Int(rank_for(pearls)) + 1
      and rank_for(pearls + short.pearls) == short.rank
      and rank_for(pearls + short.pearls - 1) == rank_for(pearls)
  }

  rank = try Rank.all.first_where(rank => rank.threshold > pearls)
  Shortfall { rank, pearls: rank.threshold - pearls }
}

expect rank_for(129).title == "Beachcomber" and rank_for(130).title == "Friend of the Family"
expect rank_for(160).title == "Shell Broker" and rank_for(180).title == "Keeper of the Tides"
