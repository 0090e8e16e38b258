// Each crab has its own way of putting things.
import ../rules/crabs { Crab }
import ../rules/pool { Pool, ShellId }
import ../words

data Voice { keen: Literal, too_big: Literal, too_small: Literal }

table voice_of(crab: Crab) -> Voice {
  :duchess => Voice { keen: "Mine, dears", too_big: "Vulgarly big", too_small: "A thimble" }
  :barnaby => Voice { keen: "I'll have it", too_big: "A barn", too_small: "Too small" }
  :marge   => Voice { keen: "Yes, please", too_big: "Too drafty", too_small: "Too poky" }
  :otis    => Voice { keen: "Ooh, nice", too_big: "It echoes", too_small: "Tiny, man" }
  :clem    => Voice { keen: "I adore it!", too_big: "A palace!", too_small: "Doll-sized" }
  :fitz    => Voice { keen: "Dibs!", too_big: "Way too big", too_small: "Way too small" }
  :juno    => Voice { keen: "I want it", too_big: "Unliftable", too_small: "Won't fit" }
  :wren    => Voice { keen: "Um, may I?", too_big: "I'd get lost", too_small: "A bit small?" }
  :pip     => Voice { keen: "Me! Me! Me!", too_big: "One day…", too_small: "I'm too BIG!" }
}

// What a crab says when it has looked a shell over.
pub fn verdict(pool: Pool, crab: Crab, id: ShellId) -> Text {
  voice = voice_of(crab)
  opinion = pool.opinion(crab, id)
  species = pool.shells[id].species
  if pool.wants(crab, id) { return voice.keen }
  if opinion.room < 0 { return voice.too_small }
  if opinion.fit == :huge { return voice.too_big }
  concerns = [crab.fussy_about, :weight, :opening, :shape]
  match concerns.first_where(feature => not crab.likes(feature, species)) {
    some(:shape) => "Wrong shape"
    some(feature) => "Too {words.feature_of(species, feature)}"
    none => "Mine will do"
  }
}
