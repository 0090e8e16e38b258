// The proofs that asking the tide for a shell changes nothing but the next fourth find.
part of summer

// Two summers that differ only in their request have the same day.
pub proof fn asking_leaves_today(summer: Summer, other: Summer) {
  require identical(other, Summer { ..summer, request: other.request })
  claim if summer.outcome() returns outcome and other.outcome() returns same { same == outcome }
  claim if summer.pool() returns pool and other.pool() returns same { same == pool }
  claim if summer.best() returns best and other.best() returns same { same == best }
  claim identical(other.at_dawn(), summer.at_dawn())
}

// After the tide, they differ only in the fourth find, and in what's said to have been refused.
pub proof fn asking_leaves_tomorrow(summer: Summer, other: Summer) {
  require identical(other, Summer { ..summer, request: other.request })
  claim if after_tide(summer) returns some(usual) and after_tide(other) returns some(asked) {
    identical(asked, Summer { ..usual, finds: asked.finds, refused: asked.refused })
      and asked.finds[..3] == usual.finds[..3]
  }
}

// A claim can't make a call that edits its argument, so it calls this.
fn after_tide(summer: Summer) -> Summer? {
  var next = summer
  if next.turn_tide() { next } else { none }
}
