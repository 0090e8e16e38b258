// Why a crab was left out of both chains, which tells the player what a snack might change.
import ./crabs { Crab }
import ./outcomes { Outcome }

pub type Reason =
  | beaten_by(Crab)
  | best_offer(hearts: Int)
  | too_small(millimeters: Size)
  | nothing_fits
  | too_large

// This is for a crab that didn't move. `snacks_needed` is how many more would move it, if any
// would.
pub fn reason(outcome: Outcome, crab: Crab, snacks_needed: Size?) -> Reason {
  // A crab is never told that it lost a shell to one that's behind it in the line.
  claim if not outcome.has_moved(crab) and result is :beaten_by(rival) {
    outcome.before().outranks(rival, crab)
  }

  pool = outcome.before()
  if outcome.moves().last_where(move => pool.wants(crab, move.to)) is some(lost) {
    proof outcomes.lost_fairly(outcome, crab, lost)
    return :beaten_by(lost.crab)
  }

  var vacancies = outcome.moves().map(move => move.to) + outcome.leftovers()
  if outcome.spare() is some(spare) { vacancies.push(spare) }
  offers = vacancies.map(shell => pool.opinion(crab, shell))
  if offers.filter(offer => offer.fit.is_comfy).max_by(offer => offer.hearts) is some(best) {
    return :best_offer(best.hearts)
  }

  if not offers.any(offer => offer.fit == :huge) { return :too_large }
  :too_small(snacks_needed else return :nothing_fits)
}
