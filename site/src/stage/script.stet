// The timing of the show that replays an exchange. All times are in seconds.
import ../rules/outcomes { Outcome }

pub type Act =
  | sinking
  | inspecting
  | lining_up
  | rushing
  | lowering_spare
  | rushing_again
  | cheering
  | dispersing

// A moment in the show. `elapsed` and `length` are those of the act.
pub data Cue { act: Act, elapsed: F64, length: F64 }

// Each crab jumps while the one ahead is still in the air. A hop is shorter than two gaps, so a
// crab that moves twice has landed before it has to jump again.
const hop_gap = 0.36
const hop_length = 0.6

// In the inspection, each crab stops at the find for a look, and the next isn't far behind.
const first_look = 0.4
const look_gap = 0.35
const look_length = 0.14

const inspection_length = 4.5

fn length_of(act: Act, outcome: Outcome) -> F64 {
  match act {
    :sinking => 1.3
    :inspecting => inspection_length
    :lining_up => 1.4
    :rushing => rush_length(outcome.first.moves.size)
    :lowering_spare => if outcome.second is none { 0.0 } else { 1.6 }
    :rushing_again => rush_length(outcome.second?.moves.size else 0)
    :cheering => 1.3
    :dispersing => 1.2
  }
}

fn rush_length(moves: Size) -> F64 {
  if moves == 0 { 0.0 } else { hop_gap * F64(moves) + hop_length }
}

// Returns none once the show is over.
pub fn cue_at(seconds: F64, outcome: Outcome) -> Cue? {
  var elapsed = seconds
  for act in Act.all {
    length = length_of(act, outcome)
    if elapsed < length { return Cue { act, elapsed, length } }
    elapsed -= length
  }

  none
}

// How far a part of an act has got, from 0 before it starts to 1 after it ends.
fn Cue.part_done(self, act: Act, start: F64, length: F64) -> F64 {
  if Int(@act) < Int(act) { return 0.0 }
  if Int(@act) > Int(act) { return 1.0 }
  ((@elapsed - start) / length).clamp(0.0, 1.0)
}

pub fn Cue.progress(self, act: Act) -> F64 { @part_done(act, 0.0, @length) }

// The line stands still for a moment before the rush.
pub fn Cue.line_progress(self) -> F64 { @part_done(:lining_up, 0.0, 0.9) }

// The crabs gather early, so that the first can set out while the find is still coming down.
pub fn Cue.gathering_progress(self) -> F64 { @part_done(:sinking, 0.0, 0.68) }

// How long ago the crab with this turn finished its look. It's zero during the look, and before
// that it counts up to the start of it.
pub fn Cue.time_from_look(self, turn: Size) -> F64 {
  now = match @act {
    :sinking => @elapsed - @length
    :inspecting => @elapsed
    else => inspection_length
  }

  start = first_look + look_gap * F64(turn)
  now - now.clamp(start, start + look_length)
}

// The moves are counted through both chains, and each chain has a rush of its own.
pub fn Cue.hop_progress(self, outcome: Outcome, move: Int) -> F64 {
  in_first = outcome.first.moves.size
  if move < in_first { return @part_done(:rushing, hop_gap * F64(move), hop_length) }
  @part_done(:rushing_again, hop_gap * F64(move - in_first), hop_length)
}

pub fn Cue.landings(self, outcome: Outcome) -> Size {
  moves = outcome.moves().size
  var landed: Size = 0
  while landed < moves and @hop_progress(outcome, landed) >= 1.0 { landed += 1 }
  landed
}
