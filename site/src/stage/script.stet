// The timing of the show that replays an exchange. All times are in seconds.

pub type Act = sinking | inspecting | lining_up | rushing | cheering | dispersing

// A moment in the show. `elapsed` and `length` are those of the act.
pub data Cue { act: Act, elapsed: F64, length: F64 }

// Each crab jumps while the one ahead is still in the air. A hop is shorter than two gaps, so a
// crab that moves twice has landed before it has to jump again.
const hop_gap = 0.36
const hop_length = 0.6

// In the inspection, each crab stops at the find for a look, and the next isn't far behind.
const first_look = 0.4
const look_gap = 0.35
const look_length = 0.14

table length_of(act: Act, moves: Size) -> F64 {
  :sinking    | _ => 1.3
  :inspecting | _ => 4.5
  :lining_up  | _ => 1.4
  :rushing    | 0 => 0.0
  :rushing    | _ => hop_gap * F64(moves) + hop_length
  :cheering   | _ => 1.3
  :dispersing | _ => 1.2
}

// Returns none once the show is over.
pub fn cue_at(seconds: F64, moves: Size) -> Cue? {
  var elapsed = seconds
  for act in Act.all {
    length = length_of(act, moves)
    if elapsed < length { return Cue { act, elapsed, length } }
    elapsed -= length
  }

  none
}

// How far a part of an act has got, from 0 before it starts to 1 after it ends.
fn Cue.part_done(self, act: Act, start: F64, length: F64) -> F64 {
  if Int(@act) < Int(act) { return 0.0 }
  if Int(@act) > Int(act) { return 1.0 }
  ((@elapsed - start) / length).clamp(0.0, 1.0)
}

pub fn Cue.progress(self, act: Act) -> F64 { @part_done(act, 0.0, @length) }

// The line stands still for a moment before the rush.
pub fn Cue.line_progress(self) -> F64 { @part_done(:lining_up, 0.0, 0.9) }

// The crabs gather early, so that the first can set out while the find is still coming down.
pub fn Cue.gathering_progress(self) -> F64 { @part_done(:sinking, 0.0, 0.68) }

// How long ago the crab with this turn finished its look. It's zero during the look, and before
// that it counts up to the start of it.
pub fn Cue.time_from_look(self, turn: Size) -> F64 {
  now = match @act {
    :sinking => @elapsed - @length
    :inspecting => @elapsed
    else => length_of(:inspecting, 0)
  }

  start = first_look + look_gap * F64(turn)
  now - now.clamp(start, start + look_length)
}

pub fn Cue.hop_progress(self, move: Int) -> F64 {
  @part_done(:rushing, hop_gap * F64(move), hop_length)
}

pub fn Cue.landings(self, moves: Size) -> Size {
  var landed: Size = 0
  while landed < moves and @hop_progress(landed) >= 1.0 { landed += 1 }
  landed
}
