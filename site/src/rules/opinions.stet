// What it means for a crab to prefer one shell to another.
import ./crabs { Crab }
import ./shells { Shell }

pub const max_hearts = 10

// A crab can't carry a shell that has more millimeters to spare than this.
pub const max_room = 6

pub table Fit | label: Str | hearts: Int | is_comfy: Bool {
  bursting    | "bursting" | 0           | false
  tight       | "tight"    | 2           | false
  snug        | "snug"     | 6           | true
  roomy       | "roomy"    | 4           | true
  huge        | "too big"  | 0           | false
}

pub fn fit_with(room: Int) -> Fit {
  if room < -2 { return :bursting }
  if room < 0 { return :tight }
  if room <= 3 { return :snug }
  if room <= max_room { :roomy } else { :huge }
}

// One crab's view of one shell. Its room is negative if the crab has outgrown it.
pub data Opinion { room: Int, fit: Fit, hearts: Int }

pub fn opinion_of(crab: Crab, size: Size, shell: Shell) -> Opinion {
  claim 0 <= result.hearts <= max_hearts
  claim result.fit.is_comfy == (size <= shell.size <= size + 6)

  room = Int(shell.size) - size
  fit = fit_with(room)
  Opinion { room, fit, hearts: fit.hearts + crab.taste_for(shell.species) }
}

// A crab stays where it is on a tie, and never takes a shell that it can't enter or carry.
pub fn Opinion.beats(self, other: Opinion) -> Bool { @fit.is_comfy and @hearts > other.hearts }
