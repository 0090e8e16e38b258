// Where everyone is at each moment of the show. The shells follow paths of their own, and a crab is
// either in a shell or hopping between two.
import math { pi }
import ../rules/crabs { Crab }
import ../rules/exchange { Exchange }
import ../rules/pool { ShellId }
import ./poses { CrabPose, Spot, Tableau }
import ./script { Cue }
import ./voices

const clearing = Spot { x: 455.0, y: 372.0 }
const line_width = 940.0
const width_in_line = 114.0

pub fn tableau_at(outcome: Exchange, cue: Cue) -> Tableau {
  pool = outcome.before
  cast = [outcome.find] + pool.line_up().map(crab => pool.home_of(crab))
  line = line_spots(cast.map(id => poses.scale_for(pool.shells[id].size, pool)))
  var spots = Map<ShellId, Spot>()
  for place, id in cast {
    start = match pool.resident(id) {
      some(crab) => inspecting(crab, place - 1, cue)
      none => sinking(cue)
    }

    spots[id] =
      leaving(start.toward(line[place], cue.line_progress()), outcome.after.resident(id), cue)
  }

  Tableau {
    crabs: Crab.all.map(crab => pose_of(crab, outcome, spots, cue)),
    shells: cast.map(id => poses.shell_pose(pool, id, spots[id])),
  }
}

// The line is drawn from as far back as it takes to fit everyone in.
fn line_spots(scales: [F64]) -> List<Spot> {
  zoom = line_width / (width_in_line * math.sum(scales))
  var spots = List<Spot>(), left = 26.0
  for scale in scales {
    width = width_in_line * scale * zoom
    spots.push(Spot { x: left + 0.42 * width, y: 398.0, scale: zoom })
    left += width
  }

  spots
}

fn sinking(cue: Cue) -> Spot {
  height = (1.0 - cue.progress(:sinking)).powi(2)
  Spot { ..clearing, x: clearing.x + 40.0 * (height * 7.0).sin(), lift: 400.0 * height }
}

// A crab backs away as the find comes down, and then darts in for a look when its turn comes.
fn inspecting(crab: Crab, place: Int, cue: Cue) -> Spot {
  haunt = poses.haunt_of(crab)
  side = (haunt.x - clearing.x).sign()
  ringside = Spot { ..haunt, x: clearing.x + side * 115.0 + 0.74 * (haunt.x - clearing.x) }
  up_close = Spot { x: clearing.x + 10.0 + side * 85.0, y: (haunt.y + 3.0 * clearing.y) / 4.0 }
  nearness = 1.0 - (2.0 * cue.inspection_progress(place) - 1.0).abs()
  haunt.toward(ringside, cue.progress(:sinking)).toward(up_close, nearness)
}

// A shell goes home with its new tenant, or else floats away.
fn leaving(spot: Spot, tenant: Crab?, cue: Cue) -> Spot {
  match tenant {
    some(crab) => spot.toward(poses.haunt_of(crab), cue.progress(:dispersing))
    none => {
      drift = (cue.progress(:cheering) + cue.progress(:dispersing)) / 2.0
      spot.toward(Spot { ..spot, x: (spot.x + clearing.x) / 2.0, lift: 430.0 }, drift)
    }
  }
}

fn pose_of(crab: Crab, outcome: Exchange, spots: Map<ShellId, Spot>, cue: Cue) -> CrabPose {
  pool = outcome.before
  var home = pool.home_of(crab)
  for i, move in outcome.moves {
    progress = cue.hop_progress(i)
    if move.crab != crab or progress <= 0.0 { continue }
    if progress < 1.0 {
      spot = Spot {
        ..spots[home].toward(spots[move.to], progress),
        lift: 105.0 * (pi * progress).sin(),
      }

      return CrabPose {
        ..poses.crab_pose(pool, crab, move.to, spot),
        is_bare: true,
        is_walking: true,
      }
    }

    home = move.to
  }

  CrabPose {
    ..poses.crab_pose(pool, crab, home, spots[home]),
    is_walking: cue.act is not (:rushing | :cheering),
    remark: remark_of(crab, home, outcome, cue),
  }
}

fn remark_of(crab: Crab, home: ShellId, outcome: Exchange, cue: Cue) -> Text? {
  pool = outcome.before
  match cue.act {
    :inspecting if cue.inspection_progress(try pool.line_up().find(crab)) > 0.7 =>
      voices.verdict(pool, crab, outcome.find)
    :rushing | :cheering if home != pool.home_of(crab) => "♥{pool.opinion(crab, home).hearts}"
    else => none
  }
}
