// Where everyone is at each moment of the show. The shells follow paths of their own, and a crab is
// either in a shell or hopping between two.
import math { pi }
import ../rules/crabs { Crab }
import ../rules/outcomes { Outcome }
import ../rules/pool { Pool, ShellId }
import ./parade
import ./poses { CrabPose, Remark, Spot, Tableau }
import ./script { Cue }
import ./voices

const middle_x = 455.0
const line_width = 940.0
const width_in_line = 114.0

// A spare lands behind the middle of the line, where every crab can hop to it.
const spare_landing = Spot { x: 500.0, y: 262.0 }

// The spares are those that were on the ledge when the find came home.
pub fn tableau_at(outcome: Outcome, spares: [ShellId], cue: Cue) -> Tableau {
  pool = outcome.before()
  cast = [outcome.first.find] + pool.line_up().map(crab => pool.home_of(crab))
  line = line_spots(cast.map(id => room_in_line(pool, id)))
  var spots = Map<ShellId, Spot>()
  for place, id in cast {
    start = match pool.resident(id) {
      some(crab) => parade.marcher(pool, crab, cue).spot
      none => sinking(parade.find_spot(pool), cue)
    }

    spots[id] =
      leaving(start.toward(line[place], cue.line_progress()), outcome.after().resident(id), cue)
  }

  for id in spares {
    spots[id] = spare_spot(outcome, spares, id, line[0].scale, cue)
  }

  Tableau {
    crabs: Crab.all.map(crab => pose_of(crab, outcome, spots, cue)),
    shells: (spares + cast).map(id => poses.shell_pose(pool, id, spots[id])),
  }
}

// A place in the line fits its shell, and also a crab that's far too big for that, and its name.
fn room_in_line(pool: Pool, id: ShellId) -> F64 {
  shell_scale = poses.scale_for(pool.shells[id].size, pool)
  crab = pool.resident(id) else return shell_scale
  max(shell_scale, max(0.6 * poses.crab_scale(pool, crab, id), 0.175 * F64(crab.title.size)))
}

// The line is drawn from as far back as it takes to fit everyone in.
fn line_spots(scales: [F64]) -> List<Spot> {
  zoom = line_width / (width_in_line * math.sum(scales))
  var spots = List<Spot>(), left = 26.0
  for scale in scales {
    width = width_in_line * scale * zoom
    spots.push(Spot { x: left + 0.42 * width, y: 398.0, scale: zoom })
    left += width
  }

  spots
}

fn sinking(landing: Spot, cue: Cue) -> Spot {
  height = (1.0 - cue.progress(:sinking)).powi(2)
  Spot { ..landing, x: landing.x + 40.0 * (height * 7.0).sin(), lift: 400.0 * height }
}

// A shell goes home with its new tenant, or else floats away.
fn leaving(spot: Spot, tenant: Crab?, cue: Cue) -> Spot {
  match tenant {
    some(crab) => spot.toward(poses.haunt_of(crab), cue.progress(:dispersing))
    none => {
      drift = (cue.progress(:cheering) + cue.progress(:dispersing)) / 2.0
      spot.toward(Spot { ..spot, x: (spot.x + middle_x) / 2.0, lift: 430.0 }, drift)
    }
  }
}

// The spare that's set out comes down after the first rush. It goes home with its new tenant, and
// any spare that's empty ends up on the ledge.
fn spare_spot(outcome: Outcome, spares: [ShellId], id: ShellId, zoom: F64, cue: Cue) -> Spot {
  pool = outcome.after()
  var spot = poses.ledge_spot(pool, spares, id)
  if outcome.spare() == id {
    spot = spot.toward(Spot { ..spare_landing, scale: zoom }, cue.progress(:lowering_spare))
  }

  goal = match pool.resident(id) {
    some(crab) => poses.haunt_of(crab)
    none => poses.ledge_spot(pool, spares.filter(spare => pool.is_vacant(spare)), id)
  }

  spot.toward(goal, cue.progress(:dispersing))
}

fn pose_of(crab: Crab, outcome: Outcome, spots: Map<ShellId, Spot>, cue: Cue) -> CrabPose {
  pool = outcome.before()
  var home = pool.home_of(crab)
  for i, move in outcome.moves() {
    progress = cue.hop_progress(outcome, i)
    if move.crab != crab or progress <= 0.0 { continue }
    if progress < 1.0 {
      spot = Spot {
        ..spots[home].toward(spots[move.to], progress),
        lift: 105.0 * (pi * progress).sin(),
      }

      return CrabPose {
        ..poses.crab_pose(pool, crab, move.to, spot),
        is_bare: true,
        is_walking: true,
      }
    }

    home = move.to
  }

  pose = poses.crab_pose(pool, crab, home, spots[home])
  match cue.act {
    :sinking | :inspecting => in_parade(pose, outcome, cue)
    :lining_up | :dispersing => CrabPose { ..pose, is_walking: true }
    :rushing | :lowering_spare | :rushing_again | :cheering if home != pool.home_of(crab) => {
      y = pose.spot.y - poses.head_height * pose.spot.scale
      CrabPose { ..pose, remark: Remark { text: "♥{pool.opinion(crab, home).hearts}", y } }
    }
    else => pose
  }
}

// Only a crab that's standing in a row has room for its name.
fn in_parade(pose: CrabPose, outcome: Outcome, cue: Cue) -> CrabPose {
  pool = outcome.before()
  match parade.marcher(pool, pose.crab, cue).stage {
    :gathering | :walking => CrabPose { ..pose, is_walking: true, shows_name: false }
    :looking => CrabPose { ..pose, shows_name: false }
    :waiting => pose
    :done => {
      text = voices.verdict(pool, pose.crab, outcome.first.find)
      CrabPose { ..pose, remark: Remark { text, y: parade.remark_y(pool, pose.crab) } }
    }
  }
}
