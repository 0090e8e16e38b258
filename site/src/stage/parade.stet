// How the crabs inspect the find without getting in each other's way. They gather in a row at the
// front. One by one they go up a lane to the find, and on to a row at the back, where they say what
// they think. The route is one-way and they all keep the same pace, so none catches up with
// another. The smallest goes first and farthest, which leaves the back row in order of size.
import math
import ../rules/crabs { Crab }
import ../rules/pool { Pool }
import ./poses { Spot }
import ./script { Cue }

const front_y = 462.0
const lane_y = 365.0
const back_y = 255.0

// Both rows begin level with the place where a crab stops to look.
const lookout_x = 190.0
const find_x = 86.0

// A crab of this scale just fits in the lane.
const largest_scale = 1.15

// At this many units a second, the gap between two turns keeps crabs apart even round a corner.
const pace = 800.0

// The view draws back until the largest crab fits in the lane.
fn zoom_for(pool: Pool) -> F64 {
  scales = Crab.all.map(crab => poses.crab_scale(pool, crab, pool.home_of(crab)))
  var zoom = 0.8
  for scale in scales { zoom = min(zoom, largest_scale / scale) }
  zoom
}

pub fn find_spot(pool: Pool) -> Spot { Spot { x: find_x, y: lane_y, scale: zoom_for(pool) } }

// A longer name needs more of the row.
fn width_in_row(crab: Crab) -> F64 { 56.0 + 6.5 * F64(crab.title.size) }

fn x_in_row(row: [Crab], crab: Crab) -> F64 {
  ahead = math.sum(row[..place_in(row, crab)].map(width_in_row))
  lookout_x + ahead + (width_in_row(crab) - width_in_row(row[0])) / 2.0
}

fn place_in(row: [Crab], crab: Crab) -> Size {
  row.find(crab) else panic("every crab is in the row")
}

pub type Stage = gathering | waiting | walking | looking | done
pub data Marcher { spot: Spot, stage: Stage }

pub fn marcher(pool: Pool, crab: Crab, cue: Cue) -> Marcher {
  lookout = Spot { x: lookout_x, y: lane_y, scale: zoom_for(pool) }

  // The front row is in the order of their haunts, so nobody crosses anyone to get there.
  front_row = Crab.all.sorted_by(other => poses.haunt_of(other).x)
  start = Spot { ..lookout, x: x_in_row(front_row, crab), y: front_y }
  if cue.gathering_progress() < 1.0 {
    spot = poses.haunt_of(crab).toward(start, cue.gathering_progress())
    return Marcher { spot, stage: :gathering }
  }

  back_row = pool.line_up()
  finish = Spot { ..lookout, x: x_in_row(back_row, crab), y: back_y }
  distance = pace * cue.time_from_look(place_in(back_row.reversed(), crab))
  if distance == 0.0 { return Marcher { spot: lookout, stage: :looking } }
  if distance < 0.0 {
    spot = along([lookout, Spot { ..start, y: lane_y }, start], -distance)
      else return Marcher { spot: start, stage: :waiting }
    return Marcher { spot, stage: :walking }
  }

  spot = along([lookout, Spot { ..lookout, y: back_y }, finish], distance)
    else return Marcher { spot: finish, stage: :done }
  Marcher { spot, stage: :walking }
}

// The spot that's this far along a route, or none if the route is shorter than that.
fn along(route: [Spot], distance: F64) -> Spot? {
  var left = distance
  for i in 1..route.size {
    leg = route[i] - route[i - 1]
    length = leg.x.hypot(leg.y)
    if left < length { return route[i - 1] + leg * (left / length) }
    left -= length
  }

  none
}

// The bubbles float clear of the tallest crab, at two heights in turn, since they're wider than a
// place in the row.
pub fn remark_y(pool: Pool, crab: Crab) -> F64 {
  back_y - poses.head_height * largest_scale - 45.0 * F64(place_in(pool.line_up(), crab) % 2)
}
