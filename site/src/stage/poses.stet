// Where everything stands in the picture of the pool. This is plain data, which scene.stet draws.
import ../rules/crabs { Crab }
import ../rules/opinions { Fit }
import ../rules/pool { Pool, ShellId }
import ../rules/shells { Shell }

// x and y are a point on the sand, and lift is the height above it.
pub data Spot { x: F64, y: F64, lift: F64 = 0.0, scale: F64 = 1.0 }
pub Spot is vector

// Goes a part of the way, from 0 to 1, with a gentle start and stop.
pub fn Spot.toward(self, goal: Spot, progress: F64) -> Spot {
  self + (goal - self) * (progress * progress * (3.0 - 2.0 * progress))
}

fn Spot.scaled(self, factor: F64) -> Spot { Spot { ..self, scale: @scale * factor } }

// A speech bubble's tail ends this far above a crab's feet, at a scale of 1.
pub const head_height = 66.0

// y is where the bubble sits, which may be well above the speaker.
pub data Remark { text: Text, y: F64 }

pub data CrabPose {
  crab: Crab,
  spot: Spot,
  fit: Fit,
  name_scale: F64,
  is_bare: Bool = false,
  is_walking: Bool = false,
  shows_name: Bool = true,
  remark: Remark? = none,
}

pub data ShellPose { id: ShellId, shell: Shell, spot: Spot }
pub data Tableau { crabs: List<CrabPose> = [], shells: List<ShellPose> = [] }

// Each crab keeps to its own patch of sand, so it's easy to find whatever shell it's in.
pub table haunt_of(crab: Crab) -> Spot {
  :duchess => Spot { x: 480.0, y: 452.0 }
  :barnaby => Spot { x: 764.0, y: 300.0 }
  :marge   => Spot { x: 120.0, y: 448.0 }
  :otis    => Spot { x: 400.0, y: 280.0 }
  :clem    => Spot { x: 836.0, y: 444.0 }
  :fitz    => Spot { x: 228.0, y: 290.0 }
  :juno    => Spot { x: 584.0, y: 292.0 }
  :wren    => Spot { x: 668.0, y: 428.0 }
  :pip     => Spot { x: 308.0, y: 424.0 }
}

// The view draws back as the family grows, though not so fast that the growth doesn't show.
pub fn scale_for(size: Size, pool: Pool) -> F64 {
  average = F64(pool.sizes.sum()) / 9.0
  (F64(size) + 12.0) / (19.0 + 0.72 * average)
}

// A millimeter is too little to see, so a poor fit is exaggerated.
table bulge(fit: Fit) -> F64 {
  :bursting       => 1.16
  :tight          => 1.08
  :snug           => 0.96
  :roomy or :huge => 0.9
}

pub fn crab_scale(pool: Pool, crab: Crab, home: ShellId) -> F64 {
  scale_for(pool.size_of(crab), pool) * bulge(pool.opinion(crab, home).fit)
}

pub fn crab_pose(pool: Pool, crab: Crab, home: ShellId, spot: Spot) -> CrabPose {
  CrabPose {
    crab,
    fit: pool.opinion(crab, home).fit,
    // A name shrinks less than the view does, and never so far that it can't be read.
    name_scale: max(spot.scale.sqrt(), 0.8),
    spot: spot.scaled(crab_scale(pool, crab, home)),
  }
}

pub fn shell_pose(pool: Pool, id: ShellId, spot: Spot) -> ShellPose {
  ShellPose { id, shell: pool.shells[id], spot: spot.scaled(scale_for(pool.shells[id].size, pool)) }
}

// The ledge is at the back of the pool, and even the largest shell has to fit in its place there.
pub fn ledge_spot(pool: Pool, ledge: [ShellId], id: ShellId) -> Spot {
  place = ledge.find(id) else panic("it isn't on the ledge")
  scale = min(0.65, 0.85 / scale_for(pool.shells[id].size, pool))
  Spot { x: 98.0 + 96.0 * F64(place), y: 111.0, scale }
}

pub fn at_rest(pool: Pool, ledge: [ShellId] = []) -> Tableau {
  Tableau {
    crabs: Crab.all.map(crab => crab_pose(pool, crab, pool.home_of(crab), haunt_of(crab))),
    shells: ledge.map(id => shell_pose(pool, id, ledge_spot(pool, ledge, id)))
      + Crab.all.map(crab => shell_pose(pool, pool.home_of(crab), haunt_of(crab))),
  }
}
