// Where everything stands in the picture of the pool. This is plain data, which scene.stet draws.
import ../rules/crabs { Crab }
import ../rules/opinions { Fit }
import ../rules/pool { Pool, ShellId }
import ../rules/shells { Shell }

// x and y are a point on the sand, and lift is the height above it.
pub data Spot { x: F64, y: F64, lift: F64 = 0.0, scale: F64 = 1.0 }
pub Spot is vector

fn Spot.scaled(self, factor: F64) -> Spot { Spot { ..self, scale: @scale * factor } }

pub data CrabPose { crab: Crab, spot: Spot, fit: Fit }
pub data ShellPose { id: ShellId, shell: Shell, spot: Spot }
pub data Tableau { crabs: List<CrabPose> = [], shells: List<ShellPose> = [] }

// These are far enough apart that no two crabs overlap, even at the end of the summer.
pub table haunt_of(crab: Crab) -> Spot {
  :duchess => Spot { x: 480.0, y: 452.0 }
  :barnaby => Spot { x: 760.0, y: 296.0 }
  :marge   => Spot { x: 128.0, y: 438.0 }
  :otis    => Spot { x: 392.0, y: 284.0 }
  :clem    => Spot { x: 836.0, y: 444.0 }
  :fitz    => Spot { x: 214.0, y: 304.0 }
  :juno    => Spot { x: 580.0, y: 306.0 }
  :wren    => Spot { x: 668.0, y: 428.0 }
  :pip     => Spot { x: 308.0, y: 424.0 }
}

// The view draws back as the family grows, though not so fast that the growth doesn't show.
pub fn scale_for(size: Size, pool: Pool) -> F64 {
  average = F64(pool.sizes.sum()) / 9.0
  (F64(size) + 12.0) / (19.0 + 0.72 * average)
}

// A millimeter is too little to see, so a poor fit is exaggerated.
table bulge(fit: Fit) -> F64 {
  :bursting       => 1.16
  :tight          => 1.08
  :snug           => 0.96
  :roomy or :huge => 0.9
}

pub fn crab_pose(pool: Pool, crab: Crab, spot: Spot) -> CrabPose {
  fit = pool.opinion_of_home(crab).fit
  CrabPose { crab, fit, spot: spot.scaled(scale_for(pool.size_of(crab), pool) * bulge(fit)) }
}

pub fn shell_pose(pool: Pool, id: ShellId, spot: Spot) -> ShellPose {
  ShellPose { id, shell: pool.shells[id], spot: spot.scaled(scale_for(pool.shells[id].size, pool)) }
}

pub fn at_rest(pool: Pool) -> Tableau {
  Tableau {
    crabs: Crab.all.map(crab => crab_pose(pool, crab, haunt_of(crab))),
    shells: Crab.all.map(crab => shell_pose(pool, pool.home_of(crab), haunt_of(crab))),
  }
}
