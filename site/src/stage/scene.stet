// The picture of the pool.
import ../art/crab_art
import ../art/scenery
import ../art/shell_art
import ./poses { CrabPose, ShellPose, Spot, Tableau }

pub view Scene(tableau: Tableau) {
  <svg
    class="scene"
    viewBox="0 0 {scenery.width} {scenery.height}"
    role="group"
    aria-label="The tide pool"
  >
    <scenery.Backdrop/>
    for pose in tableau.shells key pose.id { <PlacedShell pose={pose}/> }
    for pose in tableau.crabs key pose.crab { <PlacedCrab pose={pose}/> }
  </svg>
}

fn on_sand(spot: Spot) -> Text { "translate({spot.x.to_fixed(1)} {spot.y.to_fixed(1)})" }

fn raised(spot: Spot) -> Text {
  "translate(0 {(-spot.lift).to_fixed(1)}) scale({spot.scale.to_fixed(3)})"
}

view PlacedShell(pose: ShellPose) {
  live scale = pose.spot.scale

  <g data-shell={pose.shell.title()} transform={on_sand(pose.spot)}>
    <ellipse class="shadow" cx={8.0 * @scale} rx={50.0 * @scale} ry={8.0 * @scale}/>
    <g transform={raised(pose.spot)}><shell_art.Drawing shell={pose.shell}/></g>
  </g>
}

view PlacedCrab(pose: CrabPose) {
  <g data-crab={pose.crab.title} transform={on_sand(pose.spot)}>
    <g transform={raised(pose.spot)}><crab_art.Drawing crab={pose.crab} fit={pose.fit}/></g>
    <text class="name" class.cramped={not pose.fit.is_comfy} y="28">{pose.crab.title}</text>
  </g>
}
