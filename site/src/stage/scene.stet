// The picture of the pool. Clicking a crab here is a shortcut for its Feed button, which is what a
// keyboard or a screen reader uses.
import ../art/crab_art
import ../art/scenery
import ../art/shell_art
import ../game
import ./poses { CrabPose, Remark, ShellPose, Spot, Tableau }

pub view Scene(tableau: Tableau) {
  <svg
    id="scene"
    data-show=""
    data-landmark=""
    class="scene"
    class.hungry={not game.season.is_settled()}
    viewBox="0 0 {scenery.width} {scenery.height}"
    role="img"
    aria-label="The tide pool"
  >
    <scenery.Backdrop/>
    for pose in tableau.shells key pose.id { <PlacedShell pose={pose}/> }
    for pose in tableau.crabs key pose.crab { <PlacedCrab pose={pose}/> }
    for pose in tableau.crabs key pose.crab {
      if pose.remark is some(remark) { <Bubble remark={remark} speaker={pose.spot}/> }
    }
  </svg>
}

fn on_sand(spot: Spot) -> Text { "translate({spot.x.to_fixed(1)} {spot.y.to_fixed(1)})" }

fn raised(spot: Spot) -> Text {
  "translate(0 {(-spot.lift).to_fixed(1)}) scale({spot.scale.to_fixed(3)})"
}

view PlacedShell(pose: ShellPose) {
  live scale = pose.spot.scale

  <g
    role="presentation"
    data-shell={pose.shell.title()}
    class.on-ledge={game.ledge.has(pose.id)}
    class.set-out={not game.season.is_settled() and game.season.spare_out == pose.id}
    on.click={if game.pool.resident(pose.id) is some(crab) { game.feed(crab) }}
    transform={on_sand(pose.spot)}
  >
    <ellipse
      class="shadow"
      cx={8.0 * @scale}
      rx={50.0 * @scale}
      ry={8.0 * @scale}
      opacity={max(0.2 - pose.spot.lift / 1500.0, 0.0)}
    />
    <g transform={raised(pose.spot)}><shell_art.Drawing shell={pose.shell}/></g>
  </g>
}

view PlacedCrab(pose: CrabPose) {
  <g
    role="presentation"
    data-crab={pose.crab.title}
    on.click={game.feed(pose.crab)}
    transform={on_sand(pose.spot)}
  >
    <g transform={raised(pose.spot)}>
      <crab_art.Drawing
        crab={pose.crab}
        fit={pose.fit}
        is_bare={pose.is_bare}
        is_walking={pose.is_walking}
      />
    </g>
    if pose.shows_name {
      <text
        class="name"
        class.cramped={not pose.fit.is_comfy}
        y="30"
        transform="scale({pose.name_scale})"
      >
        {pose.crab.title}
      </text>
    }
    if not game.season.is_settled() { <Growth key={game.season.visit} pose={pose}/> }
  </g>
}

// Each of these plays its animation once, when it's first drawn.
view Growth(pose: CrabPose) {
  live overhead = -72.0 * pose.spot.scale
  live spurt = game.season.spurts[Int(pose.crab)]

  if @spurt > 0 {
    <text class="gain" x="-14" y={@overhead}>"+{@spurt} mm"</text>
  }
  for snack in 0..game.snacks_for(pose.crab) key snack {
    <path class="morsel" d="M-18 -34 a7 7 0 1 0 4 12"/>
    <text class="gain" x="-14" y={@overhead}>"Yum! +1 mm"</text>
  }
}

view Bubble(remark: Remark, speaker: Spot) {
  live width = 20.0 + 8.8 * F64(remark.text.char_count())
  live rise = speaker.y - poses.head_height * speaker.scale - remark.y

  <g transform={on_sand(Spot { x: speaker.x - 16.0 * speaker.scale, y: remark.y })}>
    <line class="stem" y1="-4" y2={@rise}/>
    <g class="remark">
      <path d="M-7 -9 L0 0 7 -9 Z"/>
      <rect x={-@width / 2.0} y="-38" width={@width} height="30" rx="15"/>
      <text y="-17">{remark.text}</text>
    </g>
  </g>
}
