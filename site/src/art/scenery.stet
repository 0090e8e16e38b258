// The tide pool without its crabs, seen from the side.
import random

pub const width = 1000.0
pub const height = 500.0

data Speck { x: Int, y: Int, radius: Int }

fn scatter(seed: Int, count: Size) -> List<Speck> {
  var rng = random.new(seed)
  List.filled_by(count, _ => Speck {
    x: rng.between(40, 960),
    y: rng.between(250, 495),
    radius: rng.between(2, 6),
  })
}

const pebbles = scatter(3, 46)
const bubbles = scatter(11, 9)

pub view Backdrop() {
  <defs>
    <linearGradient id="water" x2="0" y2="1">
      <stop offset="0" stop-color="#7fdad6"/>
      <stop offset="0.45" stop-color="#2b9db0"/>
    </linearGradient>
    <linearGradient id="sand" x2="0" y2="1">
      <stop offset="0" stop-color="#8fc9b8"/>
      <stop offset="0.35" stop-color="#d9ddb6"/>
      <stop offset="1" stop-color="#f3dfae"/>
    </linearGradient>
    <linearGradient id="sunbeam" x2="0" y2="1">
      <stop offset="0" stop-color="#fffbe0" stop-opacity="0.4"/>
      <stop offset="1" stop-color="#fffbe0" stop-opacity="0"/>
    </linearGradient>
  </defs>
  <rect width={width} height="80" fill="#fdeccb"/>
  <circle cx="730" cy="46" r="30" fill="#ffd27a"/>
  <path
    class="surface"
    d="M-200 46 q50 -12 100 0 {"t100 0 ".repeat(13)} V500 H-200 Z"
    fill="url(#water)"
  />
  <path
    fill="#2790a5"
    d="M90 240 Q150 130 250 178 Q300 150 350 200 Q420 176 470 214 Q560 190 610 200 Q680 128 770 172 Q850 130 920 240 Z"
  />
  <Fish/>
  <Kelp x={172} y={232} scale={1.0}/>
  <Kelp x={208} y={226} scale={0.68}/>
  <Kelp x={560} y={226} scale={0.5}/>
  <Kelp x={800} y={228} scale={0.78}/>
  <Kelp x={838} y={232} scale={1.05}/>
  <path fill="url(#sand)" d="M0 232 Q200 202 430 218 T1000 218 V500 H0 Z"/>
  for i, pebble in pebbles key i {
    <ellipse
      class="pebble"
      cx={pebble.x}
      cy={pebble.y}
      rx={pebble.radius}
      ry={F64(pebble.radius) * 0.55}
    />
  }
  <path
    class="sunbeams"
    fill="url(#sunbeam)"
    d="M690 50 h60 L640 400 H500 Z M560 50 h30 L390 380 H320 Z M790 50 h26 L790 360 H720 Z M390 50 h44 L230 340 H150 Z"
  />
  <Rocks/>
  <Ledge/>
  <Anemone x={74} y={168} scale={0.9} color="#f79ab4"/>
  <Anemone x={128} y={246} scale={0.6} color="#ffc98a"/>
  <Anemone x={908} y={204} scale={0.8} color="#b8f0c0"/>
  <Starfish/>
  for i, bubble in bubbles key i {
    <circle class="bubble" cx={bubble.x} cy="230" r={bubble.radius} style.--beat={i}/>
  }
}

view Rocks() {
  <path
    fill="#41657b"
    d="M0 14 Q40 0 66 34 Q96 56 88 110 Q122 140 104 200 L0 260 Z M1000 6 Q950 4 938 50 Q904 76 916 130 Q884 160 896 220 L1000 260 Z"
  />
  <path
    fill="#35556c"
    d="M0 150 Q50 140 96 170 Q140 196 132 250 Q70 286 0 278 Z M1000 170 Q930 178 890 208 Q858 228 868 254 Q930 286 1000 282 Z"
  />
  <path
    fill="#2b475e"
    d="M0 250 Q44 244 58 290 Q66 330 0 346 Z M1000 256 Q954 262 946 300 Q944 332 1000 340 Z M0 440 Q40 446 56 500 H0 Z M1000 430 Q956 446 944 500 H1000 Z"
  />
  <path
    fill="#79b78a"
    d="M0 14 Q40 0 66 34 Q50 44 38 32 Q22 46 0 36 Z M1000 6 Q950 4 938 50 Q956 48 964 32 Q984 40 1000 26 Z"
  />
  for (x, y) in [(22, 78), (40, 92), (20, 104), (58, 70), (962, 84), (978, 102), (950, 112)]
      key (x, y) {
    <circle class="barnacle" cx={x} cy={y} r="4.5"/>
  }
}

view Ledge() {
  <g id="ledge">
    <path fill="#35556c" d="M60 112 H262 Q262 130 232 133 Q170 138 140 152 Q118 164 100 166 Z"/>
    <rect fill="#7f9fae" x="56" y="104" width="210" height="14" rx="7"/>
  </g>
}

view Kelp(x: Int, y: Int, scale: F64) {
  <g transform="translate({x} {y}) scale({scale})">
    <g class="swaying" style.--beat={x % 7}>
      <path
        fill="#1f7f78"
        d="M0 0 C-26 -40 4 -62 -14 -100 C-24 -126 -6 -146 -4 -166 C16 -136 0 -122 10 -98 C24 -60 -2 -44 6 0 Z"
      />
      <path
        fill="#46ab84"
        d="M4 0 C6 -30 28 -40 22 -70 C20 -90 32 -102 38 -116 C44 -92 36 -84 40 -66 C44 -36 18 -28 11 0 Z"
      />
    </g>
  </g>
}

view Anemone(x: Int, y: Int, scale: F64, color: Literal) {
  <g transform="translate({x} {y}) scale({scale})">
    <g class="swaying" style.--beat={x % 5}>
      for arm in -4..=4 {
        <path
          class="tentacle"
          stroke={color}
          d="M{arm * 3} -10 Q{arm * 5} -34 {arm * 10} {arm * arm - 48}"
        />
      }
    </g>
    <path fill="#c25f86" d="M-17 4 Q-20 -16 0 -16 T17 4 Q0 9 -17 4 Z"/>
  </g>
}

view Starfish() {
  <g transform="translate(952 232) rotate(16)">
    <path class="starfish" d="M0 -23 L6 -8 22 -7 9 3 14 19 0 10 -14 19 -9 3 -22 -7 -6 -8 Z"/>
    <path class="starfish-dots" d="M0 0 V-20 M0 0 L19 -6 M0 0 L12 16 M0 0 L-12 16 M0 0 L-19 -6"/>
  </g>
}

view Fish() {
  <g class="school">
    for (x, y) in [(420, 104), (456, 122), (396, 132)] key (x, y) {
      <path d="M{x} {y} q-14 -11 -28 -2 l-9 -6 v16 l9 -6 q14 9 28 -2 Z"/>
    }
  </g>
}
