// A shell is drawn as a row of shrinking whorls. The origin is on the ground below its opening.
import ../rules/shells { Shell, Species }

// Markings are strokes across a whorl, which is a circle of radius 32 with the apex to its right.
table Marking | path: Str | width: F64 {
  swirl       | "M4 0 a4 4 0 0 1 8 0 a9 9 0 0 1 -18 0 a14 14 0 0 1 28 0 a20 20 0 0 1 -40 0 a25 25 0 0 1 30 -24" | 3.5
  bands       | "M-12 -34 q14 34 0 68 M3 -34 q14 34 0 68 M17 -34 q14 34 0 68" | 6.0
  threads     | "M-14 -34 q14 34 0 68 M-5 -34 q14 34 0 68 M4 -34 q14 34 0 68 M13 -34 q14 34 0 68 M21 -34 q14 34 0 68" | 2.2
  ribs        | "M-34 -14 q34 -20 68 0 M-34 -6 q34 -10 68 0 M-34 1 h68 M-34 8 q34 10 68 0 M-34 16 q34 20 68 0" | 4.2
  zigzags     | "M-8 -34 l8 9 -8 9 8 9 -8 9 8 9 -8 9 8 9 M5 -34 l8 9 -8 9 8 9 -8 9 8 9 -8 9 8 9 M18 -34 l8 9 -8 9 8 9 -8 9 8 9 -8 9 8 9" | 3.4
  spots       | "M-8 -22 h1 M8 -22 h1 M22 -14 h1 M1 -9 h1 M14 -3 h1 M26 2 h1 M2 7 h1 M17 15 h1 M3 23 h1" | 7.5
}

table Spines | path: Str {
  smooth     | ""
  rays       | "M-22 -20 L-26 -44 -9 -29 0 -53 9 -29 27 -43 23 -18 44 -14 28 0 23 18 25 38 9 29 0 42 -9 28 Z"
  fronds     | "M-24 -18 Q-34 -32 -28 -46 Q-24 -32 -12 -28 Q-12 -48 2 -58 Q-2 -40 6 -30 Q14 -44 29 -46 Q20 -34 23 -20 L23 20 Q22 32 28 42 Q14 38 8 30 Q2 36 3 45 Q-8 38 -10 28 Z"
  points     | "M-14 -27 L-6 -46 0 -31 11 -48 13 -28 27 -41 24 -18 24 18 27 39 13 28 9 43 0 30 Z"
  knobs      | "M-24 -20 Q-24 -50 -8 -30 Q4 -66 13 -28 Q36 -48 26 -16 L26 16 Q34 46 13 28 Q2 54 -6 28 Z"
}

// Each whorl is `taper` times as large as the last, and `pitch` further along.
data Build { whorls: Int, taper: F64, pitch: F64, marking: Marking, spines: Spines = :smooth }

table build_of(species: Species) -> Build {
  :moon       => Build { whorls: 1, taper: 0.5, pitch: 20.0, marking: :swirl }
  :turban     => Build { whorls: 3, taper: 0.62, pitch: 20.0, marking: :bands }
  :bubble     => Build { whorls: 2, taper: 0.45, pitch: 23.0, marking: :threads }
  :nerite     => Build { whorls: 2, taper: 0.55, pitch: 19.0, marking: :zigzags }
  :wentletrap => Build { whorls: 6, taper: 0.7, pitch: 28.0, marking: :ribs }
  :whelk      => Build { whorls: 6, taper: 0.66, pitch: 28.0, marking: :bands }
  :auger      => Build { whorls: 10, taper: 0.79, pitch: 20.0, marking: :threads }
  :miter      => Build { whorls: 7, taper: 0.73, pitch: 23.0, marking: :spots }
  :star       => Build { whorls: 1, taper: 0.5, pitch: 20.0, marking: :swirl, spines: :rays }
  :murex      => Build { whorls: 4, taper: 0.56, pitch: 28.0, marking: :ribs, spines: :fronds }
  :crown      => Build { whorls: 3, taper: 0.58, pitch: 26.0, marking: :bands, spines: :points }
  :conch      => Build { whorls: 4, taper: 0.58, pitch: 27.0, marking: :spots, spines: :knobs }
}

// Every drawing of a shell refers to these, so the page draws them once.
pub view SharedShapes() {
  <svg class="shared" aria-hidden="true">
    <defs>
      <clipPath id="whorl"><circle r="31"/></clipPath>
      <radialGradient id="gloss" cx="0.55" cy="0.22" r="0.85">
        <stop offset="0" stop-color="#fff" stop-opacity="0.5"/>
        <stop offset="0.45" stop-color="#fff" stop-opacity="0"/>
        <stop offset="1" stop-color="#2a1840" stop-opacity="0.32"/>
      </radialGradient>
    </defs>
  </svg>
}

pub view Drawing(shell: Shell) {
  live build = build_of(shell.species)

  <g class="shell" class.heavy={shell.species.weight == :heavy} style.--hue={shell.tint.hue}>
    <g transform="translate(22 -33) rotate(-42)">
      for turn in reverse 0..@build.whorls { <Whorl build={@build} turn={turn}/> }
    </g>
    <Mouth
      width={if shell.species.opening == :round { 16.0 } else { 6.5 }}
      is_thick={shell.species.weight == :heavy}
    />
  </g>
}

view Whorl(build: Build, turn: Int) {
  live scale = build.taper.powi(turn)
  live offset = build.pitch * (1.0 - @scale) / (1.0 - build.taper)

  <g transform="translate({@offset} 0) scale({@scale})" stroke-width={1.8 / @scale}>
    if build.spines != :smooth { <path class="spines" d={build.spines.path}/> }
    <circle class="wall" r="32"/>
    <path
      class="marking"
      d={build.marking.path}
      stroke-width={build.marking.width}
      clip-path="url(#whorl)"
    />
    <circle r="32" fill="url(#gloss)"/>
  </g>
}

view Mouth(width: F64, is_thick: Bool) {
  live lip = if is_thick { 6.0 } else { 2.5 }

  <g transform="translate(2 -23) rotate(-18)">
    <ellipse class="lip" rx={width + @lip} ry={17.0 + @lip}/>
    <ellipse class="hollow" rx={width} ry="17"/>
  </g>
}

pub view Portrait(shell: Shell) {
  live frame = match shell.species.shape {
    :dome => "-27 -84 96 96"
    :spire => "-24 -104 116 116"
    :spiky => "-28 -91 106 106"
  }

  <svg class="portrait" viewBox={@frame} aria-hidden="true"><Drawing shell={shell}/></svg>
}
