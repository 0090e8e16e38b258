// A crab is drawn facing left, with the same origin as the shell that it leans out of.
import ../rules/crabs { Crab }
import ../rules/opinions { Fit }

table hue_of(crab: Crab) -> Int {
  :duchess => 322
  :barnaby => 8
  :marge   => 346
  :otis    => 200
  :clem    => 27
  :fitz    => 268
  :juno    => 42
  :wren    => 166
  :pip     => 16
}

table mouth_for(fit: Fit) -> Str {
  :snug           => "M-26 -24 q7 8 14 0"
  :roomy or :huge => "M-24 -23 q5 4 10 0"
  :tight          => "M-25 -22 q3 -3 6 0 t6 0"
  :bursting       => "M-25 -19 q6 -8 12 0"
}

pub view Drawing(crab: Crab, fit: Fit, is_bare: Bool = false, is_walking: Bool = false) {
  <g class="crab" class.walking={is_walking} style.--hue={hue_of(crab)} style.--beat={Int(crab)}>
    if is_bare {
      <path
        class="tail"
        d="M-2 -33 C22 -42 44 -28 38 -11 C35 -2 21 -2 21 -11 C24 -9 28 -11 26 -15 C22 -21 10 -12 -2 -9 Z"
      />
    }
    <Limb path="M-18 -12 L-30 -11 -33 0 M-2 -14 L14 -13 19 0" class="legs"/>
    <Limb path="M-12 -10 L-19 -7 -20 1 M-6 -12 L5 -8 7 1" class="legs offbeat"/>
    <Limb path="M-21 -32 L-25 -47 M-10 -33 L-9 -49"/>
    <ellipse class="body" cx="-13" cy="-22" rx="20" ry="14.5"/>
    <ellipse class="cheek" cx="-5" cy="-25" rx="4" ry="2.8"/>
    <path class="mouth" d={mouth_for(fit)}/>
    <Eye x={-26.0} y={-50.0}/>
    <Eye x={-9.0} y={-52.0}/>
    <g transform="translate(-39 -15) rotate(18)"><Claw/></g>
    <g transform="translate(-5 -9) scale(0.62)"><Claw/></g>
    if not fit.is_comfy {
      <path class="mouth" d="M-34 -59 l9 -4 M-1 -61 l-9 -4"/>
      <path class="sweat" d="M-42 -52 q-7 10 0 11 q7 -1 0 -11 Z"/>
    }
  </g>
}

view Limb(path: Str, ...g) {
  <g ...>
    <path class="limb-edge" d={path}/>
    <path class="limb" d={path}/>
  </g>
}

view Eye(x: F64, y: F64) {
  <g class="eye">
    <circle cx={x} cy={y} r="6.8" fill="#fff"/>
    <circle cx={x - 1.6} cy={y + 0.4} r="3.4" fill="#20202e" stroke="none"/>
    <circle cx={x - 2.6} cy={y - 1.0} r="1.1" fill="#fff" stroke="none"/>
  </g>
}

view Claw() {
  <path class="body claw" d="M11 2 C11 -12 -6 -15 -14 -5 L-3 0 -13 5 C-6 14 11 12 11 2 Z"/>
}

pub view Portrait(crab: Crab, fit: Fit = :snug) {
  <svg class="portrait" viewBox="-55 -69 78 78" aria-hidden="true">
    <Drawing crab={crab} fit={fit}/>
  </svg>
}
