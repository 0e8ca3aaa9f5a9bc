// The pictures that stand on a hex. Each is drawn round the hex's middle, unless it says otherwise.
// Clicks pass through them to the ground, so on the moor each has to stay inside its own hex.

// How far a turning turbine's hub is above the middle of its hex.
const hub_height = 14.0

// The more power it makes, the faster it turns.
pub view Turbine(output: Int) {
  <g class="turbine" class.stopped={output == 0}>
    <ellipse class="shadow" cy="23" rx="12" ry="3.5"/>
    <path d="M-4.5 23 L-2 {-hub_height} H2 L4.5 23 Z"/>
    <g transform="translate(0 {-hub_height})">
      <g class="rotor" style.animation-duration="{9000 - 1700 * output}ms">
        for angle in [60, 180, 300] {
          <path d="M-1.5 0 L-1.5 -26 Q0 -29 1.5 -26 Q7 -10 2 0 Z" transform="rotate({angle + 14})"/>
        }
      </g>
      <circle r="3.5"/>
    </g>
  </g>
}

pub view PencilTurbine() {
  <path class="pencil" d="M-7 22 H7 M0 22 V-9 L5 -30 M0 -9 L17 5 M0 -9 L-21 -3"/>
}

// A turbine as it is on a blueprint, which it needs behind it.
pub view SketchedTurbine() {
  <g class="sketched-turbine">
    <path d="M-8 25 H8 M0 25 V-7 M0 -7 L-15 -22 M0 -7 L21 -13 M0 -7 L-12 11"/>
    <circle cy="-7" r="2.5"/>
  </g>
}

// A hex that has no turbine is left to the grass, the heather or a sheep.
pub view Pasture(variety: Int) {
  <g class="pasture">
    match variety % 5 {
      0 => <Sheep/>
      1 | 3 => <path
        class="grass"
        d="M-12 12 q-1 -8 -7 -12 M-10 12 v-15 M-8 12 q1 -8 7 -11 M12 4 q-1 -6 -5 -9 M14 4 q1 -8 5 -11"
      />
      else => {
        <path class="grass" d="M-2 14 q-2 -10 -9 -17 M0 14 v-23 M2 14 q2 -10 10 -16"/>
        <path class="heather" d="M-7 2 l-5 -7 M0 -2 v-10 M7 3 l6 -6"/>
      }
    }
  </g>
}

view Sheep() {
  <path class="legs" d="M-6 8 v8 M7 8 v8"/>
  <path
    class="fleece"
    d="M-11 -4 a6 6 0 0 1 9 -4 a6 6 0 0 1 10 1 a6 6 0 0 1 5 10 a6 6 0 0 1 -9 6 a6 6 0 0 1 -10 -1 a7 7 0 0 1 -5 -12 Z"
  />
  <path class="face" d="M-9 -7 l-5 -1 q-6 1 -7 9 q3 4 8 0 l2 -4 l4 -1 Z"/>
}

// The wyvern's feet are at (0, 0).
pub view Wyvern(is_flying: Bool = false) {
  <g class="wyvern" class.flying={is_flying}>
    <path class="wing far" d="M0 -27 L-2 -68 Q14 -82 30 -80 Q20 -70 24 -58 Z"/>
    <path
      class="hide"
      d="M10 -22 C38 -18 40 6 28 16 C22 22 25 28 33 27 L31 21 L45 27 L34 36 L34 31 C20 33 15 21 23 12 C30 4 26 -6 8 -6 Z"
    />
    <path class="claws" d="M-4 -10 L-6 -1 M-10 2 L-6 -1 L-2 2 M7 -10 L5 -1 M1 2 L5 -1 L9 2"/>
    <path class="horn" d="M-21 -62 Q-14 -71 -6 -70 Q-12 -66 -14 -58 Z"/>
    <path
      class="hide"
      d="M-22 -48 C-17 -42 -21 -34 -18 -22 C-15 -8 -2 -4 8 -6 C20 -9 19 -22 8 -28 C-2 -32 -8 -34 -8 -46 C-8 -60 -18 -67 -27 -61 L-40 -55 Q-44 -50 -38 -48 Z"
    />
    <path
      class="belly"
      d="M-19 -44 C-18 -38 -20 -32 -17 -22 C-14 -10 -5 -6 2 -6.5 C-10 -16 -14 -28 -15 -40 Z"
    />
    <path
      class="wing"
      d="M1 -25 L16 -62 Q40 -70 60 -56 Q48 -50 51 -36 Q39 -37 35 -22 Q22 -30 10 -19 Z M16 -62 L51 -36 M16 -62 L35 -22"
    />
    <path class="mouth" d="M-39 -51.5 Q-31 -50 -26 -52.5"/>
    <circle class="eye" cx="-23" cy="-57" r="2.8"/>
    <path class="mouth" d="M-23.4 -58.3 v2.6"/>
  </g>
}

// A small wing, for a note that the wyvern may be on a hex or can't be.
pub view WingNote(is_ruled_out: Bool) {
  <g class="wing-note" class.ruled-out={is_ruled_out}>
    <path d="M-10 9 L-5 -8 Q4 -11 12 -6 Q7 -3 8 2 Q3 2 1 8 Q-4 4 -10 9 Z M-5 -8 L8 2 M-5 -8 L1 8"/>
    if is_ruled_out { <path class="strike" d="M-11 -10 L11 10 M11 -10 L-11 10"/> }
  </g>
}
