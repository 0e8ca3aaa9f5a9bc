// Pictures of the wind. Each is drawn for a north wind, and then turned to the wind's bearing.
import ./geometry { Point }
import ./moor { Wind }

const arrow = "M0 26 L-12 6 L-3.5 9 V-12 L-9 -18 V-28 L0 -21 L9 -28 V-18 L3.5 -12 V9 L12 6 Z"

// An arrow that flies with the wind, to go in a line of text.
pub view Arrow(wind: Wind) {
  <svg class="arrow" viewBox="-28 -28 56 56" aria-hidden="true">
    <path d={arrow} transform="rotate({wind.bearing})"/>
  </svg>
}

pub view Vane(wind: Wind) {
  <g class="vane">
    <circle r="36"/>
    <path d={arrow} style.rotate="{wind.bearing}deg"/>
    <text y="54">"{wind.label} wind"</text>
  </g>
}

// Streaks that drift across a moor of this radius.
pub view Gusts(wind: Wind, reach: F64) {
  <g class="gusts" transform="rotate({wind.bearing})">
    for lane in -4..=4 {
      x = F64(lane) * reach / 4.8
      half = (reach * reach - x * x).sqrt()
      <path
        d="M{x} -22 q4 11 0 22 t0 22"
        style.--reach="{half - 22.0}px"
        style.animation-delay="{(lane + 4) * 4 % 9 * -600}ms"
      />
    }
  </g>
}

// The slack air behind a turning turbine.
pub view Wake(from: Point, wind: Wind, length: F64) {
  if length > 0.0 {
    <path
      class="wake"
      d="M-8 0 L-23 {length} a23 23 0 0 0 46 0 L8 0 Z"
      transform="translate({from.x} {from.y}) rotate({wind.bearing})"
    />
  }
}
