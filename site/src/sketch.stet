// A way, drawn over the moor as a blueprint so that it can't be taken for the player's marks.
import ./art
import ./game { game }
import ./geometry
import ./moor { Hex }
import ./ways { Way }
import ./weather

// A way as it looks on one day. `perches` is empty unless the wyvern has to be on one of them.
pub data Sketch { turbines: List<Hex> = [], perches: List<Hex> = [] }

// Turbines stay put, so each day's are drawn, unless this day needs the hex empty.
pub fn of(way: Way, day: Int) -> Sketch {
  turbines = Set.of(way.hexes + way.fits.flat_map(fit => fit.built)).keys()
  today = way.fits.first_where(fit => fit.clue.day == day) else return Sketch { turbines }
  Sketch {
    turbines: turbines.filter(hex => not today.empty.has(hex)),
    perches: if today.perches.all(hex => turbines.has(hex)) { today.perches } else { [] },
  }
}

// What's sketched on a hex, for a screen reader.
pub fn Sketch.words_for(self, hex: Hex) -> Text? {
  if not @turbines.has(hex) { return none }
  if @perches == [hex] { return "sketch of a turbine with the wyvern on it" }
  if @perches.has(hex) {
    "sketch of a turbine that may have the wyvern"
  } else {
    "sketch of a turbine"
  }
}

pub view Blueprint(play: game) {
  (land, wind, drawn) = (play.given.land, play.today.wind, play.sketch)

  <g id="blueprint" class="blueprint">
    for hex in drawn.turbines if drawn.perches != [hex] and play.perch != hex {
      <weather.Wake
        from={geometry.center(land, hex)}
        wind={wind}
        length={geometry.wake_reach(land, hex, wind)}
      />
    }
    for hex in drawn.turbines {
      at = geometry.center(land, hex)
      <g class="sketched" data-hex={hex} transform="translate({at.x} {at.y})">
        // A turbine that's marked already is only ringed.
        <circle class.filled={not play.turbines[hex]} cy="-6" r="30"/>
        if not play.turbines[hex] {
          <g transform="translate(0 -6) scale(0.85)"><art.SketchedTurbine/></g>
        }
        if drawn.perches.has(hex) and play.perch != hex {
          <g transform="translate(24 -14)"><art.WingNote is_ruled_out={false}/></g>
        }
      </g>
    }
  </g>
}
