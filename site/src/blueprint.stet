// The sketch of a way, drawn as a blueprint so that it can't be taken for the player's marks.
import ./art
import ./game { game }
import ./geometry
import ./weather

pub view Blueprint(play: game) {
  (land, wind, drawn) = (play.given.land, play.today.wind, play.sketchpad.drawn)

  <g id="blueprint" class="blueprint">
    for hex in drawn.turbines if drawn.perches != [hex] and play.perch != hex {
      <weather.Wake
        from={geometry.center(land, hex)}
        wind={wind}
        length={geometry.wake_reach(land, hex, wind)}
      />
    }
    for hex in drawn.turbines {
      at = geometry.center(land, hex)
      <g class="sketched" data-hex={hex} transform="translate({at.x} {at.y})">
        // A turbine that's marked already is only ringed.
        <circle class.filled={not play.turbines[hex]} cy="-6" r="30"/>
        if not play.turbines[hex] {
          <g transform="translate(0 -6) scale(0.85)"><art.SketchedTurbine/></g>
        }
        if drawn.perches.has(hex) and play.perch != hex {
          <g transform="translate(24 -14)"><art.WingNote is_ruled_out={false}/></g>
        }
      </g>
    }
  </g>
}
