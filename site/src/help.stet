// The rules, in brief beside the moor and in full in a dialog.
import icons { Icon }
import widgets/dialog
import widgets/shortcuts
import ./art
import ./commands
import ./geometry { hex_spacing }
import ./moor { Hex, Wind }
import ./pieces { RatedTurbine }
import ./power

pub view Primer(turbine_count: Int) {
  <section class="panel primer">
    <h2>"Find {turbine_count} turbines, and each day's perch"</h2>
    <p>
      "Each meter shows the total on its cable. A turbine makes " <b>"4"</b> ", less " <b>"1"</b>
      " for each turning turbine in the "
      <b>"two hexes upwind"</b>
      ". Every day the wyvern sits on "
      "one, which makes nothing and shelters nothing."
    </p>
  </section>
}

pub view Help(on.close) {
  <dialog.Dialog class="help" aria-label="How to play" on.close={on.close()}>
    <header class="row">
      <h2>"How to play"</h2>
      <button class="ghost icon end" aria-label="Close" on.click={on.close()}>
        <Icon name={icons.x}/>
      </button>
    </header>
    <p>
      "Turbines are hidden in the mist, and stay put from day to day. Each hex lies on two cables, "
      "and a turbine counts in full on both. Mark every turbine, and the wyvern's perch on each day, "
      "so that all the meters agree."
    </p>
    <div class="examples">
      <Example perch={none}>
        "A turbine makes 4, less 1 for each turning turbine in the two hexes straight upwind."
      </Example>
      <Example perch={1}>
        "Each day the wyvern stops exactly one turbine, which makes nothing and shelters nothing."
      </Example>
    </div>
    <h3>"Where to start"</h3>
    <ul>
      <li>
        "Compare a cable across the days. If it reads 4 and then 0, the wyvern has landed on it."
      </li>
      <li>"Look for the perch where a lettered cable's dip crosses a numbered cable's."</li>
      <li>"Choose a reading, and “Show the ways” lists where its cable's turbines could stand."</li>
      <li>"Stuck on one cable? Choose its reading, and then “Hint on this cable”."</li>
      <li>"A reading of 3 is one turbine, with another close upwind."</li>
      <li>
        "The two “maybe” tools are pencil notes. The wyvern's marks belong to the day that's shown."
      </li>
      <li>"There's just one answer, and you never have to guess."</li>
    </ul>
    <details>
      <summary>"Mouse and keyboard"</summary>
      <p>
        "Click a mark again to rub it out. A right click rules a hex out. The arrow keys cross the moor, and Enter marks a hex."
      </p>
      <shortcuts.Sheet commands={commands.all}/>
    </details>
  </dialog.Dialog>
}

// Four turbines in a line, with the wind blowing along it. The real rule works out their outputs.
view Example(perch: Hex?, children: view()) {
  hexes: List<Hex> = [0, 1, 2, 3]
  turbines = power.layout_of(hexes)

  <figure>
    <svg viewBox="-96 -66 400 116" aria-hidden="true">
      <path class="blowing" d="M-90 0 H-54 M-65 -10 L-54 0 L-65 10"/>
      for hex in hexes {
        <g transform="translate({F64(hex) * hex_spacing} 0)">
          <polygon points={geometry.hex_outline} transform="rotate(90)"/>
          <RatedTurbine output={power.output(turbines, perch, Wind.north_east, hex)}/>
          if perch == hex {
            <g transform="scale(-0.5 0.5)"><art.Wyvern/></g>
          }
        </g>
      }
    </svg>
    <figcaption>children()</figcaption>
  </figure>
}
