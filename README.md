# Wyvern on the Wind Farm

A logic puzzle in HTML and SVG. Turbines are hidden on a misty hexagonal moor, and all you have is
the total power on each cable, over a few days of different winds. Every day a wyvern sits on one
turbine and stops it. Mark all the turbines, and each day's perch.

Pick a day and a tool, and click a hex. The two "maybe" tools are pencil notes, and a right click
rules a hex out. The meters show how far your marks are from the readings, and the logbook puts the
days side by side. A hint nudges first, and only then tells. There are 96 moors in four levels, each
with its own address, and your marks are saved in the browser.

    stet run --watch    # serves it at http://127.0.0.1:8080
    stet test           # needs Node 22.15 or later, and Chromium
    stet prove
    stet release        # writes the site to site/dist

It's written in Stet, whose pages are experimental. It has only been tried in Chromium.

## The rules

- A turbine makes 4 units, less 1 for each turning turbine close upwind, and never less than 0.
- The wyvern stops exactly one turbine each day. That one makes nothing and shelters nothing.
- The setter picks winds that tell rival layouts apart, and stops adding days once deduction can
  finish.

The brief left these open, so they're decided here.

- *Close upwind* is the next two hexes in a straight line. So a turning turbine makes 2, 3 or 4.
- Cables run two ways. Each hex is on one of each, and its turbine counts in full on both.
- The player is told how many turbines there are.
- A *rival* is the real layout with one turbine slid along a cable, or with two that have traded
  cables. Each day gets the unused wind that leaves the fewest rivals standing.
- *Deduction* counts turbines, takes a day's last possible perch, or works through one or two
  readings of a single cable. Each level has a set number of days, and the setter throws away a
  layout that needs more or fewer.
- The setter's wyvern picks a new turbine each day, but no puzzle needs that to be known.

## What's proved

These hold for every call that returns.

- A turbine's output follows the first rule, and is from 0 to 4. With the wyvern on a turbine, every
  hex makes what it would if that turbine weren't there. Which hexes are upwind is only tested.
- In any solution, exactly one turbine is stopped on each day.
- No step of deduction rules out a solution, so a puzzle from the setter has no answer but its own.
  That its own answer fits the readings is checked on every call.
- Whatever a hint concludes is true of the answer, and a mark that it calls wrong is wrong. Putting
  a hint into words, and onto the moor, is only tested.
- The player's marks never have two perches on one day, or a perch with no turbine under it.

## What's only tested

- The setter finishes for all 96 moors. They all differ, and a fingerprint stops them from changing
  under people's saved marks.
- It picks the most telling wind, and deduction can't finish on fewer of its days.
- On small moors, a search of every layout finds the same single answer as deduction.
- Following the hints leads to the solution, even from a muddle of wrong marks.
- All that the page does: its readings, outputs and totals, knowing when a moor is solved, Undo,
  saving, two tabs at once, links, the keyboard, and fitting a phone.

## The code

It's all in site/src.

| Part | Files |
|-|-|
| The rules | moor, power, puzzle |
| Solving and setting | knowledge, deduction, rivals, setter, book |
| Marks and hints | sheet, tools, hints, explain, wording, sums |
| State | game, progress, commands |
| The drawing | board, geometry, meters, pieces, weather, art |
| The rest of the page | app, days, toolbox, logbook, hint_panel, finish, shelf, help |

The page uses Stet's look, icons, tabs, dialog, tooltips, shortcuts, data_table and undo. It leaves
out menus, since 96 moors are easier to scan as a grid in a dialog, and toasts, since a hint has to
stay while you think about it.
