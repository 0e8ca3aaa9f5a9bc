# Wyvern on the Wind Farm

This is a logic puzzle that you play in a browser. Turbines are hidden on a misty hexagonal moor, and
all you have is the total power on each cable, over a few days of different winds. Every day a wyvern
sits on one turbine and stops it. You mark all the turbines, and each day's perch. There are 96 moors
in four levels, each with its own address.

The page is HTML and SVG, written in Stet, whose pages are experimental. It has only been tried in
Chromium.

## Run it

    stet run --watch    # serves it at http://127.0.0.1:8080
    stet test           # needs Node 22.15 or later, and Chromium
    stet test --scripts # also drives the built site, in real time
    stet prove
    stet release        # writes the site to site/dist

## Play Croft 1

Run `stet run --watch`, and open <http://127.0.0.1:8080/?moor=croft-1>. Each hex is named after the
two cables that cross it, so C3 is on cable C and cable 3.

A turbine makes 4 units, less 1 for each turning turbine in the two hexes straight upwind, and never
less than 0. The wyvern stops exactly one turbine each day, which then makes nothing and shelters
nothing.

Croft 1 has turbines on C3, C4, C5, D3 and D4. On Tuesday the wyvern is on D3, and a north-east wind
blows along cable C, from C1 to C5. Nothing shelters C3, so it makes 4. C4 is behind C3, and makes 3.
C5 is behind both, and makes 2. So cable C reads 4 + 3 + 2 = 9. Cable D reads 4, since D3 makes
nothing and doesn't shelter D4.

These marks solve the moor:

1. Choose the Turbine tool, and click C3, C4, C5, D3 and D4.
2. Choose the Wyvern tool, and click D4, which is Monday's perch.
3. Choose Tuesday, and click D3. The page says "The mist has lifted!"

On other moors you work the marks out. The two "maybe" tools are pencil notes, and a right click rules
a hex out. The meters show how far your marks are from the readings, and the logbook puts the days
side by side. Choose a reading for a closer look at how its turbines could stand. Hint nudges first,
and only then tells you the step and shows its working.

## The fine rules

A *firm* mark is any that isn't a pencil note.

### The puzzle and its setter

- A turning turbine makes 2, 3 or 4, which counts in full on both of its cables. You're told how many
  turbines there are.
- A *rival* is the real layout with one turbine slid along a cable, or with two that have traded
  cables. Each day gets the unused wind that leaves the fewest rivals standing. Ties are drawn at
  random, as they always are after Tuesday on these 96 moors.
- The setter stops adding days once deduction can finish. *Deduction* counts turbines, takes a day's
  last possible perch, or works through one or two readings of a single cable.
- Each level has a set number of days, and a layout that needs more or fewer is thrown away. The page
  knows how many those are and skips them, so a moor is ready within a second.
- The setter's wyvern picks a new turbine each day, but no puzzle needs that to be known.

### Marking and saving

- Placing the wyvern marks a turbine under it, which stays when the wyvern goes. Taking a turbine
  away takes its perches too, on every day.
- Notes about the wyvern aren't drawn on an empty hex, but a screen reader still gets them.
- Each mark is drawn inside its own hex, so a click on it acts on that hex. That includes a perched
  wyvern, whose turbine sinks to make room. A wyvern in flight catches no clicks.
- Marks and solved moors' ticks are saved in the browser, and outlast its crash. If nothing can be
  saved, the page says so, and the marks last until you leave the moor. Saved marks that can't be read
  open as a blank moor.
- Tabs share their marks, and another tab's change clears Undo. If it has saved marks that aren't
  shown yet, your move is dropped and those are shown instead.
- "Start over" asks first, and names the moor. Escape keeps the marks, and the shortcuts are off
  while it asks. If another tab changes the marks, or you leave the moor, the question closes and
  nothing is rubbed out. "Play it again" doesn't ask. Undo brings the marks back after either.

### Ways and sketches

A *way* is a set of a cable's hexes that could be all of its turbines, counting one under the wyvern.

- It fits a day if the rest of the moor and that day's perch can be filled in, agreeing with your
  firm marks, to give that cable's reading. Other readings, the number of turbines and pencil notes
  play no part, so something else may still rule it out.
- It fits two days if it fits each by itself, and what it forces is worked out for each by itself.
  If one needs a turbine on a hex that the other needs empty, the way is still listed, and says that
  it can't be the real one.
- A reading's sums are those that some way makes on that day, whichever day it's compared with.
- The ways show only when you ask, and close when you turn to another cable, or to a day that they
  aren't about. The fewest turbines come first, and ties go by hex names. Eight show until "Show all".
  The list follows your marks, and says that one must be wrong if no way fits.
- Choosing a way sketches it on the moor, with the turbines that it forces and their wakes in the
  shown day's wind. A wing marks where the wyvern could be, if it has to be on one of them.
- A sketch isn't saved, counts toward nothing and adds no step to Undo. There's one at a time, and it
  goes when that way is chosen again, any mark changes, or its list closes or gets another comparison.

### Hints

At "Tell me more", the hexes that the conclusion names are outlined, for the day that's shown. A hint
about a cable also lists its ways, and says in their terms why its conclusion follows. A hint's
words and buttons come into view, even on a phone.

"Hint on this cable" works from your firm marks and one or two of that cable's readings. Those
*settle* a thing if it's true of all the layouts and perches that give them and agree with the firm
marks, whatever the number of turbines. It's *new* if the marks alone don't settle it.

- It takes the first day or pair of days whose ways settle something new, and concludes all that they
  settle. Single days come before pairs. Among each, those with the day that's shown come first, and
  then they go from Monday on. An open comparison plays no part, and Hint keeps to its own steps.
- A wyvern that your marks leave one place for counts as settled on that day, whatever the cable.
- If a firm mark is wrong, anywhere on the moor, it points that out as Hint does.
- Readings can settle more than their ways show, as the turbines upwind stay put too. So a hint may
  leave something out, or pass over earlier days. If they settle only such things, as for cable 3 on a
  blank Croft 1, the page names the days and says that it's too subtle for a hint. If they settle
  nothing new, it says "Nothing more follows from cable A yet."
- Its answer replaces any open hint, even if it's only a message. A message changes no mark, and goes
  when the marks change, you leave the cable or you ask for a hint. It stays on another day.
- While a hint spells out the reading, this button is all of the closer look, and keeps its place and
  the focus. It's disabled on a solved moor.

### Scrolling and the look

- Choosing a meter or a reading scrolls to its closer look, down to "Show the ways", unless that's
  all in view.
- Where the moor doesn't stay beside the panels, as on a phone, a closer look has "Back to the moor".
  That leaves the cable lit, and is in view even if the window is too short for the rest. There, too,
  choosing a way scrolls to its sketch. While that lasts, "Back to the ways" is under the moor, and
  returns to that way.
- With a font of up to 24 pixels, in a window 320 wide or more, nothing scrolls sideways and no words
  overlap or are cut off. The days, the tools and the logbook wrap instead. The moor's lettering goes
  by the drawing's size, and not by the font.
- With forced colors on, whatever is chosen has the system's highlight, in either theme.

### Double clicks and keys

- A double click or tap counts once on Hint, the button that moves a hint on, "Hint on this cable",
  "Show the ways", a day to compare with, and both "Back" buttons. It also counts once on a meter or
  a reading that moves the page, and on a way that scrolls to its sketch.
- Its second half does nothing, whatever has come under it. That's a press within 0.6 seconds and 48
  pixels of the first, or one within 0.9 seconds that the browser counts as a double click.
- Each press of a key counts, however quick. A key that's held down acts once, except for the arrows,
  Undo and Redo. That includes the Menu key and Shift+F10, which right-click the hex that has the focus.
- H (Hint) and D (next day) go by the letter that's typed, so they do nothing on a layout without
  those letters, such as Russian.

## What's proved

The proofs are about the functions behind the page. That the page gives them the right marks, cable
and day, and draws and words their answers rightly, is only tested. No proof says that a call ends or
can't panic.

A *solution* has the right number of turbines, a perch on one of them each day, and every reading
met. That definition, `Puzzle.is_solved_by`, is tested by examples.

### Power

- A turbine's output follows the rule above. With the wyvern on a turbine, every hex makes what it
  would if that turbine weren't there.
- A turbine is sheltered only from one or two steps into the wind. Where each wind's step goes, and
  which hexes a cable crosses, are only tested.
- In any solution, on each day, the wyvern's turbine makes 0 and every other makes 2 to 4. So a
  cable reads 0 just when nothing on it turns.
- The sums found for a reading are all of those that make it from 2s, 3s and 4s, with no more terms
  than they're allowed. Asking for the right reading, keeping the sums that some way makes, and
  writing them out are only tested.

### The setter

- No step of deduction rules out a solution, so a puzzle from the setter has no answer but its own.
  That its own answer fits the readings is checked on every call.
- The moor that's played has its level's number of turbines and days, and a new wind each day.
  Deduction finishes on all of its days, and gets stuck on any shorter run of them from Monday.
- Of the winds and rivals that it's given, the choice of wind leaves the fewest rivals standing.
  That says nothing once no rivals are left. Listing the rivals, judging which still stand, and
  giving it every unused wind are only tested.

### The marks

- They never have two perches on one day, or a perch with no turbine under it. Saved marks are
  checked for that as they're loaded.
- A moor is solved just when its firmly marked turbines and perches are the answer's, and then the
  marks meet every reading.
- Pencil notes change no total, and don't affect whether a moor is solved. Making or rubbing out a
  note disturbs no firm mark, unless it's written over one.
- A click changes no mark but its own, except to put a turbine under a new perch, or to lift a perch
  that's on the same day or on the turbine that was clicked.
- Filling a cable with notes or empty hexes changes only its blanks.
- The function by which "Start over" wipes a moor is never called until the player has said yes to a
  question. That it's the right question, and that the marks are still those that it was about, are
  only tested.

### Ways

- The ways that are found are exactly those that fit. The search is never given the answer. While
  the firm marks are right, the real way is among them. That each is listed once, their order, and
  what each is said to force are only tested.
- The function that sketches a way saves nothing. That the list's other controls change no mark is
  only tested.

### Any hint

- Hint has a hint for any marks that don't solve the moor, in whatever order they were made.
- If a firm mark on the moor is wrong, the hint points one out. A mark that it blames is one that
  the player made, and is wrong.
- Any other hint concludes at least one thing. All that it concludes is true of the answer, and none
  of it is firmly marked yet.
- Its conclusions follow from the player's firm marks and what it cites, with no peeking at the
  answer. It cites at most the number of turbines, or else one or two readings of one cable.
- What it concludes from a cable holds in every way that fits. With two days, it's enough that one of
  them forces it in each way. A day that forces a hex empty also keeps the other day's wyvern off it.
- "Rub it out" clears the mark that was blamed, and "Mark it for me" makes every mark that the hint
  concluded, with a turbine under any perch. Neither adds a wrong mark, and no other mark changes
  unless it was wrong. That's for the marks that the hint was found for. Dropping a hint when the
  marks change is only tested.

### A hint on a cable

- A cable may have no hint to give. Any that it gives keeps the other promises under "Any hint", and
  cites no other cable.
- Which days it takes, and that it concludes all that their ways settle, are only tested.
- It says "Nothing more follows" only if none of the cable's readings settles anything new, alone or
  in a pair.
- It says "too subtle" only if those days settle something that isn't firmly marked. That the thing
  is new, and that there was no hint to give instead, are only tested.
- The function that asks saves nothing.

## What's only tested

- The setter finishes for all 96 moors, and the page skips just the layouts that it would throw away.
  The moors all differ, and a fingerprint stops them from changing under people's saved marks.
- On all 96, the readings match a plain model of the rules, no unused wind would have told more
  rivals apart, no rival is left after Tuesday, and the wyvern has a new perch each day.
- The hexes that shelter one are those that are drawn upwind of it.
- On small moors, a search of every layout finds the same single answer as deduction.
- Following the hints leads to the solution, even from a muddle of wrong marks.
- On several moors and sets of marks, a plain model that tries every filling agrees with each cable's
  replies from each day. With wrong marks too, it agrees with the ways, their order, their sums and
  all that they force. What's said of each way has to be true, and to leave nothing out.
- All 96 moors are played by Hint, and again by asking about cables at random, from six sets of marks
  each, or 300 in slow/read_back.sh, which is run by hand. Every sentence is held to the answer, and
  the sums, ways and working to the plain model. The working has to lead to the conclusion, and that
  to the same turbines, empty hexes and possible perches as "Mark it for me". Each kind of correction
  has an example. That a nudge is enough for a person isn't checked.
- Page tests play the example, follow links and try the page's rules, by mouse, touch and keyboard, in
  two tabs and in many windows. They read back four days' figures, and play the tools, Undo and Redo
  at random against a plain model. They check what a screen reader gets, but none has been tried.

The scripts in test/ drive the built site in Chromium, and check the rules on clicking marks, held
keys, forced colors and large text. These are their limits, and what else they check.

- Only Summit 14's opening is timed. slow/every_moor.mjs, which is run by hand, times all 96.
- The longest lists of ways, of 64 and 102, answer each click within 0.2 seconds. So do two long
  cables that have nothing more to give.
- In the two emulated themes of forced colors, chosen words have a contrast of 4.5 to 1, and their
  ground 3 to 1 with a neighbor's.
- Ten screens are tried with fonts of 16, 20 and 24 pixels, in only the machine's own typefaces.
- An idle page gives the main thread no frames to draw, and the gusts blow with each of the six winds.
- Ticks outlast a killed browser. For marks, a test only checks where they're saved.

## The code

It's all in site/src. The scripts share test/chromium.mjs and test/page.mjs.

| Part | Files |
|-|-|
| The rules | moor, power, puzzle |
| Solving and setting | knowledge, knowledge_together, deduction, rivals, setter, book |
| Lemmas about solving | knowledge_lemmas, knowledge_order, knowledge_days, deduction_order |
| Marks | sheet, firm_marks, tools |
| Hints | hints, cable_hints, explain, working, wording, sums |
| Ways | ways, ways_lemmas, way_words |
| State | game, saved_sheet, viewpoint, adviser, sketch, progress |
| Input and scrolling | commands, double_press, viewport |
| The drawing | board, geometry, meters, pieces, blueprint, weather, art |
| The panels | toolbox, start_over, hint_panel, logbook, close_look, cable_hint_panel, asked_ways, way_list, finish |
| The rest of the page | app, days, shelf, help |
| Test helpers | helpers, page_helpers |
| Plain models and readers | plain_ways, play, hint_reader, way_reader, working_reader |

The page uses Stet's look, icons, tabs, dialog, tooltips, shortcuts, data_table and undo. It leaves
out menus, since 96 moors are easier to scan as a grid in a dialog, and toasts, since a hint or a
cable's reply has to stay while you think about it. The ways aren't a data_table, since each is one
button with a picture and has no columns to sort, and they don't use list_keys, since Tab already
goes through buttons.
