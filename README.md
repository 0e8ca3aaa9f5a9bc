# Wyvern on the Wind Farm

A logic puzzle in HTML and SVG. Turbines are hidden on a misty hexagonal moor, and all you have is
the total power on each cable, over a few days of different winds. Every day a wyvern sits on one
turbine and stops it. Mark all the turbines, and each day's perch.

Pick a day and a tool, and click a hex. The two "maybe" tools are pencil notes, and a right click
rules a hex out. The meters show how far your marks are from the readings, and the logbook puts the
days side by side. Choose a reading to see the ways in which its cable's turbines could stand. A hint
nudges first, and only then tells and shows its working. You can also ask for one on the cable that
you're looking at. There are 96 moors in four levels, each with its own address, and your marks are
saved in the browser.

    stet run --watch    # serves it at http://127.0.0.1:8080
    stet test           # needs Node 22.15 or later, and Chromium
    stet test --scripts # also drives the built site, in real time
    stet prove
    stet release        # writes the site to site/dist

It's written in Stet, whose pages are experimental. It has only been tried in Chromium.

## The rules

- A turbine makes 4 units, less 1 for each turning turbine close upwind, and never less than 0.
- The wyvern stops exactly one turbine each day. That one makes nothing and shelters nothing.
- The setter picks winds that tell rival layouts apart, and stops adding days once deduction can
  finish.

The brief left these open, so they're decided here.

- *Close upwind* is the next two hexes in a straight line. So a turning turbine makes 2, 3 or 4.
- Cables run two ways. Each hex is on one of each, and its turbine counts in full on both.
- The player is told how many turbines there are.
- A *rival* is the real layout with one turbine slid along a cable, or with two that have traded
  cables. Each day gets the unused wind that leaves the fewest rivals standing.
- Winds that tie are drawn at random. On these 96 moors they always tie after Tuesday, since no
  rival is left by then.
- *Deduction* counts turbines, takes a day's last possible perch, or works through one or two
  readings of a single cable. Each level has a set number of days, and the setter throws away a
  layout that needs more or fewer.
- The setter's wyvern picks a new turbine each day, but no puzzle needs that to be known.

A *way* is a set of a cable's hexes that could be all of its turbines, counting one under the wyvern.

- It fits a day if the rest of the moor and that day's perch can be filled in, agreeing with your
  firm marks, to give that cable's reading.
- Other readings, the number of turbines and pencil notes play no part. So a way can fit and still
  be ruled out by something else.
- It fits two days if it fits each by itself, and what it forces is worked out for each by itself.
  If one needs a turbine on a hex that the other needs empty, the way is still listed, and says that
  it can't be the real one.
- A reading's sums are those that some way makes on that day, whichever day it's compared with.

*Hint on this cable* works from your firm marks and one or two of that cable's readings.

- It takes the first day or pair of days whose ways settle something new, and concludes all that they
  settle. Single days come before pairs. Among each, those with the day that's shown come first, and
  then they go from Monday on. An open comparison plays no part, and Hint's own steps don't change.
- A wyvern that your marks leave one place for counts as settled on that day, whatever the cable.
- If a firm mark is wrong, anywhere on the moor, it points that out as Hint does, since anything that
  was built on it could be false.
- It says "Nothing more follows from cable A yet." only if no one or two of the cable's readings
  settle anything that your marks don't.
- A hint's conclusion has to hold in every way that it lists, and those take each day by itself. Two
  days can settle more than that, since the turbines upwind stay put as well. If that's all that is
  left, as for cable 3 on a blank Croft 1, the page names the days and says that it's too subtle for
  a hint.
- Its answer replaces any open hint, even if it has none to give. A message changes no mark, and goes
  when the marks change, you leave the cable or you ask for a hint. It stays on another day.
- The button keeps its place and the focus while a hint spells out the reading. It's disabled on a
  solved moor.

And these are how the page behaves.

- A moor is ready within a second. The book knows how many layouts the setter throws away for each,
  so the page skips those, and sets only the one that's kept.
- Placing the wyvern marks a turbine under it, which stays when the wyvern goes. Taking a turbine
  away takes its perches too, on every day. Notes about the wyvern aren't drawn on an empty hex, but
  a screen reader still gets them.
- A click on a mark acts on that mark's own hex, since each is drawn inside its hex. So is a perched
  wyvern, whose turbine sinks to make room for it. A wyvern in flight catches no clicks.
- Marks and solved moors' ticks outlast a crash of the browser. If nothing can be saved, the page
  says so, and the marks last until the moor is left. Saved marks that can't be read open as a blank
  moor.
- Tabs share their marks. If another tab has saved some that aren't shown yet, a move is dropped and
  those are shown instead. Another tab's change also clears Undo.
- "Start over" asks first, and names the moor. Escape keeps the marks, and the shortcuts are off
  while it asks. If another tab changes the marks, or the player leaves the moor, the question closes
  and nothing is rubbed out. "Play it again" doesn't ask. Undo brings the marks back after either.
- A double click or tap on Hint, or on the hint's own button, moves the hint on by one stage, and one
  on "Hint on this cable" gives only the nudge. Its second half does nothing, whatever has come under
  it. That's a press within 0.6 seconds and 48 pixels of the first, or one within 0.9 seconds that the
  browser counts as a double click. Each press of a key counts, however quick.
- Choosing a meter or a reading scrolls to its closer look, down to "Show the ways", unless that's
  all in view. While a hint spells out the reading, the closer look is only "Hint on this cable".
  Where the moor doesn't stay beside it, as on a phone, it has "Back to the moor", which leaves the
  cable lit, and is in view even if the window is too short for the rest. A double click or tap counts
  once on that button, and on a meter or a reading that moves the page.
- A reading's ways show only when they're asked for, and close when you turn to another cable, or to
  a day that they aren't about. The fewest turbines come first, and ties go by hex names. Eight show
  until "Show all". The list follows your marks, and says that one must be wrong if no way fits. A
  double click on "Show the ways", or on a day to compare with, counts once.
- Choosing a way sketches it on the moor, with the turbines that it forces and their wakes in the wind
  of the day that's shown. A wing marks where the wyvern could be, if it has to be on one of them. A
  sketch isn't saved, counts toward nothing and adds no step to Undo. There's one at a time, and it
  goes when that way is chosen again, any mark changes, or its list closes or gets another comparison.
- Where the moor doesn't stay beside the list, as on a phone, choosing a way scrolls to the sketch.
  "Back to the ways" is under the moor for as long as the sketch lasts, and returns to that way. There
  a double tap on either counts once.
- A hint about a cable shows its ways at "Tell me more", and says in their terms why its conclusion
  follows. The hexes that are outlined are those that the conclusion names, for the day that's shown.
- With a font of up to 24 pixels, in a window 320 wide or more, nothing scrolls sideways and no words
  overlap or are cut off. The days, the tools and the logbook wrap instead. The lettering in the
  drawing of the moor goes by the drawing's size, and not by the font.
- With forced colors on, whatever is chosen has the system's highlight, in either theme.
- H and D go by the letter that's typed, and not by the key's place. So they do nothing on a layout
  that has no such letters, such as Russian.
- A key that's held down acts once, except for the arrows, Undo and Redo. That includes the Menu key
  and Shift+F10, which are a right click on the hex that has the focus.

## What's proved

The proofs are about the functions behind the page. That the page gives them the right marks, cable
and day, and draws and words their answers rightly, is only tested. No proof says that a call ends or
can't panic.

A *firm* mark is any that isn't a pencil note. A *solution* has the right number of turbines, a perch
on one of them each day, and every reading met. That definition, `Puzzle.is_solved_by`, is tested by
examples.

**Power**

- A turbine's output follows the first rule. With the wyvern on a turbine, every hex makes what it
  would if that turbine weren't there.
- A turbine is sheltered only from one or two steps into the wind. Which way each wind's step goes,
  and which hexes a cable crosses, are only tested.
- In any solution, on each day, the wyvern's turbine makes 0 and every other makes 2 to 4. So a
  cable reads 0 just when nothing on it turns.
- The sums found for a reading are all the ways to make it from 2s, 3s and 4s, with no more terms
  than they're allowed. Asking for the right reading, keeping the sums that some way makes, and
  writing them out are only tested.

**The setter**

- No step of deduction rules out a solution, so a puzzle from the setter has no answer but its own.
  That its own answer fits the readings is checked on every call.
- The moor that's played has its level's number of turbines and days, and a new wind each day.
  Deduction finishes on all of its days, and gets stuck on any shorter run of them from Monday.
- Of the winds and rivals that it's given, the choice of wind leaves the fewest rivals standing.
  That says nothing once no rivals are left. Listing the rivals, judging which still stand, and
  giving it every unused wind are only tested.

**The marks**

- They never have two perches on one day, or a perch with no turbine under it. Saved marks are
  checked for that as they're loaded.
- A moor is solved just when the turbines and perches that are firmly marked on it are the answer's,
  and then the marks meet every reading.
- Pencil notes change no total, and don't affect whether a moor is solved. Making or rubbing out a
  note disturbs no firm mark, unless it's written over one.
- A click changes no mark but its own, except to put a turbine under a new perch, or to lift a perch
  that's on the same day or on the turbine that was clicked.
- Filling a cable with notes or empty hexes changes only its blanks.
- The function by which "Start over" wipes a moor is never called until the player has said yes to a
  question. That it's the right question, and that the marks are still those that it was about, are
  only tested.

**Ways**

- The ways that are found are exactly those that fit, as defined above. The search is never given the
  answer. While the firm marks are right, the real way is among them.
- That each is listed once, their order, and what each is said to force are only tested.
- The function that sketches a way saves nothing. That the list's other controls change no mark is
  only tested.

**Hints**

- Hint has a hint for any marks that don't solve the moor, in whatever order they were made.
- If a firm mark on the moor is wrong, the hint points one out. A mark that it blames is one that
  the player made, and is wrong.
- Any other hint concludes at least one thing. All that it concludes is true of the answer, and none
  of it is firmly marked yet.
- Its conclusions follow from the player's firm marks and what it cites, with no peeking at the
  answer. It cites at most the number of turbines, or else one or two readings of one cable.
- What it concludes from a cable holds in every way that fits. With two days, it's enough that one of
  them forces it in each way. A day that forces a hex empty also keeps the other day's wyvern off it.
- "Rub it out" clears the mark that was blamed, and "Mark it for me" makes every mark that the hint
  concluded, with a turbine under any perch. Neither adds a wrong mark, and no other mark changes
  unless it was wrong. That's for the marks that the hint was found for. Dropping a hint when the
  marks change is only tested.

**A hint on a cable**

Readings *settle* a thing if it's true of all the layouts and perches that give those readings and
agree with the firm marks, whatever the number of turbines. It's *new* if the marks alone don't
settle it.

- A cable may have no hint to give. Any that it gives keeps the other promises under "Hints", and
  cites no other cable.
- That it takes the first days whose ways settle something new, and concludes all that those ways
  settle, is only tested. The readings can settle more than their ways do, so a hint may leave
  something out, or pass over earlier days.
- It says "Nothing more follows" only if none of the cable's readings settles anything new, alone or
  in a pair.
- It says "too subtle" only if those days settle something that isn't firmly marked. That the thing
  is new, and that there was no hint to give instead, are only tested.
- The function that asks saves nothing.

## What's only tested

- The setter finishes for all 96 moors. They all differ, and a fingerprint stops them from changing
  under people's saved marks. The layouts that the page skips are just those that would be thrown
  away.
- How soon a moor is ready. test/opening.mjs times Summit 14, and slow/every_moor.mjs, which has to be
  run by hand, times all 96.
- On all 96, the readings match a plain model of the rules, no unused wind would have told more
  rivals apart, no rival is left after Tuesday, and the wyvern has a new perch each day.
- The hexes that shelter one are those that are drawn upwind of it.
- On small moors, a search of every layout finds the same single answer as deduction.
- Following the hints leads to the solution, even from a muddle of wrong marks.
- A cable's ways, their order, their sums and all that they force match a plain model that tries
  every filling, on several moors with right and wrong marks. What's said of each way is read back,
  and has to be true and to leave nothing out.
- What each cable replies, from each day, matches a plain model on several moors and sets of marks.
- A hint's words. All 96 moors are played by Hint, and again by asking about cables at random, from
  six sets of marks each, or 300 in slow/read_back.sh, which has to be run by hand. Every sentence is
  read back and held to the answer, and the sums, the ways and the working to the plain model. The
  working has to lead to the conclusion, and acting on that has to leave the same turbines, empty
  hexes and possible perches as "Mark it for me". Each kind of correction has an example. That a
  nudge is enough for a person to find the step isn't checked.
- All that the page does: the readings, outputs and totals on each of four days, showing that a moor
  is solved, saving, two tabs at once, links, the keyboard before and after a dialog, held keys,
  double clicks and taps, asking before starting over, looking at readings while a hint is open, and
  fitting a phone with the hint's words and buttons in view. So are listing, comparing and sketching
  ways, by keyboard too, with the moor in view at 1280 by 800, going to a sketch and back on a phone,
  going to a closer look and back in windows of many shapes, and asking about a cable. The tools, Undo
  and Redo are also played at random against a plain model. The names and replies that a screen reader
  gets are checked, but no screen reader has been tried.
- That the longest lists of ways, of 64 and 102, answer each click within 0.2 seconds (test/ways.mjs).
  So do two long cables that have nothing more to give (test/cable_hint.mjs).
- That every part of each mark and sketch is clicked as its own hex (test/hit_areas.mjs).
- That with forced colors on, the words of whatever is chosen have a contrast of 4.5 to 1, and its
  ground one of 3 to 1 with a neighbor's (test/contrast.mjs). That's in Chromium's two emulated themes.
- That every word fits on ten screens, with fonts of 16, 20 and 24 pixels, by touch and by mouse
  (test/large_text.mjs). Only the typefaces of the machine that runs it are tried.
- That holding a key acts once, even if the browser makes a click of it (test/held_keys.mjs).
- That a page left alone gives the main thread no frames to draw (test/idle.mjs), and that the gusts
  blow with each of the six winds (test/gusts.mjs).
- That marks and ticks are saved where a crash can't take them. test/crash.mjs kills a real browser,
  and looks for the ticks.

## The code

It's all in site/src. The .mjs scripts in test/ and slow/ drive the built site through test/chromium.mjs.

| Part | Files |
|-|-|
| The rules | moor, power, puzzle |
| Solving and setting | knowledge, knowledge_together, deduction, rivals, setter, book |
| Lemmas about solving | knowledge_lemmas, knowledge_order, knowledge_days, deduction_order |
| Marks and hints | sheet, tools, hints, cable_hints, explain, working, wording, sums |
| Ways | ways, ways_lemmas, way_words |
| State | game, progress, commands, double_press |
| The drawing | board, geometry, meters, pieces, sketch, weather, art |
| The rest of the page | app, days, toolbox, logbook, way_list, hint_panel, finish, shelf, help |

The page uses Stet's look, icons, tabs, dialog, tooltips, shortcuts, data_table and undo. It leaves
out menus, since 96 moors are easier to scan as a grid in a dialog, and toasts, since a hint or a
cable's reply has to stay while you think about it. The ways aren't a data_table, since each is one
button with a picture and has no columns to sort, and they don't use list_keys, since Tab already
goes through buttons.
