# Reviews

## 2027-01-09, after "Hint on this cable" (b462043)

**No bug found.** Four documented gaps are below, for the owner to decide.

### What was tried

- The readings of all 96 moors, and 23,040 replies of "Hint on this cable" (every cable, from 20 sets
  of right marks on each moor), against a brute-force model written for this review. 117 replies were
  too large for it. In the rest, no conclusion was false, and "Nothing more follows" and "too subtle"
  were always true. Nothing panicked.
- About 5,400 random clicks, taps and keys in Chromium, at 1280 by 800, 375 by 630, 320 by 500 and
  667 by 320. No error showed, no message or sketch outstayed its cable or list, each sketch came into
  view, and one tap went back to its way. 25 taps on "Hint on this cable" showed no reply. The one
  pattern that was replayed came of the script scrolling the button under its last tap, which Stet
  drops as a double tap. At a person's pace, all of 180 replies came into view.
- Double clicks, held Enter, two H's at once, Undo after "Start over" and "Play it again", Back, odd
  addresses, a second tab on the same moor and on Croft 10 beside Croft 1, a killed browser, full
  storage, and saved marks cut short.

### For the owner to decide

1. **A cable's hint can conclude less than its readings settle, or pass over days that settle
   something.** The ticket asks for all that they settle, from the first such days. README.md
   promises only what their *ways* settle. The two differed in 536 of the replies above, and the hint
   doesn't say when it has left something out.
   - On Croft 1, mark turbines on C5 and D4, and Tuesday's wyvern on D3. Ask about cable 3 from
     Tuesday. The hint rules Monday's wyvern out of E3. The same two readings also rule it out of A3,
     B3, C3 and D3, and asking again after "Mark it for me" only gets "too subtle".
   - On a blank Glen 22, ask about cable C from Monday. Monday and Tuesday settle something, but the
     hint is about Tuesday and Wednesday.
   - Hints about a single day did both too, but only with 34 or more marks on the moor.
2. **"Too subtle for a hint" leaves the player with nothing,** even on the first moor. On a blank
   Croft 1, cable 3 says that more follows on Monday and Tuesday, and nothing on the page shows what.
   The ticket has no such reply. It was 109 of the replies above. Hint can still finish the moor.
3. **Asking about a cable gives away a wrong mark anywhere.** On a blank Croft 1, mark a turbine on
   A1 and ask about cable E, which is at the far side. The page says "One of your marks is wrong.",
   and then names A1. A player who wanted help with one cable has had the whole moor checked.
4. **Saved marks that can't be read are dropped without a word.** With Glen 1's entry in the
   browser's storage cut short by hand, the moor opened blank and showed no notice. No way was found
   for ordinary play to damage an entry.

## 2027-01-09, a second look (deead9d)

**Two small bugs found.** Neither gives a wrong answer or loses work. The four gaps above still stand.

### Bugs

1. **In high-contrast mode, the chosen way, reading and tool can't be read.**
   - *Input:* turn on forced colors, as a Windows contrast theme does. Here that was Chromium's
     emulation of `forced-colors: active`. On Summit 7, choose cable 6 on Tuesday, "Show the ways",
     and then D6 E6 F6.
   - *Right:* the chosen things are as legible as the rest. People turn that mode on in order to read.
   - *Seen:* in the light theme, "D6 E6 F6. Tuesday: wyvern off the cable." is white on pale blue, the
     logbook's 9 is white on pale gray, and the chosen tool's name is white on pale pink. In the dark
     theme all three are black on nearly black. The way and the tool have a contrast of about 1.5 to 1 at best.
2. **Holding the Menu key, or Shift+F10, turns a mark on and off.**
   - *Input:* on a blank Croft 20, move the focus to B2 and hold either key, which is the keyboard's
     right click, for seven repeats.
   - *Right:* B2 is ruled out, in one step of Undo. README.md says "A key that's held down acts once,
     except for the arrows, Undo and Redo."
   - *Seen:* B2 ends up blank, with eight steps to undo. An even number of repeats leaves it ruled out.

### For the owner to decide

1. **On a phone, tapping a meter shows nothing but its highlight.** At 375 by 630 on Summit 8, the
   closer look, with "Hint on this cable" and the ways, opens 343 pixels below the window, and the page
   doesn't scroll. It's also out of view at 1366 by 650, and after a tap on a logbook row at the foot
   of a phone's window. The last ticket called the same thing a blemish in choosing a way.
2. **A click on the wyvern's head marks the hex above.** The help says "Click a mark again to rub it
   out", but about a quarter of the wyvern is drawn over that hex. On Croft 1, put it on C3 and click its
   head. It moves to B2 and leaves a new turbine there. Undo mends that.
3. **A screen reader is given the wyvern's notes that an empty hex hides.** On Croft 2, pencil "maybe
   wyvern" on A1, and then mark it empty. No wing is drawn, but the hex is named "A1, no turbine, maybe
   wyvern". README.md says that such notes are hidden, and play.tests expects them in the name.
4. **Large text pushes Hint off the side of a phone.** With the browser's font at 24 pixels in place of
   16, the page is 453 pixels wide in a window of 375, and two thirds of the button is past the edge.
5. **Going back quickly through moors delays the last one.** After ten Backs through Summits, 0.2
   seconds apart, it took 1.5 seconds to appear. README.md says "A moor is ready within a second."
6. **H does nothing on a Russian keyboard layout,** though Ctrl+Z works.

### What was tried

All of it was on the built site in Chromium, with emulated touch, and no real phone or screen reader.

- All 96 moors were solved from the drawing alone (hexes, cables, vane and meters) by a new exhaustive
  search. Each had just one answer. Clicking it in finished the moor at the last perch and not before,
  and "On to …" led through all 96, which were then all ticked.
- 111 extreme sets of marks, right and wrong, such as every turbine or almost every perch ruled out,
  with 874 lists of ways and 832 hints. There was no error, no set of right marks was called wrong,
  looking changed no mark, and the slowest click took about a quarter of a second.
- Two crashes in a row, reopening on a solved moor or in three tabs, a crash after "Start over", and
  closing, quitting, reloading or a crash of the tab straight after a move. All that was lost was one
  click, made in the instant before the whole browser was killed.
- Storage blocked by the browser, a frozen tab, Back to a page whose marks another tab had changed, a
  missing or slow worker script, going offline, and the site served from a subfolder.
- Held Enter and Space on five buttons, shortcuts under each dialog, Caps Lock, AZERTY digits, the
  arrows' reach, double clicks on the list of moors, "On to …" and "Play it again", and dark mode.
- A long press on a hex couldn't be emulated, so it's untried.
