# Reviews

## 2027-01-09, after "Hint on this cable" (b462043)

**No bug found.** Four documented gaps are below, for the owner to decide.

### What was tried

- The readings of all 96 moors, and 23,040 replies of "Hint on this cable" (every cable, from 20 sets
  of right marks on each moor), against a brute-force model written for this review. 117 replies were
  too large for it. In the rest, no conclusion was false, and "Nothing more follows" and "too subtle"
  were always true. Nothing panicked.
- About 5,400 random clicks, taps and keys in Chromium, at 1280 by 800, 375 by 630, 320 by 500 and
  667 by 320. No error showed, no message or sketch outstayed its cable or list, each sketch came into
  view, and one tap went back to its way. 25 taps on "Hint on this cable" showed no reply. The one
  pattern that was replayed came of the script scrolling the button under its last tap, which Stet
  drops as a double tap. At a person's pace, all of 180 replies came into view.
- Double clicks, held Enter, two H's at once, Undo after "Start over" and "Play it again", Back, odd
  addresses, a second tab on the same moor and on Croft 10 beside Croft 1, a killed browser, full
  storage, and saved marks cut short.

### For the owner to decide

1. **A cable's hint can conclude less than its readings settle, or pass over days that settle
   something.** The ticket asks for all that they settle, from the first such days. README.md
   promises only what their *ways* settle. The two differed in 536 of the replies above, and the hint
   doesn't say when it has left something out.
   - On Croft 1, mark turbines on C5 and D4, and Tuesday's wyvern on D3. Ask about cable 3 from
     Tuesday. The hint rules Monday's wyvern out of E3. The same two readings also rule it out of A3,
     B3, C3 and D3, and asking again after "Mark it for me" only gets "too subtle".
   - On a blank Glen 22, ask about cable C from Monday. Monday and Tuesday settle something, but the
     hint is about Tuesday and Wednesday.
   - Hints about a single day did both too, but only with 34 or more marks on the moor.
2. **"Too subtle for a hint" leaves the player with nothing,** even on the first moor. On a blank
   Croft 1, cable 3 says that more follows on Monday and Tuesday, and nothing on the page shows what.
   The ticket has no such reply. It was 109 of the replies above. Hint can still finish the moor.
3. **Asking about a cable gives away a wrong mark anywhere.** On a blank Croft 1, mark a turbine on
   A1 and ask about cable E, which is at the far side. The page says "One of your marks is wrong.",
   and then names A1. A player who wanted help with one cable has had the whole moor checked.
4. **Saved marks that can't be read are dropped without a word.** With Glen 1's entry in the
   browser's storage cut short by hand, the moor opened blank and showed no notice. No way was found
   for ordinary play to damage an entry.
