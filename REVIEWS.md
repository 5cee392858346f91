# Reviews

## 2027-01-08, of 7af3b48

I found one small bug, and no fault in the ripple, the allowance, refunds, stars or Remove.

### What I tried

All of it was on the built page in Chromium, with no real phone or screen reader.

- About 4,000 moves in 96 games, with Undo, Redo, reloads and a second tab. A separate model agreed
  on the walls, the repairs left, the lit rooms, the best win and the star. Following the hints
  earned the star in every game, and Remove then cleared each far house in both tabs.
- Double clicks and double taps on Remove, Done, Play again, Next house and a house in Houses.
- A removal while another tab was frozen or in the back-forward cache, full storage, a save that was
  cut short or had odd contents, and the two earlier versions beside this one.
- Odd `?house=` addresses, Today's house in four locales and time zones, and 15 screen sizes.
- 365 and 5,000 far houses. Houses opened in 0.3 and 2.4 seconds.

### Bugs

1. **A hint doesn't make its house the one last played.**
   - Input: with nothing saved, open `?house=500`, press the bulb, and then open `/`.
   - Right answer: house 500. README.md says that `/` opens "the house last played", and that a house
     is played in "by a letter, Erase, Start over or a hint".
   - What it did: it opened house 1, though 500 had joined the lane. Erase in place of the hint gives
     500. Nothing is lost. The opposite happens too: type B in house 1, only look at house 7 from
     Houses, and `/` opens house 7. That half may be wanted.

### For the owner to decide

1. **Following a familiar way's hint can throw away the repair that the way was meant to keep.** In
   house 36, type CATS, and repair the 1990s' C to I, for ITS. The hint says to aim for SLATS, on
   the familiar way CATS, SLATS, SALTS, ACTS, ITS. Making that repair refunds the player's own, and
   the later hints lead to CATS, SLATS, SALES, ALES, LED. Each hint meets the rule as it's written,
   and the house lights. It's rare: I had to search for it. Should hints avoid such a way?
2. **Tapping out a word can end in another house.** At 375 by 600 in house 1, tap out SEAT, and then
   tap where B, E, A and M are, 0.6 seconds apart. BEAT lights the house on the way, the tray goes,
   and the last tap lands on Next house. The walls and the win are kept, but Undo isn't.
3. **A touch player loses the gold with no warning on the screen.** One tap on the bulb counts a
   hint, for good. The last ticket left this as it is.
4. **A rollback turns silver stars gold, and brings back removed houses.** I saw both after one move
   in 3ece03c, and the second in 2ef85c0. README.md says the same of an old tab that's left open,
   but there it didn't happen: once this version had opened, the old tab saved nothing, and said
   "Your changes couldn't be saved on this device."
5. **Two tabs that save at once can lose a move.** It happened in 2 of 20 tries that were timed to
   the same millisecond. One person could hardly do that.
6. **Saved work can go without a notice.** A save that's cut short opens as a new game, with no wins
   or stars, though the next move keeps its text under `progress.unread`. Saved walls that are over
   the allowance, as a new word list could make them, lose their latest repairs: BOLD, CAT in house
   1 opens as BOLD, CAD.
7. **Some real words are refused,** such as DUSKS in house 4. README.md says so.

## 2027-01-08, a second review, of fdde620

I looked where the first didn't, and found three small bugs. Two need a slow touch screen, and one
of those loses saved walls. I found no fault in the puzzles, the hints or the refunds.

### What I tried

The first two were on a native build of the rules. The rest were on the built page in Chromium, with
no real phone or screen reader. A slow phone here is Chromium with its processor throttled.

- All 99,999 houses, which have 13,445 different runs of accidents. None panics, each allows one to
  four repairs, and par is always within the allowance.
- Following the hints from over a million muddled games, to light the house and for the star. They
  never went round in a circle, named a move that was refused, or gave up on a word partway.
- About 6,800 moves in 76 games, by mouse, keys and touch. A separate model agreed on the glowing
  keys, the selection, refund notices, Undo and Redo, the tray, the stars' colors, and each hint's
  step, count and familiar way.
- Double presses on a slow device, repeated taps on Remove, blocked storage, a killed browser, Share
  over plain HTTP, held keys, other keyboard layouts, high contrast, and the sound itself.
- Five states of the game on over 100 screen sizes. Every upright one from 375 by 600 up fits.
- `stet release`, which passes.

### Bugs

Each double tap is two taps 0.18 seconds apart, on a 375 by 600 touch screen.

1. **On a slow phone, a double tap on Remove removes two houses.**
   - Input: with QU saved in each of houses 500 to 864, open Houses, slow the processor 10 times,
     and double-tap "Remove No. 504".
   - Right answer: only 504 goes. README.md says that "a double click removes one house", and the
     ticket that "removing a house changes no other house".
   - What it did: in 7 of 8 tries it also removed 505, whose walls then opened bare, with no way
     back. It happened too with 60 far houses at 20 times slower (4 of 4), and 1,000 at 4 times (3
     of 4). It never did with a mouse, at full speed, or with up to 365 houses at 6 times slower.
2. **On a slow phone, a double tap on Next house changes a letter in that house.**
   - Input: type CAT in house 2, and BEAT in house 1. Slow the processor 6 times, and double-tap
     Next house.
   - Right answer: house 2 with CAT, as at full speed. The tray wasn't showing at either tap.
   - What it did: it opened house 2 and saved MAT, in 3 of 3 tries. It needs no long lane. From
     nothing saved, the stray M came every time at 5 times slower or more, and never at 4.
3. **The warning that nothing can be saved has a button that can hardly be read.**
   - Input: block the site's storage in the browser's settings, and tap a letter at 375 by 600.
   - Right answer: a readable Dismiss, since the warning covers the tray's lower two rows.
   - What it did: Dismiss is near black on dark blue, a contrast of under 2 to 1. It does work.

### For the owner to decide

1. **Saving has a third gap: a browser that's killed loses its latest saves.** In house 1, type B,
   wait 7 seconds, and type EAT for the gold star. Killed 2, 10 or 30 seconds later, the browser
   reopened with B alone and no notice. After 70 seconds it kept the win. README.md names two gaps.
2. **Tidying the lane by pressing in one place can open a house.** At 375 by 600, play houses 500,
   13, 77 and 900, go to house 1, and scroll Houses to its end. Tap "Remove No. 500", and the same
   place 0.6 seconds later. The lane has slid down a row, so house 10 opens, and house 1's Undo is
   gone. A mouse does the same at 1280 by 800, with five far houses. Should the lane hold still?
3. **Next house, after Today's house, is tomorrow's.** Today's is 20839, and Next house is 20840. I
   lit both and moved the clock on a day, and Today's house opened already lit. Puzzles repeat under
   other names too: 897 and 898 have the same accidents, as do the houses for 1 and 4 December 2027.
4. **A short phone doesn't say which house it's in.** At 375 by 600 the roof and the masthead's
   number are both hidden, and Houses doesn't list a far house until it's played in.
5. **No key glows in high contrast** (forced colors). With COLD in house 1 and the 1960s' C
   selected, O should, but looks like every other key.
6. **Mute doesn't stop the tune that's playing.** Pressed as the house lights up, it rang on for
   about three seconds.
7. **Enter after a winning word hides the celebration,** since it counts as a tap on the peg. Type
   BEAT and Enter in house 1, and the star and Next house are gone until Done is pressed.
