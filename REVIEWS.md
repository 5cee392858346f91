# Reviews

## 2027-01-08, of 7af3b48

I found one small bug, and no fault in the ripple, the allowance, refunds, stars or Remove.

### What I tried

All of it was on the built page in Chromium, with no real phone or screen reader.

- About 4,000 moves in 96 games, with Undo, Redo, reloads and a second tab. A separate model agreed
  on the walls, the repairs left, the lit rooms, the best win and the star. Following the hints
  earned the star in every game, and Remove then cleared each far house in both tabs.
- Double clicks and double taps on Remove, Done, Play again, Next house and a house in Houses.
- A removal while another tab was frozen or in the back-forward cache, full storage, a save that was
  cut short or had odd contents, and the two earlier versions beside this one.
- Odd `?house=` addresses, Today's house in four locales and time zones, and 15 screen sizes.
- 365 and 5,000 far houses. Houses opened in 0.3 and 2.4 seconds.

### Bugs

1. **A hint doesn't make its house the one last played.**
   - Input: with nothing saved, open `?house=500`, press the bulb, and then open `/`.
   - Right answer: house 500. README.md says that `/` opens "the house last played", and that a house
     is played in "by a letter, Erase, Start over or a hint".
   - What it did: it opened house 1, though 500 had joined the lane. Erase in place of the hint gives
     500. Nothing is lost. The opposite happens too: type B in house 1, only look at house 7 from
     Houses, and `/` opens house 7. That half may be wanted.

### For the owner to decide

1. **Following a familiar way's hint can throw away the repair that the way was meant to keep.** In
   house 36, type CATS, and repair the 1990s' C to I, for ITS. The hint says to aim for SLATS, on
   the familiar way CATS, SLATS, SALTS, ACTS, ITS. Making that repair refunds the player's own, and
   the later hints lead to CATS, SLATS, SALES, ALES, LED. Each hint meets the rule as it's written,
   and the house lights. It's rare: I had to search for it. Should hints avoid such a way?
2. **Tapping out a word can end in another house.** At 375 by 600 in house 1, tap out SEAT, and then
   tap where B, E, A and M are, 0.6 seconds apart. BEAT lights the house on the way, the tray goes,
   and the last tap lands on Next house. The walls and the win are kept, but Undo isn't.
3. **A touch player loses the gold with no warning on the screen.** One tap on the bulb counts a
   hint, for good. The last ticket left this as it is.
4. **A rollback turns silver stars gold, and brings back removed houses.** I saw both after one move
   in 3ece03c, and the second in 2ef85c0. README.md says the same of an old tab that's left open,
   but there it didn't happen: once this version had opened, the old tab saved nothing, and said
   "Your changes couldn't be saved on this device."
5. **Two tabs that save at once can lose a move.** It happened in 2 of 20 tries that were timed to
   the same millisecond. One person could hardly do that.
6. **Saved work can go without a notice.** A save that's cut short opens as a new game, with no wins
   or stars, though the next move keeps its text under `progress.unread`. Saved walls that are over
   the allowance, as a new word list could make them, lose their latest repairs: BOLD, CAT in house
   1 opens as BOLD, CAD.
7. **Some real words are refused,** such as DUSKS in house 4. README.md says so.
