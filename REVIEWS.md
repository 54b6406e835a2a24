# Reviews

## 2027-01-09, of 5a2ab8f

I found four bugs. The first two need a damaged save, and the other two are small. I found none in the words, the judging, the verses or "Who else calls her that?".

### What I tried

All but the first line was done on the built page, in Chromium.

- All 1,003 languages' words, against a separate model of the family: each verse's guests and reply, the numbers' limits, and that no two languages are alike. Definitions worked out from that model were taken up in a save, for all 999 numbers.
- The answer, the traits and the look for every pair that can be asked in Ishka, and for 147 pairs in each of eight other languages.
- 2,500 random steps in two tabs, with both tabs' tags checked after each.
- Double clicks, double taps and a held Enter on twenty presses of a button, and windows from 320 to 2,560 pixels wide.
- Saves that were cut short, edited, damaged twice and put back, full storage, and saves of 100 to 999 finished numbers.

### Bugs

The save is the text under `what-do-i-call-her` in local storage.

1. **Some damage loses progress with no notice.**
   - Input: in a fresh Nuli, ask what Lev calls Runa, and define nema. In the save, change `"notebooks"` to `"notebookz"`, and reload.
   - Right: a notice above the tree. README.md says "The page says what was thrown away", and it does for a save that's cut short.
   - Seen: a fresh game, "0 of 6 defined", and no notice. With several notebooks, all of them go. `{"notebooks":null}` gives no notice either. One wrong letter in `"accepted"`, `"sung"` or `"heard"` silently drops that part of a notebook, so a finished No. 5 reads "0 of 6 sung". The old text is kept, but nothing tells the player to look for it.
2. **A damaged notebook's old text is destroyed if there's no room for a copy.**
   - Input: finish Nos. 1 to 600, which is a save of 2.9 MB. Change No. 3's `"sung"` list to `[1]`, reload, and ask what Lev calls Oda. A 10 KB save does the same if the site's storage is otherwise full.
   - Right: README.md says "Either way, the old text stays in the browser's storage under another key."
   - Seen: the save is overwritten, and no key has the old text. The notice says only that the notebook has started over. With 500 finished, the text is kept.
3. **A number is listed as begun though all its pieces have been taken off.**
   - Input: open No. 5 and its notebook. Press "female", "Another meaning", "male", "male", "Meaning 1" and "female". Open the dialog of more languages.
   - Right: nothing to go back to. README.md says "A draft whose pieces have all been taken off again doesn't count."
   - Seen: "Go back to" lists "No. 5, 0 of 6 sung". With only one meaning, it's rightly left out.
4. **The ending counts pairs that were heard after it.**
   - Input: finish No. 5 with 12 pairs heard, so that it reads "You learned No. 5 after hearing 12 pairs." Then ask what Lev calls Teo, Kit and Mira.
   - Right: still 12, since the language had been learned before those three.
   - Seen: "You learned No. 5 after hearing 15 pairs."

### For the owner to decide

- **A look can leave Una out.** The ticket says "everyone", but she isn't tagged or counted until that word's verse has been sung, so the count can later go up by one. That keeps the verse a puzzle.
- **Changing language in another tab doesn't end a look,** though the ticket's "even in another tab" can be read as saying that it should. Reloading the first tab then opens the other tab's language.
- **Only the latest damaged text is kept.** If No. 5's notebook is lost, and later No. 417's, the second copy replaces the first, and No. 5's is gone for good.
- **A large save that can't be read at all stops all saving.** With the last character cut from the 2.9 MB save above, the page says that changes couldn't be saved, and each reload starts afresh. OK doesn't clear it. All 999 finished took 4.9 MB with no pairs heard, so a save can also outgrow the browser's limit.
- **On a touch screen of 320 by 568, "Who else calls her that?" can be half below the window's edge,** as for Fia and Wen in No. 58. A small scroll shows it.
