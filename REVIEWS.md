# Reviews

## 2027-01-09, of 5a2ab8f

Bugs 1 and 4 have since been fixed.

I found four bugs. The first two need a damaged save, and the other two are small. I found none in the words, the judging, the verses or "Who else calls her that?".

### What I tried

All but the first line was done on the built page, in Chromium.

- All 1,003 languages' words, against a separate model of the family: each verse's guests and reply, the numbers' limits, and that no two languages are alike. Definitions worked out from that model were taken up in a save, for all 999 numbers.
- The answer, the traits and the look for every pair that can be asked in Ishka, and for 147 pairs in each of eight other languages.
- 2,500 random steps in two tabs, with both tabs' tags checked after each.
- Double clicks, double taps and a held Enter on twenty presses of a button, and windows from 320 to 2,560 pixels wide.
- Saves that were cut short, edited, damaged twice and put back, full storage, and saves of 100 to 999 finished numbers.

### Bugs

The save is the text under `what-do-i-call-her` in local storage.

1. **Some damage loses progress with no notice.**
   - Input: in a fresh Nuli, ask what Lev calls Runa, and define nema. In the save, change `"notebooks"` to `"notebookz"`, and reload.
   - Right: a notice above the tree. README.md says "The page says what was thrown away", and it does for a save that's cut short.
   - Seen: a fresh game, "0 of 6 defined", and no notice. With several notebooks, all of them go. `{"notebooks":null}` gives no notice either. One wrong letter in `"accepted"`, `"sung"` or `"heard"` silently drops that part of a notebook, so a finished No. 5 reads "0 of 6 sung". The old text is kept, but nothing tells the player to look for it.
2. **A damaged notebook's old text is destroyed if there's no room for a copy.**
   - Input: finish Nos. 1 to 600, which is a save of 2.9 MB. Change No. 3's `"sung"` list to `[1]`, reload, and ask what Lev calls Oda. A 10 KB save does the same if the site's storage is otherwise full.
   - Right: README.md says "Either way, the old text stays in the browser's storage under another key."
   - Seen: the save is overwritten, and no key has the old text. The notice says only that the notebook has started over. With 500 finished, the text is kept.
3. **A number is listed as begun though all its pieces have been taken off.**
   - Input: open No. 5 and its notebook. Press "female", "Another meaning", "male", "male", "Meaning 1" and "female". Open the dialog of more languages.
   - Right: nothing to go back to. README.md says "A draft whose pieces have all been taken off again doesn't count."
   - Seen: "Go back to" lists "No. 5, 0 of 6 sung". With only one meaning, it's rightly left out.
4. **The ending counts pairs that were heard after it.**
   - Input: finish No. 5 with 12 pairs heard, so that it reads "You learned No. 5 after hearing 12 pairs." Then ask what Lev calls Teo, Kit and Mira.
   - Right: still 12, since the language had been learned before those three.
   - Seen: "You learned No. 5 after hearing 15 pairs."

### For the owner to decide

- **A look can leave Una out.** The ticket says "everyone", but she isn't tagged or counted until that word's verse has been sung, so the count can later go up by one. That keeps the verse a puzzle.
- **Changing language in another tab doesn't end a look,** though the ticket's "even in another tab" can be read as saying that it should. Reloading the first tab then opens the other tab's language.
- **Only the latest damaged text is kept.** If No. 5's notebook is lost, and later No. 417's, the second copy replaces the first, and No. 5's is gone for good.
- **A large save that can't be read at all stops all saving.** With the last character cut from the 2.9 MB save above, the page says that changes couldn't be saved, and each reload starts afresh. OK doesn't clear it. All 999 finished took 4.9 MB with no pairs heard, so a save can also outgrow the browser's limit.
- **On a touch screen of 320 by 568, "Who else calls her that?" can be half below the window's edge,** as for Fia and Wen in No. 58. A small scroll shows it.

## 2027-01-09, a second look, of 887bd7c

All three bugs have since been fixed.

I found three more bugs. The first loses progress, but needs full storage and two tabs. The other two are in how the page is drawn. I found none in the hints, the verdicts or a definition's English. The code is as it was for the review above, whose findings I didn't try again.

### What I tried

All of it was done on the released site, in Chromium. Touch screens and high contrast were emulated.

- All 79 words of the four and of eight numbers, against a separate model of the family, with each pair's word read from the tree: all 434 near misses, 237 examples, and 392 random drafts of up to three meanings. For each draft I checked its English, the mistaken pair, the dashed rings and the marks on heard pairs.
- The Back button and a frozen tab while another tab played, and storage that was blocked, cleared, or full and then freed.
- Notebooks with all 2,025 pairs heard, where the slowest click took 0.5 s, and fifteen odd ways of typing a number.
- The sound's level, measured through words, tunes and muting, and the timing of "Sing it through" when it's restarted or interrupted.
- Where the focus goes after about 35 presses, Escape in each dialog, and the names that a screen reader is given.
- Eleven kinds of caption in twelve sizes of window, by mouse and by touch, and then with larger default text. Drags, and light and dark high contrast.

### Bugs

1. **After a failed save, a tab never saves again if another tab saves first.**
   - Input: make some progress in Ishka, go to Nuli, and fill the site's local storage with other keys. Ask what Lev calls Runa, and dismiss "Your changes couldn't be saved on this device." In a second tab, make room by starting Ishka over, and close that tab. In the first, define nema and lulo, sing lulo's verse, and reload.
   - Right: "1 of 5 sung" and "2 of 6 defined", since there was room for them, or else a new warning that they weren't being saved. README.md says that "a reload loses nothing". They are kept if Ishka is started over in the first tab.
   - Seen: the page shows both counts, with no warning, and after the reload it reads "0 of 5 sung" and "0 of 6 defined". If the first warning isn't dismissed, it stays, and the same is lost.
2. **In a light high-contrast theme, the tree's names can't be read, and the dashed rings can't be seen.**
   - Input: emulate `forced-colors: active` and `prefers-color-scheme: light`. Open No. 417, ask what Lev calls Runa, and give badu the pieces "1 above" and "female".
   - Right: names that can be read, and rings round Gret, Dela, Vida and Wen, as in a dark high-contrast theme. The hints and verdicts speak of people only by name.
   - Seen: all 46 names are nearly white on white. Those four have no visible ring, though the caption says "Dashed rings show whom your badu picks for Lev." In the notebook, "Lev → Runa" is white on cream.
3. **On a tablet, the caption's buttons are drawn over its words.**
   - Input: on a touch screen of 1,024 by 768, define nema and lulo in Nuli, and press "Bring her nema". Then pick Mira, and press "Sing the verse".
   - Right: words that are clear of the buttons, as they are with a mouse.
   - Seen: "Not now" and "Sing the verse" cover the upper part of the end of "Pick them in the tree. She can’t tell you, so go by your definition." Then "Not now" overlaps "still to come". The first also happens at widths of 641 to 740 and 993 to 1,133, which include a phone that's held sideways. At 993, "Ask the other way" overlaps "Una has no word for Remy yet."

### For the owner to decide

- **The zoom buttons can lie over whoever a key reaches.** At 375 by 667, go from Mira by Down, Down, Right, Up and Up. Edda has the focus, under "Zoom out", and Cal and Finn are under the other two buttons. Their faces show through, but a tap on Edda zooms out and doesn't pick her.
- **With larger default text, a phone's page scrolls sideways.** At 24 pixels in place of 16, ask a defined word in a window 390 wide. "New speaker" runs 27 pixels off the edge. At 20 pixels, it does so in a window 320 wide.
- **A screen reader isn't told who has a dashed ring,** though it's given the sentence about them.
- **Three buttons drop the keyboard's focus:** "Learn Sevani", the notice's OK, and "Another meaning" when it adds the third. In Chromium, the next Tab goes on from nearby.
- **Muting in one tab doesn't stop a verse's tune in another,** though that tab's button shows it as muted.
