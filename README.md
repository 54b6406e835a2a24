# What Do I Call Her

This is a puzzle about how languages divide up relatives. Una is three days old, and her lullaby names everyone who will come to her cradle, in words that fit no English ones. You ask her family what they call one another, work out what each word means, and bring the right relatives for each verse.

Her family of 46 has four such languages, one from each great-grandparent, and each is harder than the last. Her cousins have [invented 999 more](#the-invented-languages).

## Start it

The game is a web page with no server of its own. It's written in Stet, whose pages are experimental, and it has been tried only in Chromium. Run this in the project's folder, and open http://127.0.0.1:8080.

    stet run --watch

You can play with a mouse, a finger or the keyboard. The arrows move through the tree, Enter picks someone, and Escape lets go. Your progress is saved in the browser.

## Play a first word and verse

A new game opens in Nuli, which is the gentlest language.

1. **Ask.** Pick Otto in the tree, and then Teo. The caption under the tree says "Otto calls Teo dalo". Pick Kit, and you hear that he's Otto's dalo too. Both are one row above Otto.
2. **Define.** Press the word "dalo" in the caption, which opens its page of the notebook. Press the piece "1 above", and then "Check". The game shows one pair that you have wrong: "Not quite. Runa calls Oda nema, but your definition makes her dalo." Add the piece "male" and press "Check" again, and the definition is accepted.
3. **Bring.** Press "Bring her dalo". Una can't talk yet, so go by your definition, and pick every man in the row above hers: Lev, Dov, Rafe, Teo, Emil, Kit, Cal and Finn. Press "Sing the verse". They come to the cradle, and the lullaby reads "1 of 5 sung".

If you're stuck on a word, its page offers an example, a near miss and a saying. Once you've defined a pair's word, "Who else calls her that?" starts a *look*, which tags and names everyone who calls the second person by it. The page's help explains a pair's six *traits*, which are its generation, link, side, sex, age and likeness.

## What is proved, and what is only tested

This goes for all 1,003 languages. The proofs cover the game's rules, in site/src/rules, and not what the page gives them or shows of their answers. They take the family and each language's rules as given. Wherever they speak of the right word, pairs or guests, or of the closest pair, they rely on how two people are related, which is partly only tested, as the first row says.

| Rule | Proved | Only tested |
|-|-|-|
| Each ordered pair gets one term, from fixed rules. | A language gives every pair exactly one of its own words. A pair's sex, likeness and age are right. | A pair's generation, link, side and closeness agree with a second method, for all 2,070 pairs. The 27 words of the four languages agree with definitions written by hand. |
| Every distinction is illustrated in the tree. | However Una is related to someone, a person who can talk is related to someone in the same way, by all six traits. | Wherever changing one trait turns one word into another, the tree has two such pairs, and both can be asked. The test tries every kinship that a rule written by hand calls possible. |
| A definition is accepted when it picks exactly the right pairs, and otherwise one mistaken pair is shown. | Pieces and meanings combine as [described below](#definitions). A draft is accepted if and only if it's right about every pair. Otherwise the judge names a closest pair that it gets wrong, whose speaker isn't Una. A notebook never holds an accepted definition that's wrong. | Every word can be defined. The pieces have the right labels, and a definition is put into the right English. |
| Each verse needs the right relatives. | A verse is sung if and only if its words are defined and exactly its guests are brought. Otherwise the reason that's given is true, as is the count of those who are missing. An accepted definition picks exactly those guests for Una. Each relative is invited by exactly one verse of each lullaby. If an invented verse has a word for Una, all its guests call her that. | A verse's lines have its words. In the four, its guests call Una what it says they do. |
| Una gives no verse away. | She's never the speaker of a heard pair. The notebook tells her word for someone if and only if that word's verse has been sung. | The tree and the caption go by the notebook, and no hint has her speak. |
| A look shows just those who call someone by a word. | Whoever it lists does call that person by that word. It picks them from a list of relatives, and keeps their order. Once the word is defined, it misses nobody on that list but Una, who's listed only once that word's verse has been sung. Starting a look saves nothing. | The list has the whole family, once each and in the tree's order, and the person and word are the right ones. The tags, the count, the names and a screen reader's text all agree. A look is offered and ended at the right times, and leaves the save as it was. |
| Progress is kept. | Hearing, revising, checking, choosing a guest and singing each change just their own pair, word, guest or verse, in one notebook, and lose no heard pair, defined word or sung verse. Toggling a piece changes no other piece. Starting over empties just one notebook, and needs a yes in a dialog, unless the notebook was damaged. | The page makes these changes in the right language, and makes no others. A save reads back as it was written, and a reload loses nothing. |
| Play that there was no room to save is joined to other tabs' work. | A join undoes no pair, definition, guest or verse that another tab has saved or forgotten. It keeps all of those that were unsaved, or else records that some have gone from that language. Within one notebook the same holds for drafts, and play goes only if both tabs changed that notebook, and either one started it over or both worked on one word. | A loss is recorded only when play has gone. The page joins the right saves, shows the outcome, and saves again once there's room. |
| The ending gives the pairs that had been heard by the last verse. | Singing a new verse sets the number to the pairs heard so far. Hearing, revising, checking and choosing a guest leave it alone. | The ending shows that number. It's saved, and it's right after a join. |
| A notebook is one that could have been played. | It has only its own language's words and verses, no pair or verse twice, and no sung verse whose words aren't defined. | A saved notebook that breaks this starts over, and the others are kept. |
| The player is told what was thrown away. | Playing and starting over don't change the record of what was lost. Pressing OK clears that record, and changes nothing else. | A loss is noticed in the first place, the notice stays until OK is pressed, and the old text is kept if there's room. The tests misspell each name in a full save, and make each part null. |
| "More" offers the right numbers. | The numbers to go back to are just those whose notebooks aren't empty. A surprise has just the others to choose from, or all 999 if there are no others. | The right notebooks count as empty, and the list has the right order and wording. A surprise is drawn from those choices, and a typed number is read rightly. |
| Every number gives a fair language, and always the same one. | Nothing is proved beyond the rows above. | Each of the 999 has [all that's listed below](#the-invented-languages). Each word is defined from the traits in its saying, and checked by the real judge. Fingerprints hold every number's rules, words, gifts and verses. |

Two of those proofs are about the page itself, and rely on Stet's experimental model of a page. They say that starting over needs a yes, and that starting a look saves nothing.

A save comes from outside, so it's **checked each time that it's read**. Its accepted definitions must be right, Una mustn't have been heard, and each notebook must be one that could have been played. An edited save that passes is taken up.

All else that the page draws and does is only tested:

- The tests play the example above, the four languages and three of the numbers. They try two tabs, full storage, damaged saves, and a zoomed tree by pointer and keyboard.
- In fifteen sizes of window, from 320 pixels wide, they measure that the header, the tree, the caption and the panel are clear of one another, and that a look's longest list, of 45 names, fits the caption. They also measure that whoever a key reaches, the open meaning and the caption's definition are in sight.
- One script tries eleven kinds of caption at 49 widths, by mouse and by finger, and looks for a button over a word or a tree that moves. Another measures pictures of a light and a dark high-contrast theme, where every word needs a contrast of 4.5, and the rings and the focus need 3. Touch and high contrast are emulated.

Nobody has listened to the sounds, though the tests play them, and nobody has tried a screen reader. Whether an invented word is rude or easy to say, and whether a couplet rhymes, was judged by reading the 180 spellings and 22 gifts in coinage.stet.

## The invented languages

"More" opens any of 999 further languages, which Una's cousins made up. A number always gives the same words, rules and verses, on any device and in later versions, so you can tell a friend to try 417.

- An odd number has six words and an even one has seven, which are easy to say and start with different letters. None is rude, English for a relative, or one of the four's 27.
- At least three traits matter in each language, and each trait matters in at least 50 of them. No two of the 1,003 languages divide the pairs alike.
- Each word is used by at least 30 pairs that can be asked, and can be defined in one or two meanings. One or two words need two.
- A word's saying names just the traits of its near misses, which are never more than four, and a right definition needs no others.
- Each word has one verse, which is a couplet with a gift of its own, and invites 1 to 18 relatives.
- Each number has its own notebook, and the dialog lists those that have anything in them, lowest first. A draft that's back to one blank meaning doesn't count.
- "Surprise me" opens a random number whose notebook is empty, or any number if none is. So does "Another language", at the end of an invented language, or of one of the four once they're all finished.

## Where the brief was silent

The brief is [SPEC.md](SPEC.md). These rules fill its gaps.

### The family

- In-laws are relatives, however distant, and have terms like anyone else.
- Una can be asked about, but can't answer, or the verses would need no thought. Her pairs do have terms, and definitions are judged on them too. Until a word's verse has been sung, her use of it isn't shown, and a look doesn't tag, count or name her.

### Definitions

- A definition has up to three meanings, and fits whoever any of them picks. Within a meaning, pieces in one row are alternatives, and all the rows must hold. A blank meaning picks nobody.
- The mistaken pair that's shown is a most closely related one, by the number of steps to a parent, child, sibling or spouse.
- A draft's box shows the open meaning from its start, and the others are paler. If that meaning is too long for the box, it shows the first word that changed. An arrow appears wherever there's more.
- Clear and Remove have no undo, so a double click or a held Enter removes just one meaning.
- Once a word is defined, its definition stays until the language is started over.

### Verses and the ending

- The guests who are chosen for a verse are saved, like a draft.
- The ending gives the number of pairs that had been heard by the last verse, until the language is started over. Later pairs are still heard and saved. A language that was finished before this number was saved keeps the one that it showed.

### Looks

- A look is neither heard nor saved. Its names go from the top row down, and left to right.
- Picking anyone ends a look and makes them the speaker. Escape, "New speaker" and changing language end it with nobody picked. So does starting the language over, even in another tab, and the look doesn't come back.

### The screen

- Any key that reaches or picks someone, and any press of "Bring her…", brings that person's face and name into sight. The tree pans only if they're outside its frame, and the page scrolls back to it only if they're outside the window.
- No button covers the caption's words, which wrap beside the buttons or go below them. The caption is a little taller on a touch screen. It grows downward if it needs more room, so the tree doesn't move.
- Wherever the panel is below the tree, the caption gives the accepted definition while guests are being picked.
- In a high-contrast theme, text, lines and rings take the theme's colors, and whatever is picked or chosen takes its highlight. The portraits and gifts keep their own. Those who've already come have only their portraits dimmed.

### Several tabs, and full storage

- Tabs share the notebooks, and a caption that another tab has made untrue goes away. Each tab has its own language, so changing it in one ends nothing in another.
- If there's no room to save, the page warns once, and the game goes on. It tries again at each change, every three seconds while it's showing, and as it's closed or reloaded. What's still unsaved then is lost.
- Unsaved play is joined to whatever other tabs save meanwhile, and **where they clash, what was saved wins.** If one tab starts a language over and the other plays in it, the unsaved play in that language goes, even if it was the starting over. If both change one word's draft or definition, the unsaved one goes, unless only it has been accepted.

### Damaged saves

- A notebook that can't be read, or that fails the check above, starts over, and the other languages are kept. A save that can't be read at all gives a fresh game.
- A part of a save is left out if it's null, or under a name that the game doesn't know, such as a number outside 1 to 999. The rest is kept. A part that's simply missing may be from an older version, so it's no loss.
- Whenever some of a save is lost, its old text is copied to another key of the browser's storage, if there's room.
- A notice above the tree says what was thrown away. It has a sentence for each language that started over, with the four first and then the numbers from the lowest, and then one for each that lost unsaved play. It ends with "Some saved progress couldn’t be read." if anything else was lost. It stays, through play and reloads and in every tab, until its OK is pressed.

## Known limits

- A damaged save's old text is lost if there's no room for a copy, and only the latest is kept. An unreadable save that's too large to copy stops all saving.
- A save whose last language is unknown or null opens in Nuli with no notice. A record of losses that isn't a list, such as `"losses": 7`, gets no notice either.
- A browser has no lock on its storage, so two tabs that save at the same instant can lose a change.
- A number whose draft has several blank meanings counts as begun.
- Larger default text makes a phone's page scroll sideways. A zoom button can take the tap of someone under it. On the smallest phone, "Who else calls her that?" can need a scroll.
- A screen reader isn't told who has a dashed ring. Three buttons drop the keyboard's focus: the ending's "Learn…", the notice's OK, and "Another meaning" when it adds the third.
- Muting in one tab doesn't stop a tune in another.
- A very large save is slow. With the four and twenty numbers finished, the page opens in about 0.3 s, and answers a click in under 0.1 s. With all 999 finished it takes about 4 s and 0.2 s, and the save is near the browser's limit of about 5 MB. At that size, opening a damaged save takes about 8 s, and so does a join. These were measured by hand, in Chromium on a desktop.

## Working on the code

    stet prove          # proves the claims
    stet test           # runs the tests, some of them in Chromium
    stet test --scripts # also runs the scripts in test/, which need Python
    stet release        # writes the site to site/dist

| In site/src | What it has |
|-|-|
| rules/ | These are the family, the languages, definitions, the judge, the verses and the notebooks, with no page in them. progress.stet is what's saved, reading.stet reads a save, and joining/ joins two. answers.tests has the solutions, and standard.tests has what an invented language must meet. |
| game.stet, save.stet | game.stet has the game's steps, and save.stet keeps them in the browser. The compiler lets only game.stet use save.stet, and only save.stet and sound.stet use the browser's storage. |
| scene.stet, caption.stet | These decide what a click on a person does, and what the caption says. |
| masthead.stet, chooser.stet, losses.stet | These draw the header, the dialog behind "More", and the notice of what was lost. |
| tree/ | This draws the SVG, with its portraits, mobile and rug. |
| panel/ | This draws the lullaby, the notebook and the editor. |
| sound/ | This plays the voices and the music box. |
| test_helpers/ | These are the steps, saves and measurements that the page tests share. |

The scripts in test/ drive Chromium themselves, since a page test can't turn on high contrast or measure a line of words.

A number rolls a tree of yes-or-no questions about a pair, and each leaf belongs to a word. Most rolls break one of the rules above, so attempts.stet lists each number's first one that doesn't. **Nothing in dice.stet, invention.stet, attempts.stet or coinage.stet may change what a number gives,** or saved notebooks would start over. If a fingerprint's test fails, mend the code.

Of Stet's parts, the page uses the look, icons, tabs, dialogs, tooltips and extra/zoomable. It leaves these:

- extra/tree_view draws an outline in which each item has one parent, and a family tree has two, and marriages.
- extra/data_table would add a header, sorting and selection to the heard pairs, which are a short list of buttons in an order of their own, as are the numbers to go back to.
- The combobox suggests options as someone types, and here the field takes any number, whatever the list below it has.
- extra/panes keeps its panes in one direction, and here the panel moves below the tree on a narrow screen.
- Toasts float over the page's controls, and go away by themselves. A verdict has to stay while the player mends the draft, and the notice of a lost notebook mustn't hide anything.
