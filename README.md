# What Do I Call Her

A puzzle about how languages divide up relatives. Una is three days old, and her lullaby names everyone who will come to her cradle, in words that fit no English ones. Her family of 46 has four such languages, one from each great-grandparent, and each is harder than the last. Her cousins have [invented 999 more](#the-invented-languages).

1. **Ask.** Pick two people in the tree, and hear what the first calls the second.
2. **Define.** In the notebook, build each word's meaning from pieces, such as "1 above" and "two sisters". If you're stuck, ask for an example, a near miss or a saying.
3. **Bring.** For each verse, bring everyone whom Una will call by its word.

Once you've defined a pair's word, "Who else calls her that?" turns the tree round, and tags and names everyone who calls the second person by it.

It works with a mouse, a finger or the keyboard: the arrows move through the tree, Enter picks, and Escape lets go. Progress is saved in the browser.

    stet run --watch    # serves it at http://127.0.0.1:8080
    stet prove          # proves the claims
    stet test           # runs the tests, some of them in Chromium
    stet test --scripts # also runs those in test/, which need Python
    stet release        # writes the site to site/dist

It's written in Stet, whose pages are experimental. It has been tried only in Chromium.

## The rules that it keeps

These rules are for all 1,003 languages. A pair's six traits are its generation, link, side, sex, age and likeness, which the page's help explains.

| Rule | Proved | Only tested |
|-|-|-|
| Each ordered pair gets one term, from fixed rules | A language gives every pair exactly one of its own words. A pair's sex, likeness and age are right. | A pair's generation, link and side, and how closely the two are related. These are compared with a second method for all 2,070 pairs, in-laws included. The 27 words of the four family languages are compared with definitions written by hand. |
| Every distinction is illustrated in the tree | However Una is related to someone, a person who can talk is related to someone in the same way, by all six traits. | Wherever changing one trait turns one word into another, the tree has two pairs with those words that differ in only that trait, and both can be asked. The test tries every kinship that a rule written by hand calls possible. |
| A definition is accepted when it picks exactly the right pairs, and otherwise one mistaken pair is shown | Pieces and meanings combine as described below. A draft is accepted if and only if it's right about every pair. Otherwise the judge names a pair that it gets wrong. No mistaken pair is more closely related, and the speaker isn't Una. A notebook never holds an accepted definition that's wrong. | That every word can be defined, the pieces' labels, and a definition's wording in English. |
| Each verse needs the right relatives | A verse is sung if and only if its words are defined and exactly its guests are brought. Otherwise the reason that's given is true, as is the count of those who are missing. An accepted definition picks exactly those guests for Una. Each relative is invited by exactly one verse of each lullaby. If an invented verse has a word for Una, all its guests call her that. | That a verse's lines have its words, and that in the four, its guests call Una what it says they do. |
| Una gives no verse away | She's never the speaker of a heard pair. The notebook tells her word for someone if and only if that word's verse has been sung. | That the tree and the caption go by the notebook, and that no hint has her speak. |
| A look shows just those who call someone by a word | Whoever "Who else calls her that?" lists does call that person by that word. It picks them from a list of relatives, and keeps their order. Once the word is defined, it misses nobody on that list but Una, who's listed only once that word's verse has been sung. Starting a look saves nothing. | That the list has the whole family, once each and in the tree's order, and that the person and word are the right ones. That the tags, the count, the names and a screen reader's text agree with those it picks. When the button shows, what ends a look, and that the save is the same afterward. |
| Progress is kept | Hearing, revising, checking, choosing a guest and singing each change just their own pair, word, guest or verse, in one notebook, and lose no heard pair, defined word or sung verse. Toggling a piece changes no other piece. Starting over empties just one notebook, and needs a yes in a dialog, unless the notebook was damaged. | That the page makes these changes in the right language and no other changes to the save, that a save reads back as it was written, and that a reload loses nothing. |
| Play that there was no room to save is joined to other tabs' work | A join undoes no pair, definition, guest or verse that another tab has saved or forgotten. It keeps all of those that were unsaved, or else records that some have gone from that language. Within one notebook the same holds for drafts, and play goes only if both tabs changed that notebook, and either one started it over or both worked on one word. | That a loss is recorded only when play has gone, and that the page joins the right saves, shows the outcome, and saves again once there's room. |
| The ending gives the pairs that had been heard by the last verse | Singing a new verse sets the number to the pairs heard so far. Hearing, revising, checking and choosing a guest leave it alone. | That the ending shows that number, that it's saved, and what it is after unsaved play is joined to another tab's. |
| A notebook makes sense | It has only its own language's words and verses, no pair or verse twice, and no sung verse whose words aren't defined. | That a saved notebook which breaks this starts over, and that the others are kept. |
| The player is told what was thrown away | Playing and starting over don't change the record of what was lost. Pressing OK clears that record, and changes nothing else. | That a loss is noticed in the first place, that the notice stays until OK is pressed, and that the old text is kept if there's room. Each name in a full save is misspelled in turn, and each part made null. |
| "More" offers the right numbers | The numbers to go back to are just those whose notebooks aren't empty. A surprise has just the others to choose from, or all 999 if there are no others. | What counts as an empty notebook, the list's order and wording, the draw itself, and reading a typed number. |
| Every number gives a fair language, and always the same one | Only what the rows above say. | All the rest of [what a number gives](#the-invented-languages), for each of the 999. Each word is defined from the traits in its saying, and checked by the real judge. Fingerprints hold every number's rules, words, gifts and verses. |

The proofs cover the game's rules, in rules/, and not what the page gives them or shows of their answers. Two are about the page itself: that starting over needs a yes, and that starting a look saves nothing. Those rely on Stet's experimental model of a page.

The proofs take the family and each language's rules as given. Wherever they speak of the right word, pairs or guests, or of the closest pair, they rely on how two people are related, which is partly only tested, as the first row says.

A save comes from outside, so it's **checked each time that it's read**: its accepted definitions must be right, Una mustn't have been heard, and each notebook must make sense, as above. A save that's edited into one that could have been played is taken up. The compiler lets only save.stet and sound.stet use the browser's storage, and only game.stet use save.stet.

All else that the page draws and does is only tested. The tests play the four and three of the numbers from start to finish, and try two tabs, full storage, damaged and edited saves, a zoomed tree by pointer and keyboard, and fifteen sizes of window from 320 pixels wide. They measure that whoever a key reaches, the open meaning and the caption's definition are in sight, and that a look's longest list, of 45 names, fits the caption. A script tries eleven kinds of caption at 49 widths, by mouse and by finger, for a button over a word or a tree that moves. In a light and a dark high-contrast theme, both emulated, another measures pictures of the page: every word in sight at sixteen moments must have a contrast of 4.5, and the rings and the focus one of 3. The sounds are played in the tests, but nobody has listened to them, or tried a screen reader. Whether a word is rude or easy to say, and whether a couplet rhymes, was judged by reading the 180 spellings and 22 gifts in coinage.stet.

Speed was measured by hand, in Chromium on a desktop. With the four and twenty numbers finished, the page opens in about 0.3 s, and answers a click in under 0.1 s. With all 999 finished it takes about 4 s and 0.2 s, and the save is near the browser's limit of about 5 MB. At that size, opening a damaged save takes about 8 s, and so does joining unsaved play to another tab's.

## The invented languages

"More" opens any of 999 further languages, which Una's cousins made up. A number always gives the same words, rules and verses, on any device and in later versions, so you can tell a friend to try 417. The family, the pieces and the judging are the same as in the four.

- An odd number has six words and an even one has seven, which are easy to say and start with different letters. None is rude, English for a relative, or one of the four's 27.
- Each ordered pair gets one word, by its six traits. At least three traits matter, and every distinction is illustrated in the tree.
- Each word is used by at least 30 pairs that can be asked, and can be defined in one or two meanings. One or two words need two.
- A word's saying names just the traits of its near misses, which are never more than four, and a right definition needs no others.
- Each word has one verse, a couplet with a gift of its own, which invites 1 to 18 relatives. Each relative is invited once, and what a verse says its guests call Una is true.
- No two of the 1,003 languages divide the pairs alike, and each trait matters in at least 50.
- "Surprise me" opens a random number whose notebook is empty, or any number if none is. So does "Another language", at the end of an invented language, or of one of the four once they're all finished.
- Each number has its own notebook, and the dialog lists those that have anything in them, lowest first. A draft that's back to one blank meaning doesn't count. A notebook under a number outside 1 to 999 is filed under no language.

A number rolls a tree of yes-or-no questions about a pair, and each leaf belongs to a word. Most rolls break one of the rules above, so attempts.stet lists each number's first one that doesn't. **Nothing in dice.stet, invention.stet, attempts.stet or coinage.stet may change what a number gives,** or saved notebooks would start over. If a fingerprint's test fails, mend the code.

## Where the brief was silent

- Una can be asked about, but can't answer, or the verses would need no thought. Her pairs do have terms, and definitions are judged on them too. Each is shown once its verse has been sung.
- In-laws are relatives, however distant, and have terms like anyone else.
- A definition has up to three meanings, and fits whoever any of them picks. Within a meaning, pieces in one row are alternatives, and all the rows must hold. A blank meaning picks nobody.
- A draft's box shows the open meaning from its start, and the others are paler. If that meaning is too long for the box, it shows the first word that changed. An arrow appears wherever there's more.
- The mistaken pair that's shown is a most closely related one, by the number of steps to a parent, child, sibling or spouse. Its speaker is never Una.
- The guests who are chosen for a verse are saved, like a draft. Tabs share them, and a caption that another tab has made untrue goes away.
- Any key that reaches or picks someone, and any press of "Bring her…", brings that person's face and name into sight. The tree pans only if they're outside its frame, and the page scrolls back to it only if they're outside the window.
- In a high-contrast theme, text, lines and rings take the theme's colors, and whatever is picked or chosen takes its highlight. The portraits and gifts keep their own. Those who've already come have only their portraits dimmed.
- Clear and Remove have no undo, so a double click or a held Enter removes just one.
- The ending's number of pairs stays as it was at the last verse, until the language is started over. Later pairs are still heard and saved. A language that was finished before this number was saved keeps the one that it showed.
- Once a word is defined, its definition stays until the language is started over.
- A notebook that can't be read, or that breaks a rule above, starts over, and the other languages are kept. A save that can't be read at all gives a fresh game. Either way, the old text is copied to another key of the browser's storage, if there's room.
- A part of a save that's under a name that the game doesn't know, or is null, is left out, and the notice says "Some saved progress couldn’t be read." The rest is kept, and the old text is copied in the same way. If that makes a notebook start over, it gets just its own sentence.
- A part that's simply missing may be from an older version, so it gets no notice.
- If there's no room to save, the page warns once, and the game goes on. It tries again at each change, every three seconds while it's showing, and as it's closed or reloaded. What's still unsaved then is lost.
- Unsaved play is joined to whatever other tabs save meanwhile, and **where they clash, what was saved wins.** If one tab starts a language over and the other plays in it, the unsaved play in that language goes, even if it was the starting over. If both change one word's draft or definition, the unsaved one goes, unless only it has been accepted. Either way the page stops showing it, and says so.
- The page says what was thrown away, in a notice above the tree: a sentence for each language that started over, with the four first and then the numbers from the lowest, then one for each that lost unsaved play, and then one for anything else. The notice stays, through play and reloads and in every tab, until its OK is pressed.
- Wherever the panel is below the tree, the caption gives the player's accepted definition while guests are being picked. It grows downward to hold it, so the tree stays where it is.
- "Who else calls her that?" is only a look, which is neither heard nor saved. Its names go from the top row down, and left to right. Picking anyone ends it and makes them the speaker. Escape, "New speaker", changing language and starting over end it with nobody picked.
- No button covers any of the caption's words, which wrap beside the buttons or go below them. The caption is a little taller on a touch screen, and grows downward if it needs more room, so the tree stays where it is.
- Una is tagged, counted and named in a look only once the verse for its word has been sung. Until then she's left out even if she will use the word, or the look would give the verse away.
- Starting the language over in another tab ends a look for good. Changing language there doesn't end it, since each tab has its own language.

## Known limits

- A damaged save's old text is lost if there's no room for a copy, and only the latest is kept. An unreadable save that's too large to copy stops all saving.
- A save whose last language is unknown or null opens in Nuli with no notice. A record of losses that isn't a list, such as `"losses": 7`, gets no notice either.
- A browser has no lock on its storage, so two tabs that save at the same instant can lose a change.
- A number whose draft has several blank meanings counts as begun.
- Larger default text makes a phone's page scroll sideways. A zoom button can take the tap of someone under it. On the smallest phone, "Who else calls her that?" can need a scroll.
- A screen reader isn't told who has a dashed ring. Three buttons drop the keyboard's focus: the ending's "Learn…", the notice's OK, and "Another meaning" when it adds the third.
- Muting in one tab doesn't stop a tune in another.

## The code

| In site/src | What it has |
|-|-|
| rules/ | The family, the languages, definitions, the judge, the verses, the notebook, what's saved and how two saves are joined, with no page in them. answers.tests has the solutions, and standard.tests what an invented language has to meet. |
| game.stet, save.stet, losses.stet, scene.stet | The game's steps, saving in the browser, the notice of what was lost, and what a click on a person does |
| chooser.stet, sayings.stet | The dialog behind "More", and each word's saying |
| tree/ | The SVG: the layout, the portraits, the mobile and the rug |
| panel/ | The lullaby, the notebook and the editor |
| sound/ | The voices and the music box |

The scripts in test/ drive Chromium themselves, since a page test can't turn on high contrast or measure a line of words.

Of Stet's parts, it uses the look, icons, tabs, dialogs, tooltips and extra/zoomable. It leaves these:

- extra/tree_view draws an outline in which each item has one parent, and a family tree has two, and marriages.
- extra/data_table would add a header, sorting and selection to the heard pairs, which are a short list of buttons in an order of their own, as are the numbers to go back to.
- The combobox suggests options as someone types, and here the field takes any number, whatever the list below it has.
- extra/panes keeps its panes in one direction, and here the panel moves below the tree on a narrow screen.
- Toasts float over the page's controls, and go away by themselves. A verdict has to stay while the player mends the draft, and the notice of a lost notebook mustn't hide anything.
