# What Do I Call Her

A puzzle about how languages divide up relatives. Una is three days old, and her lullaby names everyone who will come to her cradle, in words that fit no English ones. Her family of 46 has four such languages, one from each great-grandparent, and each is harder than the last.

1. **Ask.** Pick two people in the tree, and hear what the first calls the second.
2. **Define.** In the notebook, build each word's meaning from pieces, such as "1 above" and "two sisters". If you're stuck, ask for an example, a near miss or a saying.
3. **Bring.** For each verse, bring everyone whom Una will call by its word.

It works with a mouse, a finger or the keyboard: the arrows move through the tree, Enter picks, and Escape lets go. Progress is saved in the browser.

    stet run --watch    # serves it at http://127.0.0.1:8080
    stet prove          # proves the claims
    stet test           # runs the tests, some of them in Chromium
    stet release        # writes the site to site/dist

It's written in Stet, whose pages are experimental. It has been tried only in Chromium.

## The rules that it keeps

| Rule | Proved | Only tested |
|-|-|-|
| Each ordered pair gets one term, from fixed rules | A language gives every possible kinship exactly one of its own words. | Working out two people's kinship. For all 2,070 pairs, the generation, link and side are compared with a second method. Each language's choice of word is compared with definitions written by hand. Sex and age are checked on examples. |
| Every distinction is illustrated in the tree | | Wherever changing one trait turns one word into another, the tree has two pairs with those words that differ in only that trait, and both can be asked. Every kinship that Una has can also be heard from someone else. Both tests try every case. |
| A definition is accepted when it picks exactly the right pairs, and otherwise one mistaken pair is shown | A draft is accepted if and only if it's right about every pair. Otherwise the pair that's returned is one that it gets wrong. A notebook never holds an accepted definition that's wrong. | What the pieces mean together, that each of the 27 words can be defined with them, and that the page shows the pair. |
| Each verse needs the right relatives | A verse is sung if and only if its words are defined and exactly its guests are brought. An accepted definition picks exactly those guests for Una. | That a lullaby names each relative exactly once, and the count of those who are missing. |

All that the page draws and does is only tested. The tests play each language from start to finish, and try two tabs, damaged saves and small screens. The sounds are played in those tests, but nobody has listened to them.

## Where the brief was silent

- Una can be asked about, but can't answer, or the verses would need no thought. Her pairs do have terms, and definitions are judged on them too. Each is shown once its verse has been sung.
- In-laws are relatives, however distant, and have terms like anyone else.
- A definition has up to three meanings, and fits whoever any of them picks. Within a meaning, pieces in one row are alternatives, and all the rows must hold. A blank meaning picks nobody.
- The mistaken pair that's shown is the most closely related one.
- A save that can't be read, or that breaks a rule above, gives a fresh game.

## The code

| In site/src | What it has |
|-|-|
| rules/ | The family, the languages, definitions, the judge, the verses and the notebook, with no page in them. answers.tests has the solutions. |
| game.stet, scene.stet | What's saved, and what a click on a person does |
| tree/ | The SVG: the layout, the portraits, the mobile and the rug |
| panel/ | The lullaby, the notebook and the editor |
| sound/ | The voices and the music box |

Of Stet's parts, it uses the look, icons, tabs, dialogs, tooltips and extra/zoomable. It leaves these:

- extra/tree_view draws an outline in which each item has one parent, and a family tree has two, and marriages.
- extra/data_table would add a header, sorting and selection to the heard pairs, which are a short list of buttons in an order of their own.
- extra/panes keeps its panes in one direction, and here the panel moves below the tree on a narrow screen.
- Toasts go away by themselves, and a verdict has to stay while the player mends the draft.
