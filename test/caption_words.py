#!/usr/bin/env python3
"""No button covers any of the caption's words, and making room for them doesn't move the tree.

This measures the words themselves, where a page test has only the boxes that they're in.
"""
import json
import os
import sys

sys.dont_write_bytecode = True
from chromium import served

COVERED = """(() => {
  const caption = document.querySelector('.caption'), covered = new Set()
  const buttons = [...document.querySelectorAll('.stage button')]
  const walker = document.createTreeWalker(caption, NodeFilter.SHOW_TEXT)
  while (walker.nextNode()) {
    const node = walker.currentNode, range = new Range()
    range.selectNode(node)
    for (const words of range.getClientRects()) {
      for (const button of buttons.filter(it => !it.contains(node))) {
        const box = button.getBoundingClientRect()
        const across = Math.min(box.right, words.right) - Math.max(box.left, words.left)
        const down = Math.min(box.bottom, words.bottom) - Math.max(box.top, words.top)
        if (across > 0.1 && down > 0.1) covered.add(`${button.textContent} covers "${node.data}"`)
      }
    }
  }
  return [...covered]
})()"""

faults = []


def open_game(open_tab, pointer, save):
    tab = open_tab()
    tab.call("Emulation.setTouchEmulationEnabled", enabled=pointer == "finger")
    tab.load_save(save)
    assert tab.run("matchMedia('(pointer: coarse)').matches") == (pointer == "finger")
    return tab


def try_a_verse(open_tab, width, height):
    tab = open_game(open_tab, "finger", "{}")
    tab.resize(width, height)
    tab.click("Notebook", "1 above", "female", "Check", "lulo", "1 below", "2+ below", "Check", "Lullaby")
    for labels, said in [
        (["Bring her nema"], "Pick them in the tree."),
        (["Mira"], "You’ve chosen 1 relative."),
        (["Sing the verse"], "Everyone here belongs, but 7 more are still to come."),
        (["Not now", "Una", "Remy"], "Una has no word for Remy yet."),
    ]:
        tab.click(*labels)
        assert said in tab.run("document.querySelector('.says').textContent")
        faults.extend(f"{width}×{height}: {fault}" for fault in tab.run(COVERED))


# Where the tree is on the page, and whether the caption is all above the panel or the window's foot.
PLACES = """(() => {
  const [tree, caption, panel] = ['.tree', '.caption', '.panel'].map(it => document.querySelector(it).getBoundingClientRect())
  const parts = [...document.querySelectorAll('.caption :is(p:not(.legend), dd, button)')].filter(it => it.checkVisibility())
  const holds = box => box.top >= caption.top && box.bottom <= caption.bottom && box.right <= caption.right
  const fits = parts.every(it => holds(it.getBoundingClientRect())) && caption.bottom <= (panel.x > tree.x + 50 ? innerHeight : panel.top)
  return [[tree.x, tree.y + scrollY, tree.width, tree.height], fits]
})()"""

# Each kind of caption that has buttons, at its longest.
CAPTIONS = {
    "a prompt": ["Remy"],
    "Una's prompt": ["Remy", "Una"],
    "no word yet": ["Remy"],
    "a word of Una's": ["Runa"],
    "a defined word": ["Sevani", "Hal", "Wen"],
    "a look": ["New speaker", "Osk", "Dela", "Who else"],
    "an answer with a legend": ["Torru", "Notebook", "female", "Hal", "Wen"],
    "a third button and a legend": ["Sevani", "Notebook", "nini", "male", "Cora", "Edda"],
    "a summons": ["Ishka", "Bring her mido"],
    "a guest turned away": ["Mira", "Sing the verse"],
    "too few guests": ["Nuli", "Bring her lulo", "Fia", "Sing the verse"],
}

# The layout changes just past 640 and 992.
WIDTHS = sorted({*range(320, 1400, 24), 640, 641, 992, 993, 1920})


def at_each_width(tab):
    for width in WIDTHS:
        tab.resize(width, 700)
        yield width, *tab.run(f"[{COVERED}, ...{PLACES}]")


def try_every_caption(open_tab, pointer):
    # Nuli has a verse left and Sevani a word, Torru is untouched, and Ishka is defined but not sung.
    with open("site/src/test_helpers/older_save.json") as file:
        notebooks = dict(json.load(file)["notebooks"])
    notebooks["torru"], notebooks["ishka"]["sung"], notebooks["sevani"]["sung"] = {}, [], []
    notebooks["sevani"]["accepted"] = [entry for entry in notebooks["sevani"]["accepted"] if entry[0] != "nini"]
    tab = open_game(open_tab, pointer, json.dumps({"notebooks": list(notebooks.items())}))
    trees = {width: tree for width, _, tree, _ in at_each_width(tab)}
    for caption, labels in CAPTIONS.items():
        tab.click(*labels)
        widths = {}
        for width, covered, tree, fits in at_each_width(tab):
            for fault in covered + ["the tree moves"] * (tree != trees[width]) + ["it spills"] * (not fits):
                widths.setdefault(fault, []).append(width)
        faults.extend(f"{pointer}, {caption}: {fault} at {found}" for fault, found in widths.items())


with served(os.environ["SITE"]) as open_tab:
    for width, height in [(1024, 768), (993, 700), (768, 1024), (667, 375)]:
        try_a_verse(open_tab, width, height)
    for pointer in ["mouse", "finger"]:
        try_every_caption(open_tab, pointer)

sys.exit("\n".join(faults) or 0)
