#!/usr/bin/env python3
"""No button covers any of the caption's words.

This measures the words themselves, where a page test has only the boxes that they're in.
"""
import os
import sys

sys.dont_write_bytecode = True
from chromium import served

COVERED = """(() => {
  const caption = document.querySelector('.caption'), covered = new Set()
  const buttons = [...document.querySelectorAll('button')].filter(it => it.checkVisibility())
  const walker = document.createTreeWalker(caption, NodeFilter.SHOW_TEXT)
  while (walker.nextNode()) {
    const node = walker.currentNode, range = new Range()
    range.selectNode(node)
    for (const words of range.getClientRects()) {
      // A word of the language is a button in the line of text, so it can't cover its neighbors.
      for (const button of buttons.filter(it => !it.contains(node) && !it.matches('.word'))) {
        const box = button.getBoundingClientRect()
        const across = Math.min(box.right, words.right) - Math.max(box.left, words.left)
        const down = Math.min(box.bottom, words.bottom) - Math.max(box.top, words.top)
        if (across > 0 && down > 0) covered.add(`${button.textContent} covers "${node.data}"`)
      }
    }
  }
  return [...covered]
})()"""

faults = []


def open_game(open_tab, pointer, save):
    tab = open_tab()
    tab.call("Emulation.setTouchEmulationEnabled", enabled=pointer == "finger")
    tab.load_save(save)
    assert tab.run("matchMedia('(pointer: coarse)').matches") == (pointer == "finger")
    return tab


def try_a_verse(open_tab, width, height):
    tab = open_game(open_tab, "finger", "{}")
    tab.resize(width, height)
    tab.click("Notebook", "1 above", "female", "Check", "lulo", "1 below", "2+ below", "Check", "Lullaby")
    for labels, said in [
        (["Bring her nema"], "Pick them in the tree."),
        (["Mira"], "You’ve chosen 1 relative."),
        (["Sing the verse"], "Everyone here belongs, but 7 more are still to come."),
        (["Not now", "Una", "Remy"], "Una has no word for Remy yet."),
    ]:
        tab.click(*labels)
        assert said in tab.run("document.querySelector('.says').textContent")
        faults.extend(f"{width}×{height}: {fault}" for fault in tab.run(COVERED))


with served(os.environ["SITE"]) as open_tab:
    for width, height in [(1024, 768), (993, 700), (768, 1024), (667, 375)]:
        try_a_verse(open_tab, width, height)

sys.exit("\n".join(faults) or 0)
