#!/usr/bin/env python3
"""In a light and a dark high-contrast theme, every word and mark stands out from what's behind it.

Each is measured in a picture of the page, since styles alone don't say what a theme will draw.
"""
import json
import os
import sys

sys.dont_write_bytecode = True
from chromium import served

# The least contrast that WCAG asks for, and how many pixels must have it.
FOR_TEXT, FOR_MARKS = (4.5, 12), (3.0, 200)

# Says whether each part stands out from a second picture, or else from its own commonest shade.
MEASURE = """async (pictures, parts, [contrast, count]) => {
  const canvases = await Promise.all(pictures.map(async picture => {
    const image = await createImageBitmap(new Blob([Uint8Array.from(atob(picture), it => it.charCodeAt())]))
    const canvas = new OffscreenCanvas(image.width, image.height).getContext('2d')
    canvas.drawImage(image, 0, 0)
    return canvas
  }))
  const linear = byte => byte <= 10 ? byte / 3294 : ((byte + 14) / 269) ** 2.4
  const shades = (canvas, box) => {
    const area = [box.x, box.y, box.width, box.height].map(length => length * devicePixelRatio)
    return Array.from(new Uint32Array(canvas.getImageData(...area).data.buffer), pixel =>
      0.05 + 0.2126 * linear(pixel & 255) + 0.7152 * linear(pixel >> 8 & 255) + 0.0722 * linear(pixel >> 16 & 255))
  }
  return parts.map(([name, box]) => {
    const [front, back] = canvases.map(canvas => shades(canvas, box))
    const [[commonest]] = [...Map.groupBy(front, shade => shade)].sort((a, b) => b[1].length - a[1].length)
    const ratios = front.map((shade, at) => shade / (back?.[at] ?? commonest))
    return [name, ratios.filter(ratio => Math.max(ratio, 1 / ratio) >= contrast).length >= count]
  })
}"""

# The middle of each piece of text that's in sight, short of a lone mark of punctuation.
TEXTS = """(() => {
  const walker = document.createTreeWalker(document.body, NodeFilter.SHOW_TEXT), found = []
  while (walker.nextNode()) {
    const node = walker.currentNode, range = new Range()
    range.selectNode(node)
    const box = range.getClientRects()[0]
    if (!/\\w/.test(node.data) || !box || node.parentElement.closest('.sr-only')) continue
    const top = document.elementFromPoint(box.x + box.width / 2, box.y + box.height / 2)
    if (node.parentElement.contains(top)) {
      found.push([node.data, { x: box.x, y: box.y + box.height / 5, width: box.width, height: box.height * 0.6 }])
    }
  }
  return found
})()"""

faults = []


def with_style(tab, style, action):
    tab.run("{ const sheet = new CSSStyleSheet(); sheet.replaceSync(%s); document.adoptedStyleSheets.push(sheet) }"
            % json.dumps(style))
    outcome = action()
    tab.run("void document.adoptedStyleSheets.pop()")
    return outcome


def picture(tab):
    tab.run("for (const it of document.getAnimations()) it.effect.getTiming().iterations == 1 ? it.finish() : it.pause()")
    return tab.call("Page.captureScreenshot", optimizeForSpeed=True)["data"]


def measure(tab, pictures, parts, standard):
    return tab.run(f"({MEASURE})(...{json.dumps([pictures, parts, standard])})")


def marks_seen(tab, selector, hiding):
    pictures = [picture(tab), with_style(tab, hiding, lambda: picture(tab))]
    return [name for name, is_seen in measure(tab, pictures, boxes(tab, selector), FOR_MARKS) if is_seen]


def boxes(tab, selector):
    """These have a margin, to take in an outline."""
    return tab.run("""[...document.querySelectorAll(%s)].map(it => {
      const { x, y, width, height } = it.getBoundingClientRect()
      const name = it.closest('.relative')?.ariaLabel ?? it.ariaLabel ?? it.textContent
      return [name, { x: x - 4, y: y - 4, width: width + 8, height: height + 8 }]
    })""" % json.dumps(selector))


def expect_legible(tab, moment, including=()):
    # The picture comes first, since a new style sheet has Chromium work out every color afresh.
    pictures = [picture(tab)]
    texts = with_style(tab, "* { pointer-events: auto !important }", lambda: tab.run(TEXTS))
    missing = set(including) - {text for text, _ in texts}
    faint = [text for text, is_seen in measure(tab, pictures, texts, FOR_TEXT) if not is_seen]
    if faint or missing:
        faults.append(f"{moment}: can't read {faint + sorted(missing)}")


def expect_rings(tab, moment, dashed, solid):
    seen = {}
    for kind, selector in [("dashed", ".previewed .ring"), ("solid", ":not(.previewed) > .ring")]:
        seen[kind] = marks_seen(tab, selector, selector + " { visibility: hidden }")
    if seen != {"dashed": dashed, "solid": solid}:
        faults.append(f"{moment}: the rings that show are {seen}")


def expect_focus_to_show(tab, moment, selector):
    for index in range(len(boxes(tab, selector))):
        tab.run(f"document.querySelectorAll({json.dumps(selector)})[{index}].focus({{ focusVisible: true }})")
        [(name, _)] = boxes(tab, ":focus")
        if not marks_seen(tab, ":focus", "* { outline: none !important } .reach { stroke: none !important }"):
            faults.append(f"{moment}: can't see that {name} has the focus")
    tab.run("document.activeElement.blur()")


def open_game(open_tab, theme, save, width=1280):
    tab = open_tab()
    tab.resize(width, 800, pixel_ratio=2)
    tab.call("Emulation.setFocusEmulationEnabled", enabled=True)
    media = {"forced-colors": "active", "prefers-color-scheme": theme}
    tab.call("Emulation.setEmulatedMedia", features=[{"name": name, "value": value} for name, value in media.items()])
    tab.load_save(save)
    return tab


def try_a_draft(open_tab, theme):
    tab = open_game(open_tab, theme, '{"last_language":{"invented":417}}')
    names = [name for name, _ in boxes(tab, ".relative")]
    assert len(names) == 46
    tab.click("Lev", "Runa", "Notebook", "1 above", "female")
    expect_legible(tab, f"{theme}, badu's draft", names + ["Lev → Runa", "0 of 6 sung", "0 of 6 defined"])
    expect_rings(tab, f"{theme}, badu's draft", dashed=["Runa", "Gret", "Dela", "Vida", "Wen"], solid=["Lev"])


# Between them, these presses bring up every kind of text that the page has.
FIRST_STEPS = {
    "the first screen": [],
    "the help": ["How to play"],
    "a blank page": ["Back to the family", "Notebook"],
    "a near miss": ["A near miss"],
    "a saying and two meanings": ["A saying", "female", "Another meaning", "younger"],
    "a mistake": ["Check"],
    "a number that's refused": ["More", "Play"],
}
LAST_STEPS = {
    "a notice": [],
    "a look": ["OK", "Lev", "Runa", "Who else"],
    "a defined word": ["Lev", "Oda", "umbo"],
    "a guest turned away": ["Lullaby", "Bring her lulo", "Fia", "Pip", "Sing the verse"],
    "the ending": ["Remy", "Lark", "Sing the verse"],
    "starting over": ["Start Nuli over"],
}
CHOSEN = "button:is([aria-pressed=true], [aria-selected=true], [aria-current=true])"


def walk_through(tab, theme, steps):
    for moment, labels in steps.items():
        tab.click(*labels)
        expect_legible(tab, f"{theme}, {moment}")
        if moment == "a saying and two meanings":
            expect_focus_to_show(tab, f"{theme}, {moment}", CHOSEN + ", .primary, #person-lev")
        if moment == "a look":
            expect_focus_to_show(tab, f"{theme}, {moment}", ".caption")
        if moment == "a guest turned away":
            expect_rings(tab, f"{theme}, {moment}", dashed=[], solid=["Fia", "Pip"])
            expect_focus_to_show(tab, f"{theme}, {moment}", "#person-mira, #person-una, #person-fia")


def try_a_number_without_room(open_tab, theme):
    tab = open_game(open_tab, theme, '{"last_language":{"invented":5}}', width=390)
    tab.run("Storage.prototype.setItem = () => { throw new DOMException('', 'QuotaExceededError') }")
    walk_through(tab, theme, {"a phone's warning": ["Lev", "Runa"], "numbers to go back to": ["Dismiss", "No. 5"]})


# Nuli has one verse left, and Ishka's notebook is damaged.
with open("site/src/test_helpers/older_save.json") as file:
    late_save = file.read().replace('"pearl"', '"pearl","pearl"')

with served(os.environ["SITE"]) as open_tab:
    for theme in ["light", "dark"]:
        try_a_draft(open_tab, theme)
        walk_through(open_game(open_tab, theme, "{}"), theme, FIRST_STEPS)
        walk_through(open_game(open_tab, theme, late_save), theme, LAST_STEPS)
        try_a_number_without_room(open_tab, theme)

sys.exit("\n".join(faults) or 0)
