#!/usr/bin/env -S python3 -B
"""With forced colors on, light or dark, what the page shows can be made out."""
import sys

from support.chromium import open_tab

# `contrast` is how far a color stands out from the commonest one in a box, from 1 to 21.
MEASURE = """() => {
  const lightness = color => color
    .map(part => part <= 10 ? part / 3294.6 : ((part / 255 + 0.055) / 1.055) ** 2.4)
    .reduce((sum, part, at) => sum + part * [0.2126, 0.7152, 0.0722][at], 0.05)
  window.contrast = (box, color) => {
    const seen = new Map()
    for (let y = box.top; y < box.bottom; y += 0.5) {
      for (let x = box.left; x < box.right; x += 0.5) {
        const light = lightness(pixel(x, y))
        seen.set(light, (seen.get(light) ?? 0) + 1)
      }
    }

    const [[ground]] = [...seen].sort((a, b) => b[1] - a[1])
    const light = lightness(color.match(/[0-9.]+/g).slice(0, 3))
    return Math.max(light / ground, ground / light)
  }
}"""

# The contrast round the middle of a line, with room to take in what it's drawn on.
LINE = """selector => {
  const line = document.querySelector(selector), box = line.getBoundingClientRect()
  const round = new DOMRect(box.x + box.width / 2 - 14, box.y + box.height / 2 - 14, 28, 28)
  return contrast(round, getComputedStyle(line).stroke)
}"""

TITLES = """() => [...document.querySelectorAll(".stop b")]
  .map(title => contrast(title.getBoundingClientRect(), getComputedStyle(title).color))"""

# Each piece of text that's in view and falls short of 4.5, which is WCAG's least for reading.
FAINT_TEXT = """() => {
  const top = [...document.querySelectorAll("dialog[open]")].at(-1) ?? document.body
  const texts = document.createTreeWalker(top, NodeFilter.SHOW_TEXT), faint = []
  while (texts.nextNode()) {
    const { data, parentElement: parent } = texts.currentNode, range = new Range()
    if (!data.trim() || parent.closest("svg, :disabled, .sr-only")) continue
    range.selectNode(texts.currentNode)
    const [box] = range.getClientRects()
    const hit = box && document.elementFromPoint(box.x + box.width / 2, box.y + box.height / 2)
    if (parent.contains(hit) && contrast(box, getComputedStyle(parent).color) < 4.5) faint.push(data)
  }

  return faint
}"""

faults = []


def check(is_right, fault):
    if not is_right:
        faults.append(f"{theme}: {fault}")


def draw(*names):
    for name in names:
        tab.click(f"[aria-label='Draw from {name}']")


def look(screen, lines=()):
    """Checks all the text on the screen, and these lines against an unsettled pair's."""
    tab.screenshot()
    for text in tab.call(FAINT_TEXT):
        check(False, f"“{text}” is faint {screen}")
    for line in lines:
        check(tab.call(LINE, line) >= unsettled, f"{line} is fainter than a thin line {screen}")


with open_tab() as tab:
    tab.resize(1280, 800, pixel_ratio=2)
    for theme in ["light", "dark"]:
        tab.set_media(forced_colors="active", prefers_color_scheme=theme)
        tab.open("5-5")
        tab.call(MEASURE)
        tab.screenshot()
        unsettled = tab.call(LINE, "[data-pair=AE] .line")
        draw("Bram", "Cora")
        look("after a guess", ["#web .guessed .face", ".legend .guessed .face"])

        for control in ["Ada on the porch", "Draw from Dunstan"]:
            tab.click(f"[aria-label='{control}']")
        look("while drawing", [".offered[data-pair=CD] .line"])

        # These are Ada alone, Ada with Dunstan, and Dunstan alone.
        for name in ["Dunstan", "Ada", "Bram"]:
            tab.click(".counter button:last-child")
            tab.click(f"[aria-label='{name} on the porch']")
        for at, page in enumerate(["Findings", "Counts", "Pairs"]):
            tab.click(f"[role=tab]:nth-child({at + 1})")
            look(f"under {page}")

        tab.click("[role=tab]")
        tab.click(".debts button")
        tab.wait_for(".why-dialog")
        look("under Why?", [".total .diagram path"])
        tab.click(".why-dialog footer button:last-child")

        draw("Ada", "Bram", "Edith", "Cora", "Dunstan", "Cora", "Dunstan")
        tab.click(".hand-in button")
        tab.wait_for("dialog.confirm")
        look("in a question")
        tab.call("() => [...document.querySelectorAll('button')].find(one => one.innerText == 'Risk it').click()")
        tab.wait_for(".reckoning")
        look("in the reckoning")
        tab.click(".reckoning footer button")

        tab.click("button.village")
        tab.wait_for(".chooser")
        look("under “Where to tonight?”")
        titles = tab.call(TITLES)
        check(min(titles) >= 0.95 * max(titles), "one village's name is fainter than the others")

sys.exit("\n".join(faults) or None)
