#!/usr/bin/env -S python3 -B
"""With forced colors on, light or dark, what the page shows can be made out."""
import sys

from support.chromium import open_tab

# `contrast(box)` is how far anything in the box stands out from its commonest color, from 1 to 21.
MEASURE = """() => {
  const lightness = color => color
    .map(part => part <= 10 ? part / 3294.6 : ((part / 255 + 0.055) / 1.055) ** 2.4)
    .reduce((sum, part, at) => sum + part * [0.2126, 0.7152, 0.0722][at], 0.05)
  window.contrast = box => {
    const seen = new Map()
    for (let y = box.top; y < box.bottom; y += 0.5) {
      for (let x = box.left; x < box.right; x += 0.5) {
        const light = lightness(pixel(x, y))
        seen.set(light, (seen.get(light) ?? 0) + 1)
      }
    }

    const [[ground]] = [...seen].sort((a, b) => b[1] - a[1])
    return Math.max(...[...seen.keys()].map(light => Math.max(light / ground, ground / light)))
  }
}"""

# The contrast round the middle of a line, with room to take in what it's drawn on.
LINE = """selector => {
  const box = document.querySelector(selector).getBoundingClientRect()
  return contrast(new DOMRect(box.x + box.width / 2 - 14, box.y + box.height / 2 - 14, 28, 28))
}"""

TITLES = """() => [...document.querySelectorAll(".stop b")].map(title => contrast(title.getBoundingClientRect()))"""

faults = []


def check(is_right, fault):
    if not is_right:
        faults.append(f"{theme}: {fault}")


def draw(*names):
    for name in names:
        tab.click(f"[aria-label='Draw from {name}']")


with open_tab() as tab:
    tab.resize(1280, 800, pixel_ratio=2)
    for theme in ["light", "dark"]:
        tab.set_media(forced_colors="active", prefers_color_scheme=theme)
        tab.open("5-5")
        tab.call(MEASURE)
        draw("Bram", "Cora")
        tab.screenshot()
        unsettled = tab.call(LINE, "[data-pair=AE] .line")
        check(tab.call(LINE, "#web .guessed .face") >= unsettled, "a guess is fainter than a thin line")

        tab.click("button.village")
        tab.wait_for(".chooser")
        tab.screenshot()
        titles = tab.call(TITLES)
        check(min(titles) >= 0.95 * max(titles), "one village's name is fainter than the others")

sys.exit("\n".join(faults) or None)
