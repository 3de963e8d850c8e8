#!/usr/bin/env -S python3 -B
"""A press in the inn goes to whoever shows at that spot, and a near miss still moves somebody."""
import sys

from support.chromium import open_tab

ROAD = ["4-8", "5-5", "6-6", "7-5", "8-1", "9-2", "10-3"]

# The inn is at its smallest, for each of its three layouts, at 320, 621 and 1000 wide.
SCREENS = [(320, 700), (360, 700), (621, 900), (640, 900), (1000, 800), (1280, 800), (1920, 1080)]

# Gives each villager one flat color, so that a picture tells who shows where. No shape changes.
PAINT = """() => document.querySelectorAll(".villager").forEach((villager, at) => {
  const color = `rgb(255 ${20 * at} 255)`
  Object.assign(villager.querySelector(".name").style, { color: "transparent", background: color })
  for (const shape of villager.querySelectorAll("svg *")) {
    for (const paint of ["fill", "stroke"]) {
      if (getComputedStyle(shape)[paint] != "none") shape.style[paint] = color
    }
  }
})"""

FIND_FAULTS = """() => {
  const villagers = [...document.querySelectorAll(".villager")], faults = new Set()
  const moved = (x, y) => document.elementFromPoint(x, y).closest(".villager")
  const painted = (x, y) => {
    const [red, green, blue] = pixel(x, y)
    return red == 255 && blue == 255 ? villagers[green / 20] : undefined
  }

  // A pixel on an outline could go either way.
  const shown = (x, y) => [[-1, -1], [-1, 1], [1, -1], [1, 1]]
    .every(([dx, dy]) => painted(x + dx, y + dy) == painted(x, y)) ? painted(x, y) : undefined
  const title = villager => villager?.querySelector(".name").textContent ?? "nobody"
  function* spots(element) {
    const box = element.getBoundingClientRect(), step = Math.ceil(box.height / 14)
    for (let y = Math.ceil(box.top) + 1; y < box.bottom - 1; y += step) {
      for (let x = Math.ceil(box.left) + 1 + y % 3; x < box.right - 1; x += step + 1) yield [x, y]
    }
  }

  for (const villager of villagers) {
    const name = villager.querySelector(".name"), box = name.getBoundingClientRect()
    const middle = moved(box.x + box.width / 2, box.y + box.height / 2)
    if (middle != villager) faults.add(`the middle of ${title(villager)}'s name moves ${title(middle)}`)
    for (const part of [name, villager.querySelector(".figure")]) {
      const own = [...spots(part)].filter(spot => shown(...spot) == villager)
      if (own.length < 10) faults.add(`${title(villager)} hardly shows`)
      for (const other of own.map(spot => moved(...spot))) {
        if (other != villager) faults.add(`a spot that shows ${title(villager)} moves ${title(other)}`)
      }
    }

    const { width, height } = villager.getBoundingClientRect()
    if (width < 42 || height < 74) faults.add(`${title(villager)}'s button has shrunk`)
    if (![...spots(villager)].every(spot => moved(...spot))) {
      faults.add(`a spot beside ${title(villager)} moves nobody`)
    }
  }

  return [...faults]
}"""

faults = []
with open_tab() as tab:
    for village in ROAD:
        tab.open(village)
        tab.call(PAINT)
        for room in ["tavern", "porch"]:
            for width, height in SCREENS:
                tab.resize(width, height)
                tab.screenshot()
                faults += [f"{village}, {room}, {width} wide: {fault}" for fault in tab.call(FIND_FAULTS)]
            tab.call("() => document.querySelectorAll('.villager').forEach(one => one.click())")

sys.exit("\n".join(faults) or None)
