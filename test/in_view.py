#!/usr/bin/env python3
"""Looks for anything that hides a pet's number, its sum or the wish, in many games and windows.

A page test can't ask what's on top at a point, or change the browser's font size. A check that
needs neither belongs in site/src/views/layouts.tests.
"""
import functools
import json

from chromium import STILL, Browser, run_checks

# The widths are on both sides of each change of layout.
WIDTHS = [320, 390, 600, 601, 860, 861, 870, 1100, 1101, 1110, 1200, 1280, 1366, 1440, 1920]
HEIGHTS = [320, 500, 650, 700, 800, 1080]

# With larger text, the layout may change at the same widths or at ones that have grown with it.
LARGER = [(18, 392)] + [
    (font_size, width)
    for font_size in [20, 24]
    for width in [390, 601, 861, 1101] + [at * font_size // 16 + 1 for at in [360, 600, 860, 1100]]
]

# Each is a font size, a width and a height.
WINDOWS = [(16, width, height) for width in WIDTHS for height in HEIGHTS] + [
    (font_size, width, height) for font_size, width in LARGER for height in [375, 800]
]

NAMES = ["Pip", "Noodle", "Pickle", "Mango", "Ziggy", "Momo"]

# Gives what's wrong with the meadow in the present window.
FAULTS = """
(() => {
  const all = selector => [...document.querySelectorAll(selector)]
  const box = element => element.getBoundingClientRect()
  const page = document.documentElement, faults = []
  const fontSize = parseFloat(getComputedStyle(page).fontSize)
  const [meadow, strip, pets] = ['.pasture', '.pasture footer', '.pets'].map(it => all(it)[0])

  // Whether each line of an element's text is in the window, with nothing over it.
  function isOnTop(element) {
    const texts = document.createTreeWalker(element, NodeFilter.SHOW_TEXT), range = new Range()
    const points = []
    while (texts.nextNode()) {
      range.selectNode(texts.currentNode)
      for (const { x, y, width, height } of range.getClientRects()) {
        for (let across = 1; across < width; across += 8) {
          points.push([x + across, y + 0.2 * height], [x + across, y + 0.8 * height])
        }
      }
    }
    const shows = ([x, y]) => element.contains(document.elementFromPoint(x, y))
    return points.length > 0 && points.every(shows)
  }

  scrollTo(0, 0)
  if (page.scrollWidth > page.clientWidth) faults.push('the page scrolls sideways')
  const buttons = all('.pasture footer button')
  if (new Set(buttons.map(it => box(it).y)).size > 1) faults.push('the buttons wrap')
  if (strip.scrollWidth > strip.clientWidth) faults.push('the buttons are cut off')

  if (box(strip).top < box(pets).bottom - 1) {
    const { backgroundColor, borderTopWidth } = getComputedStyle(strip)
    const isStrip = backgroundColor.startsWith('rgb(') && borderTopWidth != '0px'
      && box(strip).width >= meadow.clientWidth - 1 && box(strip).bottom >= innerHeight - 1
    if (!isStrip) faults.push('the buttons float among the pets')
  }

  const speech = all('.bubble, .nobody')[0], bubble = box(speech), sun = box(all('.sun')[0])
  if (sun.left < bubble.right && bubble.left < sun.right) faults.push('the sun is on the bubble')
  if (bubble.right > box(meadow).right || speech.scrollWidth > speech.clientWidth) {
    faults.push('the bubble is cut off')
  }

  if (fontSize == 16 && innerWidth >= 1280 && innerHeight >= 650) {
    const isAbove = it => box(it).bottom <= box(strip).top
    if (!all('.pet, .last-night span').every(isAbove)) faults.push('a laptop has to scroll')
  }

  const board = all('.blackboard')[0]
  if (board.scrollWidth > board.clientWidth || board.scrollHeight > board.clientHeight) {
    faults.push('the blackboard is too small for its sum')
  }

  const wanted = `:is(.pet, .care) .tiles, .last-night span, .column,
    .words :is(.tiles, p, button, .gift), .nobody`
  for (const element of all(wanted)) {
    scrollBy(0, box(element).top - 1)
    if (!isOnTop(element) || element.scrollWidth > element.clientWidth + 1) {
      faults.push(`"${element.textContent}" can't be seen whole`)
    }
  }

  return faults
})()
"""

OVERFLOWING = """
[...document.querySelectorAll('html, [role=tablist], .sheet')]
  .filter(it => it.scrollWidth > it.clientWidth).map(it => it.className || it.tagName)
"""

# The map's numbers and the blackboard's are left out, since they're sized by their frames.
TEXT_SIZES = """
[...document.querySelectorAll('main :is(h2, h3, p, strong, small, button, .tiles)')]
  .filter(it => !it.closest('.hillside, .chalk'))
  .map(it => [it.textContent, parseFloat(getComputedStyle(it).fontSize)])
"""


def saved_game(forms, wish, resting=0):
    """A first day, with plenty of food. Each pet that's up has a Double cherry in its bowl."""
    pets = [
        {"id": id, "name": NAMES[id], "origin": {"hatched": form}, "past": [], "form": form,
         "dinner": None if id < resting else "cherry"}
        for id, form in enumerate(forms)
    ]
    meadow = {"pets": pets, "shelf": [["berry", 3], ["cherry", 3]], "next_id": 6}
    route = {"start": {"pet": 0}, "meals": []}
    visitor = {"wish": {"form": wish, "route": route}, "gift": "cookie"}
    return {"day": 1, "meadow": meadow, "journal": {}, "visitor": visitor}


# Each is a save, if any, and what to press. Doubling 9457 takes two sums, and 0001 earns the most
# stickers.
GAMES = {
    "a new game": (None, []),
    "a gift": (None, ["Plus-one berry", "Next day"]),
    "an empty gate": (saved_game(["9457"], "0001", resting=1), ["Another wish"]),
    "three long sums": (saved_game(["9457"] * 3, "0001"), ["Next day"]),
    "two babies on the first day": (
        saved_game(["9457", "1233", "0748", "6174"], "0001", resting=1),
        ["Pip, 9457", "Make a baby", "Parent Noodle", "Baby 1257"] * 2,
    ),
    "six long sums": (saved_game(["9457"] * 6, "0001", resting=1), ["Next day"]),
}


def nothing_is_hidden(name, address, profile):
    saved, presses = GAMES[name]
    faults = []
    with Browser(profile) as browser:
        browser.call("Emulation.setEmulatedMedia", features=[STILL])
        browser.open(address, day=1)
        if saved:
            browser.run(f"localStorage.setItem('menagerie', {json.dumps(json.dumps(saved))})")
            browser.open(address, day=1)
        for label in presses:
            browser.click(label)
        assert not browser.texts(".unreadable")

        # Notices go away by themselves.
        browser.run("document.querySelector('.toasts').style.display = 'none'")
        for font_size, width, height in WINDOWS:
            browser.set_font_size(font_size)
            browser.resize(width, height)
            faults += [f"{width} by {height} at {font_size}px: {it}" for it in browser.run(FAULTS)]

    assert not faults, "\n".join([f"{len(faults)} faults in {name}, such as:", *faults[:20]])


def every_screen_grows_with_the_text_and_fits_across(address, profile):
    faults = []
    with Browser(profile) as browser:
        browser.call("Emulation.setEmulatedMedia", features=[STILL])
        browser.open(address, day=1)
        browser.click("Next day")
        for screen in ["Meadow", "Album", "Map", "Guide"]:
            browser.click(screen)
            for font_size, width in LARGER:
                browser.resize(width, 800)
                browser.set_font_size(16)
                usual = browser.run(TEXT_SIZES)
                browser.set_font_size(font_size)
                place = f"{screen}, {width} wide at {font_size}px"
                faults += [f"{place}: {it} overflows" for it in browser.run(OVERFLOWING)]
                faults += [
                    f'{place}: "{text}" has grown too little'
                    for (text, before), (_, after) in zip(usual, browser.run(TEXT_SIZES))
                    if after < 0.99 * before * font_size / 16
                ]

    assert not faults, "\n".join([f"{len(faults)} faults, such as:", *faults[:20]])


def larger_text_leaves_the_first_wish_clear(address, profile):
    with Browser(profile) as browser:
        browser.call("Emulation.setEmulatedMedia", features=[STILL])
        browser.open(address, day=1)
        assert browser.texts(".words .tiles") == ["1234"]
        for font_size, width, height in [
            (24, 1280, 800), (24, 1440, 900), (24, 390, 800), (20, 1120, 800), (20, 1200, 800),
        ]:
            browser.set_font_size(font_size)
            browser.resize(width, height)
            faults = browser.run(FAULTS)
            assert not faults, (font_size, width, height, faults)


run_checks(
    larger_text_leaves_the_first_wish_clear,
    every_screen_grows_with_the_text_and_fits_across,
    *(functools.partial(nothing_is_hidden, name) for name in GAMES),
    at_once=4,
)
