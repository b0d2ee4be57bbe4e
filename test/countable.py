#!/usr/bin/env python3
"""Measures how much of each thing to count on a creature is in view.

A page test can count the shapes, but can't tell what's drawn over them.
"""
import statistics
import time
from collections import namedtuple

from chromium import STILL, Browser, run_checks

PARTS = ["head", "body", "legs", "tail"]

# Gives a creature's parts from back to front. Each has its name, and its shapes in the order that
# they're painted. A shape is the thing to count that it belongs to, or -1, and the squares of a grid
# that it covers.
SHAPES = """
[...document.querySelectorAll('SELECTOR .part')].map(part => {
  const things = [...part.querySelectorAll('.counted')]
  const toPicture = part.ownerSVGElement.getScreenCTM().inverse()
  const shapes = [...part.querySelectorAll('*')].filter(it => it instanceof SVGGeometryElement)
  return [part.classList.value.match(/part-(\\w+)/)[1], shapes.map(shape => {
    const { fill, stroke, strokeWidth } = getComputedStyle(shape)
    const { a, b, c, d, e, f } = toPicture.multiply(shape.getScreenCTM()).inverse()
    const box = shape.getBBox(), edge = parseFloat(strokeWidth)
    let squares = 0n
    for (let down = -20; down < 220; down++) {
      let row = 0n
      for (let across = -20; across < 240; across++) {
        const x = a * across + c * down + e, y = b * across + d * down + f
        if (x < box.x - edge || x > box.x + box.width + edge) continue
        if (y < box.y - edge || y > box.y + box.height + edge) continue
        const isFilled = fill != 'none' && shape.isPointInFill({ x, y })
        if (isFilled || stroke != 'none' && shape.isPointInStroke({ x, y })) {
          row |= 1n << BigInt(across + 20)
        }
      }
      squares = squares << 260n | row
    }
    return [things.indexOf(shape.closest('.counted')), squares.toString(16)]
  })]
})
"""

# Has the Guide's creature nod, breathe and wag like a pet, and holds it this far through each swing.
POSE = """
document.querySelector('.specimen .creature').classList.add('lively')
for (const animation of document.getAnimations()) {
  const { delay, duration, iterations } = animation.effect.getTiming()
  animation.pause()
  animation.currentTime = delay + duration * (iterations == 1 ? 1 : SHARE)
}
"""

# The outline and each thing are sets of squares, as the bits of a number. A thing leaves out what
# its own part hides, such as the root of a spike.
Part = namedtuple("Part", "name outline things")


def parts_in(browser, selector):
    parts = []
    for name, shapes in browser.run(SHAPES.replace("SELECTOR", selector)):
        outline, things = 0, {}
        for index, text in reversed(shapes):
            squares = int(text, 16)
            if index >= 0:
                things[index] = things.get(index, 0) | squares & ~outline
            outline |= squares
        parts.append(Part(name, outline, list(things.values())))
    return parts


def in_view(parts):
    """For each part, how many squares of each of its things aren't behind another part."""
    cover, areas = 0, []
    for part in reversed(parts):
        areas.insert(0, [(thing & ~cover).bit_count() for thing in part.things])
        cover |= part.outline
    return areas


def choose(browser, form):
    for part, digit in zip(PARTS, form):
        browser.run(f"document.querySelector('[aria-label={part}] button.digit-{digit}').click()")
    time.sleep(0.1)
    assert browser.texts(".specimen .tiles") == [form]


def count_in(parts):
    """Reads a creature's digits from just those things that are at least half in view."""
    counts = {
        part.name: sum(2 * area >= thing.bit_count() > 0 for thing, area in zip(part.things, areas))
        for part, areas in zip(parts, in_view(parts))
    }
    return "".join(str(counts[name]) for name in PARTS)


def are_alike(parts):
    """Whether each thing looks at least half as large as is usual among its fellows."""
    return all(2 * min(areas) >= statistics.median(areas) for areas in in_view(parts) if areas)


def five_spikes_show_behind_frills_and_a_mane(address, profile):
    with Browser(profile) as browser:
        browser.call("Emulation.setEmulatedMedia", features=[STILL])
        browser.open(address, day=1)
        for _ in range(2):
            browser.click("Next day")
        counted = [count_in(parts_in(browser, ".pets > li:first-child"))]
        browser.click("Guide")
        for form in ["9531", "9599", "0588"]:
            choose(browser, form)
            counted.append(count_in(parts_in(browser, ".specimen")))
        assert counted == ["8532", "9531", "9599", "0588"], counted


def every_form_can_be_counted(address, profile):
    # A part only depends on its own digit, so ten creatures have all forty between them.
    drawn = {}
    with Browser(profile) as browser:
        browser.open(address, day=1)
        browser.click("Guide")
        for digit in "0123456789":
            choose(browser, digit * 4)
            for share in [0, 0.5, 0.999]:
                browser.run(POSE.replace("SHARE", str(share)))
                parts = parts_in(browser, ".specimen")
                for part in parts:
                    drawn.setdefault((part.name, digit), []).append(part)

    assert drawn["head", "9"][0] != drawn["head", "9"][-1], "the head should nod"

    # The parts swing at different speeds, so each hides whatever it does at any point in its swing.
    for poses in drawn.values():
        sweep = poses[0].outline | poses[1].outline | poses[2].outline
        poses[:] = [pose._replace(outline=sweep) for pose in poses]

    back_to_front = [part.name for part in parts]
    hard_to_count = []
    for form in (f"{number:04}" for number in range(10_000)):
        poses = zip(*(drawn[name, form[PARTS.index(name)]] for name in back_to_front))
        if not all(count_in(pose) == form and are_alike(pose) for pose in poses):
            hard_to_count.append(form)
    assert not hard_to_count, f"{len(hard_to_count)} forms, such as {hard_to_count[::47]}"


run_checks(five_spikes_show_behind_frills_and_a_mane, every_form_can_be_counted)
