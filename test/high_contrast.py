#!/usr/bin/env python3
"""Looks at the page's pixels with forced colors on, as in a high-contrast theme, light and dark."""
import os
import re
import sys

import chromium
from built_server import invited, running, signed_in

# WCAG's least contrast for a mark, and for text.
PLAIN, READABLE = 3, 4.5

# Ann's and Bo's scores. With two grains, 1 is accepted, 4 is declined, and the band is 6 and 7.
SCORES = {1: (9, 10), 2: (7, 2), 3: (6, 7), 4: (1, 2)}

# The boxes of the pieces of text that are shown in the matching elements.
TEXTS_IN = """selector => [...document.querySelectorAll(selector)]
  .flatMap(element => [...element.childNodes])
  .filter(node => node.nodeType === Node.TEXT_NODE && node.data.trim())
  .map(node => {
    const range = new Range()
    range.selectNode(node)
    return { text: node.data, ...range.getClientRects()[0]?.toJSON() }
  })
  .filter(box => box.width > 2)"""

# The fills of these four only decorate their text.
MAY_BE_MARKS = "main :not(button, th, td, code)"

# How each match is filled and edged. A second call on one screen gives the same elements.
LOOKS = r"""selector => {
  const elements = window.compared ??= [...document.querySelectorAll(selector)]
  const parts = it => getComputedStyle(it).backgroundColor.match(/[\d.]+/g) ?? []
  return elements.map(element => {
    const [own, page, style] = [parts(element), parts(document.body), getComputedStyle(element)]
    const isShown = element.checkVisibility({ opacityProperty: true })
    return {
      name: [element.localName, ...element.classList].join("."),
      family: `${elements.indexOf(element.parentElement)} ${element.localName}`,
      is_filled: isShown && own[3] !== "0" && `${own.slice(0, 3)}` !== `${page.slice(0, 3)}`,
      is_boxed: !style.borderWidth.split(" ").includes("0px"),
    }
  })
}"""

# Each of a round's screens, and something that shows once it's drawn.
SCREENS = {
    "": "tbody tr",
    "/proposals/2": "article",
    "/panel": ".list",
    "/decision": ".card, .chart",
    "/history": ".event",
}

faults = []


def contrast(one, other):
    def luminance(color):
        shares = [part / 255 for part in color]
        linear = [it / 12.92 if it <= 0.04045 else ((it + 0.055) / 1.055) ** 2.4 for it in shares]
        return 0.2126 * linear[0] + 0.7152 * linear[1] + 0.0722 * linear[2]

    darker, lighter = sorted([luminance(one), luminance(other)])
    return (lighter + 0.05) / (darker + 0.05)


def expect_marked(tab, where, selector, scores):
    """Of the ten boxes that match, just those for these scores stand out from the first."""
    fills = [colors[0] for colors in tab.colors_in(tab.boxes(selector))]
    marked = [at + 1 for at, fill in enumerate(fills) if contrast(fill, fills[0]) >= PLAIN]
    if len(fills) != 10 or marked != scores:
        faults.append(f"{where}: {selector} marks {marked}, and should mark {scores}")


def expect_readable(tab, where, selector):
    boxes = tab.run(TEXTS_IN, selector)
    assert boxes, f"{where}: there's no text in {selector}"
    for box, colors in zip(boxes, tab.colors_in(boxes)):
        if (best := max(contrast(color, colors[0]) for color in colors)) < READABLE:
            faults.append(f"{where}: “{box['text']}” has a contrast of {best:.1f}")


def expect_nothing_lost(tab, scheme, address, selector):
    """All the screen's text can be read, and whatever the usual colors fill still stands out."""
    where = f"{scheme}, {re.sub('[0-9a-f]{32}', 'ID', address)}"
    tab.set_theme(scheme, is_forced=False)
    tab.visit(address, selector)
    usual = tab.run(LOOKS, MAY_BE_MARKS)
    tab.set_theme(scheme, is_forced=True)
    expect_readable(tab, where, "body *:not(:disabled, :has(> :disabled), .sr-only)")
    pairs = list(zip(usual, tab.run(LOOKS, MAY_BE_MARKS), strict=True))

    # A box will do in place of a fill, unless a neighbor that had no fill has one too.
    boxed = {now["family"] for was, now in pairs if now["is_boxed"] and not was["is_filled"]}
    for was, now in pairs:
        stands_out = now["is_filled"] or (now["is_boxed"] and now["family"] not in boxed)
        if was["is_filled"] and not stands_out:
            faults.append(f"{where}: {now['name']} has lost its fill")


def expect_nothing_lost_in(tab, scheme, round_id):
    for screen, selector in SCREENS.items():
        expect_nothing_lost(tab, scheme, f"/rounds/{round_id}{screen}", selector)
    expect_nothing_lost(tab, scheme, "/", ".round-cards")


def give(reviewers, scores, export, **arguments):
    for reviewer, score in zip(reviewers, scores):
        reviewer.call(export, **arguments, change={"was": None, "now": {"score": score}})


def scored_round(curator, reviewers):
    round_id = curator.call("rounds/start", details={"title": "Bennu", "grains": 2})
    people = [person["id"] for person in curator.call("people/list") if not person["is_you"]]
    curator.call("panel/seat", round_id=round_id, people=people)
    for number, scores in SCORES.items():
        content = {"title": "Ice", "laboratory": "Oslo"}
        curator.call("proposals/add", round_id=round_id, content=content)
        give(reviewers, scores, "scoring/give", round_id=round_id, number=number, revision=1)
    return round_id


def check_scale(tab, where, round_id):
    tab.visit(f"/rounds/{round_id}/proposals/2", ".scale :checked")
    expect_marked(tab, where, ".scale label", [7])
    tab.click(".scale label:nth-of-type(2)")
    expect_marked(tab, where, ".scale label", [2])
    expect_readable(tab, where, ".scale label:has(:checked), .round-links [aria-current]")


def check_round(tab, scheme, curator, reviewers):
    round_id = scored_round(curator, reviewers)
    tab.set_theme(scheme, is_forced=True)
    check_scale(tab, f"{scheme}, first score", round_id)
    expect_nothing_lost_in(tab, scheme, round_id)

    curator.call("second_look/open", round_id=round_id, missing=0)
    give(reviewers, (7, 5), "second_look/give", round_id=round_id, number=2, first_scores=2)
    check_scale(tab, f"{scheme}, second score", round_id)
    expect_nothing_lost_in(tab, scheme, round_id)

    readiness = curator.call("locking/readiness", round_id=round_id)
    curator.call("locking/lock", round_id=round_id, seen=readiness)
    tab.visit(f"/rounds/{round_id}/decision", ".chart")
    for track in ".lottery .axis", ".declined li .track":
        expect_marked(tab, f"{scheme}, chart", f"{track} .cell", [6, 7])
    expect_nothing_lost_in(tab, scheme, round_id)

    curator.call("decision/draw", round_id=round_id)
    curator.call("rounds/set_aside", id=round_id, reason="A late tie")
    expect_nothing_lost_in(tab, scheme, round_id)
    expect_nothing_lost(tab, scheme, "/how-it-works", ".chart")


if chromium.PATH is None:
    with open(os.environ["SKIP_FILE"], "w") as skip:
        skip.write("Chromium isn't installed.")
    sys.exit()

with running() as log, chromium.open_tab() as anns_tab:
    admin = signed_in("admin@example.com")
    panel = [invited(admin, log, name) for name in ("ann", "bo")]
    anns_tab.sign_in("ann@example.com")
    for theme in "light", "dark":
        check_round(anns_tab, theme, admin, panel)

sys.exit("\n".join(dict.fromkeys(faults)) or None)
