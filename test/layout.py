#!/usr/bin/env python3
"""Reads every figure on every screen as Chromium lays it out, and prints each sample's ticket.

A page test can't do this, since it sees neither where a line breaks nor the sheets of paper.
"""
import base64
import contextlib
import re
import sys
import tempfile
import time

from chromium import Browser, serve_site

SAMPLES = ["Biella blazer stripe", "Chalk stripe flannel", "Casentino blanket", "Chianti scarf"]

# A paper's size in inches, and the most sheets of it that each sample's ticket may take.
PAPERS = {"A4": (8.27, 11.69, [1, 1, 1, 1]), "Letter": (8.5, 11, [1, 1, 2, 1])}

# A ticket with borders has three more lines.
BORDERED_PAPERS = {**PAPERS, "Letter": (8.5, 11, [2, 1, 2, 2])}

# Phones, both sides of the change to two columns, and a desk. 717 is the width of A4 in print.
SCREENS = [("screen", width) for width in (360, 390, 480, 640, 768, 959, 960, 1280)]
SCREENS += [("print", 717)]

FAULTS = r"""(() => {
  const misread = /\d,\d{3}|\d\.\d{3}|kg\s\d{1,2}\sg/g
  const figure = /(Nm\s)?\d+(\s\d{3}\b)*(\.\d+)?(\s(kg(\s\d+\sg)?|cm|m|ends?|picks)\b)?/g
  const faults = []
  const texts = document.createTreeWalker(document.body, NodeFilter.SHOW_TEXT)
  for (let text; (text = texts.nextNode()); ) {
    for (const [found] of text.data.matchAll(misread)) faults.push(`"${found}" can be misread`)
    for (const { 0: found, index } of text.data.matchAll(figure)) {
      const range = new Range()
      range.setStart(text, index)
      range.setEnd(text, index + found.length)
      const lines = new Set([...range.getClientRects()].map(box => Math.round(box.top)))
      if (lines.size > 1) faults.push(`"${found}" breaks across lines`)
    }
  }
  const boxes = "html, .report, dialog, .yarn-table, .yarn-table td, .workings dd, .offer, .stub"
  for (const box of document.querySelectorAll(boxes)) {
    if (box.scrollWidth > box.clientWidth + 1) faults.push(`${box.tagName}.${box.className} overflows`)
  }
  return [...new Set(faults)]
})()"""


def look_at(browser, what):
    for media, width in SCREENS:
        browser.send("Emulation.setEmulatedMedia", media=media)
        resize(browser, width)
        for fault in browser.evaluate(FAULTS):
            yield f"{what}, {media} at {width}: {fault}"
    browser.send("Emulation.setEmulatedMedia", media="")


def resize(browser, width):
    size = {"width": width, "height": 800, "deviceScaleFactor": 1, "mobile": True}
    browser.send("Emulation.setDeviceMetricsOverride", **size)
    browser.expect("document.documentElement.clientWidth", width)


def issue(browser, name):
    browser.click(".verdict button")
    browser.shows(".ticket h2", [name])
    time.sleep(0.3)  # The dialog grows as it opens.


def add_mark(browser):
    browser.click("section:last-child > label > [role=switch]")
    browser.enter('[title^="The mark"]', "11")


def samples(browser, with_borders=False, with_mark=False):
    papers = BORDERED_PAPERS if with_borders else PAPERS
    for position, name in enumerate(SAMPLES):
        browser.click(".tools [aria-haspopup]")
        browser.choose_sample(name)
        browser.expect("document.querySelector('#order input').value", name)
        if with_borders:
            browser.click(".edges button")
            browser.shows(".edges button", [])
        what = f"{name} with borders" if with_borders else name
        if with_mark:
            add_mark(browser)
            what += " with a mark"
        issue(browser, name)
        yield from look_at(browser, what)
        for paper, (width, height, most) in papers.items():
            pdf = browser.send("Page.printToPDF", paperWidth=width, paperHeight=height)
            sheets = len(re.findall(rb"/Type\s*/Page\b", base64.b64decode(pdf["data"])))
            if not 1 <= sheets <= most[position]:
                yield f"{what} takes {sheets} sheets of {paper}"
        browser.click("[aria-label=Close]")


def wide_borders(browser):
    browser.enter('[title^="The least border"]', "2000")
    browser.shows(".verdict strong", ["This cloth is too narrow for one repeat and its borders."])
    yield from look_at(browser, "A cloth that's all border")


def heavy_order(browser):
    """Has thousands of kilograms and of heddles, and a repeat that's out of step with its weave."""
    browser.enter("#order input", "Heavy")
    browser.enter('[title^="The width"]', "900")
    browser.shows(".verdict strong", ["The figures leave out the entry that's marked in red."])
    yield from look_at(browser, "A width that can't be used")

    browser.enter('[title^="The width"]', "540")
    browser.enter('[title^="The length"]', "4000")
    browser.enter('[title^="A stripe"]', "1001")
    yield from look_at(browser, "An order that's too heavy")

    browser.click(".loom-choice button")
    browser.enter(".loom-dialog label:nth-child(2) input", "600")
    browser.enter(".loom-dialog label:nth-child(3) input", "5000")
    for frame in range(1, 5):
        browser.enter(f".heddles label:nth-child({frame}) input", "20000")
    browser.click(".loom-dialog .primary")
    browser.click(".open-list")
    issue(browser, "Heavy")
    yield from look_at(browser, "A heavy order and the list")


def main():
    url = serve_site()
    with tempfile.TemporaryDirectory(ignore_cleanup_errors=True) as profile:
        with contextlib.closing(Browser(profile, url)) as browser:
            faults = [*samples(browser, with_borders=True), *wide_borders(browser)]
            faults += samples(browser, with_mark=True)
            faults += [*samples(browser), *heavy_order(browser)]
    if faults:
        sys.exit("\n".join(faults))


main()
