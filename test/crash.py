#!/usr/bin/env python3
"""Kills Chromium soon after some work, and expects that work to be there when it starts again.

A page test can't do this, since its browser never crashes.
"""
import contextlib
import tempfile
import time

from chromium import Browser, serve_site


def main():
    url = serve_site()
    with tempfile.TemporaryDirectory(ignore_cleanup_errors=True) as profile:
        with contextlib.closing(Browser(profile, url)) as browser:
            browser.click(".loom-choice button")
            browser.enter(".loom-dialog input", "Number 7")
            browser.click(".loom-dialog .primary")
            for name in ["First", "Second"]:
                browser.enter("#order input", name)
                browser.click(".verdict button")
                browser.shows(".ticket h2", [name])
                browser.click("[aria-label=Close]")
            # Chromium keeps a change to localStorage off the disk for five seconds or more.
            time.sleep(3)

        with contextlib.closing(Browser(profile, url)) as browser:
            browser.click(".open-list")
            browser.shows(".stub strong", ["No. 0002, Second", "No. 0001, First"])
            browser.shows(".reed-width", ["Number 7, 190\N{NO-BREAK SPACE}cm reed"])
            browser.expect("document.querySelector('#order input').value", "Second")
            browser.shows(".saved-warning", [])


main()
