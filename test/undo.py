#!/usr/bin/env python3
"""Draws sessions of typing and every kind of Undo, and holds the form and the tickets to a model.

A page test can't do this, since it reaches neither the browser's own Undo nor its menu.
"""
import contextlib
import random
import tempfile

from chromium import Browser, serve_site

CTRL, SHIFT = 2, 8

FIELDS = {
    "name": "#order input",
    "length": '[title^="The length"]',
    "stripe": '[aria-label="Ends in stripe 2"]',
}

SAMPLES = [
    {"name": "Biella blazer stripe", "length": 120, "stripe": 4},
    {"name": "Chalk stripe flannel", "length": 240, "stripe": 2},
    {"name": "Casentino blanket", "length": 80, "stripe": 6},
    {"name": "Chianti scarf", "length": 20, "stripe": 3},
]


class Session:
    """Each step does something to the page, and says what the person means by it."""

    def __init__(self, browser, seed):
        self.browser, self.random = browser, random.Random(seed)
        self.order, self.past, self.future = {**SAMPLES[0], "sample": 0}, [], []
        self.field = None  # The one that has the focus.
        self.typed = None  # What it shows, if that isn't entered yet.
        self.taken_back = None  # The field and the typing that Redo would bring back.

    def become(self, order):
        if order != self.order:
            self.past, self.future, self.taken_back = [*self.past, self.order], [], None
            self.order = order

    def enter_typing(self):
        if self.typed is not None:
            self.become({**self.order, self.field: self.typed})
        self.typed = None

    def go_to(self, selector, field=None):
        if field != self.field:
            self.enter_typing()
        self.field = field
        self.browser.expect(f"document.querySelector('{selector}').focus(); true", True)

    def click(self, selector):
        self.go_to(selector)
        self.browser.click(selector)

    def step_through(self, command):
        source, target = (self.past, self.future) if command == "undo" else (self.future, self.past)
        if source:
            target.append(self.order)
            self.order, self.taken_back = source.pop(), None

    def step_in_field(self, command):
        """Returns whether the field had a use for the command."""
        if self.typed is not None:
            if command == "undo":
                self.taken_back, self.typed = (self.field, self.typed), None
            return True
        if command == "redo" and self.taken_back and self.taken_back[0] == self.field:
            self.typed, self.taken_back = self.taken_back[1], None
            return True
        return False

    def send(self, command, by):
        if by == "keys":
            key, modifiers = ("z", CTRL) if command == "undo" else ("Z", CTRL | SHIFT)
            self.browser.press(key, ord("Z"), modifiers)
        elif by == "menu":
            self.browser.press("Unidentified", commands=[command])
        else:
            # This one can't be stopped, since the page hears of it only afterwards.
            self.browser.evaluate(f"document.execCommand('{command}')")

    def type(self, _):
        field = self.random.choice(list(FIELDS))
        self.go_to(FIELDS[field], field)
        self.browser.press("End", 35)
        for _ in self.browser.evaluate("document.activeElement.value"):
            self.browser.press("Backspace", 8)
        number = self.random.choice([n for n in range(1, 60) if n != self.order[field]])
        self.typed = f"{self.order['name'][:4]} {number}." if field == "name" else number
        for key in str(self.typed):
            self.browser.press(key, text=key)
        self.taken_back = None
        if self.typed == self.order[field]:
            self.typed = None

    def enter(self, _):
        if self.typed is not None:
            self.browser.press("Enter", 13, text="\r")
            self.enter_typing()

    def visit(self, _):
        field = self.random.choice(list(FIELDS))
        self.go_to(FIELDS[field], field)

    def sample(self, _):
        position = self.random.randrange(len(SAMPLES))
        self.click(".tools [aria-haspopup]")
        self.browser.choose_sample(SAMPLES[position]["name"])
        self.become({**SAMPLES[position], "sample": position})

    def button(self, command):
        self.go_to(".tools [aria-haspopup]")
        self.click(f"[aria-label={command.title()}]")
        self.step_through(command)

    def keys(self, command):
        self.send(command, by="keys")
        if not self.step_in_field(command):
            self.step_through(command)

    def menu(self, _):
        self.send("undo", by="menu")
        self.step_in_field("undo")

    def script(self, command):
        self.go_to(".tools [aria-haspopup]")
        self.send(command, by="script")
        self.go_to(".tools [aria-haspopup]")

    def dialog(self, command):
        self.click(self.random.choice([".loom-choice button", ".open-list"]))
        self.close_dialog(command)

    def issue(self, command):
        self.click(".verdict button")
        self.browser.shows(".ticket h2", [self.order["name"]])
        length = "document.querySelector('.particulars dd').innerText.split('×')[1]"
        self.browser.expect(f"parseFloat({length})", self.order["length"])
        labels = "[...document.querySelectorAll('.winding dt')]"
        repeat = f"{labels}.find(it => it.innerText.startsWith('Repeat'))"
        stripe = f"{repeat}.nextElementSibling.children[1].innerText"
        self.browser.expect(f"parseFloat({stripe})", self.order["stripe"])
        self.close_dialog(command)

    def close_dialog(self, command):
        self.browser.expect("document.querySelectorAll('dialog[open]').length", 1)
        if self.random.random() < 0.5:
            self.browser.evaluate("document.activeElement.blur()")
        self.send(command, by=self.random.choice(["keys", "menu", "script"]))
        self.browser.press("Escape", 27)
        self.browser.expect("document.querySelectorAll('dialog').length", 0)
        self.go_to(".tools [aria-haspopup]")

    def check(self):
        for field, selector in FIELDS.items():
            is_typed = field == self.field and self.typed is not None
            text = f"document.querySelector('{selector}').value"
            shown = text if field == "name" else f"Number({text})"
            self.browser.expect(shown, self.typed if is_typed else self.order[field])

    def run(self, count):
        steps = [self.type, self.keys] * 3 + [self.enter, self.menu] * 2
        steps += [self.visit, self.sample, self.button, self.script, self.dialog, self.issue]
        for _ in range(count):
            step, command = self.random.choice(steps), self.random.choice(["undo", "undo", "redo"])
            print(step.__name__, command, flush=True)
            step(command)
            self.check()
        self.issue("undo")


def main():
    url = serve_site()
    for seed in range(10):
        print(f"Session {seed}:")
        with tempfile.TemporaryDirectory(ignore_cleanup_errors=True) as profile:
            with contextlib.closing(Browser(profile, url)) as browser:
                browser.send("Emulation.setFocusEmulationEnabled", enabled=True)
                Session(browser, seed).run(60)


main()
