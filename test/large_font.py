#!/usr/bin/env python3
"""Touches a trail in a short window with a large font, which a page test can't choose."""
import json
import os
import sys
import unittest

sys.dont_write_bytecode = True
from support import chromium

FONT_SIZE = 20
WIDTH, HEIGHT = 667, 331


class LargeFont(unittest.TestCase):
    def touch(self, tab, label):
        tab.evaluate(f"button = controls.buttons().get({json.dumps(label)}); clicked = null")
        box = tab.evaluate("button.getBoundingClientRect().toJSON()")
        middle = {"x": box["x"] + box["width"] / 2, "y": box["y"] + box["height"] / 2}
        self.assertTrue(0 <= box["top"] and box["bottom"] <= HEIGHT, label)
        tab.evaluate("addEventListener('click', it => clicked = it.composedPath(), { capture: true, once: true })")
        tab.devtools("Input.dispatchTouchEvent", type="touchStart", touchPoints=[middle])
        tab.devtools("Input.dispatchTouchEvent", type="touchEnd", touchPoints=[])
        tab.evaluate("controls.until(() => clicked)")
        self.assertTrue(tab.evaluate("clicked.includes(button)"), f"something lies over {label}")

    def test_a_trail_from_the_songlines_can_be_played_muted_and_closed(self):
        with browser.first_visit(phone=(WIDTH, HEIGHT)) as tab:
            tab.devtools("Page.setFontSizes", fontSizes={"standard": FONT_SIZE})
            self.assertEqual(tab.evaluate("getComputedStyle(document.documentElement).fontSize"), f"{FONT_SIZE}px")
            tab.press("Teach it to Old Bramble", *["Raise the brood", "Skip"] * 10)
            syllable = f"Trace syllable 1 of {tab.texts('.bird-card h2')[0]}"
            tab.evaluate(f"controls.buttons().get('{syllable}').scrollIntoView({{ block: 'center' }})")
            top = tab.evaluate("scrollY")
            tab.press(syllable)
            for label in ["From the source", "Back in time", "Mute", "Close"]:
                self.touch(tab, label)
            self.assertEqual(tab.evaluate("[scrollY, controls.texts('.trail')]"), [top, []])


if __name__ == "__main__":
    with chromium.launch(os.environ["SITE"]) as browser:
        unittest.main()
