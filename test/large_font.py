#!/usr/bin/env python3
"""Touches a trail in a short window with a large font, which a page test can't choose."""
import json
import os
import sys
import unittest

sys.dont_write_bytecode = True
from support import chromium

FONT_SIZE = 20
WIDTH, HEIGHT = 667, 331


class LargeFont(unittest.TestCase):
    def touch(self, label):
        self.evaluate(f"button = controls.buttons().get({json.dumps(label)}); clicked = null")
        box = self.evaluate("button.getBoundingClientRect().toJSON()")
        middle = {"x": box["x"] + box["width"] / 2, "y": box["y"] + box["height"] / 2}
        self.assertTrue(0 <= box["top"] and box["bottom"] <= HEIGHT, label)
        self.evaluate("addEventListener('click', it => clicked = it.composedPath(), { capture: true, once: true })")
        self.evaluate.devtools("Input.dispatchTouchEvent", type="touchStart", touchPoints=[middle])
        self.evaluate.devtools("Input.dispatchTouchEvent", type="touchEnd", touchPoints=[])
        self.evaluate("controls.until(() => clicked)")
        self.assertTrue(self.evaluate("clicked.includes(button)"), f"something lies over {label}")

    def test_a_trail_from_the_songlines_can_be_played_muted_and_closed(self):
        with browser.first_visit(chromium.scripts("controls.js")) as self.evaluate:
            self.evaluate.devtools(
                "Emulation.setDeviceMetricsOverride", width=WIDTH, height=HEIGHT, deviceScaleFactor=1, mobile=True
            )
            self.evaluate.devtools("Emulation.setTouchEmulationEnabled", enabled=True)
            self.evaluate.devtools("Page.setFontSizes", fontSizes={"standard": FONT_SIZE})
            self.evaluate("controls.loaded")
            self.assertEqual(self.evaluate("getComputedStyle(document.documentElement).fontSize"), f"{FONT_SIZE}px")
            self.evaluate(f"controls.pressEach({['Teach it to Old Bramble'] + ['Raise the brood', 'Skip'] * 10})")
            syllable = f"Trace syllable 1 of {self.evaluate('controls.texts(`.bird-card h2`)')[0]}"
            self.evaluate(f"controls.buttons().get('{syllable}').scrollIntoView({{ block: 'center' }})")
            top = self.evaluate("scrollY")
            self.evaluate(f"controls.pressEach(['{syllable}'])")
            for label in ["From the source", "Back in time", "Mute", "Close"]:
                self.touch(label)
            self.assertEqual(self.evaluate("[scrollY, controls.texts('.trail')]"), [top, []])


if __name__ == "__main__":
    with chromium.launch(os.environ["SITE"]) as browser:
        unittest.main()
