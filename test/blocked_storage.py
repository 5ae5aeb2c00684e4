#!/usr/bin/env python3
"""Uses the built page in a browser that's set to block site data, which a page test can't be."""
import json
import os
import sys
import unittest

sys.dont_write_bytecode = True
from support import chromium

BLOCK_SITE_DATA = {"profile": {"default_content_setting_values": {"cookies": 2}}}

MARK = "School 1 is unsaved: this browser allows no storage."
REFUSAL = "This browser allows no storage, so it can’t keep another school."


class BlockedStorage(unittest.TestCase):
    def press(self, *labels):
        self.evaluate(f"controls.pressEach({json.dumps(labels)})")

    def texts(self, selector):
        return self.evaluate(f"controls.texts({json.dumps(selector)})")

    def expect_unsaved_school(self, generation):
        self.assertEqual(self.texts("#brood, .unsaved p"), [f"Generation {generation + 1}", MARK])

    def test_one_school_can_be_raised_tended_traced_and_released(self):
        with browser.first_visit(chromium.scripts("controls.js")) as self.evaluate:
            self.evaluate("controls.loaded")
            self.assertEqual(self.evaluate("try { localStorage } catch (e) { e.name }"), "SecurityError")
            self.press("Teach it to Old Bramble")
            self.expect_unsaved_school(0)
            self.assertEqual(self.texts(".toast"), [])

            self.press("Hurry through 10 generations")
            self.expect_unsaved_school(1)
            self.evaluate("controls.until(() => controls.buttons().has('Hurry through 10 generations'))")
            self.press("Hush", f"Trace syllable 1 of {self.texts('.bird-card h2')[0]}")
            self.assertIn("invented", self.texts(".relay .tile")[-1])
            self.press("Close")
            self.expect_unsaved_school(10)

            before = self.texts(".stage, .history")
            self.press("Branch from here, generation 10")
            self.assertIn(REFUSAL, self.texts(".toast")[-1])
            self.press("Shelf · School 1", "New school")
            self.assertEqual(self.texts(".shelf b, .shelf [role=alert]"), ["School 1", REFUSAL])
            self.press("Done")
            self.assertEqual(self.texts(".stage, .history"), before)
            self.expect_unsaved_school(10)

            self.press("Start over", "Release them")
            self.assertEqual(self.texts("#brood, .unsaved p"), [])
            self.press("Teach it to Old Bramble")
            self.expect_unsaved_school(0)


if __name__ == "__main__":
    with chromium.launch(os.environ["SITE"], BLOCK_SITE_DATA) as browser:
        unittest.main()
