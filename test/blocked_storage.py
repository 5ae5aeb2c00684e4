#!/usr/bin/env python3
"""Uses the built page in a browser that's set to block site data, which a page test can't be."""
import os
import sys
import unittest

sys.dont_write_bytecode = True
from support import chromium

BLOCK_SITE_DATA = {"profile": {"default_content_setting_values": {"cookies": 2}}}

MARK = "School 1 is unsaved: this browser allows no storage."
REFUSAL = "This browser allows no storage, so it can’t keep another school."


class BlockedStorage(unittest.TestCase):
    def expect_unsaved_school(self, tab, generation):
        self.assertEqual(tab.texts("#brood, .unsaved p"), [f"Generation {generation + 1}", MARK])

    def test_one_school_can_be_raised_tended_traced_and_released(self):
        with browser.first_visit() as tab:
            self.assertEqual(tab.evaluate("try { localStorage } catch (e) { e.name }"), "SecurityError")
            tab.press("Teach it to Old Bramble")
            self.expect_unsaved_school(tab, 0)
            self.assertEqual(tab.texts(".toast"), [])

            tab.press("Hurry through 10 generations")
            self.expect_unsaved_school(tab, 1)
            tab.evaluate("controls.until(() => controls.buttons().has('Hurry through 10 generations'))")
            tab.press("Hush", f"Trace syllable 1 of {tab.texts('.bird-card h2')[0]}")
            self.assertIn("invented", tab.texts(".relay .tile")[-1])
            tab.press("Close")
            self.expect_unsaved_school(tab, 10)

            before = tab.texts(".stage, .history")
            tab.press("Branch from here, generation 10")
            self.assertIn(REFUSAL, tab.texts(".toast")[-1])
            tab.press("Shelf · School 1", "New school")
            self.assertEqual(tab.texts(".shelf b, .shelf [role=alert]"), ["School 1", REFUSAL])
            tab.press("Done")
            self.assertEqual(tab.texts(".stage, .history"), before)
            self.expect_unsaved_school(tab, 10)

            tab.press("Start over", "Release them")
            self.assertEqual(tab.texts("#brood, .unsaved p"), [])
            tab.press("Teach it to Old Bramble")
            self.expect_unsaved_school(tab, 0)


if __name__ == "__main__":
    with chromium.launch(os.environ["SITE"], BLOCK_SITE_DATA) as browser:
        unittest.main()
