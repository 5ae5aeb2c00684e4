#!/usr/bin/env python3
"""Hurries in real time, with the processor slowed four times."""
import json
import os
import sys
import time
import unittest

sys.dont_write_bytecode = True
from support import chromium

HURRY = "Hurry through 10 generations"


class SlowDevice(unittest.TestCase):
    def test_a_hurry_from_generation_100_is_heard_whole(self):
        with browser.first_visit(chromium.scripts("ear.js"), phone=(390, 700)) as tab:
            tab.press("Teach it to Old Bramble", *["Raise the brood", "Skip"] * 100, is_gesture=True)
            tab.evaluate("takeSyllables()")
            tab.devtools("Emulation.setCPUThrottlingRate", rate=4)
            tab.press(HURRY, is_gesture=True)
            tab.evaluate("controls.until(() => document.getElementById('brood').textContent == 'Generation 111')")
            tab.evaluate("controls.until(() => !document.getElementById('raise').disabled)")
            heard = [it["length"] for it in tab.evaluate("takeSyllables()") if it["isWhole"]]

            birds = json.loads(tab.evaluate("localStorage['finch-song-school']"))["aviary"]["book"]["birds"]
            singers = [next(it for it in birds if it["generation"] == number) for number in range(101, 111)]
            self.assertEqual(heard, [syllable["sound"]["length"] for it in singers for syllable in it["song"]])

            # What passed while the sound was off doesn't come in a burst afterwards.
            tab.press(HURRY, "Mute", is_gesture=True)
            tab.evaluate("takeSyllables()")
            time.sleep(3)
            self.assertEqual(tab.evaluate("takeSyllables()"), [])
            tab.press("Unmute", is_gesture=True)
            time.sleep(3)
            heard = [it for it in tab.evaluate("takeSyllables()") if it["isWhole"]]
            for syllable, following in zip(heard, heard[1:]):
                self.assertGreater(following["at"], syllable["at"] + syllable["length"])


if __name__ == "__main__":
    with chromium.launch(os.environ["SITE"]) as browser:
        unittest.main()
