#!/usr/bin/env python3
"""Hurries in real time, with the processor slowed four times."""
import json
import os
import sys
import time
import unittest

sys.dont_write_bytecode = True
from support import chromium

HURRY = "Hurry through 10 generations"


class SlowDevice(unittest.TestCase):
    def press(self, *labels):
        self.evaluate(f"controls.pressEach({json.dumps(labels)})", is_gesture=True)

    def test_a_hurry_from_generation_100_is_heard_whole(self):
        with browser.first_visit(chromium.scripts("controls.js", "ear.js")) as self.evaluate:
            self.evaluate.devtools(
                "Emulation.setDeviceMetricsOverride", width=390, height=700, deviceScaleFactor=1, mobile=True
            )
            self.evaluate("controls.loaded")
            self.press("Teach it to Old Bramble", *["Raise the brood", "Skip"] * 100)
            self.evaluate("takeSyllables()")
            self.evaluate.devtools("Emulation.setCPUThrottlingRate", rate=4)
            self.press(HURRY)
            self.evaluate("controls.until(() => document.getElementById('brood').textContent == 'Generation 111')")
            self.evaluate("controls.until(() => !document.getElementById('raise').disabled)")
            heard = [it["length"] for it in self.evaluate("takeSyllables()") if it["isWhole"]]

            birds = json.loads(self.evaluate("localStorage['finch-song-school']"))["aviary"]["book"]["birds"]
            singers = [next(it for it in birds if it["generation"] == number) for number in range(101, 111)]
            self.assertEqual(heard, [syllable["sound"]["length"] for it in singers for syllable in it["song"]])

            # What passed while the sound was off doesn't come in a burst afterwards.
            self.press(HURRY, "Mute")
            self.evaluate("takeSyllables()")
            time.sleep(3)
            self.assertEqual(self.evaluate("takeSyllables()"), [])
            self.press("Unmute")
            time.sleep(3)
            heard = [it for it in self.evaluate("takeSyllables()") if it["isWhole"]]
            for syllable, following in zip(heard, heard[1:]):
                self.assertGreater(following["at"], syllable["at"] + syllable["length"])


if __name__ == "__main__":
    with chromium.launch(os.environ["SITE"]) as browser:
        unittest.main()
