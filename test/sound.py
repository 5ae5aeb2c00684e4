#!/usr/bin/env python3
"""Listens to what comes out of the built page, which a page test can't. Times are in ms."""
import contextlib
import json
import os
import random
import sys
import unittest

sys.dont_write_bytecode = True
from support import chromium

# Full scale is 1. Silence is less than one step of 16-bit sound, and only a grown bird's own voice
# is as loud as SINGING, where its echo isn't.
SILENT = 1 / 32768
SINGING = 0.1

# Every syllable sounds this long after its time in the song, and swells to SINGING within SWELL.
LEAD = 40
SWELL = 40

# When each syllable of Morning greeting begins, and how long it is.
GREETING = [(0, 90), (145, 90), (290, 200), (545, 300), (900, 160), (1115, 260)]

COMPARING = [
    "Teach it to Old Bramble", "Branch from here, generation 0", "Shelf · School 2",
    "Compare with School 1",
]


class RecordedPage(chromium.Tab):
    """A tab whose clock moves only when the test says so."""

    now = 0

    def press(self, *labels):
        """Also runs the timers that each button sets off, and gives the time."""
        for label in labels:
            super().press(label)
            self.wait(0)
        return self.now

    def wait(self, time):
        self.evaluate(f"recorder.wait({time})")
        self.now += time

    def stall(self, time):
        self.evaluate(f"recorder.stall({time})")
        self.now += time

    def set_visibility(self, state):
        self.evaluate(f"""
            Object.defineProperty(document, "visibilityState", {{ value: "{state}", configurable: true }})
            Object.defineProperty(document, "hidden", {{ value: "{state}" == "hidden", configurable: true }})
            document.dispatchEvent(new Event("visibilitychange", {{ bubbles: true }}))
        """)

    def syllables(self):
        """Those that have been started since this was last asked."""
        return self.evaluate("takeSyllables()")

    def levels(self):
        """Ends the recording, and gives the loudest sample of each millisecond."""
        return self.evaluate("recorder.finish()")


@contextlib.contextmanager
def recorded_page(setup=""):
    with browser.first_visit(setup + chromium.scripts("recorder.js", "ear.js")) as tab:
        yield RecordedPage(tab.browser, tab.session)


def onsets(levels):
    """When each syllable is first heard. There's a breath of 55 ms between any two."""
    loud = [time for time, level in enumerate(levels) if level > SINGING]
    return loud[:1] + [time for before, time in zip(loud, loud[1:]) if time - before > 55]


class Playing(unittest.TestCase):
    def test_the_first_press_of_listen_reaches_the_speakers(self):
        with browser.first_visit(chromium.scripts("live.js")) as tab:
            tab.press("Listen", is_gesture=True)
            self.assertTrue(tab.evaluate(f"becomesLouderThan({SINGING}, 20000)"))

    def test_a_song_that_is_stopped_falls_silent(self):
        with recorded_page() as page:
            page.press("Teach it to Old Bramble", *["Raise the brood", "Skip"] * 2)
            page.wait(1000)
            began = page.press(next(it for it in page.buttons() if it.startswith("Play from")))
            page.wait(200)
            stopped = page.press("Stop")
            page.wait(2000)
            levels = page.levels()
        self.assertGreater(max(levels[began:stopped]), SINGING)
        self.assertLess(max(levels[stopped + 300:]), SILENT)

    def test_a_song_that_is_replaced_falls_silent(self):
        with recorded_page() as page:
            page.press("Listen")
            page.wait(200)
            replaced = page.press("Blank")
            page.wait(2000)
            levels = page.levels()
        self.assertGreater(max(levels[:replaced]), SINGING)
        self.assertLess(max(levels[replaced + 300:]), SILENT)

    def test_a_song_falls_silent_when_the_school_is_changed(self):
        with recorded_page() as page:
            page.press(*COMPARING, "Hear both", "Shelf · School 2")
            page.wait(200)
            changed = page.press("Show School 1")
            page.wait(4000)
            levels = page.levels()
        self.assertGreater(max(levels[:changed]), SINGING)
        self.assertLess(max(levels[changed + 300:]), SILENT)


class Muting(unittest.TestCase):
    def test_mute_silences_a_song_that_has_begun(self):
        with recorded_page() as page:
            page.press("Waterfall", "Teach it to Old Bramble")
            page.wait(3000)
            began = page.press("Sing")
            page.wait(150)
            muted = page.press("Mute")
            page.wait(2000)
            page.press("Sing")
            page.wait(2000)
            levels = page.levels()
        self.assertGreater(max(levels[began:muted]), SINGING)
        last_sound = max(time for time, level in enumerate(levels) if level >= SILENT)
        self.assertLess(last_sound - muted, 100)

    def test_unmute_brings_in_the_very_next_syllable(self):
        with recorded_page() as page:
            page.press("Mute", "Listen")
            page.wait(500)
            page.press("Unmute")
            page.wait(2000)
            levels = page.levels()
        heard = onsets(levels)
        self.assertEqual(len(heard), 3)
        for onset, due in zip(heard, [545, 900, 1115]):
            self.assertIn(onset - due - LEAD, range(SWELL))
        self.assertLess(max(levels[:545 + LEAD]), SILENT)

    def test_nothing_that_is_pressed_makes_a_sound_until_unmute(self):
        school = ["Teach it to Old Bramble"]
        family = school + ["Raise the brood", "Skip"]
        performances = [
            ["Listen"],
            school,
            school + ["Raise the brood"],
            school + ["Hurry through 10 generations"],
            family + ["From babble to song"],
            family + ["Play from Old Bramble to Pip"],
            family + ["Trace syllable 1 of Pip"],
            COMPARING + ["Hear both"],
        ]
        for seed, performance in enumerate(performances):
            rng = random.Random(seed)
            with self.subTest(performance), recorded_page() as page:
                page.press(*performance)
                page.wait(rng.randrange(100, 900))
                muted = page.press("Mute")
                for _ in range(20):
                    page.wait(rng.randrange(500))
                    page.press(rng.choice([it for it in page.buttons() if it != "Unmute"]))
                levels = page.levels()
                self.assertGreater(max(levels[:muted]), SILENT)
                self.assertLess(max(levels[muted + 100:]), SILENT)

    def test_a_syllable_is_heard_once_and_on_time_unless_it_is_muted(self):
        with recorded_page() as page:
            page.press("Listen")
            page.wait(2500)
            whole_song = page.levels()

        # Mute and Unmute are pressed in turn at these times, which are close to a syllable's
        # beginning, or to each other, or drawn at random.
        rng = random.Random(1)
        sessions = [[0, 0], [100, 544], [100, 545], [100, 546], [530, 531], [850, 860, 870, 880]]
        sessions += [sorted(rng.sample(range(1400), rng.randint(1, 6))) for _ in range(14)]
        for presses in sessions:
            with self.subTest(presses), recorded_page() as page:
                page.press("Listen")
                for count, time in enumerate(presses):
                    page.wait(time - page.now)
                    page.press("Unmute" if count % 2 else "Mute")
                page.wait(2500 - page.now)
                levels = page.levels()
                for at, length in GREETING:
                    if sum(time <= at for time in presses) % 2:
                        continue
                    span = slice(at + LEAD, at + LEAD + length)
                    if not any(at < time < span.stop for time in presses):
                        # One that was played twice over would be louder.
                        self.assertAlmostEqual(sum(levels[span]) / sum(whole_song[span]), 1, delta=0.2)
                        self.assertLess(onsets(levels[span])[0], SWELL)
                    levels[span] = [0] * length
                self.assertEqual(onsets(levels), [], "something else was sung")


class BusyPage(unittest.TestCase):
    def test_whatever_is_played_is_heard_whole_and_in_order(self):
        with recorded_page() as page:
            # The birds have the same luck on every run.
            page.press("Teach it to Old Bramble")
            save = json.loads(page.evaluate("localStorage['finch-song-school']"))
            save["aviary"]["seed"] = 1
        with recorded_page(f"localStorage['finch-song-school'] = {json.dumps(json.dumps(save))};") as page:
            page.press(*["Raise the brood", "Skip"] * 3, "Branch from here, generation 3")
            saves = page.evaluate("JSON.stringify(localStorage)")
        setup = f"Object.assign(localStorage, {saves}); window.secondsToRecord = 150;"

        # Each has what its buttons begin with, and a time that it's over by on an idle page.
        performances = [
            (["Sing"], 3000),
            (["From babble to song"], 9000),
            (["Play from"], 12000),
            (["Trace syllable 1 of Basil"], 3000),
            (["Shelf", "Compare with School 1", "Hear both"], 6000),
            (["Raise the brood"], 36000),
            (["Hurry through 10 generations"], 32000),
        ]
        for seed, (buttons, length) in enumerate(performances):
            def hear(rng):
                with recorded_page(setup) as page:
                    for button in buttons:
                        page.press(next(it for it in page.buttons() if it.startswith(button)))
                    for step in range(length // 500):
                        if rng:
                            page.stall(rng.choice([0, 60, 390, 450, 900, 2500]) if step else 900)
                            page.evaluate(f"recorder.synthesisMs = {rng.choice([0, 0, 30, 200])}")
                        page.wait(500)
                    return page.syllables()

            with self.subTest(buttons):
                idle, busy = hear(None), hear(random.Random(seed))
                self.assertTrue(idle and all(it["isWhole"] for it in idle))
                self.assertEqual([{**it, "at": 0} for it in busy], [{**it, "at": 0} for it in idle])

                # No syllable crowds the one before. The audio clock moves 4 ms at a time.
                delays = [late["at"] - prompt["at"] for prompt, late in zip(idle, busy)]
                self.assertTrue(all(after > before - 5 for before, after in zip(delays, delays[1:])), delays)

    def test_syllables_that_pass_while_the_tab_is_hidden_or_muted_stay_missed(self):
        for way in ["hidden", "hidden and back", "muted"]:
            with self.subTest(way), recorded_page() as page:
                page.press("Listen")
                if way == "muted":
                    page.press("Mute")
                else:
                    page.set_visibility("hidden")
                page.syllables()
                page.stall(1000)
                if way == "muted":
                    page.press("Unmute")
                elif way == "hidden and back":
                    page.set_visibility("visible")
                page.wait(3000)
                heard = [(round(it["at"]), it["length"]) for it in page.syllables()]
                self.assertEqual(heard, [(1115 + LEAD, 260)])


if __name__ == "__main__":
    with chromium.launch(os.environ["SITE"]) as browser:
        unittest.main()
