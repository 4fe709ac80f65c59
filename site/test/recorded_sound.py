#!/usr/bin/env python3
"""Records what the built page sends to the browser's output, and measures it."""
import array
import base64
import cmath
import itertools
import math
import os
import sys
import unittest

sys.dont_write_bytecode = True
from support.chromium import open_site

RATE = 44_100
SILENCE = 0.0001


class Recording:
    """What a freshly loaded page plays during these steps. Times are in seconds."""

    def __init__(self, steps):
        tab.load("controls.js", "recorder.js")
        channels = tab.run(f"{steps}; return render()")
        self.left, self.right = (array.array("f", base64.b64decode(text)) for text in channels)

    def peak(self, start=0, end=math.inf):
        span = slice(int(start * RATE), int(min(end * RATE, len(self.left))))
        return max(map(abs, self.left[span] + self.right[span]))

    def distance_from(self, other):
        return max(abs(a - b) for a, b in zip(self.left, other.left))

    def onset(self):
        return next(at for at, sample in enumerate(self.left) if abs(sample) > SILENCE) / RATE

    def pitch(self, start, among=range(36, 109)):
        """The MIDI number that's strongest in the tenth of a second from `start`."""
        span = range(int(start * RATE), int((start + 0.1) * RATE))

        def strength(pitch):
            turn = 2j * math.pi * 440 * 2 ** ((pitch - 69) / 12) / RATE
            return abs(sum((self.left[at] + self.right[at]) * cmath.exp(turn * at) for at in span))

        return max(among, key=strength)


# In the first room, these swallow blue and yellow, cross a bare tile, and swallow orange as the cat
# tosses blue. A beat lasts 0.25 seconds, and is heard half way through.
FOUR_BEATS = "await stepAt(0, 0.25, 0.5, 0.75)"
RED = 'await click("Place red notes")'


class Sound(unittest.TestCase):
    def test_each_color_has_its_pitch(self):
        pitches = {"red": 67, "orange": 69, "yellow": 71, "green": 74, "blue": 76, "violet": 79}
        for color, pitch in pitches.items():
            self.assertEqual(Recording(f'await click("Place {color} notes")').pitch(0.02), pitch)

    def test_each_instrument_sounds_in_tune_and_dies_away(self):
        # The music box is an octave up, and the piano an octave down.
        for name, pitch in {"kalimba": 67, "music_box": 79, "piano": 55, "robot": 67}.items():
            with self.subTest(name):
                heard = Recording(f'await setSound("Instrument", "{name}"); {RED}')
                self.assertGreater(heard.peak(), 0.03)
                self.assertEqual(heard.pitch(0.02), pitch)
                self.assertLess(heard.peak(2.8), SILENCE)

    def test_the_tune_the_bass_and_the_toss_are_heard_on_time(self):
        heard = Recording(FOUR_BEATS)
        times = [0.135, 0.385, 0.885]

        # The limiter delays everything by 6 ms.
        self.assertAlmostEqual(heard.onset(), 0.131, delta=0.002)
        self.assertEqual([heard.pitch(at, range(60, 109)) for at in times], [76, 71, 69])
        self.assertEqual([heard.pitch(at, range(36, 60)) for at in times], [52, 47, 45])
        self.assertNotEqual(heard.pitch(0.885, range(80, 109)), 88)
        self.assertEqual(heard.pitch(1.01, range(80, 109)), 88)

    def test_uneven_timers_leave_the_beat_even(self):
        even, uneven = Recording(FOUR_BEATS), Recording("await stepAt(0, 0.29, 0.47, 0.81)")
        self.assertLess(uneven.distance_from(even), SILENCE)

    def test_the_sound_keeps_time_at_every_speed(self):
        # A beat that's even a little short builds up a lead, and the tune stumbles to lose it.
        for speed in range(60, 481, 20):
            with self.subTest(speed):
                tab.load("controls.js", "recorder.js")
                times = [beat * 60 / speed for beat in range(8)]
                starts = tab.run(f"""
                    await setSound("Speed", {speed})
                    await click("Clear all notes")
                    await stepAt(...{times})
                    return [...recorder.starts]
                """)
                errors = [start - due - 30 / speed for start, due in zip(starts, times, strict=True)]
                self.assertLess(max(map(abs, errors)), 0.0001)

    def test_a_beat_after_a_pause_is_not_played_in_the_past(self):
        heard = Recording("await stepAt(0, 2.5)")
        self.assertLess(heard.peak(2.4, 2.625), SILENCE)
        self.assertGreater(heard.peak(2.625, 2.65), 0.03)

    def test_a_phone_call_does_not_end_in_a_blast(self):
        heard = Recording('await whileStopped("interrupted", () => stepAt(...Array(120).fill(0)))')
        self.assertLess(heard.peak(), Recording(FOUR_BEATS).peak())

    def test_of_the_sounds_that_are_held_back_only_the_last_is_heard(self):
        # A new context is suspended too, so this covers a page's very first sound.
        sources = {"beat": "Step forward", "note": "Place red notes", "meow": "Skip ahead"}
        for state in ["suspended", "interrupted"]:
            for pair in itertools.permutations(sources, 2):
                with self.subTest(state=state, pair=pair):
                    first, last = (f'await click("{sources[name]}")' for name in pair)
                    both = f"async () => {{ {first}; {last} }}"
                    heard = Recording(f'await whileStopped("{state}", {both})')
                    alone = Recording(f"recorder.now = 100; {first}; recorder.now = 0; {last}")
                    self.assertGreater(alone.peak(), 0.002)
                    self.assertLess(heard.distance_from(alone), SILENCE)

    def test_a_bare_tile_hisses_and_a_bump_thumps(self):
        hiss = Recording('await click("Clear all notes"); await stepAt(0)')
        self.assertTrue(0.002 < hiss.peak() < 0.03, hiss.peak())
        self.assertGreater(hiss.pitch(0.13, range(36, 128)), 108)
        thump = Recording('await click("Clear all notes"); await stepUnheard(10); await stepAt(0)')
        self.assertGreater(thump.peak(), 0.1)
        self.assertLess(thump.pitch(0.13), 53)

    def test_the_meow_falls_in_pitch(self):
        heard = Recording('await click("Skip ahead")')
        self.assertGreater(heard.peak(), 0.03)
        self.assertGreater(heard.pitch(0.1), heard.pitch(0.4))

    def test_a_note_comes_from_its_side_of_the_room(self):
        west, east = Recording("await stepAt(0)"), Recording("await stepUnheard(7); await stepAt(0)")
        self.assertGreater(max(west.left), 1.2 * max(west.right))
        self.assertGreater(max(east.right), 1.2 * max(east.left))

    def test_the_volume_counts_before_and_after_the_first_sound(self):
        def peak_at(volume):
            return Recording(f'await setSound("Volume", {volume}); {RED}').peak()

        self.assertEqual(peak_at(0), 0)
        self.assertAlmostEqual(peak_at(60) / peak_at(30), 4, delta=0.01)
        muted = Recording(f'{RED}; await setSound("Volume", 0); await stepAt(2)')
        self.assertLess(muted.peak(2), SILENCE)

    def test_a_groove_at_full_speed_and_volume_does_not_clip(self):
        for name in ["kalimba", "music_box", "piano", "robot"]:
            with self.subTest(name):
                heard = Recording(f"""
                    recorder.seconds = 5
                    await setSound("Instrument", "{name}")
                    await setSound("Volume", 100)
                    await setSound("Speed", 480)
                    await click("Skip ahead")
                    await stepAt(...{[beat / 8 for beat in range(32)]})
                """)
                self.assertTrue(0.3 < heard.peak() < 1, heard.peak())

    def test_a_held_key_does_not_clip(self):
        # Forty A's a second are all in phase, so without the limiter they'd peak at over 2.
        heard = Recording(f"""
            await setSound("Volume", 100)
            for (recorder.now of {[press / 40 for press in range(40)]}) {{
                await click("Place orange notes")
            }}
        """)
        self.assertTrue(0.5 < heard.peak() < 1, heard.peak())


with open_site(os.environ["SITE"]) as tab:
    unittest.main()
