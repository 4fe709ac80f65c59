#!/usr/bin/env python3
"""Plays the built page in real time, and checks that a signal reaches the browser's output."""
import os
import sys

sys.dont_write_bytecode = True
from support.chromium import open_site

with open_site(os.environ["SITE"]) as tab:
    tab.load("controls.js", "meter.js")
    tab.run("""
        await click("Play")
        await until("sound after Play", () => level() > 0.05)
        await click("Pause")
        await until("silence after Pause", () => level() < 0.0001)

        // A phone does this for a call.
        await meter.context.suspend()
        await click("Play")
        await until("sound after an interruption", () => level() > 0.05)
    """)

    # A browser that has no Web Audio still plays, in silence.
    tab.load("controls.js")
    tab.run("""
        delete window.AudioContext
        await click("Play")
        const slider = await control("Rewind")
        await until("beats without Web Audio", () => slider.valueAsNumber >= 3)
    """)
