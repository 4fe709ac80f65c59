#!/usr/bin/env python3
"""Leaves the built page and goes Back. Chromium then wakes the page that it had put to sleep, where
a page test's browser would load it again."""
import os
import sys
import time

sys.dont_write_bytecode = True
from support.chromium import open_site

COUNTER = 'document.querySelector(".counter").textContent'


def leave():
    tab.visit(tab.address + "icon.svg")


def go_back(steps):
    history = tab.call("Page.getNavigationHistory")
    tab.events.clear()
    tab.call("Page.navigateToHistoryEntry", entryId=history["entries"][history["currentIndex"] - steps]["id"])
    tab.wait_for("Page.frameNavigated")
    assert tab.run("return window.wasLeft"), "Chromium loaded the page again, so this tests nothing"


with open_site(os.environ["SITE"]) as tab:
    tab.load("controls.js")
    tab.run(f"""
        window.wasLeft = true
        await click("Play")
        await until("a few beats", () => {COUNTER}.endsWith("beat 2"))
    """)
    leave()
    go_back(1)
    tab.run('await control("Play")')
    paused_at = tab.run(f"return {COUNTER}")
    time.sleep(0.6)
    assert tab.run(f"return {COUNTER}") == paused_at

    # The sleeping page mustn't lose what a later one in the same tab has recorded.
    leave()
    tab.visit(tab.address, "controls.js")
    tab.run("""
        await click("Clear all notes")
        await click("Step forward")
        await setSound("Speed", 120)
    """)
    go_back(2)
    tab.run(f"""
        await until("the later page's take", () => {COUNTER} === "Take 2, beat 1")
        await click("Sound")
        const speed = await control("Speed")
        await until("the later page's speed", () => speed.value === "120")
        await click("Step back")
        await click("Step back")
        await until("the floor that was cleared", () => {COUNTER} === "{paused_at}")
    """)

    # A song stops as its page is left, and the page wakes to the songbook as it is by then.
    tab.run("""
        for (const label of ["Skip ahead", "Keep", "Add to song: Groove 1", "Play song"]) await click(label)
        await control("Stop song")
    """)
    leave()
    tab.visit(tab.address, "controls.js")
    tab.run("""
        await setSound("Scale", "catnap")
        await click("Keep")
        await click("Add to song: Groove 2")
    """)
    go_back(2)
    tab.run("""
        await control("Laps of part 2")
        await control("Open Groove 2")
    """)
    assert tab.run(f"return {COUNTER}") == "Take 1, beat 157"
