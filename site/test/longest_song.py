#!/usr/bin/env python3
"""Plays and saves 32 parts of 16 laps, of the longest groove that 6,000 surprises turned up."""
import base64
import json
import os
import sys

sys.dont_write_bytecode = True
from support.chromium import open_site

LAP = 18_720
SETUP = {
    "floor": "r..yyg....v.rbv.o...g.y...or.g...y.vbP.rr...o...vb....g.P.....vor..y...g..bo.gv.bb........yo....",
    "bin": [],
    "position": 9,
    "heading": "southeast",
    "habits": {
        "notes": [{"turn": "straight", "swallows": color in "rob"} for color in "roygbv"],
        "bounce": "hard_right",
        "cat": {"wakes_at": 1, "cue": "note", "pick": "newest", "side": "behind", "reach": 1},
    },
    "tuning": {"scale": "sunbeam", "instrument": "kalimba"},
    "tempo": 480,
}
LINK = base64.urlsafe_b64encode(json.dumps(SETUP, separators=(",", ":")).encode()).decode().rstrip("=")


def timed(what, code):
    seconds, result = tab.run(f"""
        const start = performance.now()
        const result = await (async () => {{ {code} }})()
        return [(performance.now() - start) / 1000, result]
    """)
    print(f"{what}: {seconds:.2f} s")
    return result


with open_site(os.environ["SITE"]) as tab:
    tab.visit(f"{tab.address}#{LINK}", "controls.js", "download.js")
    timed("Skip ahead", 'for (let skip = 0; skip < 10; skip++) await click("Skip ahead")')
    timed("Keep", 'await click("Keep")')
    timed("Arranging", """
        for (let part = 1; part <= 32; part++) {
          await click("Add to song: Groove 1")
          await choose(`Laps of part ${part}`, 16)
        }
    """)
    length = tab.run('return document.querySelector("#song .length").textContent')
    assert length == "9,584,640 beats, 19968:00", length

    timed("17 beats, which should take 2 s", """
        await click("Play song")
        await until("17 beats", () => document.querySelector("progress").value >= 17)
    """)
    tab.run('await click("Stop song")')

    notes = int(tab.run('return document.querySelector("#songbook .size").textContent').split()[0].replace(",", ""))
    timed("Save MIDI", 'await click("Save MIDI")')
    tracks = tab.run("return await savedTracks()")
    assert [track["end"] for track in tracks] == [512 * LAP * 240] * 5, tracks
    assert tracks[1]["notes"] == 512 * notes and tracks[4]["notes"] == 512 * (LAP - notes), tracks
