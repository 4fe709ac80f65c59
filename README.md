# Cat on the Vacuum

A robot vacuum plays the notes that it rolls over, and swallows them. The cat on top paws them back out somewhere else. So the tune erodes and migrates, and sometimes it settles into a groove. The page synthesizes all its own sound.

It's written in Stet, whose pages are experimental, and it has only been tried in Chromium.

    stet run --watch    # serves the page, and prints its address
    stet test           # runs the tests, some of which need Chromium
    stet prove          # proves the claims
    stet release        # writes the site to site/dist

## How to use it

- Press **Play**. The first room finds its groove in under a minute. **Rooms** has four more, and a surprise.
- Pick a color, and click or drag on the floor. Other tools place plants, erase, move the vacuum, and scatter new notes. The arrow keys and Enter work on the floor too.
- Change **the vacuum's habits** or **the cat's rules** at any time. The dotted path and the faint end of the piano roll show what will happen next.
- A loop is announced, and traced in gold. It's a *groove* if it plays a note, and a *rut* if it doesn't. **Skip ahead** runs up to 2,000 beats to look for one.
- Drag the slider to rewind. Each change that you make begins a new *take* at the end of the tape, so nothing is recorded over. Play carries on with whichever take you're in.
- **Share** copies a link to the start of the current take. A reload keeps that too, but not the rest of the tape.

## The rules that it keeps

On each beat the vacuum rolls one tile, or bumps into a wall or a plant and turns. If it meets a note it plays it, turns, and may swallow it, unless its bin already holds eight. Then the cat may paw out one note, if the tile that she aims at is bare. Neither has a memory or any dice.

These are **proved**, for every room and all habits:

| Rule | Where, in site/src |
|-|-|
| All through a take, the floor and the bin together hold the same number of notes of each color. | room.stet, beat.stet, take.stet |
| No tile holds two notes, since a `Tile` has no way to. The cat never covers a note or a plant either. | room.stet, beat.stet |
| A take has a loop only if the floor, the bin (in order), the position and the heading have all repeated. The first such repeat that it records is never missed. | take.stet |
| However often a loop goes round, it plays back just what the vacuum and the cat would have done. | take.stet, tape.stet |
| Playing, skipping, rewinding and beginning a take never lose or alter a recorded floor. | tape.stet |
| A stroke of your hand leaves the bin, and every tile that it didn't touch, as they were. | stroke.stet |

The brief says that the collection is always the same, and also that you scatter the notes. Here only your hand can add or remove a note, and that begins a new take with its own collection. A loop is never counted across such a change.

These are only **tested**: that the vacuum and the cat move as their habits say, which sounds each beat makes, that the page draws and announces what's on the tape, the gestures and keys, links, and the presets' descriptions. A test shows that Web Audio accepts the sounds, but none says how they sound.

A take that hasn't settled uses about 1 KB of memory a beat, or 16 MB an hour at the usual speed. One that has settled uses no more.

## The code

- **The rules** have no vars or views: grid, room, habits, beat, take, tape and stroke, best read in that order. So do score and timbres for the sound, and sketch, link, chance and presets for setting up a room.
- **The state** is in player, hand and music. speaker has the Web Audio, behind a port that tests replace with ear.tests.
- **The views** are the rest, starting from app.stet. Most have a style sheet of the same name.

It uses Stet's look, icons, data_table, dialog, menus, toasts, tooltips and shortcuts. It leaves out extra/undo, which forgets old steps where the tape has to keep them all, and tabs, so that the bin and the habits stay in view together. list_keys is for a single row or column, and the floor is a grid.
