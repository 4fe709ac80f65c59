# Cat on the Vacuum

This is a web page for making music by watching it change. A robot vacuum plays the colored notes that it rolls over, and swallows some of them. The cat on top paws them back out somewhere else. So the tune erodes and migrates, and sometimes it settles into a groove. You can draw on the floor, change the habits of both, rewind to any earlier floor, and string the grooves that you like into a song. The page synthesizes all its own sound.

## Running it

The page is written in Stet, which needs Node 22.15 or later to serve it. Run this in the project's folder, and open the address that it prints.

    stet run --watch

These commands check it and publish it.

    stet test            # runs the tests, some of which need Chromium
    stet test --scripts  # also tests the sound, Back and the longest song, which needs Python 3
    stet prove           # proves the claims
    stet release         # writes the site to site/dist

## From the first room to a song

Begin in a new tab, with nothing in the songbook.

1. The page opens on a kitchen. The counter says "Take 1, beat 0", and the panel beside the room says "Still wandering" and "There's no loop yet."
2. Press **Play** and listen for a few seconds, and then press **Pause**. Left to itself, this room would find its groove in under a minute.
3. Press **Skip ahead**. The counter says "Take 1, beat 157". The panel says "In a groove of 32 beats" and "Floor, bin, position and heading all repeat from beat 157. Each lap plays 21 notes."
4. Press **Keep**. The page says "Kept in the songbook, as “Groove 1”."
5. Press **Songbook**, where Groove 1 has "21 notes in 32 beats", and then press its **Add to song**. The song has "32 beats, 0:08".
6. Change the part's "1 lap" to "2 laps". The song now has "64 beats, 0:16".
7. Press **Play song**. The panel says "Playing the song", and the counter starts at "Part 1, lap 1, beat 1". After 16 seconds it's back at "Take 1, beat 157".
8. Press **Save MIDI**, below the song, and the browser downloads song.mid.

## What is proved and what is tested

A rule that's *proved* holds for every room and all habits. The proofs are about the code that works out each answer. That a button or a key calls the right code, and that the page shows and sounds its answer, is only tested.

A *take* is all that follows from one room under one set of habits, and the *tape* holds every take so far. [The rules](#the-rules) explain the other words.

| Proved | Only tested |
|-|-|
| All through a take, the floor and the bin together hold the same notes, and the page's total counts them all. | The bin panel's other figures. |
| No tile holds two notes. The cat never covers a note or a plant, and no floor on the tape has the vacuum in a plant. | That the five rooms start it outside their plants. |
| The vacuum and the cat do just what their habits and rules say, and nothing else in a beat moves a note. A cat that keeps time never paws off her beat. | That north is up, that the colors rise in pitch, and that the counter shows the number that she goes by. |
| A take has a loop only if the floor, the bin (in order), the position and the heading have all repeated, whole bars apart. The first such repeat is never missed, and is announced just from its start on. | |
| A loop is a groove just when it plays a note. Its notes are counted rightly, and the menu of grooves has each once, in order. | The panel's words, such as "groove" or "rut". |
| Every lap of a loop, the dotted path and the piano roll are just what the vacuum and the cat would do. | That the last two start from the counter's beat. |
| Skip ahead stops at the loop's start, or after all its new beats if it found none. | How many beats those are. |
| Nothing that's done to the tape loses or alters a recorded floor. Playing, skipping and rewinding never begin a take. | |
| Every recorded floor is shown by its own place on the slider, and by choosing its take and stepping forward. Neither changes any take. | The slider's range, that the list has every take, that a finger can work it, and pausing. |
| Step back goes back one beat, or exactly undoes a change by hand to the room or a habit, whatever has been played since. | That it undoes a take begun from Rooms or by a link. |
| What a tab keeps is enough to rebuild its tape, with every floor, habit and loop, the playhead, and where Step back leads. | Storing that, reading it back, and choosing between it and a link. |
| Changing a habit leaves the room, and changing the room leaves the habits. | That each control sets the habit that it names. |
| A note, a plant or the eraser goes on just the tiles that were touched, except for a plant on the vacuum. Moving the vacuum changes no tile, and none of these changes the bin. | Which tiles a drag touches, and which way it aims the vacuum. |
| A beat's melody is the note that the vacuum played, in the chosen scale and instrument. | The other sounds, and all of the synthesis. |
| Every groove can be kept, and no rut can. It keeps its first room, its habits and its lap. It counts as kept already just when the rules below say so. | That Keep is given the current take and sound, and adds no repeat. That a stored groove reads back as it was kept. |
| A new groove has the lowest free number, and is listed last. A name is accepted just when its length is allowed and it's no other groove's. Renaming changes nothing else. | The words "Groove N", which names count as the same, and the reason that's given. |
| Open always begins a take at the groove's room and habits, with its lap announced. Step back leads to where the playhead was. | Pausing, and setting the sound. |
| Delete removes a groove only after a question has been answered yes. | The question's words, that Discard takes only damaged grooves, and that nothing else removes one. |
| A part is added, last and for one lap, just when the song isn't full. Removing one or setting its laps changes no other, and moving loses none. The song's beats are right, and its time is within half a second. | The limit on laps, where a moved part lands, and leaving out a deleted groove's parts. |
| A song is its grooves beat for beat, each in its own sound, with no gap. Playing it never changes the tape. | That Play song sounds and shows each beat once, in time. |
| On each beat, each of song.mid's four tracks of notes gets just the note that the beat calls for, in the part's scale. | The ticks, the channels, the markers and the file's bytes. |

The proof about Delete relies on Stet's experimental model of how a page runs. A proof says what the answer is if there is one. Only going to a place on the slider is also proved never to fail or hang.

**Some rules are checked each time, as the page runs.** Links, stored tapes, stored grooves and the stored song are checked as they're read, as [Damage](#damage) says. The page also refuses to move the playhead off the tape, to begin a take with the vacuum in a plant, or to change the tape while the song plays. That ends the one action with an error, and leaves the tape as it was. The proof that no floor is lost trusts the one small file that holds the tape. So before the page stores the tape, it checks that no take has gone, changed its start or grown shorter, and if one has, it leaves what's stored alone.

**All the other rules are only tested.** That includes the example above, the tempo, the gestures, the layout, links, reloads, sharing between tabs, and the five rooms' descriptions. It's also tested that links, tapes and songbooks from earlier versions of the page still open and play as they did.

The sound is tested by recording it in Chromium. That measures each voice, the pitches, the timing at each speed, left and right, the volume and clipping. It also checks that the sound stops at Pause, and that after an interruption it comes back, with only the latest sound.

**Some things aren't tested.** No test says whether it sounds good. Saved songs are read back by the tests' own readers, and haven't been opened in music software. That the songbook outlasts a killed browser was tried by hand, and so was a double tap on a page that's been pinched larger.

## The rules

### A beat

On each beat the vacuum rolls one tile, or bumps into a wall or a plant and turns. Only the tile ahead counts, so on a slant it slips between two plants. If it meets a note it plays it, turns, and may swallow it, unless its bin already holds eight. Then the cat may paw out one note, if the tile that she aims at is bare. She goes by the bin and the heading as the vacuum has just left them. Neither has any dice, or any memory but the take's beat number.

The cat can *keep time* by that number, as the counter shows it. With "on every 2nd beat", "on every 3rd beat" or "on every 4th beat", she has a go on the last beat of each *bar* of two, three or four, and on no other. Every beat counts, even a bump or one that she sleeps through, and a go that she can't use is lost. Each new take begins her count again, whatever the change was. With her other choices, a bar is one beat.

### Loops

A *loop* starts and ends between two bars, where the room is the same. It's a *groove* if it plays a note, and a *rut* if it doesn't. It's announced, and traced in gold, once its repeat is on the tape. From then on it shows whenever the playhead is at or past its start, even on the first lap, as after a skip or a rewind. **Skip ahead** runs up to 2,000 beats to look for one.

A room that comes back at another point in the bar isn't a loop, since the cat may do something else from there, and the page still says "There's no loop yet." So when she keeps time, a lap can follow the same path several times, even if she never paws, and a loop can start up to three beats after the tune has settled. That way a kept groove starts where a bar does, and plays the same from beat 0 of a new take, or in a song.

### Changing the room

- **Rooms** has the first room, four more, and a surprise. Each begins a new take, unless its room and habits are showing already and the cat isn't partway through a bar.
- Pick a color, and click or drag on the floor. Other tools place plants, erase, move the vacuum, and scatter new notes. The arrow keys and Enter work on the floor too.
- Change **the vacuum's habits** or **the cat's rules** at any time. The dotted path and the faint end of the piano roll show what will happen next.
- Each change that you make begins a new take at the end of the tape, so nothing is recorded over. Only you can add or remove a note, so each take has its own collection, and a loop is never counted across a change.

### Playing and rewinding

- **Play** carries on with whichever take you're in. Space plays and pauses, unless the focus is on a button, a choice or a switch.
- Drag the slider to rewind. On a long tape it passes over floors, but the step buttons reach each one from the start of its take.
- Press the counter to choose any take by its number. That shows its beat 0, paused, even if it's the current take, and begins no take. In the list, the arrows, Home and End move, and so does typing a name such as "take 12".
- From beat 0 of a take, **Step back** undoes the change that began it, by going to the take and beat that were showing then. The undone take stays on the tape.

### Links, reloads and tabs

- **Share** copies a link to the start of the current take. That's the tape's take even during the song, when it isn't showing.
- A link that's opened in a tab joins its tape, just as a choice from Rooms does. But reopening the link that the tab last had leaves the playhead where it was.
- A tab keeps its tape through a reload, and through leaving the page and coming back. Every take returns, with the scale, the instrument and the speed, and the playhead is paused where it was. A reload forgets the volume.
- A new tab begins a new tape, though a browser's Duplicate Tab begins with a copy.
- Closing the tab ends its tape. So the browser asks first, if that would lose a take that's neither in the address nor one of the five rooms. It asks before a reload too, since a page can't tell the two apart. A phone may not ask.

### The songbook and the song

- While a groove is announced, **Keep** adds it to the **Songbook**, below the room, as "Groove N" with the lowest N that's free. It keeps the room at the loop's start, the habits, the scale and the instrument. If a kept groove has the same habits and sound and goes through the same rooms, Keep names that one and adds nothing.
- A name is trimmed, and has 1 to 40 characters as a reader counts them, so an emoji is one. Two names that differ only in capitals count as the same.
- **Open** always begins a new take at the kept room, paused, in the groove's sound. Step back undoes the take, and leaves the sound, which isn't part of a take.
- **Delete** asks first, naming the groove and counting its parts, which go with it.
- The song has up to 32 parts, each a kept groove for 1 to 16 laps. **Add to song** puts one at the end, and its arrows move it.
- **Play song** plays it once, as it stood then, at the page's speed and volume. Until it ends, every control that would change the tape or move its playhead is unavailable. The songbook and the song can still be edited, and the scale and instrument under Sound are still the tape's.
- **Stop song** ends it early, and so does Space, wherever that would play or pause. So does opening a link in the tab, or leaving the page.
- **Save MIDI** downloads song.mid, in format 1, with a beat as an eighth note at the current speed. The first track has the tempo and a marker for each part. Melody, Bass, Cat and Drums follow, on channels 1, 2, 3 and 10.
- The songbook and the song outlast the tab, and all tabs share them.

### Presses and small screens

- A tap or a drag on the floor that closes Sound, another menu or a choice's list draws nothing, whichever tool is picked.
- **Songbook**, **Open** and **Play song** scroll the page. For half a second after one of them, a second tap or click at the same spot on the screen does nothing, whatever is there by then.
- On a phone held sideways, the tape and the tools go beside the room. Swipe there to scroll, since a drag on the floor draws.

### Damage

- A link is refused if it's cut short, isn't written as the page writes it, or has a number that's out of range.
- A stored tape is damaged if its checksum is wrong, or if no tape could have been stored like that. The page says so, and opens the address's take or else the first room.
- A stored groove is damaged if its checksum is wrong, or unless its room comes back having played a note. Only it and its parts are left out. It's reported until you press **Discard**, which doesn't ask.
- The stored song has a checksum too. If it's damaged, that's reported, and the song is empty until you add a part.
- If the browser won't store the tape, the page says so once and plays on. A reload then gives as much as was stored, followed by the address's take if that's missing.
- If it won't store a change to the songbook or the song, the page says so, and the change isn't made.

## Limits and measurements

- Stet's pages are experimental, and this one has only been tried in Chromium.
- Only Songbook, Open and Play song have the half-second rule. So a double tap or click on an item of Rooms, or of the list of takes, can draw on the floor beneath it. Step back undoes that.
- For that rule, the same spot is within 32 px, across and down.
- Any window under 512 px high and at least 560 wide counts as a phone held sideways.
- A link has no checksum, so damage that spells another possible room opens that room.
- A groove's name can be invisible, since one that's only a zero-width space is accepted.
- A browser has no lock on its storage. So if two tabs make changes within a few milliseconds, one change to the song or to a name may be lost, a groove may be kept twice or come back from being deleted, and two may share a name. No groove is lost that way.
- A page from before the cat kept time, as after a rollback or in a tab that has stayed open, treats newer work as damaged. It replaces a tape that has such a cat, drops her grooves' parts if you change the song there, and its Discard deletes those grooves.

| What | How much |
|-|-|
| Memory for a take that hasn't settled | About 1 KB a beat, or 16 MB an hour at the usual speed. One that has settled uses no more. |
| Storage for a take of any length | About 600 bytes, so a browser's usual 5 MB holds some 8,000. |
| Storing all the takes, which is done at each beat | About 20 ms with 1,000 takes, and too little to measure with 60. |
| A reload, which plays every take again in silence | 0.3 s for 10,000 beats. |
| Opening the list of takes | 0.15 s with 1,000 takes, and 0.7 s with 5,000. |
| Storage for a groove of any length | About 700 bytes. |
| A songbook of 1,000 grooves of 32 beats | The page opens in 1.4 s, since it plays one silent lap of each. A beat takes about 20 ms more. |
| The longest groove that 6,000 surprises turned up | 18,720 beats, which took 0.7 s to keep. A song of 512 such laps plays in time, and took 12 s to save. |
| The longest with a cat that keeps time, in 6,000 more | 5,460 beats. |

## The code

It's all in site/src, and x.tests has the tests for x.stet.

**The rules** have no vars or views, and hold most of the claims. The first seven are best read in order.

| File | What it is |
|-|-|
| grid, room, habits, beat | The tiles, the room at one moment, what the vacuum and the cat do, and one beat of that. |
| take, tape | One take and its loop, and all the takes with the playhead. A *mark* is a beat of a take, and a *place* is a floor's number on the slider. |
| stroke | One tap or drag with a tool. |
| presets, chance | The five rooms, and the random ones. |
| score, timbres | Which sounds a beat has, and what each is made of. |
| groove, songbook, song | A loop that's been lifted off the tape, the names of those that are kept, and their parts end to end. |
| tracks, midi | The notes of song.mid, and its bytes. |
| sketch, link | A room packed with a letter for each tile, and a take's start as text for an address. |
| outline, snapshot | A tape in brief, from which its floors can be played again, and that as text for the tab to store. |
| sleeve | A kept groove or the song as text for the browser to store, as a record goes in its sleeve. |
| checksum | The seal on a snapshot or a sleeve. |

**The state** is in these files.

| File | What it does |
|-|-|
| reel | Holds the page's one tape. |
| player | Plays, rewinds and changes that tape. |
| hand, music | Hold the tool and its unfinished stroke, and the choice of sound. |
| session | Opens the page, and keeps the tape in the tab and the take in the address. It says what a first load, a reload, Back and a pasted link each do. |
| sharing | Copies a link, and has the browser ask before a take is lost. |
| shelf | Keeps the songbook and the song in the browser, each in its sleeve. |
| recital | Plays the song once through. |
| stage | Says what the page shows, which is the recital if there is one, and otherwise the tape. |
| scrolling | Scrolls the page for a button, and shields its spot. |
| speaker | Has the Web Audio, behind a port. |

**The views** are the rest, starting from app.stet. Most have a style sheet of the same name. The *deck* is the panel with Play and the slider, the *roll* is the piano roll, and the *rider* is the vacuum with its cat.

**The compiler keeps these apart.** Only `session.first_tape` makes a new tape, and files other than reel change it only by `reel.change`, which is proved to lose no floor. The habit controls change the tape only by `player.set_habits`, and only session and shelf write to the browser's storage. Apart from Help and the table of habits, only scrolling can call on the browser to scroll.

**The page tests** share four files: reading.tests reads the page, driving.tests works its controls, pressing.tests presses at a point of the screen, and ear.tests stands in for the speaker. Spec functions and slow models, such as `has_come`, `wanted` and `played_by_hand`, repeat the code on purpose, so keep them apart from it.

Four scripts in site/test open the built page in Chromium. live_sound.py and recorded_sound.py listen to it, which a page test can't. coming_back.py leaves it and goes Back, which wakes a page that Chromium had put to sleep. longest_song.py plays the start of the longest song above, and saves it.

**Of Stet's own parts,** it uses the look, icons, data_table, dialog, menus, toasts, tooltips and shortcuts. It leaves out extra/undo, which forgets old steps where the tape has to keep them all, and tabs, so that the bin and the habits stay in view together. combobox would bring up a phone's keyboard, so the list of takes is a menu. list_keys is for a single row or column, and the floor is a grid. The songbook and the song are lists in a fixed order, with no columns for data_table. extra/sortable would suit the song, but once it's imported the compiler can't check the rules on the habit controls and on playing, so parts move by buttons.
