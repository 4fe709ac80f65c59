# Cat on the Vacuum

A robot vacuum plays the notes that it rolls over, and swallows them. The cat on top paws them back out somewhere else. So the tune erodes and migrates, and sometimes it settles into a groove. The page synthesizes all its own sound.

It's written in Stet, whose pages are experimental, and it has only been tried in Chromium.

    stet run --watch     # serves the page, and prints its address
    stet test            # runs the tests, some of which need Chromium
    stet test --scripts  # tests the sound, Back and the longest song too, which needs Python 3
    stet prove           # proves the claims
    stet release         # writes the site to site/dist

## How to use it

- Press **Play**. The first room finds its groove in under a minute. **Rooms** has four more, and a surprise.
- Pick a color, and click or drag on the floor. Other tools place plants, erase, move the vacuum, and scatter new notes. The arrow keys and Enter work on the floor too. Space plays and pauses, unless the focus is on a button, a choice or a switch.
- A tap or a drag on the floor that closes Sound, another menu or a choice's list draws nothing, whichever tool is picked.
- Change **the vacuum's habits** or **the cat's rules** at any time. The dotted path and the faint end of the piano roll show what will happen next.
- A loop is announced, and traced in gold. It's a *groove* if it plays a note, and a *rut* if it doesn't. **Skip ahead** runs up to 2,000 beats to look for one.
- Drag the slider to rewind. Each change that you make begins a new *take* at the end of the tape, so nothing is recorded over. Play carries on with whichever take you're in.
- Press the counter to choose any take by its number. That shows its beat 0, paused, even if it's the current take, and begins no take. On a long tape the slider passes over floors, but from there the step buttons reach each one. In the list, the arrows, Home and End move, and so does typing a name such as "take 12".
- From beat 0 of a take, **Step back** undoes the change that began it, by going to the take and beat that were showing then. The undone take stays on the tape.
- **Songbook**, **Open** and **Play song** scroll the page. For half a second after one of them, a second tap or click at the same spot on the screen does nothing, whatever is there by then. The same spot is within 32 px, across and down. No other button has that rule, so a double tap or click on an item of Rooms, or of the list of takes, can draw on the floor beneath it. Step back undoes that.
- On a phone held sideways, or in any window under 512 px high and at least 560 wide, the tape and the tools go beside the room. Swipe there to scroll, since a drag on the floor draws.
- **Share** copies a link to the start of the current take. That's the tape's take even during the song, when it isn't showing.
- A tab keeps its tape through a reload, and through leaving the page and coming back. Every take returns, with the scale, the instrument and the speed, and the playhead is paused where it was. A reload forgets the volume. A link that's opened in the tab joins its tape, as a new take unless its room and habits are showing already and the cat isn't partway through a bar. But reopening the link that the tab last had leaves the playhead where it was. A new tab begins a new one, though a browser's Duplicate Tab begins with a copy.
- Closing the tab ends its tape. So the browser asks first, if that would lose a take that's neither in the address nor one of the five rooms. It asks before a reload too, since a page can't tell the two apart. A phone may not ask.
- If the browser won't store the tape, the page says so once and plays on. A reload then gives as much as was stored, followed by the address's take if that's missing. If what's stored is damaged, the page says so, and opens the address's take or else the first room.

A take that hasn't settled uses about 1 KB of memory a beat, or 16 MB an hour at the usual speed. One that has settled uses no more. The tab stores about 600 bytes for a take of any length, so a browser's usual 5 MB holds some 8,000. It stores them all at each beat, which added about 20 ms with 1,000 takes, and too little to measure with 60. A reload plays them all again in silence, which took 0.3 s for 10,000 beats. The list of takes opened in 0.15 s with 1,000 of them, and in 0.7 s with 5,000.

### The songbook and the song

- While a groove is announced, **Keep** adds it to the **Songbook**, below the room, as "Groove N" with the lowest N that's free. It keeps the room at the loop's start, the habits, the scale and the instrument. If a kept groove has the same habits and sound and goes through the same rooms, Keep names that one and adds nothing.
- A name is trimmed, and has 1 to 40 characters as a reader counts them, so an emoji is one. Two names that differ only in capitals count as the same. A name can be invisible, since one that's only a zero-width space is accepted.
- **Open** always begins a new take at the kept room, paused, in the groove's sound. Step back undoes the take, and leaves the sound, which isn't part of a take.
- **Delete** asks first, and the groove's parts go with it.
- The song has up to 32 parts, each a kept groove for 1 to 16 laps. **Add to song** puts one at the end, and its arrows move it. **Play song** plays it once, as it stood then, at the page's speed and volume. Until it ends, or **Stop song** or Space ends it, nothing can change the tape or move its playhead. As ever, Space works a button or a choice that has the focus instead. The songbook and the song can still be edited, and the scale and instrument under Sound are still the tape's. Opening a link in the tab, or leaving the page, stops the song.
- **Save MIDI** downloads song.mid, in format 1, with a beat as an eighth note at the current speed. The first track has the tempo and a marker for each part. Melody, Bass, Cat and Drums follow, on channels 1, 2, 3 and 10.
- The songbook and the song outlast the tab, and all tabs share them. If the browser won't store a change, the page says so, and the change isn't made. A damaged groove is reported until you discard it, and only it and its parts are left out. A damaged song is reported too, and is empty until you add a part.
- A page from before the cat kept time, as after a rollback or in a tab that has stayed open, treats newer work as damaged. It replaces a tape that has such a cat, drops her grooves' parts if you change the song there, and its Discard deletes those grooves.
- A browser has no lock on this storage. So if two tabs make changes within a few milliseconds, one change to the song or to a name may be lost, a groove may be kept twice or come back from being deleted, and two may share a name. No groove is lost that way.

The browser stores about 700 bytes for a groove of any length, and the page plays one silent lap of each as it opens. With 1,000 grooves of 32 beats, opening took 1.4 s, and each beat about 20 ms more. The longest groove that 6,000 surprises turned up has 18,720 beats, and took 0.7 s to keep. In 6,000 more, the longest with a cat that keeps time had 5,460. A song of 512 such laps keeps time, and took 12 s to save.

## The rules that it keeps

On each beat the vacuum rolls one tile, or bumps into a wall or a plant and turns. Only the tile ahead counts, so on a slant it slips between two plants. If it meets a note it plays it, turns, and may swallow it, unless its bin already holds eight. Then the cat may paw out one note, if the tile that she aims at is bare. She goes by the bin and the heading as the vacuum has just left them. Neither has any dice, or any memory but the take's beat number.

The cat can keep time by that number, as the counter shows it. With "on every 2nd beat", "on every 3rd beat" or "on every 4th beat", she has a go on the last beat of each *bar* of two, three or four, and on no other. Every beat counts, even a bump or one that she sleeps through, and a go that she can't use is lost. Each new take begins her count again, whatever the change was. With her other choices, a bar is one beat.

Only you can add or remove a note, and that begins a new take with its own collection. A loop is never counted across such a change.

A loop is whole bars: it starts and ends between two bars, where the room is the same. A room that comes back at another point in the bar isn't a loop, since the cat may do something else from there, and the page still says "There's no loop yet." So when she keeps time, a lap can follow the same path several times, even if she never paws, and a loop can start up to three beats after the tune has settled. That way a kept groove starts where a bar does, and plays the same from beat 0 of a new take, or in a song.

A loop is announced once its repeat is on the tape. From then on it shows whenever the playhead is at or past its start, even on the first lap, as after a skip or a rewind.

### Proved

These hold for every room and all habits. The proofs are about the code that works out each answer. That a button or a key calls the right code, and that the page shows and sounds its answer, is only tested. The files are in site/src.

| Rule | Where | Where the proof stops, and tests take over |
|-|-|-|
| All through a take, the floor and the bin together hold the same number of notes of each color. | room, beat, take | |
| The tally's total is every note on the floor and in the bin. | room | Its other figures. |
| No tile holds two notes, since a `Tile` has no way to. The cat never covers a note or a plant either. | room, beat | |
| The vacuum rolls, bumps, plays, turns and swallows just as its habits say, whichever way it faces. | grid, beat | That north is up, and the words on the controls. |
| The cat paws a note just when her rules say, picks the one that they say, and lands it where they say. Nothing else in a beat moves a note. | beat | That the colors rise in pitch, for her "lowest" and "highest". |
| A cat that keeps time never paws on any other beat of a take, on any lap of its loop. A loop is whole bars, so the same goes for each lap of a kept groove. | beat, take | That the counter shows that number, and the words on her choices. |
| No floor on the tape has the vacuum in a plant. It never rolls into one, and no stroke, scatter, clearing, surprise or link puts it in one. | beat, take, tape, stroke, chance, room, link | A take's first room is checked as it goes on the tape. That the presets pass is tested. |
| A take has a loop only if the floor, the bin (in order), the position and the heading have all repeated, a whole number of bars apart. The first such repeat is never missed: the take has its loop once the rest of that bar is recorded. | take | |
| A take's loop is announced just when the playhead is at or past its start. The room that's showing then comes back a lap later. | tape | The panel's words, of which "groove" or "rut" is one. |
| A loop is a groove just when a lap plays a note. Its notes are counted rightly, and the menu of the tape's grooves has each one once, in order. | take, tape | |
| However often a loop goes round, it plays back just what the vacuum and the cat would have done. The forecast, behind the dotted path and the piano roll, is what they'll do next. | take, tape, beat | That the forecast starts from the counter's beat. |
| Step back goes back one beat. From the start of a take, it gives exactly the take, beat, room and habits that were changed, whatever has been played since. | tape | That it undoes a take begun from Rooms or by a link. The proof covers changing the room by hand, or a habit. |
| Skip ahead stops at the loop's start, or after all its new beats if it found none. | tape | The limit of 2,000. |
| Every recorded floor has its own place in the slider's range, and going to that place shows that floor. | tape | That the slider is given this range. |
| Choosing a take goes to its beat 0, and stepping forward from there shows each of its recorded floors in turn. Neither changes any take. | player, tape | That the list has every take, that a finger can work it, and pausing. |
| While the page is open, nothing that's done to the tape loses or alters a recorded floor. | reel, tape | Code inside reel.stet could still assign an older tape, which is checked as the page runs. |
| The *outline* that a tab keeps for a reload is enough to rebuild its tape: every floor in its place, the playhead, each take's habits and loop, and where Step back leads. | outline, take | Writing the outline as text, storing it, and choosing it or the address as the page opens. |
| Changing a habit leaves the room as it was, and changing the room by hand leaves the habits. | player | That each control sets the habit that it names. |
| A stroke leaves the bin, and every tile that it didn't touch, as they were. A note, a plant or the eraser goes on each tile that it did touch, except for a plant on the vacuum. The vacuum's tool changes no tile. | stroke | Which tiles a drag touches, and which way it aims the vacuum. |
| A beat's melody is the note that the vacuum played, in the chosen scale and instrument. | score | The other sounds' instruments, timing and places, and all of the synthesis. |
| A take has a groove to keep just when its loop plays a note. That groove has the room at the loop's start, the take's habits and the same lap. | groove, take | That Keep passes it the current take and sound. Storing it, reading it back, and that it stays as it was kept. |
| A groove counts as kept already just when one has the same habits and sound, and each goes through all of the other's rooms. | groove, songbook | That Keep then adds nothing. |
| A new groove has the lowest number that's free, and is listed after the others. A name is accepted just when, trimmed, it has 1 to 40 characters and is no other groove's. Renaming changes nothing else. | songbook | The words "Groove N", which names count as the same, and the reason that's given. |
| Opening a groove always begins a take at its room, with its habits, and with its whole lap announced from beat 0. Step back leads to where the playhead was. | tape | Pausing, and setting the sound. |
| Delete removes a groove only after a question has been answered yes. | app | That the question names that groove and counts its parts, and that nothing else removes a groove. Discard doesn't ask, and that it takes only damaged ones is tested. |
| A part is added, at the end and for one lap, just when the song has fewer than 32. Removing a part or setting its laps changes only that one, and moving loses none. The song's beats are its parts' added up, and its time is within half a second. | song | The limit of 16 laps, where a moved part lands, and leaving out a groove's parts once it has gone. |
| A song's parts follow each other with no gap. Each is beat for beat what the vacuum and the cat would play from its groove's room, in its groove's sound. | song, groove | That Play song sounds and shows each of those beats once, in time. |
| For Save MIDI, on each beat of a part, the Melody, Bass, Cat and Drums tracks get just the note that the beat calls for, in the part's scale. | tracks | The ticks, the channels, the markers and all of the file's bytes. |

None of the page's own claims is assumed, but the one about Delete relies on Stet's experimental model of how a page runs. A proof is about calls that return, though, and only going to a place on the slider is also proved never to panic or hang.

The compiler checks that only the code that opens the page makes a new tape, and that other files change it only by `reel.change`. It also checks that the habit controls change the tape only by `player.set_habits`, and that playing, skipping and rewinding never begin a take. The code that plays a song never calls `reel.change`, and only session and shelf write to the browser's storage. Apart from Help and the table of habits, only scrolling can call on the browser to scroll, and that shields the button's spot.

### Checked as it runs

A link is refused if it's cut short, isn't written as the page writes it, or has a number that's out of range. It has no checksum, so damage that spells another possible room opens that room. A seek or a jump to a place that isn't on the tape would panic, and so would a new take whose vacuum is in a plant. That ends that one event and leaves the tape as it was.

A stored tape does have a checksum. It's refused if that's wrong, or if no tape could have its outline. Before each save, the page checks that no take has gone, changed its start or grown shorter. If one has, it panics and leaves what's stored alone.

A stored groove and the stored song each have a checksum too. A groove is also refused unless its room comes back, having played a note. While the song plays, any call to change the tape would panic and leave it as it was. That the controls are unavailable, so that none does, is tested.

### Only tested

Besides the last column above, these are only tested: the tempo, the gestures, that a press that closes a menu draws nothing, that a second tap after a scroll does nothing, the layout, that a link gives back its take, that links, tapes and songbooks from before the cat kept time still open and play as they did, that the tab keeps its tape and its sound, that tabs share the songbook and the song, when the browser asks, and the presets' descriptions.

A page test can't hear, so two scripts in site/test open the built page in Chromium. live_sound.py plays it in real time, and checks that a signal reaches the browser's output, stops at Pause, and comes back after an interruption. recorded_sound.py records that output, and measures each voice, the pitches, the timing at each speed, left and right, the volume and clipping. It also checks that only the latest sound is heard after an interruption. No test says whether it sounds good. A third script, coming_back.py, leaves the page and goes Back to it, which wakes a page that Chromium had put to sleep. A fourth, longest_song.py, plays the start of the longest song above, and saves it. Saved files are read back by the tests' own readers, and haven't been opened in music software. That the songbook outlasts a killed browser was tried by hand, and so was a double tap on a page that's been pinched larger.

## The code

- **The rules** have no vars or views: grid, room, habits, beat, take, tape and stroke, best read in that order. So do score and timbres for the sound, sketch, link, chance and presets for setting up a room, and outline, snapshot and checksum for storing the tape. groove, songbook and song are the songbook's rules, sleeve writes those as text, and tracks and midi write the file.
- **The state** is in reel, which holds the tape, and in player, hand and music. session keeps it in the tab, and sharing keeps a take in the address. shelf keeps the songbook and the song in the browser, recital plays the song, and stage says whether the page shows that or the tape. scrolling scrolls the page for a button, and shields its spot. speaker has the Web Audio, behind a port that tests replace with ear.tests.
- **The views** are the rest, starting from app.stet. Most have a style sheet of the same name.

It uses Stet's look, icons, data_table, dialog, menus, toasts, tooltips and shortcuts. It leaves out extra/undo, which forgets old steps where the tape has to keep them all, and tabs, so that the bin and the habits stay in view together. combobox would bring up a phone's keyboard, so the list of takes is a menu. list_keys is for a single row or column, and the floor is a grid. The songbook and the song are lists in a fixed order, with no columns for data_table. extra/sortable would suit the song, but once it's imported the compiler can't check the rules above on the habit controls and on playing, so parts move by buttons.
