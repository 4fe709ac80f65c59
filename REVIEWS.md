# Reviews

## 2027-01-08, at b64cc25

I found two small bugs. Neither loses any work or breaks a rule of SPEC.md or the ticket.

### Bugs

1. **A double tap on Open can draw on the floor.**
   - Input: on a touch screen of 390 × 800, Skip ahead in the first room, and Keep its groove in each of the five scales. On a new tape, press Songbook, and tap Groove 1's Open twice, 150 ms apart, in the same place.
   - Right answer: the kept room, with its 36 notes, "In a groove of 32 beats". The listener only aimed at Open.
   - What it did: it showed "Take 3, beat 0" and "Still wandering", with 37 notes. The extra one is red, at column 2, row 3. The kept groove is unharmed. It depends on where the button is on the screen, and didn't happen with one to three grooves, or at desktop sizes.
2. **The panel says that the room hasn't repeated, when it has.**
   - Input: in the first room, choose "on every 3rd beat", and Step forward to beat 214. Or Clear all notes, choose the same, and step to beat 56.
   - Right answer: no loop, since the repeat is at another point in the bar, but no denial of the repeat either. The floor, bin, position and heading are just those of beat 182, or of beat 0 in the cleared room.
   - What it did: it said "The room hasn't repeated yet." In the cleared room, the vacuum goes round the same 56 beats twice more before a rut is announced.

### For the owner to decide

- **The page from before the cat kept time can destroy newer work.** This matters after a rollback, or in a tab that has stayed open since then. I kept a groove with "on every 2nd beat", put it in two parts of the song, and then opened a build of 02a6a56 in that tab. It called the groove and the tape damaged, and replaced the tape. Setting another part's laps there dropped those two parts for good, and Discard deleted the groove without asking. README.md doesn't mention this.
- **A link has no checksum,** as README.md says. With one character changed, the first room's link opened with the vacuum a tile to the left, and no warning.
- **Two tabs can lose a change to the song,** as README.md says. Of two parts added within 1 ms, one was lost. At 13 ms apart or more, both stayed, so a person is unlikely to meet this.
- **A name can be invisible.** One that's only a zero-width space, U+200B, is accepted.

### What I tried

All of this was on the built page, in Chromium, unless it says otherwise.

- 100 random rooms and habits, with any of the cat's eight choices and bins from empty to full, against a model of my own. The first 30 beats of each, and all 97 loops, agreed. So did every note of a saved song of 32 parts and 12,229 beats.
- In the model alone, some 43,000 grooves with a cat that keeps time, looking for two tunes that Keep would take for the same. There were none.
- Back and Forward among pasted links and sleeping pages, damaged links, storage that's full or blocked, and a groove that another tab deletes during a rename.
- Killing the browser a second after a Keep, a Delete or a change to the song. Each change was there afterwards.
- Double clicks on the main buttons, odd names, and clicks on the floor at widths from 340 to 2,560 px.
- A take of 100,000 beats, which kept time at the top speed, and reloaded in a second.

I didn't listen to the sound, or try another browser or a real phone.

## 2027-01-08, a second review, at fbbdd6a

I looked where the first review didn't, and found two more small bugs. The code hasn't changed since then, so its two still stand.

### Bugs

1. **On a long tape, a finger or a mouse can't get back to a short take.**
   - Input: on a touch screen of 390 × 800, Skip ahead in the first room, tap column 2, row 1, and Step back. Open Insomnia, and Skip ahead twice. Now drag the slider to take 2, the floor that was drawn. With a mouse at 1,300 × 850, one Skip ahead in Insomnia is enough.
   - Right answer: "Take 2, beat 0", with its 37 notes. SPEC.md lets the listener "rewind to any earlier floor", and Help says that "the slider goes back to any floor since you opened this tab".
   - What it did: the slider went straight between take 1 and take 3, though I moved the finger a third of a pixel at a time, and the mouse one pixel. Take 2 is at place 190, and the nearest stops were 186 and 191. After seven skips they were 180 and 193 on the phone. No button leads there either: Step forward stays in take 1, Step back from take 3 goes to take 1, and the menu lists only grooves. The floor is still on the tape, and the arrow keys on the slider reach it, but a phone has none. Whether a drag hits such a take is luck: after one skip, the finger did.
2. **A tap on the floor to close Sound also draws a note.**
   - Input: on the same touch screen, Skip ahead in the first room, tap Sound, and close it by tapping beside it, at column 12, row 4. A mouse at 1,300 × 850 does the same at column 2, row 1.
   - Right answer: Sound closes, and it's still "Take 1, beat 157", in its groove, with 36 notes. That's what the same tap does when Rooms is open. Sound has no Close button, and on a phone the floor is all that's beside it.
   - What it did: it showed "Take 2, beat 0" and "Still wandering", with 37 notes. So a listener who picks a scale before pressing Keep finds that Keep has gone. Step back undoes it.

### For the owner to decide

- **On a phone held sideways, the room is taller than the screen.** At 844 × 340 it's 518 px high, and Play is two screens down. A swipe up the floor to get there didn't scroll, and drew three red notes.
- **Share during the song copies a take that isn't showing.** With Carousel on the tape and the first room's groove playing, the link was to Carousel.
- **A link does nothing in a tab that last had it in its address.** At beat 50 of Carousel I opened that take's link again, both directly and from another page, and stayed at beat 50. A test calls this coming back, but README.md says that a link begins a new take unless its room is showing.
- **A reload forgets the volume.** A page that was turned down to 0 came back at 75. README.md promises only the scale, the instrument and the speed.
- **On a phone, "There's no loop in the first 4,000 beats" covers the slider** while it shows.

### What I tried

All of this was on the released page, in Chromium, with real key, mouse and touch events where they mattered.

- The times at which sounds are scheduled, in real time: the first Play, the beat that closes a groove, a song in a page that has just loaded, and 90 s at the top speed. No beat was dropped, and audio nodes didn't pile up. The only uneven beats were among the first four after a load, by up to an eighth of a second.
- The keys: the focus after a button goes, moving and removing parts, typing in a name or a choice, shortcuts behind Help, digits typed with Shift, and a choice that's open during play.
- A double tap on Delete that lands on the question's Delete, Enter held down there, and a double click on Remove. None took more than was asked.
- Drags that end outside the room or with a second button down, a floor of 95 plants, and one of 96 notes with a full bin.
- 1,400 random clicks, drags and keys. Nothing panicked, and the room, the tape's length and the panels were the same after each of 20 fresh loads in that tab.
- Links with a query or with punctuation after them, names that differ by an accent or a space, forced colors, a menu of 60 grooves, and the groove of 18,720 beats playing on the tape.

I didn't listen to the sound, or try another browser, a real phone or a screen reader.
