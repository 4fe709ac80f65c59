# Reviews

## 2027-01-08, at b64cc25

I found two small bugs. Neither loses any work or breaks a rule of SPEC.md or the ticket.

### Bugs

1. **A double tap on Open can draw on the floor.**
   - Input: on a touch screen of 390 × 800, Skip ahead in the first room, and Keep its groove in each of the five scales. On a new tape, press Songbook, and tap Groove 1's Open twice, 150 ms apart, in the same place.
   - Right answer: the kept room, with its 36 notes, "In a groove of 32 beats". The listener only aimed at Open.
   - What it did: it showed "Take 3, beat 0" and "Still wandering", with 37 notes. The extra one is red, at column 2, row 3. The kept groove is unharmed. It depends on where the button is on the screen, and didn't happen with one to three grooves, or at desktop sizes.
2. **The panel says that the room hasn't repeated, when it has.**
   - Input: in the first room, choose "on every 3rd beat", and Step forward to beat 214. Or Clear all notes, choose the same, and step to beat 56.
   - Right answer: no loop, since the repeat is at another point in the bar, but no denial of the repeat either. The floor, bin, position and heading are just those of beat 182, or of beat 0 in the cleared room.
   - What it did: it said "The room hasn't repeated yet." In the cleared room, the vacuum goes round the same 56 beats twice more before a rut is announced.

### For the owner to decide

- **The page from before the cat kept time can destroy newer work.** This matters after a rollback, or in a tab that has stayed open since then. I kept a groove with "on every 2nd beat", put it in two parts of the song, and then opened a build of 02a6a56 in that tab. It called the groove and the tape damaged, and replaced the tape. Setting another part's laps there dropped those two parts for good, and Discard deleted the groove without asking. README.md doesn't mention this.
- **A link has no checksum,** as README.md says. With one character changed, the first room's link opened with the vacuum a tile to the left, and no warning.
- **Two tabs can lose a change to the song,** as README.md says. Of two parts added within 1 ms, one was lost. At 13 ms apart or more, both stayed, so a person is unlikely to meet this.
- **A name can be invisible.** One that's only a zero-width space, U+200B, is accepted.

### What I tried

All of this was on the built page, in Chromium, unless it says otherwise.

- 100 random rooms and habits, with any of the cat's eight choices and bins from empty to full, against a model of my own. The first 30 beats of each, and all 97 loops, agreed. So did every note of a saved song of 32 parts and 12,229 beats.
- In the model alone, some 43,000 grooves with a cat that keeps time, looking for two tunes that Keep would take for the same. There were none.
- Back and Forward among pasted links and sleeping pages, damaged links, storage that's full or blocked, and a groove that another tab deletes during a rename.
- Killing the browser a second after a Keep, a Delete or a change to the song. Each change was there afterwards.
- Double clicks on the main buttons, odd names, and clicks on the floor at widths from 340 to 2,560 px.
- A take of 100,000 beats, which kept time at the top speed, and reloaded in a second.

I didn't listen to the sound, or try another browser or a real phone.
