// Every take so far, end to end, with a playhead. A change by hand begins a new take at the end,
// wherever the playhead was, so no floor is ever recorded over.
import json { Json }
import ./beat { Beat, next_beat }
import ./groove { Groove }
import ./habits { Habits }
import ./room { Room, have_same_notes }
import ./take {
  Loop, Take, a_loop_stands_alone, playback_follows_the_habits, same_start_same_beats,
}

// Beat `number` of the take at `index`.
pub data Mark is Json { index: Size, number: Size }

// The playhead is just after the beat that it marks. In a loop, its number goes on counting.
// `origins` has where the playhead was as each take began. The first take's is its own start.
pub type Tape {
  pub readonly takes: List<Take>,
  pub readonly origins: List<Mark>,
  pub readonly playhead: Mark,
}
  claim @playhead.index < @takes.size and @takes[@playhead.index].reaches(@playhead.number)
  claim @origins.size == @takes.size and @origins[0] == Mark { index: 0, number: 0 }
  claim every later in 1..@origins.size {
    @origins[later].index < later and @takes[@origins[later].index].reaches(@origins[later].number)
  }
  // No floor on the tape has the vacuum in a plant, so each can be shared and opened again.
  claim every recorded in @takes {
    every beat in recorded.beats { not beat.room.is_in_plant() }
  }
  // No recorded floor is ever lost, even by a method that's added later.
  claim every method { @keeps(old self) }

pub fn Tape.new(room: Room, habits: Habits) -> Tape {
  require not room.is_in_plant()
  claim result.takes.size == 1
    and result.now().room == room
    and result.current_take().habits == habits

  start = Mark { index: 0, number: 0 }
  Tape { takes: [Take(room, habits)], origins: [start], playhead: start }
}

pub fn Tape.current_take(self) -> read Take { @takes[@playhead.index] }
pub fn Tape.now(self) -> read Beat { @current_take().at(@playhead.number) }

pub fn Tape.has(self, mark: Mark) -> Bool {
  mark.index < @takes.size and @takes[mark.index].reaches(mark.number)
}

// Every beat that was recorded in `before` is still in its place, and so is each take's origin.
pub spec fn Tape.keeps(self, before: Tape) -> Bool {
  @takes.size >= before.takes.size and every index, earlier in before.takes {
    @takes[index].habits == earlier.habits
      and @origins[index] == before.origins[index]
      and @takes[index].beats.size >= earlier.beats.size
      and every at, beat in earlier.beats { @takes[index].beats[at] == beat }
  }
}

// Plays one beat of the current take, which grows if it has to.
pub fn Tape.forward(edit self) {
  claim @playhead.index == old @playhead.index and @playhead.number == old @playhead.number + 1
  claim @now() == next_beat(old @now().room, old @current_take().habits, @playhead.number)
  claim have_same_notes(@now().room, old @now().room)

  // So from a take's start it visits each recorded floor in turn, and leaves the tape as it was.
  claim if @playhead.number < old @current_take().beats.size {
    @now() == (old @current_take().beats)[@playhead.number] and identical(@takes, old @takes)
  }

  if not @current_take().reaches(@playhead.number + 1) { @takes[@playhead.index].record() }
  @playhead.number += 1
  prove @current_take().at(@playhead.number - 1) == old @now()
  proof playback_follows_the_habits(@current_take(), @playhead.number)
}

pub fn Tape.is_at_start(self) -> Bool { @playhead == Mark { index: 0, number: 0 } }

// Goes back one beat, or from the start of a take to what was showing when it began.
pub fn Tape.back(edit self) {
  claim identical(@takes, old @takes) and @origins == old @origins
  claim if old @playhead.number > 0 {
    @playhead.index == old @playhead.index and @playhead.number == old @playhead.number - 1
  } else if old @playhead.index > 0 {
    @playhead == @origins[old @playhead.index]
  } else {
    identical(self, old self)
  }

  if @playhead.number > 0 { @playhead.number -= 1 } else { @playhead = @origins[@playhead.index] }
}

// Stepping back from the start of a take gives exactly the room and the habits that were changed,
// whatever has been played or recorded since.
pub proof fn back_undoes_a_change(before: Tape, room: Room, habits: Habits, later: Tape) {
  require not room.is_in_plant()
  require room != before.now().room or habits != before.current_take().habits
  require later.keeps(changed_to(before, room, habits))
  require later.playhead == Mark { index: before.takes.size, number: 0 }

  spec undone = stepped_back(later)
  claim undone.playhead == before.playhead
  claim undone.now().room == before.now().room
    and undone.current_take().habits == before.current_take().habits

  same_start_same_beats(undone.current_take(), before.current_take(), before.playhead.number)
}

spec fn changed_to(before: Tape, room: Room, habits: Habits) -> Tape {
  require not room.is_in_plant()

  var tape = before
  tape.begin_take_if_changed(room, habits)
  tape
}

spec fn stepped_back(before: Tape) -> Tape {
  var tape = before
  tape.back()
  tape
}

pub fn Tape.jump(edit self, mark: Mark) {
  require @has(mark)
  claim identical(self, Tape { ..old self, playhead: mark })

  @playhead = mark
}

// Every take but the first begins here, and its origin is the playhead.
pub fn Tape.begin_take(edit self, room: Room, habits: Habits) {
  require not room.is_in_plant()

  @origins.push(@playhead)
  @takes.push(Take(room, habits))
  @playhead = Mark { index: @takes.size - 1, number: 0 }
}

fn Tape.shows(self, room: Room, habits: Habits) -> Bool {
  room == @now().room and habits == @current_take().habits
}

// This is for a change by hand. One that changes nothing leaves the take to go on.
pub fn Tape.begin_take_if_changed(edit self, room: Room, habits: Habits) {
  require not room.is_in_plant()
  claim @now().room == room and @current_take().habits == habits

  // A new take has no past, so no loop is counted across a change.
  claim if room == old @now().room and habits == old @current_take().habits {
    identical(self, old self)
  } else {
    @playhead.index == old @takes.size
      and @current_take().beats == [Beat { room }]
      and @loop_now() is none
      and @origins[@playhead.index] == old @playhead
  }

  if not @shows(room, habits) { @begin_take(room, habits) }
}

// This is for a room from Rooms or from a link, which has to play as it would from beat 0. Partway
// through the cat's bar that needs a new take, even if the room is showing already.
pub fn Tape.begin_take_if_changed_or_mid_bar(edit self, room: Room, habits: Habits) {
  require not room.is_in_plant()
  claim @now().room == room
    and @current_take().habits == habits
    and habits.cat.ends_bar(@playhead.number)

  is_mid_bar = not habits.cat.ends_bar(@playhead.number)
  if is_mid_bar or not @shows(room, habits) { @begin_take(room, habits) }
}

// This is for Open. The take begins even if the groove's room is showing, with its loop announced.
pub fn Tape.begin_take_in_groove(edit self, groove: Groove) {
  claim @playhead == Mark { index: old @takes.size, number: 0 }
  claim @origins[@playhead.index] == old @playhead
  claim @now().room == groove.room() and @current_take().habits == groove.recording.habits
  claim @loop_now() == Loop { start: 0, end: groove.length() }

  @begin_take(groove.room(), groove.recording.habits)
  @skip_to_loop(groove.length())
  proof a_loop_stands_alone(groove.recording, @current_take())
}

// Runs on in silence for up to `limit` beats, and stops at the start of the loop if there is one.
pub fn Tape.skip_to_loop(edit self, limit: Size) {
  claim @playhead.index == old @playhead.index and @takes.size == old @takes.size
  claim @current_take().beats.size <= old @current_take().beats.size + limit
  claim if @loop_now() is some(found) {
    @playhead.number == found.start
  } else {
    @current_take().settled is none
      and @playhead.number == @current_take().last()
      and @playhead.number == old @current_take().last() + limit
  }

  @takes[@playhead.index].record_up_to(limit)
  @playhead.number = @takes[@playhead.index].settled?.start else @takes[@playhead.index].last()
}

// The loop that the playhead is in, which is the one to announce.
pub fn Tape.loop_now(self) -> Loop? {
  claim if result is some(found) {
    @current_take().beats[found.start].room == @current_take().beats[found.end].room
  }

  // The take's loop is announced once the playhead has reached its start, and not before.
  claim result is none or result == @current_take().settled
  claim (result is not none)
    == (@current_take().settled is some(found) and found.start <= @playhead.number)

  // If a loop is announced, the very room that's showing comes back a lap later.
  claim if result is some(found) {
    every later: Size {
      if later == @playhead.number + found.length() {
        @current_take().at(later).room == @now().room
      }
    }
  }

  // If none is as a bar ends, no other bar of the take ends in that room.
  spec cat = @current_take().habits.cat
  claim if result is none and cat.ends_bar(@playhead.number) {
    every other, beat in @current_take().beats {
      other == @playhead.number or not cat.ends_bar(other) or beat.room != @now().room
    }
  }

  found = try @current_take().settled
  if @playhead.number >= found.start { found } else { none }
}

// The indexes of the takes that have a groove, each once and in order.
pub fn Tape.grooves(self) -> List<Size> {
  claim every index in result { index < @takes.size }
  claim every index, recorded in @takes { result.has(index) == (recorded.notes_in_lap() >= 1) }
  claim every at in 1..result.size { result[at - 1] < result[at] }

  var found = List<Size>()
  for index, recorded in @takes {
    if recorded.has_groove() { found.push(index) }
  }

  found
}

// A place numbers the floors of all the takes together, as the rewind slider does.
spec fn Tape.place_of(self, index: Int, number: Int) -> Int {
  @takes[..index].sum(recorded => recorded.beats.size) + number
}

pub fn Tape.first_place_of(self, index: Size) -> Int {
  require index <= @takes.size
  claim result == @place_of(index, 0)

  @takes[..index].sum(recorded => recorded.beats.size)
}

pub fn Tape.place_count(self) -> Int {
  claim result == @takes.sum(recorded => recorded.beats.size)

  // Every recorded floor has a place on the slider.
  claim every index, recorded in @takes {
    every number in 0..recorded.beats.size { 0 <= @place_of(index, number) < result }
  }

  @first_place_of(@takes.size)
}

pub fn Tape.place(self) -> Int {
  // It's the place of the beat that's showing, even on a later lap of a loop.
  claim any number, beat in @current_take().beats {
    result == @place_of(@playhead.index, number) and beat == @now()
  }

  claim if @playhead.number < @current_take().beats.size {
    result == @place_of(@playhead.index, @playhead.number)
  }

  index = @current_take().index_of(@playhead.number)
  prove @current_take().beats[index] == @now()
  @first_place_of(@playhead.index) + index
}

pub fn Tape.seek(edit self, place: Int) {
  require 0 <= place < @place_count()
  claim never panics
  claim terminates
  claim identical(@takes, old @takes)
  claim @playhead.number < @current_take().beats.size
    and @place_of(@playhead.index, @playhead.number) == place

  // Each floor's place leads to that floor, and not to some other.
  claim every index, recorded in @takes {
    every number in 0..recorded.beats.size {
      if @place_of(index, number) == place { @playhead == Mark { index, number } }
    }
  }

  var index: Size = 0, rest = place
  while rest >= @takes[index].beats.size {
    rest -= @takes[index].beats.size
    index += 1
  }

  @jump(Mark { index, number: rest })
}
