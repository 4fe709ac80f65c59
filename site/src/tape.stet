// Every take so far, end to end, with a playhead. A change by hand begins a new take at the end,
// wherever the playhead was, so no floor is ever recorded over.
import json { Json }
import ./beat { Beat, next_beat }
import ./groove { Groove }
import ./habits { Habits }
import ./room { Room, have_same_notes }
import ./take {
  Loop, Take, a_loop_stands_alone, playback_follows_the_habits, same_start_same_beats,
}

// Beat `number` of the take at `index`.
pub data Mark is Json { index: Size, number: Size }

// The playhead is after beat `number` of `takes[current]`. In a loop, `number` goes on counting.
// `origins` has where the playhead was as each take began. The first take's is its own start.
pub type Tape {
  pub readonly takes: List<Take>,
  pub readonly origins: List<Mark>,
  pub readonly current: Size,
  pub readonly number: Size,
}
  claim @current < @takes.size and @takes[@current].reaches(@number)
  claim @origins.size == @takes.size and @origins[0] == Mark { index: 0, number: 0 }
  claim every later in 1..@origins.size {
    @origins[later].index < later and @takes[@origins[later].index].reaches(@origins[later].number)
  }
  // No floor on the tape has the vacuum in a plant, so each can be shared and opened again.
  claim every recorded in @takes {
    every beat in recorded.beats { not beat.room.is_in_plant() }
  }
  // No recorded floor is ever lost, even by a method that's added later.
  claim every method { @keeps(old self) }

pub fn Tape.new(room: Room, habits: Habits) -> Tape {
  require not room.is_in_plant()
  claim result.takes.size == 1
    and result.now().room == room
    and result.current_take().habits == habits

  Tape {
    takes: [Take(room, habits)],
    origins: [Mark { index: 0, number: 0 }],
    current: 0,
    number: 0,
  }
}

pub fn Tape.current_take(self) -> read Take { @takes[@current] }
pub fn Tape.now(self) -> read Beat { @current_take().at(@number) }
pub fn Tape.playhead(self) -> Mark { Mark { index: @current, number: @number } }

pub fn Tape.has(self, mark: Mark) -> Bool {
  mark.index < @takes.size and @takes[mark.index].reaches(mark.number)
}

// Every beat that was recorded in `before` is still in its place, and so is each take's origin.
pub spec fn Tape.keeps(self, before: Tape) -> Bool {
  @takes.size >= before.takes.size and every index, earlier in before.takes {
    @takes[index].habits == earlier.habits
      and @origins[index] == before.origins[index]
      and @takes[index].beats.size >= earlier.beats.size
      and every at, beat in earlier.beats { @takes[index].beats[at] == beat }
  }
}

// Plays one beat of the current take, which grows if it has to.
pub fn Tape.forward(edit self) {
  claim @keeps(old self)
  claim @current == old @current and @number == old @number + 1
  claim @now() == next_beat(old @now().room, old @current_take().habits, @number)
  claim have_same_notes(@now().room, old @now().room)

  // So from a take's start it visits each recorded floor in turn, and leaves the tape as it was.
  claim if @number < old @current_take().beats.size {
    @now() == (old @current_take().beats)[@number] and identical(@takes, old @takes)
  }

  if not @current_take().reaches(@number + 1) { @takes[@current].record() }
  @number += 1
  prove @current_take().at(@number - 1) == old @now()
  proof playback_follows_the_habits(@current_take(), @number)
}

pub fn Tape.is_at_start(self) -> Bool { @current == 0 and @number == 0 }

// Goes back one beat, or from the start of a take to what was showing when it began.
pub fn Tape.back(edit self) {
  claim identical(@takes, old @takes) and @origins == old @origins
  claim if old @number > 0 {
    @current == old @current and @number == old @number - 1
  } else if old @current > 0 {
    @playhead() == @origins[old @current]
  } else {
    identical(self, old self)
  }

  if @number > 0 {
    @number -= 1
  } else {
    origin = @origins[@current]
    @jump(origin.index, origin.number)
  }
}

// Stepping back from the start of a take gives exactly the room and the habits that were changed,
// whatever has been played or recorded since.
pub proof fn back_undoes_a_change(before: Tape, room: Room, habits: Habits, later: Tape) {
  require not room.is_in_plant()
  require room != before.now().room or habits != before.current_take().habits
  require later.keeps(spliced(before, room, habits))
  require later.current == before.takes.size and later.number == 0

  spec undone = stepped_back(later)
  claim undone.current == before.current and undone.number == before.number
  claim undone.now().room == before.now().room
    and undone.current_take().habits == before.current_take().habits

  same_start_same_beats(undone.current_take(), before.current_take(), before.number)
}

spec fn spliced(before: Tape, room: Room, habits: Habits) -> Tape {
  require not room.is_in_plant()

  var tape = before
  tape.splice(room, habits)
  tape
}

spec fn stepped_back(before: Tape) -> Tape {
  var tape = before
  tape.back()
  tape
}

pub fn Tape.jump(edit self, index: Size, number: Size) {
  require index < @takes.size and @takes[index].reaches(number)
  claim identical(self, Tape { ..old self, current: index, number })

  @current = index
  @number = number
}

// Begins a new take, unless this room and these habits are the ones at the playhead already.
pub fn Tape.splice(edit self, room: Room, habits: Habits) {
  require not room.is_in_plant()
  claim @keeps(old self)
  claim @now().room == room and @current_take().habits == habits

  // A new take has no past, so no loop is counted across a change.
  claim if room == old @now().room and habits == old @current_take().habits {
    identical(self, old self)
  } else {
    @current == old @takes.size
      and @current_take().beats == [Beat { room }]
      and @loop_now() is none
      and @origins[@current] == old @playhead()
  }

  if room != @now().room or habits != @current_take().habits { @begin(room, habits) }
}

// Goes on as a new take with this room and these habits would. Partway through the cat's bar that
// needs a new take, even if they're the ones at the playhead.
pub fn Tape.load(edit self, room: Room, habits: Habits) {
  require not room.is_in_plant()
  claim @keeps(old self)
  claim @now().room == room and @current_take().habits == habits and habits.cat.ends_bar(@number)

  if habits.cat.ends_bar(@number) { @splice(room, habits) } else { @begin(room, habits) }
}

// Begins a new take, whose origin is the playhead.
pub fn Tape.begin(edit self, room: Room, habits: Habits) {
  require not room.is_in_plant()

  @origins.push(Mark { index: @current, number: @number })
  @takes.push(Take(room, habits))
  @current = @takes.size - 1
  @number = 0
}

// Begins a new take at the groove's room, even if that's showing, with its loop announced at once.
pub fn Tape.open(edit self, groove: Groove) {
  claim @keeps(old self)
  claim @current == old @takes.size and @number == 0 and @origins[@current] == old @playhead()
  claim @now().room == groove.room() and @current_take().habits == groove.recording.habits
  claim @loop_now() == Loop { start: 0, end: groove.length() }

  @begin(groove.room(), groove.recording.habits)
  @skip_to_loop(groove.length())
  proof a_loop_stands_alone(groove.recording, @current_take())
}

// Runs on in silence for up to `limit` beats, and stops at the start of the loop if there is one.
pub fn Tape.skip_to_loop(edit self, limit: Size) {
  claim @keeps(old self)
  claim @current == old @current and @takes.size == old @takes.size
  claim @current_take().beats.size <= old @current_take().beats.size + limit
  claim if @loop_now() is some(found) {
    @number == found.start
  } else {
    @current_take().settled is none
      and @number == @current_take().last()
      and @number == old @current_take().last() + limit
  }

  @takes[@current].record_up_to(limit)
  @number = @takes[@current].settled?.start else @takes[@current].last()
}

// The loop that the playhead is in, which is the one to announce.
pub fn Tape.loop_now(self) -> Loop? {
  claim if result is some(found) {
    @current_take().beats[found.start].room == @current_take().beats[found.end].room
  }

  // The take's loop is announced once the playhead has reached its start, and not before.
  claim result is none or result == @current_take().settled
  claim (result is not none) == (@current_take().settled is some(found) and found.start <= @number)

  // If a loop is announced, the very room that's showing comes back a lap later.
  claim if result is some(found) {
    every later: Size {
      if later == @number + found.length() { @current_take().at(later).room == @now().room }
    }
  }

  // If none is as a bar ends, no other bar of the take ends in that room.
  spec cat = @current_take().habits.cat
  claim if result is none and cat.ends_bar(@number) {
    every other, beat in @current_take().beats {
      other == @number or not cat.ends_bar(other) or beat.room != @now().room
    }
  }

  found = try @current_take().settled
  if @number >= found.start { found } else { none }
}

// The indexes of the takes that have a groove, each once and in order.
pub fn Tape.grooves(self) -> List<Size> {
  claim every index in result { index < @takes.size }
  claim every index, recorded in @takes { result.has(index) == (recorded.notes_in_lap() >= 1) }
  claim every at in 1..result.size { result[at - 1] < result[at] }

  var found = List<Size>()
  for index, recorded in @takes {
    if recorded.has_groove() { found.push(index) }
  }

  found
}

// A place numbers the floors of all the takes together, as the rewind slider does.
spec fn Tape.place_of(self, index: Int, number: Int) -> Int {
  @takes[..index].sum(recorded => recorded.beats.size) + number
}

pub fn Tape.first_place_of(self, index: Size) -> Int {
  require index <= @takes.size
  claim result == @place_of(index, 0)

  @takes[..index].sum(recorded => recorded.beats.size)
}

pub fn Tape.place_count(self) -> Int {
  claim result == @takes.sum(recorded => recorded.beats.size)

  // Every recorded floor has a place on the slider.
  claim every index, recorded in @takes {
    every number in 0..recorded.beats.size { 0 <= @place_of(index, number) < result }
  }

  @first_place_of(@takes.size)
}

pub fn Tape.place(self) -> Int {
  // It's the place of the beat that's showing, even on a later lap of a loop.
  claim any number, beat in @current_take().beats {
    result == @place_of(@current, number) and beat == @now()
  }

  claim if @number < @current_take().beats.size { result == @place_of(@current, @number) }

  index = @current_take().index_of(@number)
  prove @current_take().beats[index] == @now()
  @first_place_of(@current) + index
}

pub fn Tape.seek(edit self, place: Int) {
  require 0 <= place < @place_count()
  claim never panics
  claim terminates
  claim identical(@takes, old @takes)
  claim @number < @current_take().beats.size and @place_of(@current, @number) == place

  // Each floor's place leads to that floor, and not to some other.
  claim every index, recorded in @takes {
    every number in 0..recorded.beats.size {
      if @place_of(index, number) == place { @current == index and @number == number }
    }
  }

  var index: Size = 0, rest = place
  while rest >= @takes[index].beats.size {
    rest -= @takes[index].beats.size
    index += 1
  }

  @jump(index, rest)
}
