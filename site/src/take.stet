// A take is all that follows from one room under one set of habits, with no hand stepping in. It
// records each beat so that it can be rewound, and notices when the room repeats.
import ./beat { Beat, bars_are_alike, next_beat }
import ./habits { Habits }
import ./room { Room, have_same_notes }

// The room after beat `start` came back after beat `end`.
pub data Loop { start: Size, end: Size } where start < end

pub fn Loop.length(self) -> Size {
  claim @start + result == @end

  @end - @start
}

// `beats[0]` is the room as it was set up. Recording ends once two bars have ended in the same
// room, since there's nothing new after that. A room that comes back at another point in the cat's
// bar may lead somewhere else, so `first_seen` has only those that end one.
pub type Take {
  pub readonly habits: Habits,
  pub readonly beats: List<Beat>,
  pub readonly settled: Loop?,
  first_seen: Map<Room, Size>,
}
  claim not @beats.is_empty() and @beats[0].move == :stood and @beats[0].toss is none
  claim every at in 1..@beats.size { @beats[at] == next_beat(@beats[at - 1].room, @habits, at) }
  // The floor and the bin always add up to the same collection.
  claim every at in 0..@beats.size { have_same_notes(@beats[at].room, @beats[0].room) }
  // A vacuum that starts outside the plants stays outside them.
  claim @beats[0].room.is_in_plant() or every beat in @beats { not beat.room.is_in_plant() }
  // There's a loop only if the floor, the bin, the position and the heading have all repeated.
  claim if @settled is some(found) {
    found.end == @beats.size - 1
      and @beats[found.start].room.floor == @beats[found.end].room.floor
      and @beats[found.start].room.bin == @beats[found.end].room.bin
      and @beats[found.start].room.position == @beats[found.end].room.position
      and @beats[found.start].room.heading == @beats[found.end].room.heading
  }
  // A loop is whole bars, so the cat's count repeats too, and is as it would be in a new take.
  claim if @settled is some(found) {
    @habits.cat.ends_bar(found.start) and @habits.cat.ends_bar(found.end)
  }
  // No such repeat goes unnoticed, so the loop is the first and the shortest.
  claim every end in 0..@beats.size {
    every start in 0..end {
      if @beats[start].room == @beats[end].room
          and @habits.cat.ends_bar(start)
          and @habits.cat.ends_bar(end) {
        @settled == Loop { start, end }
      }
    }
  }
  claim every room, at in @first_seen {
    at < @beats.size and @beats[at].room == room and @habits.cat.ends_bar(at)
  }
  claim if @settled is none {
    every at in 0..@beats.size {
      if @habits.cat.ends_bar(at) { @first_seen.get(@beats[at].room) == at }
    }
  }

pub fn Take.new(room: Room, habits: Habits) -> Take {
  claim result.beats == [Beat { room }] and result.habits == habits

  var first_seen = Map<Room, Size>()
  first_seen[room] = 0
  Take { habits, beats: [Beat { room }], settled: none, first_seen }
}

// The number of the newest beat that has been recorded.
pub fn Take.last(self) -> Size { @beats.size - 1 }

// Records one more beat, unless the take has settled.
pub fn Take.record(edit self) {
  claim @habits == old @habits
  claim if old @settled is none {
    @beats.size == old @beats.size + 1
  } else {
    identical(self, old self)
  }

  claim every at in 0..old @beats.size { @beats[at] == old @beats[at] }

  if @settled is not none { return }
  end = @beats.size
  beat = next_beat(@beats[@last()].room, @habits, end)
  if @habits.cat.ends_bar(end) {
    if @first_seen.get(beat.room) is some(start) {
      @settled = Loop { start, end }
    } else {
      @first_seen[beat.room] = end
    }
  }

  @beats.push(beat)
}

pub fn Take.record_up_to(edit self, count: Size) {
  claim @habits == old @habits and @beats.size >= old @beats.size
  claim every at in 0..old @beats.size { @beats[at] == old @beats[at] }
  claim @beats.size <= old @beats.size + count
  claim @settled is not none or @beats.size == old @beats.size + count

  for _ in 0..count { @record() }
}

// Whether this beat is known. Once a take has settled, all of them are.
pub fn Take.reaches(self, number: Size) -> Bool { number <= @last() or @settled is not none }

// Where a beat is kept in `beats`. Those after a loop's end are found by going round it again.
pub fn Take.index_of(self, number: Size) -> Size {
  require @reaches(number)
  claim result < @beats.size

  // That's at the same point in the cat's bar.
  claim result % @habits.cat.bar() == number % @habits.cat.bar()

  if @settled is some(found) and number > found.end {
    found.start + 1 + (number - found.end - 1) % found.length()
  } else {
    number
  }
}

pub fn Take.at(self, number: Size) -> read Beat {
  require @reaches(number)

  @beats[@index_of(number)]
}

// A loop that has been announced is real. However many times it goes round, what's played back is
// what the vacuum and the cat would have done.
pub proof fn playback_follows_the_habits(recorded: Take, number: Size) {
  require number > 0 and recorded.reaches(number)
  claim recorded.at(number) == next_beat(recorded.at(number - 1).room, recorded.habits, number)

  // Where a lap wraps round, these are the loop's end and its start.
  spec index = recorded.index_of(number)
  prove index > 0 and recorded.at(number - 1).room == recorded.beats[index - 1].room
  bars_are_alike(recorded.at(number - 1).room, recorded.habits, index, number)
}

// A cat that keeps time paws on no other beat of the take, on any lap of its loop.
pub proof fn the_cat_is_never_off_her_beat(recorded: Take, number: Size) {
  require recorded.reaches(number) and recorded.at(number).toss is not none
  claim number > 0
  claim match recorded.habits.cat.cue {
    :second_beat => number % 2 == 0
    :third_beat => number % 3 == 0
    :fourth_beat => number % 4 == 0
    else => true
  }

  if number > 0 { playback_follows_the_habits(recorded, number) }
}

// If a room comes back at the same point in any bar, the take has settled by the end of that bar.
pub proof fn no_loop_is_missed(recorded: Take, start: Size, end: Size, rest_of_bar: Size) {
  spec cat = recorded.habits.cat

  require start < end and recorded.beats.size > end + rest_of_bar
  require recorded.beats[start].room == recorded.beats[end].room
  require start % cat.bar() == end % cat.bar() and cat.ends_bar(end + rest_of_bar)

  claim recorded.settled == Loop { start: start + rest_of_bar, end: end + rest_of_bar }

  if rest_of_bar > 0 {
    bars_are_alike(recorded.beats[start].room, recorded.habits, start + 1, end + 1)
    no_loop_is_missed(recorded, start + 1, end + 1, rest_of_bar - 1)
  }
}

// A take's first beat and its habits decide all the rest.
pub proof fn same_start_same_beats(one: Take, other: Take, number: Size) {
  require one.beats[0] == other.beats[0] and one.habits == other.habits
  require one.reaches(number) and other.reaches(number)
  claim one.at(number) == other.at(number)

  if number > 0 {
    same_start_same_beats(one, other, number - 1)
    playback_follows_the_habits(one, number)

    // The other take makes the same move from the same room.
    playback_follows_the_habits(other, number)
  }
}

// So of two takes that start alike, the longer has all of the shorter, and they settle alike.
pub proof fn same_start_same_take(one: Take, other: Take) {
  require one.beats[0].room == other.beats[0].room and one.habits == other.habits
  require one.beats.size <= other.beats.size
  claim every at in 0..one.beats.size { one.beats[at] == other.beats[at] }
  claim one.settled == if one.beats.size == other.beats.size { other.settled } else { none }

  // With the same beats, the first repeat is the same.
  prove every at in 0..one.beats.size { one.beats[at] == other.beats[at] } by {
    // Each beat follows from the one before, and from its number.
    same_start_same_beats(one, other, at)
  }
}

// Whether `again` began at the start of this take's loop, and has been recorded for up to a lap.
pub spec fn Take.is_looped_by(self, again: Take) -> Bool {
  @settled is some(found)
    and again.habits == @habits
    and again.beats[0].room == @beats[found.start].room
    and again.last() <= found.length()
    and (again.settled is not none or again.last() == found.length())
}

// A take that begins in the room where another's bar ended goes on just as that one did.
proof fn go_on_alike(recorded: Take, again: Take, start: Size, count: Size) {
  require start + count < recorded.beats.size and count < again.beats.size
  require again.habits == recorded.habits and again.habits.cat.ends_bar(start)
  require again.beats[0].room == recorded.beats[start].room
  claim recorded.beats[start + count].room == again.beats[count].room
  claim count == 0 or recorded.beats[start + count] == again.beats[count]
  claim again.habits.cat.ends_bar(start + count) == again.habits.cat.ends_bar(count)

  if count > 0 {
    go_on_alike(recorded, again, start, count - 1)
    bars_are_alike(again.beats[count - 1].room, again.habits, start + count, count)
  }
}

// Such a take settles into the same lap, from its very first room.
pub proof fn a_loop_stands_alone(recorded: Take, again: Take) {
  require recorded.is_looped_by(again)
  claim again.settled is some(found) and found.start == 0 and found.end == recorded.lap().size
  claim again.lap() == recorded.lap()

  if recorded.settled is some(found) {
    prove every count in 0..again.beats.size {
      recorded.beats[found.start + count].room == again.beats[count].room
        and (count == 0 or recorded.beats[found.start + count] == again.beats[count])
        and again.habits.cat.ends_bar(found.start + count) == again.habits.cat.ends_bar(count)
    } by {
      go_on_alike(recorded, again, found.start, count)
    }
  }
}

// The beats of one lap of the loop, or none of them if the take hasn't settled.
pub fn Take.lap(self) -> [Beat] {
  claim if @settled is some(found) {
    result.size == found.end - found.start
      and every at, beat in result { beat == @beats[found.start + 1 + at] }
  } else {
    result.is_empty()
  }

  found = @settled else return @beats[..0]
  @beats[found.start + 1..]
}

pub fn Take.notes_in_lap(self) -> Size {
  claim result
    == if @settled is some(found) {
      @beats[found.start + 1..found.end + 1].count(beat => beat.move is :played(_) | :swallowed(_))
    } else {
      0
    }

  @lap().count(beat => beat.move.note() is not none)
}

// A groove is a loop with something to hear. One without is a rut.
pub fn Take.has_groove(self) -> Bool {
  claim result == (@notes_in_lap() >= 1)

  @lap().any(beat => beat.move.note() is not none)
}

// A groove's size, as the tape's menu and the songbook both give it.
pub fn Take.lap_label(self) -> Text {
  "{@notes_in_lap().with_noun("note", "notes")} in {@lap().size.with_commas()} beats"
}
