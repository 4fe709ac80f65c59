// One beat: the vacuum rolls or bumps, and then the cat may paw a note out of the bin.
import ./grid { Spot, column_of, is_dark, row_of, tile_count, toward }
import ./habits { Cat, Cue, Habits, Pick }
import ./room { Color, Room, bin_capacity, have_same_notes }

// What the vacuum did. It only stands in a room that hasn't been played yet.
pub type Move = stood | rolled | bumped | played(Color) | swallowed(Color)

// A note that the cat pawed out, and where it landed.
pub data Toss { color: Color, spot: Spot }

// What happened on a beat, and the room that it left.
pub data Beat { room: Room, move: Move = :stood, toss: Toss? = none }

// The note that the vacuum played, whether or not it went on to swallow it.
pub fn Move.note(self) -> Color? {
  claim every color: Color {
    (result == color) == (self == :played(color) or self == :swallowed(color))
  }

  match self {
    :played(color) | :swallowed(color) => color
    :stood | :rolled | :bumped => none
  }
}

// Plays the beat that has this number in its take. The first is beat 1.
pub fn next_beat(before: Room, habits: Habits, number: Size) -> Beat {
  claim have_same_notes(result.room, before)

  // The vacuum plays a note just when it rolls onto one, and that's the note that it plays.
  claim every color: Color {
    (result.move.note() == color)
      == (result.move != :bumped and before.floor[result.room.position] == :note(color))
  }

  // It rolls one tile ahead, unless a wall or a plant is there. Then it stays put, and bumps.
  claim if toward(before.position, before.heading, 1) is some(ahead)
      and before.floor[ahead] != :plant {
    result.room.position == ahead and result.move != :bumped
  } else {
    result.room.position == before.position and result.move == :bumped
  }

  // It turns as its habits say, and at no other time.
  claim match result.move {
    :stood => false
    :rolled => result.room.heading == before.heading
    :bumped => result.room.heading == before.heading.turned(habits.bounce)
    :played(color) | :swallowed(color) =>
      result.room.heading == before.heading.turned(habits.at(color).turn)
  }

  // It swallows a note just when that's its habit and the bin has space.
  claim (result.move is :swallowed(_))
    == (result.move.note() is some(color)
      and habits.at(color).swallows
      and before.bin.size < bin_capacity)

  // It never enters a plant. The claims about rolling and the cat imply this, but without it a
  // take's proof needs a long search.
  claim before.is_in_plant() or not result.room.is_in_plant()

  // It never goes through a wall to the far side, or pushes on at what it has hit. The claims above
  // don't say as much, since they take the lengths of its steps and its bounce as they're given.
  claim (column_of(result.room.position) - column_of(before.position)).abs() <= 1
    and (row_of(result.room.position) - row_of(before.position)).abs() <= 1
  claim result.room.position != before.position or result.room.heading != before.heading

  var room = copy before
  move = drive(edit room, habits)
  toss = paw(edit room, habits.cat, move, number)
  Beat { room, move, toss }
}

// The cat does just what her sentence on the page says, and nothing else moves a note. The spec
// functions below say her rules again on purpose, so that a slip in the code isn't in them too.
pub proof fn the_cat_follows_her_rules(before: Room, habits: Habits, number: Size) {
  spec cat = habits.cat
  spec beat = next_beat(before, habits, number)

  // She goes by the bin as the vacuum has left it.
  spec bin = bin_after(before, beat.move)

  // She paws a note just when she's awake, her cue has come, and the tile that she aims at is bare.
  claim every spot: Spot {
    (beat.toss?.spot == spot)
      == (bin.size >= cat.wakes_at
        and has_come(cat.cue, beat, number)
        and is_aimed_at(cat, beat.room, spot)
        and before.floor[spot] == :bare)
  }

  // It's the note that she picks, and the others stay in the bin in their order.
  claim if beat.toss is some(toss) {
    any slot in 0..bin.size {
      is_picked(cat.pick, bin, slot)
        and toss.color == bin[slot]
        and beat.room.bin == bin.without(slot)
    }
  } else {
    beat.room.bin == bin
  }

  // The floor gains the note that she tossed, loses the one that was swallowed, and that's all.
  claim every spot: Spot {
    beat.room.floor[spot]
      == if beat.toss is some(toss) and toss.spot == spot {
        :note(toss.color)
      } else if beat.move is :swallowed(_) and beat.room.position == spot {
        :bare
      } else {
        before.floor[spot]
      }
  }

  // She never drops a note under the vacuum, where it would be hidden.
  claim beat.toss?.spot != beat.room.position
}

// A beat's number matters only for whether it ends a bar.
pub proof fn bars_are_alike(before: Room, habits: Habits, one: Size, other: Size) {
  require habits.cat.ends_bar(one) == habits.cat.ends_bar(other)
  claim next_beat(before, habits, one) == next_beat(before, habits, other)
}

spec fn bin_after(before: Room, move: Move) -> [Color] {
  if move is :swallowed(color) { before.bin + [color] } else { before.bin }
}

spec fn has_come(cue: Cue, beat: Beat, number: Int) -> Bool {
  match cue {
    :any_beat => true
    :dark_tile => column_of(beat.room.position) % 2 != row_of(beat.room.position) % 2
    :note => beat.move is :played(_) | :swallowed(_)
    :rest => beat.move == :rolled
    :bump => beat.move == :bumped
    :second_beat => number % 2 == 0
    :third_beat => number % 3 == 0
    :fourth_beat => number % 4 == 0
  }
}

spec fn is_aimed_at(cat: Cat, room: Room, spot: Spot) -> Bool {
  (across, down) = (room.heading.across * cat.reach, room.heading.down * cat.reach)
  offset = (column_of(spot) - column_of(room.position), row_of(spot) - row_of(room.position))
  match cat.side {
    :ahead => offset == (across, down)
    :behind => offset == (-across, -down)
    :left => offset == (down, -across)
    :right => offset == (-down, across)
  }
}

spec fn is_picked(pick: Pick, bin: [Color], slot: Int) -> Bool {
  every other in 0..bin.size {
    match pick {
      :oldest => slot <= other
      :newest => slot >= other
      :lowest => Int(bin[slot]) < Int(bin[other]) or (bin[slot] == bin[other] and slot <= other)
      :highest => Int(bin[slot]) > Int(bin[other]) or (bin[slot] == bin[other] and slot <= other)
    }
  }
}

// The beats that will follow beat `number`, which left this room, if nobody steps in.
pub fn forecast(room: Room, habits: Habits, number: Size, count: Size) -> List<Beat> {
  claim result.size == count
  claim every at in 0..count {
    result[at]
      == next_beat(if at == 0 { room } else { result[at - 1].room }, habits, number + at + 1)
  }

  var beats = List<Beat>(), beat = Beat { room }
  for at in 0..count {
    beat = next_beat(beat.room, habits, number + at + 1)
    beats.push(beat)
  }

  beats
}

fn drive(edit room: Room, habits: Habits) -> Move {
  room.position = way_ahead(room) else {
    room.heading = room.heading.turned(habits.bounce)
    return :bumped
  }

  :note(color) = room.floor[room.position] else return :rolled
  habit = habits.at(color)
  room.heading = room.heading.turned(habit.turn)
  if habit.swallows and room.swallow() { :swallowed(color) } else { :played(color) }
}

// The next tile, or none if a wall or a plant is in the way.
fn way_ahead(room: Room) -> Spot? {
  spot = try toward(room.position, room.heading, 1)
  if room.floor[spot] == :plant { none } else { spot }
}

// If the cat aims at a wall or at a tile that's taken, the note stays in the bin.
fn paw(edit room: Room, cat: Cat, move: Move, number: Size) -> Toss? {
  if not cat.is_awake(room.bin) or not is_cued(cat, move, room.position, number) { return none }
  spot = try aim(cat, room)
  slot = choose(cat.pick, room.bin)
  color = room.bin[slot]
  if room.drop(slot, spot) { Toss { color, spot } } else { none }
}

fn is_cued(cat: Cat, move: Move, position: Spot, number: Size) -> Bool {
  match cat.cue {
    :any_beat => true
    :dark_tile => is_dark(position)
    :note => move.note() is not none
    :rest => move == :rolled
    :bump => move == :bumped
    :second_beat | :third_beat | :fourth_beat => cat.ends_bar(number)
  }
}

// The cat goes by the way that the vacuum faces after its turn.
fn aim(cat: Cat, room: Room) -> Spot? {
  toward(room.position, room.heading.turned(cat.side.turn), cat.reach)
}

// Returns a slot of the bin. Of two notes with the same pitch, the cat takes the older.
fn choose(pick: Pick, bin: [Color]) -> Size {
  require not bin.is_empty()
  claim result < bin.size and is_picked(pick, bin, result)

  var best: Size = 0
  for slot, color in bin {
    is_better = match pick {
      :oldest => false
      :newest => true
      :lowest => Int(color) < Int(bin[best])
      :highest => Int(color) > Int(bin[best])
    }

    if is_better { best = slot }
  }

  best
}
