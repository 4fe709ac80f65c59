import ./grid { Heading }
import ./habits { Habit, Side }
import ./room { Tile }

// The vacuum is in column 4 of row 4, and is about to roll east onto tile 40, which is dark.
fn facing(tile: Tile, bin: List<Color> = []) -> Room {
  var room = Room { position: 39, heading: :east, bin }
  room.floor[40] = tile
  room
}

fn with_habit(color: Color, habit: Habit) -> Habits {
  var habits = Habits { cat: Cat { wakes_at: 8, cue: :bump } }
  habits.notes[Int(color)] = habit
  habits
}

test "the vacuum rolls over a bare tile in silence" {
  expect next_beat(facing(:bare), Habits {}, 1)
    == Beat { room: Room { position: 40, heading: :east }, move: :rolled }
}

test "it turns left at red, and leaves it there" {
  beat = next_beat(facing(:note(:red)), with_habit(:red, Habit { turn: :left }), 1)
  expect beat.move == :played(:red) and beat.room.heading == :north
  expect beat.room.floor[40] == :note(:red) and beat.room.bin.is_empty()
}

test "it plays blue as it swallows it" {
  beat = next_beat(facing(:note(:blue)), with_habit(:blue, Habit { swallows: true }), 1)
  expect beat.move == :swallowed(:blue)
  expect beat.room == Room { position: 40, heading: :east, bin: [:blue] }
}

test "with a full bin it still plays and turns" {
  room = facing(:note(:blue), bin: List.filled(8, Color.red))
  beat = next_beat(room, with_habit(:blue, Habit { turn: :right, swallows: true }), 1)
  expect beat.move == :played(:blue)
  expect beat.room == Room { ..room, position: 40, heading: :south }
}

test "a bump into a wall or a plant takes a beat, and doesn't replay the note underneath" {
  var room = each(facing(:plant), Room { position: 11, heading: :east })
  room.floor[room.position] = :note(:red)
  expect next_beat(room, Habits { bounce: :left }, 1)
    == Beat { room: Room { ..room, heading: :north }, move: :bumped }
}

// The tiles round tile 40, clockwise from the north.
const neighbors: List<Spot> = [28, 29, 41, 53, 52, 51, 39, 27]

test "whichever way it faces, it rolls that way and turns to its own left" {
  index = each(0..8)
  lefts: List<Heading> = [
    :west, :northwest, :north, :northeast, :east, :southeast, :south, :southwest,
  ]
  var room = Room { position: 40, heading: Heading.all[index] }
  room.floor[neighbors[index]] = :note(:green)
  expect next_beat(room, with_habit(:green, Habit { turn: :left, swallows: true }), 1).room
    == Room { position: neighbors[index], heading: lefts[index], bin: [:green] }
}

fn heading_after_bump(position: Spot, heading: Heading) -> Heading? {
  beat = next_beat(Room { position, heading }, Habits { bounce: :hard_right }, 1)
  if beat.move == :bumped and beat.room.position == position { beat.room.heading } else { none }
}

// Each wall is met head on and at a slant, and then the vacuum runs along one.
test heading_after_bump {
  5, :north      => :southeast
  5, :northeast  => :south
  47, :east      => :southwest
  47, :southeast => :west
  90, :south     => :northwest
  90, :southwest => :north
  36, :west      => :northeast
  36, :northwest => :east
  36, :north     => none
}

test "ringed by plants, it turns on the spot" {
  var room = Room { position: 40, heading: :north }
  for spot in neighbors { room.floor[spot] = :plant }
  beats = forecast(room, Habits { bounce: :veer_left }, 0, 8)
  expect beats.map(beat => beat.room)
    == Heading.all.reversed().map(heading => Room { ..room, heading })
}

test "on a slant, it slips between two plants that touch at their corners" {
  var room = Room { position: 40, heading: :northwest }
  room.floor[28] = :plant
  room.floor[39] = :plant
  expect next_beat(room, Habits {}, 1).room == Room { ..room, position: 27 }
}

test "the cat sleeps until the bin holds enough" {
  habits = Habits { cat: Cat { wakes_at: 2 } }
  expect next_beat(facing(:bare, bin: [:red]), habits, 1).toss is none
  expect next_beat(facing(:bare, bin: [:red, :blue]), habits, 1).toss
    == Toss { color: :red, spot: 39 }
}

test "the cat picks its note, and the older of two that are alike" {
  room = facing(:bare, bin: [:green, :red, :violet, :red, :violet, :yellow])
  left = Pick.all.map(pick => next_beat(room, Habits { cat: Cat { pick } }, 1).room.bin)
  expect left[0] == [:red, :violet, :red, :violet, :yellow]
  expect left[1] == [:green, :red, :violet, :red, :violet]
  expect left[2] == [:green, :violet, :red, :violet, :yellow]
  expect left[3] == [:green, :red, :red, :violet, :yellow]
}

fn landing(room: Room, cat: Cat) -> Int? { next_beat(room, Habits { cat }, 1).toss?.spot }

test "the cat paws to its chosen side, as far as it reaches" {
  room = facing(:bare, bin: [:red])
  expect Side.all.filter_map(side => landing(room, Cat { wakes_at: 1, side, reach: 2 }))
    == [16, 64, 38, 42]
}

// Where her note lands to the left, to the right, behind and ahead, once the vacuum is on tile 40.
fn landings(position: Spot, heading: Heading) -> List<Int> {
  room = Room { position, heading, bin: [:red] }
  Side.all.filter_map(side => landing(room, Cat { wakes_at: 1, side, reach: 3 }))
}

test landings {
  52, :north     => [37, 43, 76, 4]
  51, :northeast => [1, 79, 73, 7]
  27, :southeast => [7, 73, 1, 79]
  28, :south     => [43, 37, 4, 76]
  29, :southwest => [79, 1, 7, 73]
  41, :west      => [76, 4, 43, 37]
  53, :northwest => [73, 7, 79, 1]
}

test "a swallow can wake the cat, who throws that note the way that the vacuum has just turned" {
  habits = Habits {
    ..with_habit(:blue, Habit { turn: :right, swallows: true }),
    cat: Cat { wakes_at: 1, side: :ahead },
  }

  expect next_beat(facing(:note(:blue)), habits, 1).toss == Toss { color: :blue, spot: 52 }
}

test "the cat waits for its cue" {
  expect cues_in(facing(:bare, bin: [:red])) == [:any_beat, :dark_tile, :rest]
  expect cues_in(facing(:note(:blue), bin: [:red])) == [:any_beat, :dark_tile, :note]
  expect cues_in(facing(:plant, bin: [:red])) == [:any_beat, :bump]
}

fn cues_in(room: Room) -> List<Cue> {
  Cue.all.filter(cue => landing(room, Cat { wakes_at: 1, cue }) is not none)
}

// The beats, of a take's first twelve, on which she'd paw in this room.
fn goes(room: Room, cat: Cat) -> List<Int> {
  List
    .filled_by(12, at => at + 1)
    .filter(number => next_beat(room, Habits { cat }, number).toss is not none)
}

test "a cat that keeps time goes by the beat's number, whether the vacuum rolls, plays or bumps" {
  room = facing(each(Tile.bare, :note(:blue), :plant), bin: [:red])
  expect goes(room, Cat { wakes_at: 1, cue: :second_beat }) == [2, 4, 6, 8, 10, 12]
  expect goes(room, Cat { wakes_at: 1, cue: :third_beat }) == [3, 6, 9, 12]
  expect goes(room, Cat { wakes_at: 1, cue: :fourth_beat }) == [4, 8, 12]
  expect goes(room, Cat { wakes_at: 2, cue: :second_beat }).is_empty()
}

test "a note that has nowhere to land stays in the bin" {
  var room = facing(:bare, bin: [:red])
  room.floor[28] = each(Tile.plant, Tile.note(:blue))
  cat = Cat { wakes_at: 1, side: :left }
  expect next_beat(room, Habits { cat }, 1).room == Room { ..room, position: 40 }
  expect landing(Room { position: 3, heading: :east, bin: [:red] }, cat) is none
}
