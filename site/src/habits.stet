// What the vacuum does at each color and at a wall, and the cat's rules for pawing notes back out.
import json { Json }
import ./grid { Turn }
import ./room { Color, bin_capacity }

pub const color_count = Color.all.size
pub const longest_reach = 3

// What the vacuum does after it has played a note.
pub data Habit { turn: Turn = :straight, swallows: Bool = false }

// A vacuum that went straight on at a wall would never leave it.
pub type Bounce = Turn where it != :straight

// How many notes it takes to wake the cat.
pub type Rattle = Int where 1 <= it <= bin_capacity

// How many tiles away the cat's notes land.
pub type Reach = u8 where 1 <= it <= longest_reach

// The beats on which a cat that's awake has a go. With the last three, she keeps time.
pub table Cue | label: Str {
  any_beat    | "on every beat"
  dark_tile   | "on dark tiles"
  note        | "after a note"
  rest        | "in a silence"
  bump        | "after a bump"
  second_beat | "on every 2nd beat"
  third_beat  | "on every 3rd beat"
  fourth_beat | "on every 4th beat"
}

pub type Pick = oldest | newest | lowest | highest

pub table Side | turn: Turn | label: Str {
  left         | :left      | "to the left"
  right        | :right     | "to the right"
  behind       | :back      | "behind"
  ahead        | :straight  | "ahead"
}

pub data Cat {
  wakes_at: Rattle = 3,
  cue: Cue = :any_beat,
  pick: Pick = :oldest,
  side: Side = :behind,
  reach: Reach = 1,
}

pub fn Cat.is_awake(self, bin: [Color]) -> Bool { bin.size >= @wakes_at }

// Every cat counts a take's beats in bars of this many. One that doesn't keep time has bars of one
// beat, so no other code needs to ask which kind she is.
pub fn Cat.bar(self) -> Size {
  match @cue {
    :any_beat | :dark_tile | :note | :rest | :bump => 1
    :second_beat => 2
    :third_beat => 3
    :fourth_beat => 4
  }
}

// Whether her count is back where it was at the start of the take, once this beat has been played.
pub fn Cat.ends_bar(self, number: Size) -> Bool {
  // The claims about loops rest on this, so it checks the bars' lengths.
  claim result == match @cue {
    :second_beat => number % 2 == 0
    :third_beat => number % 3 == 0
    :fourth_beat => number % 4 == 0
    else => true
  }

  number % @bar() == 0
}

pub data Habits {
  notes: [Habit; color_count] = [Habit {}; color_count],
  bounce: Bounce = :hard_right,
  cat: Cat = Cat {},
}

Habit is Json
Cue is Json
Pick is Json
Side is Json
Cat is Json
Habits is Json

pub fn Habits.at(self, color: Color) -> Habit { @notes[Int(color)] }

pub fn Habits.with_habit(take self, color: Color, habit: Habit) -> Habits {
  claim result.bounce == old @bounce and result.cat == old @cat
  claim every other: Color {
    result.at(other) == if other == color { habit } else { (old self).at(other) }
  }

  @notes[Int(color)] = habit
  self
}
