// Rooms to start from. Their habits were found by a search for tunes that are worth hearing out.
import ./grid { Heading, Spot, Turn }
import ./habits { Cat, Habit, Habits }
import ./room { Room }
import ./sketch

pub data Preset { key name: Text, blurb: Text, room: Room, habits: Habits }

pub const all: List<Preset> = [kitchen, carousel, threadbare, rainbow, insomnia]

pub const kitchen = Preset {
  name: "Midnight kitchen",
  blurb: "A spill that tidies itself into a 32-beat tune",
  room: room_of(49, :east, """
    b.....v..gP.
    .....o......
    rovbvvg.b..b
    g.r..yr.....
    v.by.ooo.ry.
    ...o.....g.g
    ....r...y..g
    rP.by.y..v..
    """),
  habits: Habits {
    notes: [leave(:left), swallow(), swallow(), swallow(), swallow(), leave()],
    bounce: :hard_right,
    cat: Cat { wakes_at: 3, cue: :any_beat, pick: :highest, side: :ahead, reach: 3 },
  },
}

const ring = room_of(13, :east, """
  ............
  .ry.gb.vb.r.
  .o........y.
  .g...PP.....
  .....PP...g.
  .y........o.
  .r.vb.gy.or.
  ............
  """)

const carousel = Preset {
  name: "Carousel",
  blurb: "A melody whose notes migrate round a ring",
  room: ring,
  habits: Habits {
    notes: [leave(:right), swallow(), swallow(), swallow(), swallow(), swallow()],
    cat: Cat { wakes_at: 1, cue: :any_beat, pick: :highest, side: :behind },
  },
}

const threadbare = Preset {
  name: "Threadbare",
  blurb: "The same melody, worn down to eight notes",
  room: ring,
  habits: Habits {
    ..carousel.habits,
    cat: Cat { wakes_at: 2, cue: :note, pick: :lowest, side: :behind },
  },
}

const rainbow = Preset {
  name: "Rainbow rug",
  blurb: "Neat scales, slowly unpicked",
  room: room_of(36, :east, """
    P..........P
    ...vvvvvv...
    ..bbbbbbbb..
    ..gggggggg..
    ..yyyyyyyy..
    ..oooooooo..
    ...rrrrrr...
    P..........P
    """),
  habits: Habits {
    notes: [leave(), swallow(:veer_right), leave(), swallow(), swallow(), swallow()],
    bounce: :hard_right,
    cat: Cat { wakes_at: 5, cue: :any_beat, pick: :highest, side: :ahead, reach: 3 },
  },
}

const insomnia = Preset {
  name: "Insomnia",
  blurb: "Thousands of beats without a repeat",
  room: room_of(48, :east, """
    ............
    ..v......v..
    ..vb....bv..
    ..bbggggbb..
    ..g.y..y.g..
    oo.g.rr.g.oo
    ...yo..oy...
    P...ryyr...P
    """),
  habits: Habits {
    notes: [swallow(:left), swallow(), swallow(), swallow(:veer_left), leave(), swallow()],
    bounce: :hard_right,
    cat: Cat { wakes_at: 4, cue: :any_beat, pick: :oldest, side: :ahead, reach: 2 },
  },
}

fn leave(turn: Turn = :straight) -> Habit { Habit { turn } }
fn swallow(turn: Turn = :straight) -> Habit { Habit { turn, swallows: true } }

fn room_of(position: Spot, heading: Heading, floor: Str) -> Room {
  Room { position, heading, floor: sketch.read(floor) else panic("a preset has a whole floor") }
}
