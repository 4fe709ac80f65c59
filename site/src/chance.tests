import ./take { recorded_for }

test "a scatter has six notes of each color, and leaves the plants and the vacuum" (seed: u32) {
  var before = Room { position: 7, heading: :south, bin: [:red] }, rng = random.new(seed)
  before.floor[20] = :plant
  before.floor[21] = :note(:blue)
  room = scattered(before, edit rng)
  expect Color.all.all(color => room.on_floor(color) == 6) and room.bin.is_empty()
  expect room.floor[20] == :plant and room.floor[7] == :bare and room.position == 7
}

test "a scatter in a jungle fills what space there is" {
  var before = Room { position: 0, heading: :south }, rng = random.new(1)
  for spot in 3..tile_count { before.floor[spot] = :plant }
  expect scattered(before, edit rng).floor.count(tile => tile is :note(_)) == 2
}

test "a surprise may have a cat that keeps time" {
  var rng = random.new(1), cues = Set<Cue>()
  for _ in 0..30 { cues.add(surprise(edit rng).1.cat.cue) }
  expect cues.has(:second_beat) and cues.has(:third_beat) and cues.has(:fourth_beat)
}

test "a surprise plays notes and moves them" {
  var rng = random.new(each(0..8))
  (room, habits) = surprise(edit rng)
  heard = recorded_for(room, habits, 400)
  expect heard.beats.count(beat => beat.move.note() is not none) >= 80
  expect heard.beats.count(beat => beat.toss is not none) >= 20
}
