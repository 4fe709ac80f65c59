import ./take { Loop, Take, recorded_for }

fn heard_out(preset: Preset) -> Take { recorded_for(preset.room, preset.habits, 5000) }

// Each preset does what its blurb says.
expect heard_out(kitchen).settled == Loop { start: 157, end: 189 }
expect heard_out(carousel).settled == Loop { start: 156, end: 184 }
expect heard_out(threadbare).notes_in_lap() == 8
expect heard_out(rainbow).settled == Loop { start: 395, end: 427 }
expect heard_out(insomnia).settled is none

expect all.all(preset => not preset.room.is_in_plant())
