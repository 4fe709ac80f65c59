import test_tabs { BrowserTab, open_tab, wait }
import ./driving {
  empty_room, enter, link_to, set_sound, set_sounds, shared_code, shared_link, skip_and_keep,
  sound_values, step,
}
import ./ear { Ear }
import ./habits { Cat, Habits }
import ./link { Setup }
import ./presets
import ./reading { counter, drawn_row, sum, vacuum, verdict }
import ./room { Room }
import ./speaker { Speaker }

with test_tabs, Speaker = Ear {}

// The second take begins after two beats, with two notes in the bin.
fn composed() -> BrowserTab {
  tab = open_tab("/")
  step(tab, 2)
  tab.type("Turn at green", "veer left")
  set_sounds(tab, [("Scale", "Catnap"), ("Speed", "120")])
  step(tab, 3)
  tab
}

fn is_at_second_take(tab: BrowserTab) -> Bool {
  vacuum(tab) == "column 4, row 5, heading east."
    and tab.value("Turn at green") == "veer_left"
    and sum(tab) == "2 in here + 34 on the floor = 36 notes"
    and sound_values(tab, ["Scale", "Speed"]) == ["catnap", "120"]
}

test "a friend who opens the link gets the take from its start" {
  friend = open_tab(shared_link(composed()), browser: "friend")
  expect counter(friend) == "Take 1, beat 0" and is_at_second_take(friend)
}

test "during the song, Share links to the tape's take" {
  set_time_limit(120s)
  tab = open_tab("/")
  skip_and_keep(tab)
  tab.click("Add to song: Groove 1")
  enter(tab, "Carousel")
  tab.click("Play song")
  wait(1s)
  address = shared_link(tab)
  expect counter(tab).starts_with("Part 1")

  friend = open_tab(address, browser: "friend")
  friend.click("Skip ahead")
  expect counter(friend) == "Take 1, beat 156" and sum(friend).ends_with("= 20 notes")
  expect verdict(friend).starts_with("In a groove of 28 beats")
}

test "a link that's pasted into an open page is added to its tape" {
  address = shared_link(composed())
  friend = open_tab("/", browser: "friend")
  step(friend, 1)
  friend.visit(address)
  expect counter(friend) == "Take 2, beat 0" and is_at_second_take(friend)
}

test "a link begins the cat's count again, though its room is showing partway through her bar" {
  habits = Habits { cat: Cat { wakes_at: 1, cue: :second_beat } }
  room = Room { position: 0, heading: :east, bin: [:red] }
  tab = open_tab(link_to(room, habits))
  step(tab, 1)
  tab.visit(link_to(Room { ..room, position: 1 }, habits))
  expect counter(tab) == "Take 2, beat 0"
  step(tab, 2)
  expect drawn_row(tab, 1) == "..r........."
}

test "the address follows the take without disturbing it, so a reload keeps the work" {
  tab = composed()
  wait(1s)
  expect counter(tab) == "Take 2, beat 3"
  tab.reload()
  expect counter(tab) == "Take 2, beat 3" and is_at_second_take(open_tab(tab.address()))
}

test "going Back to the link that the page opened on keeps all that was played since" {
  friend = open_tab(shared_link(composed()), browser: "friend")
  step(friend, 3)
  friend.visit("/#eyJmbG9v")
  expect counter(friend) == "Take 1, beat 3"
  friend.back()
  expect counter(friend) == "Take 2, beat 0"
  friend.click("Step back")
  expect counter(friend) == "Take 1, beat 3"
}

test "a damaged link says so, and leaves a room to play" {
  tab = open_tab("/#eyJmbG9v")
  expect tab.is_visible("That link is damaged, so its room couldn't be opened.")
  expect vacuum(tab) == "column 2, row 5, heading east."
}

test "a reload keeps the work after a damaged link was pasted" {
  tab = composed()
  wait(1s)
  tab.visit("/#eyJmbG9v")
  wait(1s)
  tab.reload()
  expect counter(tab) == "Take 2, beat 3" and is_at_second_take(open_tab(tab.address()))
}

test "a reload keeps a change that was only just made" {
  tab = open_tab("/")
  tab.click("Clear all notes")
  tab.reload()
  expect sum(tab) == "0 in here + 0 on the floor = 0 notes"
}

test "the browser asks before leaving, since closing would lose a room that was made by hand" {
  tab = open_tab("/")
  tab.click("Scatter new notes")
  enter(tab, "Carousel")
  wait(1s)
  tab.reload()
  expect tab.browser_messages() == ["Leave site?"]
}

// Each of these changes the setup, the address or both.
type AddressChange =
  | scatter
  | flip_habit
  | enter_preset
  | play_on
  | rewind
  | retune
  | paste_link
  | paste_damaged
  | unlink
  | go_back

type AddressChanges = List<AddressChange> where it.size <= 6

fn shared_setup(tab: BrowserTab) -> Setup {
  link.read(shared_code(tab)) else panic("Share copies a link")
}

test "a reload opens the take that was showing, and asks just when closing would lose another" (
  changes: AddressChanges,
) {
  set_time_limit(120s)
  tab = open_tab("/")
  var links_behind = 0, made = List<Setup>()
  for change in changes {
    wait(1s)
    if change == :paste_link and tab.address() != empty_room { links_behind += 1 }
    match change {
      :scatter => tab.click("Scatter new notes")
      :flip_habit => tab.click("Swallow red")
      :enter_preset => enter(tab, "Carousel")
      :play_on => step(tab, 1)
      :rewind => tab.type("Rewind", "0")
      :retune => set_sound(tab, "Scale", "Teahouse")
      :paste_link => tab.visit(empty_room)
      :paste_damaged => tab.visit("/#eyJmbG9v")
      :unlink => tab.visit("/#")
      :go_back => if links_behind > 0 {
        tab.back()
        links_behind -= 1
      }
    }

    made.push(shared_setup(tab))
  }

  before = shared_setup(tab)
  tab.reload()
  expect shared_setup(tab) == before

  kept = presets.all.map(preset => (preset.room, preset.habits)) + [(before.room, before.habits)]
  is_loss = made.any(earlier => not kept.has((earlier.room, earlier.habits)))
  expect tab.browser_messages().size == if is_loss { 1 } else { 0 }
}
