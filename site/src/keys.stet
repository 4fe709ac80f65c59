// The keyboard's shortcuts.
import widgets/shortcuts { Command }
import ./deck
import ./hand
import ./help
import ./player
import ./recital
import ./room { Color }
import ./stroke { Tool }

pub type Action = play | step_back | step_forward | pick(Tool) | help

pub live commands: List<Command<Action>> = [
  Command { id: Action.play, label: "Play or pause", keys: "space" },
  Command { id: Action.step_back, label: "Step back", keys: "," },
  Command { id: Action.step_forward, label: "Step forward", keys: "." },
]
  + Color.all.map(color => note_command(color))
  + [
    Command { id: Action.pick(:put(:plant)), label: "Plants", keys: "7" },
    Command { id: Action.pick(:put(:bare)), label: "Eraser", keys: "8" },
    Command { id: Action.pick(:vacuum), label: "Vacuum", keys: "9" },
    Command { id: Action.help, label: "This help", keys: "?" },
  ]

fn note_command(color: Color) -> Command<Action> {
  Command { id: :pick(:put(:note(color))), label: "{color.label} notes", keys: "{Int(color) + 1}" }
}

var listener = shortcuts.Listener()

fn is_space_taken() -> Bool {
  not Window.find("button:focus, select:focus, input:not([type=range]):focus", "").is_empty()
}

pub fn press(event: KeyEvent) {
  // Space belongs to the control that has the focus, if that has a use for it.
  if event.key == " " and is_space_taken() { return }
  chosen = @listener.press(event, @commands) else return
  match chosen {
    :play => if not event.repeat { deck.press_play() }
    :step_back => if not recital.is_playing { player.step_back() }
    :step_forward => if not recital.is_playing { player.step_forward() }
    :pick(tool) => hand.pick(tool)
    :help => help.open()
  }
}
