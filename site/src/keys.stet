// The keyboard's shortcuts.
import widgets/shortcuts { Command, Keys, Listener }
import ./rules/units { Axis, division, signed_mm_text }
import ./shop

pub type Shortcut = crank(axis: Axis, divisions: Int) | raise_or_lower | drill

pub live commands: List<Command<Shortcut>> = [
  crank_key(:x, -1, "left"),
  crank_key(:x, 1, "right"),
  crank_key(:y, -1, "down"),
  crank_key(:y, 1, "up"),
  crank_key(:x, -10, "shift+left"),
  crank_key(:x, 10, "shift+right"),
  crank_key(:y, -10, "shift+down"),
  crank_key(:y, 10, "shift+up"),
  Command { id: :raise_or_lower, label: "Raise or lower", keys: "r" },
  Command { id: :drill, label: "Drill a hole", keys: "d" },
]

var listener = Listener()

fn crank_key(axis: Axis, divisions: Int, keys: Keys) -> Command<Shortcut> {
  Command {
    id: :crank(axis, divisions),
    label: "{axis.label} {signed_mm_text(divisions * division)}",
    keys,
  }
}

pub fn press(event: KeyEvent) {
  shortcut = @listener.press(event, @commands) else return
  match shortcut {
    :crank(axis, divisions) => shop.perform(:crank(axis, divisions))
    :raise_or_lower => shop.raise_or_lower()
    :drill => shop.perform(:drill)
  }
}
