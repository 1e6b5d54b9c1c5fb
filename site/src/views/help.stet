// The keyboard's shortcuts, and the sheet that explains the game.
import icons { Icon }
import widgets/dialog
import widgets/shortcuts { Command }
import ../rules/pour { warmth }
import ../rules/verdict { passing_percent }
import ../state/bench
import ../state/engraving { Implement }
import ../state/pouring { Phase }
import ../state/zooming
import ./outcome { Stars }

type Shortcut = next_step | choose(Implement) | undo | redo | hint | zoom_in | zoom_out

const commands: List<Command<Shortcut>> = [
  Command { id: :next_step, label: "Pour, lift or recut", keys: "p" },
  Command { id: :choose(:wide), label: "Wide groove", keys: "1" },
  Command { id: :choose(:narrow), label: "Narrow groove", keys: "2" },
  Command { id: :choose(:burnish), label: "Burnisher", keys: "3" },
  Command { id: :choose(:look), label: "Look", keys: "4" },
  Command { id: :undo, label: "Undo", keys: "mod+z" },
  Command { id: :redo, label: "Redo", keys: "mod+shift+z" },
  Command { id: :hint, label: "Show the master's plan", keys: "h" },
  Command { id: :zoom_in, label: "Zoom in", keys: "plus" },
  Command { id: :zoom_out, label: "Zoom out", keys: "-" },
]

// Many keyboards need Shift for a plus. The sheet doesn't list it twice.
const shifted_plus = Command { id: Shortcut.zoom_in, label: "Zoom in", keys: "shift+plus" }

// A die that holds wax can be looked at, but not changed.
table works_in(shortcut: Shortcut, phase: Phase) -> Bool {
  :next_step            | _                => true
  :zoom_in or :zoom_out | :flowing or :set => true
  _                     | :engraving       => true
  _                     | _                => false
}

var listener = shortcuts.Listener()

pub fn run_shortcut(event: KeyEvent) {
  // Until the next die is on the bench, a key would act unseen on the last one.
  if bench.job is none { return }

  available = (commands + [shifted_plus]).filter(it => works_in(it.id, pouring.phase))
  match @listener.press(event, available) else return {
    :next_step => if not event.repeat { bench.take_next_step() }
    :choose(tool) => engraving.choose(tool)
    :undo => engraving.undo()
    :redo => engraving.redo()
    :hint => bench.toggle_plan()
    :zoom_in => zooming.step_in()
    :zoom_out => zooming.step_out()
  }
}

pub view Help(on.close) {
  <dialog.Dialog class="help" aria-label="How to play" on.close={on.close()}>
    <header>
      <h2>"How to play"</h2>
      <button class="ghost icon" aria-label="Close" on.click={on.close()}>
        <Icon name={icons.x}/>
      </button>
    </header>
    <div class="columns">
      <Rules/>
      <div>
        <h3>"Keys"</h3>
        <p>
          "On the die, the arrows move the tool. Space lowers and raises it, and Escape drops a stroke. "
          "On a seal, Left and Right move the light."
        </p>
        <shortcuts.Sheet commands={commands}/>
      </div>
    </div>
  </dialog.Dialog>
}

view Rules() {
  <div>
    <h3>"Let the wax in"</h3>
    <p>
      "One blob has to fill every dark hollow, starting from the round well. It cools as it goes, "
      "and crosses a wide groove four times as fast as a narrow one."
    </p>
    <h3>"Let the air out"</h3>
    <p>
      "Wax stalls against air that has no open path to the rim. It plugs each vent that it "
      "reaches, so vent the corners that fill last. Vents can share a way out."
    </p>
    <h3>"Use the loupe"</h3>
    <p>
      "Zoom in with the buttons, the wheel or a pinch, and drag the view with Look or two fingers. "
      "From 2× every cell is outlined: hollows are dark, wide grooves orange and narrow ones green. "
      "Burnish then rubs out a cell at a time. Point at a cell or touch it to read what it is, "
      "and after a pour, when the wax reached it and how hot, or why none did."
    </p>
    <h3>"Try more heat"</h3>
    <p>
      "Once in a pour, Warm the die gives the molten wax {warmth}° more at the tick that's shown, "
      "though wax that has set stays set. A warmed pour is only a trial, so its seal isn't kept."
    </p>
    <h3>"Leave few scars"</h3>
    <p><Stars count={1}/>" Fill {passing_percent}% of the crest."</p>
    <p><Stars count={2}/>" Fill all of it."</p>
    <p><Stars count={3}/>" Do that with no more scars than par."</p>
  </div>
}
