// The buttons and keys, and what they've asked of the kettle.
import icons { Icon }
import widgets/shortcuts
import ./hand { Gesture, Hand, Tool }
import ./kettle { Kettle, first_flame }
import ./metal { Flame }
import ./units { Units }

pub var tool = Tool.scratch
var flame: Flame = first_flame
var gestures: List<Gesture> = []
pub var restarts = 0
pub var shown_units = Units.metric
var listener = shortcuts.Listener()

// A `toggle` is a gesture that would undo itself if its key repeated.
type Action = pick(Tool) | turn_flame(Int) | gesture(Gesture) | toggle(Gesture) | switch_units

const commands: List<shortcuts.Command<Action>> = [
  shortcuts.Command { id: :turn_flame(5), label: "Turn the flame up", keys: "up" },
  shortcuts.Command { id: :turn_flame(-5), label: "Turn the flame down", keys: "down" },
  shortcuts.Command { id: :pick(:scratch), label: "Scratch", keys: "1" },
  shortcuts.Command { id: :pick(:ridge), label: "Ridge", keys: "2" },
  shortcuts.Command { id: :pick(:polish), label: "Polish", keys: "3" },
  shortcuts.Command { id: :gesture(:shift_aim(-1)), label: "Move the tool left", keys: "a" },
  shortcuts.Command { id: :gesture(:shift_aim(1)), label: "Move the tool right", keys: "d" },
  shortcuts.Command { id: :gesture(:mark), label: "Use the tool", keys: "s" },
  shortcuts.Command { id: :gesture(:open_tap), label: "Pour cold water", keys: "p" },
  shortcuts.Command { id: :toggle(:add_or_lift_dough), label: "Add dough, or lift out", keys: "b" },
  shortcuts.Command { id: :toggle(:flip_all), label: "Flip the bagels", keys: "f" },
  shortcuts.Command { id: :toggle(:dunk_all), label: "Hold them under, or let them up", keys: "u" },
  shortcuts.Command { id: :switch_units, label: "Switch the units", keys: "m" },
]

pub fn make(gesture: Gesture) { @gestures.push(gesture) }

pub fn press_key(event: KeyEvent) {
  action = @listener.press(event, commands) else return
  match action {
    :pick(picked) => @tool = picked
    :turn_flame(by) => @flame = (@flame + by).clamp(0, 100)
    :gesture(gesture) => make(gesture)
    :toggle(gesture) => if not event.repeat { make(gesture) }
    :switch_units => if not event.repeat {
      @shown_units = if @shown_units == :metric { :customary } else { :metric }
    }
  }
}

fn start_over() {
  @restarts += 1
  @gestures = []
  @flame = first_flame
  @tool = :scratch
}

// Passes on all that has been asked since the last frame.
pub fn apply(edit hand: Hand, edit kettle: Kettle) {
  kettle.flame = @flame
  for gesture in replace(edit @gestures, []) { hand.make(gesture, @tool, edit kettle) }
}

pub view Toolbar(is_full: Bool, has_dough: Bool) {
  <div class="toolbar">
    <label class="flame">
      <Icon name={icons.flame}/>
      <input type="range" aria-label="Flame" min="0" max="100" value={edit @flame}/>
      <output>"{@flame}%"</output>
    </label>
    <div class="segmented" role="group" aria-label="Tool for the floor">
      for choice in Tool.all {
        <button aria-pressed={@tool == choice} on.click={@tool = choice}>{choice.label}</button>
      }
    </div>
    <button disabled={is_full} on.click={make(:open_tap)}>
      <Icon name={icons.droplet}/>"Pour"
    </button>
    <button class="dough" on.click={make(:add_or_lift_dough)}>
      if has_dough { "Lift out" } else { "Add dough" }
    </button>
    <button class="ghost" on.click={start_over()}>
      <Icon name={icons.rotate_ccw}/>"Start over"
    </button>
  </div>
}

pub view UnitSwitch() {
  <div class="segmented units" role="group" aria-label="Units">
    for choice in Units.all {
      <button aria-pressed={@shown_units == choice} on.click={@shown_units = choice}>
        {choice.label}
      </button>
    }
  </div>
}

pub view Keys() {
  <details class="wide-only">
    <summary>"Keys"</summary><shortcuts.Sheet commands={commands}/>
  </details>
}
