// The viewer's side of the page: the tool that's chosen, and what the pointer has done with it.
import icons { Icon }
import shading { Camera2d, Vec2, vec2 }
import widgets/shortcuts
import ./hand { Gesture, Tool }
import ./look/lens

// It goes up by one each time that the viewer asks for a new web.
pub var web_number = 1

var tool = Tool.moth
var sheet_size = vec2(1, 1)
var gestures: List<Gesture> = []
var keys = shortcuts.Listener()

const commands = [
  shortcuts.Command { id: Tool.fly, label: "Drop flies", keys: "1" },
  shortcuts.Command { id: Tool.moth, label: "Drop moths", keys: "2" },
  shortcuts.Command { id: Tool.dragonfly, label: "Drop dragonflies", keys: "3" },
  shortcuts.Command { id: Tool.tickle, label: "Tickle the silk", keys: "4" },
  shortcuts.Command { id: Tool.cut, label: "Cut strands", keys: "5" },
]

pub fn show_sheet(size: Vec2) { @sheet_size = size }

pub fn camera(window: Vec2) -> Camera2d { lens.fit(@sheet_size, window) }

// Returns what has been done since the last call.
pub fn take_gestures() -> List<Gesture> {
  if @gestures.is_empty() { [] } else { replace(edit @gestures, []) }
}

pub fn press(event: PointerEvent) { @gestures.push(:press(@tool, place_of(event))) }

pub fn move(event: PointerEvent) { @gestures.push(:drag(place_of(event))) }

pub fn lift() { @gestures.push(:lift) }

pub fn press_key(event: KeyEvent) {
  if @keys.press(event, commands) is some(chosen) { @tool = chosen }
}

fn place_of(event: PointerEvent) -> Vec2 {
  window = vec2(F32(max(event.width, 1.0)), F32(max(event.height, 1.0)))
  seen = camera(window)
  seen.top_left + vec2(F32(event.x), F32(event.y)) / window * seen.size
}

table hint(chosen: Tool) -> Str {
  :fly       => "Tap the silk to drop a fly. Only its neighbors will feel it."
  :moth      => "Tap the silk to drop a moth."
  :dragonfly => "Tap the silk to drop a dragonfly. It takes half the colony to hold one."
  :tickle    => "Hold a strand to imitate prey, and lead the hunters where you like."
  :cut       => "Drag across the silk to cut it. The clues will have to go round."
}

view ToolIcon(of: Tool) {
  match of {
    :fly => <Icon name={icons.bug}/>
    :moth => <Icon name={icons.origami}/>
    :dragonfly => <Icon name={icons.fan}/>
    :tickle => <Icon name={icons.feather}/>
    :cut => <Icon name={icons.scissors}/>
  }
}

pub view Toolbar() {
  <footer>
    <p class="hint">{hint(@tool)}</p>
    <div class="tools" role="group" aria-label="Tools">
      for command in commands key command.id {
        <button
          class="ghost"
          aria-pressed={command.id == @tool}
          data-tip={command.label}
          data-tip-keys={command.keys}
          on.click={@tool = command.id}
        >
          <ToolIcon of={command.id}/>
          {command.id.label}
        </button>
      }
      <button
        class="ghost icon"
        aria-label="New web"
        data-tip="Spin a new web"
        on.click={@web_number += 1}
      >
        <Icon name={icons.refresh_cw}/>
      </button>
    </div>
  </footer>
}
