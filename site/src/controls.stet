// The viewer's side of the page: the tool that's chosen, and what has been done with it.
import browser
import icons { Icon }
import page
import shading { Camera2d, Vec2, vec2 }
import widgets/shortcuts
import ./card
import ./hand { Gesture, Tool }
import ./input { Input }

// It goes up by one each time that the viewer asks for a new web.
pub var web_number = 1

var tool = Tool.moth
var viewer = Input()
var keys = shortcuts.Listener()

live shown_ring = @viewer.shown_ring()

const commands = [
  shortcuts.Command { id: Tool.fly, label: "Drop flies", keys: "1" },
  shortcuts.Command { id: Tool.moth, label: "Drop moths", keys: "2" },
  shortcuts.Command { id: Tool.dragonfly, label: "Drop dragonflies", keys: "3" },
  shortcuts.Command { id: Tool.tickle, label: "Tickle the silk", keys: "4" },
  shortcuts.Command { id: Tool.cut, label: "Cut strands", keys: "5" },
  shortcuts.Command { id: Tool.follow, label: "Follow a spider", keys: "6" },
]

pub fn show_sheet(size: Vec2) { @viewer.show_sheet(size) }

pub fn camera(window: Vec2) -> Camera2d { @viewer.camera(window) }

pub fn start_glide(after: Vec2) { @viewer.start_glide(after, window_size()) }

// The page calls this on each frame, with the place of the spider that's being followed, if any.
pub fn glide(after: Vec2?, seconds: F64) {
  at = after else return @viewer.settle(seconds)
  if middle_of_clearing() is some(middle) {
    @viewer.glide_after(at, middle, seconds, window_size())
  }
}

// The middle of the space that the panel, the card and the tools leave, in windows. It's none until
// the card has been drawn.
fn middle_of_clearing() -> Vec2? {
  (header, footer) = (try page.rect("header"), try page.rect("footer"))
  followed = try page.rect(".followed")
  is_beside = followed.y < footer.y
  left = if is_beside { followed.x + followed.width } else { 0.0 }
  (vec2(F32(left) + window_size().x, F32(header.y + header.height + footer.y)) / 2) / window_size()
}

pub fn take_gestures() -> List<Gesture> { @viewer.take_gestures() }

pub fn press(event: PointerEvent) { @viewer.press(event, @tool) }

pub fn move(event: PointerEvent) { @viewer.move(event, buttons_of(event)) }

// A mouse whose lift was missed may next be seen over the tools or the card.
pub fn check_buttons(event: PointerEvent) { @viewer.check_buttons(event, buttons_of(event)) }

fn buttons_of(event: PointerEvent) -> Int {
  browser.event_of(event.handle)?.as<MouseEvent>()?.buttons else panic("a move has buttons")
}

pub fn lift(event: PointerEvent) { @viewer.lift(event) }

pub fn cancel(event: PointerEvent) { @viewer.cancel(event) }

pub fn turn_wheel(event: PointerEvent) {
  event.prevent_default()
  @viewer.turn_wheel(event)
}

pub fn press_key(event: KeyEvent) {
  if @keys.press(event, commands) is some(chosen) { @tool = chosen }
  @viewer.work_view(event)
}

// The canvas calls this, so Space is left to a button that has the focus.
pub fn work_ring(event: KeyEvent) { @viewer.work_ring(event, @tool, window_size()) }

pub fn lift_key(event: KeyEvent) { @viewer.lift_key(event, window_size()) }

pub fn put_ring_away() { @viewer.put_ring_away() }

fn window_size() -> Vec2 {
  (width, height) = Window.size()
  vec2(F32(max(width, 1)), F32(max(height, 1)))
}

pub table hint(chosen: Tool) -> Str {
  :fly       => "Tap the silk to drop a fly. Only its neighbors will feel it."
  :moth      => "Tap the silk to drop a moth. Scroll or pinch to look closer."
  :dragonfly => "Tap the silk to drop a dragonfly. It takes half the colony to hold one."
  :tickle    => "Hold a strand to imitate prey, or stroke the silk to stir the spiders."
  :cut       => "Drag across the silk to cut it. The clues will have to go round."
  :follow    => "Tap a spider to follow it, and see why it runs or holds still."
}

view ToolIcon(of: Tool) {
  match of {
    :fly => <Icon name={icons.bug}/>
    :moth => <Icon name={icons.origami}/>
    :dragonfly => <Icon name={icons.fan}/>
    :tickle => <Icon name={icons.feather}/>
    :cut => <Icon name={icons.scissors}/>
    :follow => <Icon name={icons.locate_fixed}/>
  }
}

pub view Toolbar() {
  if @shown_ring is some(ring) {
    <div class="ring" style.left="{F64(ring.x) * 100.0}%" style.top="{F64(ring.y) * 100.0}%"></div>
  }
  <footer>
    if @shown_ring is not none {
      <p class="hint">"W, A, S and D move the ring. Tap or hold Space to use the tool there."</p>
    }
    <p class="hint">{hint(@tool)}</p>
    <card.Card/>
    <div class="tools" role="group" aria-label="Tools">
      for command in commands key command.id {
        <button
          class="ghost"
          aria-pressed={command.id == @tool}
          data-tip={command.label}
          data-tip-keys={command.keys}
          on.click={@tool = command.id}
        >
          <ToolIcon of={command.id}/>
          {command.id.label}
        </button>
      }
      <button
        class="ghost icon"
        aria-label="New web"
        data-tip="Spin a new web"
        on.click={@web_number += 1}
      >
        <Icon name={icons.refresh_cw}/>
      </button>
    </div>
  </footer>
}
