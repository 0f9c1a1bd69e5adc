// The viewer's side of the page: the tool that's chosen, and what has been done with it.
import icons { Icon }
import page
import shading { Camera2d, Vec2, saturate, vec2 }
import extra/gestures { Motion }
import widgets/shortcuts
import ./card
import ./hand { Gesture, Tool }
import ./look/lens
import ./zoom { Zoom }

// It goes up by one each time that the viewer asks for a new web.
pub var web_number = 1

var tool = Tool.moth
var sheet_size = vec2(1, 1)
var zoom = Zoom()
var pointers = gestures.Pointers.new()

// The tool that the pointer was pressed with. Choosing another doesn't change it.
var held: Tool? = none

// A pinch lasts until its last finger is lifted, since the two never leave together.
var is_pinch = false
var pending: List<Gesture> = []
var keys = shortcuts.Listener()

// The ring stands in for the pointer, for someone with a keyboard. Its place is in windows.
var ring = vec2(0.5, 0.5)
var is_ring_shown = false
var is_ring_pressed = false

const ring_step: F32 = 0.025

const commands = [
  shortcuts.Command { id: Tool.fly, label: "Drop flies", keys: "1" },
  shortcuts.Command { id: Tool.moth, label: "Drop moths", keys: "2" },
  shortcuts.Command { id: Tool.dragonfly, label: "Drop dragonflies", keys: "3" },
  shortcuts.Command { id: Tool.tickle, label: "Tickle the silk", keys: "4" },
  shortcuts.Command { id: Tool.cut, label: "Cut strands", keys: "5" },
  shortcuts.Command { id: Tool.follow, label: "Follow a spider", keys: "6" },
]

pub fn show_sheet(size: Vec2) { (@sheet_size, @zoom) = (size, Zoom()) }

pub fn camera(window: Vec2) -> Camera2d { @zoom.crop(lens.fit(@sheet_size, window)) }

pub fn start_glide(after: Vec2) { @zoom.start_glide(point_of(after)) }

// The page calls this on each frame, with the place of the spider that's being followed, if any.
pub fn glide(after: Vec2?, seconds: F64) {
  if is_tool_pressed() { return }
  at = after else return @zoom.settle(seconds)
  if middle_of_clearing() is some(middle) { @zoom.glide_after(point_of(at), middle, seconds) }
}

fn is_tool_pressed() -> Bool {
  @is_ring_pressed or (@held is not none and @pointers.count() > 0)
}

// The middle of the space that the panel, the card and the tools leave, in windows. It's none until
// the card has been drawn.
fn middle_of_clearing() -> Vec2? {
  (header, footer) = (try page.rect("header"), try page.rect("footer"))
  followed = try page.rect(".followed")
  is_beside = followed.y < footer.y
  left = if is_beside { followed.x + followed.width } else { 0.0 }
  (vec2(F32(left) + window_size().x, F32(header.y + header.height + footer.y)) / 2) / window_size()
}

// Panning stops a glide, and zooming keeps to its spider. But what's under a tool stays there.
fn move_view(motion: Motion, width: F64, height: F64) {
  is_pan = motion.scale == 1.0 and (motion.dx, motion.dy) != (0.0, 0.0)
  if is_pan and not (@is_pinch and motion.pointer_count > 0) { @zoom.stop_glide() }
  if is_tool_pressed() or not @zoom.scale_glide(motion.scale) {
    @zoom.follow(motion, width, height)
  }
}

// Returns what has been done since the last call.
pub fn take_gestures() -> List<Gesture> {
  if @pending.is_empty() { [] } else { replace(edit @pending, []) }
}

// A second finger turns whatever the first was doing into a pinch.
pub fn press(event: PointerEvent) {
  put_ring_away()
  @pointers.press(event)
  @is_pinch = @pointers.count() > 1
  @held = if @pointers.count() == 1 and event.button == 0 { @tool } else { none }
  @pending.push(if @held is some(pressed) { :press(pressed, place_of(event)) } else { :lift })
}

// A drag moves the view, unless the tool has a use for it.
pub fn move(event: PointerEvent) {
  motion = @pointers.move(event) else return
  if @held is some(:tickle | :cut) {
    @pending.push(:drag(place_of(event)))
  } else {
    move_view(motion, event.width, event.height)
  }
}

pub fn lift(event: PointerEvent) {
  if @pointers.lift(event) and @held is not none { @pending.push(:tap(place_of(event))) }
  @pending.push(:lift)
}

pub fn cancel(event: PointerEvent) {
  @pointers.cancel(event)
  @pending.push(:lift)
}

pub fn turn_wheel(event: PointerEvent) {
  event.prevent_default()
  move_view(gestures.wheel(event, always_zooms: true), event.width, event.height)
}

pub fn press_key(event: KeyEvent) {
  if @keys.press(event, commands) is some(chosen) { @tool = chosen }

  // extra/gestures would leave these keys to whatever has the focus, but nothing here wants them.
  for_the_page = KeyEvent { ..event, target_is_self: true }
  if gestures.key(for_the_page, 1.0, 1.0) is some(motion) { move_view(motion, 1.0, 1.0) }
}

table ring_heading(pressed: Str) -> Vec2? {
  "w"  => vec2(0, -1)
  "a"  => vec2(-1, 0)
  "s"  => vec2(0, 1)
  "d"  => vec2(1, 0)
  else => none
}

// The canvas calls this, so Space is left to a button that has the focus.
pub fn work_ring(event: KeyEvent) {
  if event.ctrl or event.meta or event.alt or @pointers.count() > 0 { return }
  if ring_heading(event.key.lower_ascii()) is some(heading) {
    (@ring, @is_ring_shown) = ((@ring + heading * ring_step).map(saturate), true)
    if @is_ring_pressed { @pending.push(:drag(place_of_ring())) }
  } else if event.key == " " and not event.repeat {
    (@is_ring_shown, @is_ring_pressed) = (true, true)
    @pending.push(:press(@tool, place_of_ring()))
  }
}

pub fn lift_key(event: KeyEvent) {
  // Only a Tab that has brought the focus to the canvas is let go there.
  if event.key == "Tab" { @is_ring_shown = true }
  if event.key == " " and @is_ring_pressed {
    @is_ring_pressed = false
    @pending.extend([Gesture.tap(place_of_ring()), :lift])
  }
}

pub fn put_ring_away() {
  if @is_ring_pressed { @pending.push(:lift) }
  (@is_ring_shown, @is_ring_pressed) = (false, false)
}

fn place_of(event: PointerEvent) -> Vec2 {
  window = vec2(F32(max(event.width, 1.0)), F32(max(event.height, 1.0)))
  place_at(vec2(F32(event.x), F32(event.y)) / window, window)
}

fn place_of_ring() -> Vec2 { place_at(@ring, window_size()) }

fn window_size() -> Vec2 {
  (width, height) = Window.size()
  vec2(F32(max(width, 1)), F32(max(height, 1)))
}

// The point at which a place is seen when the view is all the way out, in windows.
fn point_of(at: Vec2) -> Vec2 {
  whole = lens.fit(@sheet_size, window_size())
  (at - whole.top_left) / whole.size
}

// The place in the world that's seen at a point, which is measured in windows.
fn place_at(point: Vec2, window: Vec2) -> Vec2 {
  seen = camera(window)
  seen.top_left + point * seen.size
}

table hint(chosen: Tool) -> Str {
  :fly       => "Tap the silk to drop a fly. Only its neighbors will feel it."
  :moth      => "Tap the silk to drop a moth. Scroll or pinch to look closer."
  :dragonfly => "Tap the silk to drop a dragonfly. It takes half the colony to hold one."
  :tickle    => "Hold a strand to imitate prey, or stroke the silk to stir the spiders."
  :cut       => "Drag across the silk to cut it. The clues will have to go round."
  :follow    => "Tap a spider to follow it, and see why it runs or holds still."
}

view ToolIcon(of: Tool) {
  match of {
    :fly => <Icon name={icons.bug}/>
    :moth => <Icon name={icons.origami}/>
    :dragonfly => <Icon name={icons.fan}/>
    :tickle => <Icon name={icons.feather}/>
    :cut => <Icon name={icons.scissors}/>
    :follow => <Icon name={icons.locate_fixed}/>
  }
}

pub view Toolbar() {
  if @is_ring_shown {
    <div
      class="ring"
      style.left="{F64(@ring.x) * 100.0}%"
      style.top="{F64(@ring.y) * 100.0}%"
    ></div>
  }
  <footer>
    if @is_ring_shown {
      <p class="hint">"W, A, S and D move the ring. Tap or hold Space to use the tool there."</p>
    }
    <p class="hint">{hint(@tool)}</p>
    <card.Card/>
    <div class="tools" role="group" aria-label="Tools">
      for command in commands key command.id {
        <button
          class="ghost"
          aria-pressed={command.id == @tool}
          data-tip={command.label}
          data-tip-keys={command.keys}
          on.click={@tool = command.id}
        >
          <ToolIcon of={command.id}/>
          {command.id.label}
        </button>
      }
      <button
        class="ghost icon"
        aria-label="New web"
        data-tip="Spin a new web"
        on.click={@web_number += 1}
      >
        <Icon name={icons.refresh_cw}/>
      </button>
    </div>
  </footer>
}
