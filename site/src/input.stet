// Turns what the pointer and the keys do into moves of the view, and gestures for the hand.
// A `window` is the window's size in pixels, and points and motions are measured in windows.
import shading { Camera2d, Vec2, saturate, vec2 }
import extra/gestures { Motion, Pointers }
import ./hand { Gesture, Tool }
import ./look/lens
import ./zoom { Zoom, all_the_way_out }

const ring_step: F32 = 0.025

// The main button's bit, in the browser's set of the buttons that are down.
const main_button = 1

// What the viewer asks of the view. A pinch is a zoom, even when it only shifts the picture.
type ViewMove = pan(Motion) | zoom(Motion) | zoom_right_out

// The ring is a point that stands in for the pointer, for someone with a keyboard.
type Presser = pointer | ring

// A press of Cut or Tickle, and where on the screen it was last.
data Stroke { tool: Tool, point: Vec2, window: Vec2 }

// Whatever is being pressed. Only Cut and Tickle have a stroke, since the rest wait for a tap.
data Press { by: Presser, stroke: Stroke? }

// A pinch lasts until its last finger is lifted, since the two never leave together.
pub type Input {
  sheet_size: Vec2 = vec2(1, 1),
  zoom: Zoom = Zoom(),
  pointers: Pointers = Pointers.new(),
  is_pinch: Bool = false,
  pressed: Press? = none,
  ring: Vec2 = vec2(0.5, 0.5),
  is_ring_shown: Bool = false,
  pending: List<Gesture> = [],
}

pub fn Input.new() -> Input { Input {} }

pub fn Input.show_sheet(edit self, size: Vec2) { (@sheet_size, @zoom) = (size, Zoom()) }

pub fn Input.camera(self, window: Vec2) -> Camera2d { @zoom.crop(lens.fit(@sheet_size, window)) }

pub fn Input.shown_ring(self) -> Vec2? {
  if @is_ring_shown { @ring } else { none }
}

// Returns what has been done since the last call.
pub fn Input.take_gestures(edit self) -> List<Gesture> { replace(edit @pending, []) }

pub fn Input.start_glide(edit self, after: Vec2, window: Vec2) {
  @zoom.start_glide(@point_of(after, window))
}

// Brings a place in the world nearer to a point.
pub fn Input.glide_after(edit self, after: Vec2, to: Vec2, seconds: F64, window: Vec2) {
  if @pressed is none { @zoom.glide_after(@point_of(after, window), to, seconds) }
}

pub fn Input.settle(edit self, seconds: F64) {
  if @pressed is none { @zoom.settle(seconds) }
}

pub fn Input.turn_wheel(edit self, event: PointerEvent) {
  @move_view(:zoom(in_windows(gestures.wheel(event, always_zooms: true), event)))
}

// The arrows pan, `+` and `-` zoom, and `0` goes all the way out.
pub fn Input.work_view(edit self, event: KeyEvent) {
  // extra/gestures would leave these keys to whatever has the focus, but nothing here wants them.
  // In a frame of 1 by 1, its motion comes out in windows.
  motion = gestures.key(KeyEvent { ..event, target_is_self: true }, 1.0, 1.0) else return
  @move_view(
    if event.key == "0" {
      :zoom_right_out
    } else if has_shifted(motion) {
      :pan(motion)
    } else {
      :zoom(motion)
    }
  )
}

// Panning stops a glide, and zooming keeps to its spider. But what's under a tool stays there.
fn Input.move_view(edit self, move: ViewMove) {
  if @pressed?.stroke is some(stroke) {
    if move is :zoom(motion) { @zoom.scale_in_place(stroke.point, motion.scale) }
    return
  }

  match move {
    :pan(motion) => {
      @zoom.stop_glide()
      @zoom.apply(motion)
    }
    :zoom(motion) => if not @zoom_about_spider(motion.scale) { @zoom.apply(motion) }
    :zoom_right_out => if not @zoom_about_spider(all_the_way_out) { @zoom.show_whole() }
  }
}

// Returns false, and does nothing, unless the view is gliding and no tool is holding it still.
fn Input.zoom_about_spider(edit self, by: F64) -> Bool {
  @pressed is none and @zoom.scale_about_glide(by)
}

// A second finger turns whatever the first was doing into a pinch.
pub fn Input.press(edit self, event: PointerEvent, tool: Tool) {
  @put_ring_away()
  @lift_tool()
  @pointers.press(event)
  @is_pinch = @pointers.count() > 1
  if @is_pinch or event.button != 0 { return }
  @press_tool(:pointer, tool, point_in(event), window_of(event))
}

// A browser only tells of the last button's lift, and may not even then. So each move of a mouse
// has to say which buttons are still down.
pub fn Input.check_buttons(edit self, event: PointerEvent, buttons: Int) {
  if event.touch or (buttons & main_button) != 0 { return }
  var others = copy @pointers
  others.cancel(event)

  // A mouse that's only passing over leaves a finger or Space alone.
  if others.count() == @pointers.count() { return }

  // Another button can carry on with a pan, but it doesn't turn a stroke into one.
  if buttons == 0 or @pressed?.stroke is not none { @pointers = others }
  @lift_tool()
}

// A drag moves the view, unless the tool has a use for it.
pub fn Input.move(edit self, event: PointerEvent, buttons: Int) {
  @check_buttons(event, buttons)
  motion = @pointers.move(event) else return
  if @pressed?.stroke is not none {
    @stroke_to(point_in(event), window_of(event))
  } else if has_shifted(motion) and not @is_pinch {
    @move_view(:pan(in_windows(motion, event)))
  } else {
    @move_view(:zoom(in_windows(motion, event)))
  }
}

pub fn Input.lift(edit self, event: PointerEvent) {
  if @pointers.lift(event) and event.button == 0 and @pressed?.by == :pointer {
    @pending.push(:tap(@place_at(point_in(event), window_of(event))))
  }

  @lift_pointer()
}

pub fn Input.cancel(edit self, event: PointerEvent) {
  @pointers.cancel(event)
  @lift_pointer()
}

// A pointer that went down elsewhere can come up here while Space is down. That ends Space's
// stroke, but its press lasts until the key comes up.
fn Input.lift_pointer(edit self) {
  is_space_down = @pressed?.by == :ring
  @lift_tool()
  if is_space_down { @pressed = Press { by: :ring, stroke: none } }
}

fn Input.press_tool(edit self, by: Presser, tool: Tool, point: Vec2, window: Vec2) {
  stroke = if tool is :tickle | :cut { Stroke { tool, point, window } } else { none }
  @pressed = Press { by, stroke }
  @pending.push(:press(tool, @place_at(point, window)))
}

// A window that changes its size moves the silk, so the stroke has to start afresh.
fn Input.stroke_to(edit self, point: Vec2, window: Vec2) {
  Press { by, stroke: some(last) } = @pressed else return
  if window != last.window { return @press_tool(by, last.tool, point, window) }
  @pressed = Press { by, stroke: Stroke { ..last, point } }
  @pending.push(:drag(@place_at(point, window)))
}

fn Input.lift_tool(edit self) {
  @pressed = none
  @pending.push(:lift)
}

table ring_heading(pressed: Str) -> Vec2? {
  "w"  => vec2(0, -1)
  "a"  => vec2(-1, 0)
  "s"  => vec2(0, 1)
  "d"  => vec2(1, 0)
  else => none
}

pub fn Input.work_ring(edit self, event: KeyEvent, tool: Tool, window: Vec2) {
  if event.ctrl or event.meta or event.alt or @pointers.count() > 0 { return }
  if ring_heading(event.key.lower_ascii()) is some(heading) {
    (@ring, @is_ring_shown) = ((@ring + heading * ring_step).map(saturate), true)
    @stroke_to(@ring, window)
  } else if event.key == " " and not event.repeat {
    @is_ring_shown = true
    @press_tool(:ring, tool, @ring, window)
  }
}

pub fn Input.lift_key(edit self, event: KeyEvent, window: Vec2) {
  // Only a Tab that has brought the focus to the canvas is let go there.
  if event.key == "Tab" { @is_ring_shown = true }
  if event.key == " " and @pressed?.by == :ring {
    @pending.push(:tap(@place_at(@ring, window)))
    @lift_tool()
  }
}

pub fn Input.put_ring_away(edit self) {
  if @pressed?.by == :ring { @lift_tool() }
  @is_ring_shown = false
}

fn window_of(event: PointerEvent) -> Vec2 {
  vec2(F32(max(event.width, 1.0)), F32(max(event.height, 1.0)))
}

fn point_in(event: PointerEvent) -> Vec2 { vec2(F32(event.x), F32(event.y)) / window_of(event) }

// A pointer's motion comes in pixels.
fn in_windows(motion: Motion, event: PointerEvent) -> Motion {
  Motion {
    ..motion,
    x: motion.x / event.width,
    y: motion.y / event.height,
    dx: motion.dx / event.width,
    dy: motion.dy / event.height,
  }
}

fn has_shifted(motion: Motion) -> Bool { (motion.dx, motion.dy) != (0.0, 0.0) }

// The point at which a place is seen when the view is all the way out.
fn Input.point_of(self, at: Vec2, window: Vec2) -> Vec2 {
  whole = lens.fit(@sheet_size, window)
  (at - whole.top_left) / whole.size
}

// The place in the world that's seen at a point.
fn Input.place_at(self, point: Vec2, window: Vec2) -> Vec2 {
  seen = @camera(window)
  seen.top_left + point * seen.size
}
