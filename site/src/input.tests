import shading { vec2 }
import ./geometry { distance_to_line }
import ./hand { Hand }
import ./testing/screen { Screen, usual_window }
import ./world { World }

// The page, without the browser. `mouse` is in pixels, and `buttons` are those that are really
// down.
data Desk {
  input: Input,
  world: World,
  hand: Hand = Hand(),
  tool: Tool = :cut,
  window: Vec2 = usual_window,
  mouse: Vec2 = vec2(0, 0),
  buttons: Int = 0,
}

table Button | number: Int | bit: Int {
  main       | 0           | 1
  other      | 2           | 2
}

fn Desk.is_down(self, button: Button) -> Bool { (@buttons & button.bit) != 0 }

fn desk_for(take world: World, tool: Tool) -> Desk {
  var input = Input()
  input.show_sheet(world.sheet.size)
  Desk { input, world, tool }
}

fn Desk.event(self) -> PointerEvent {
  (width, height) = (F64(@window.x), F64(@window.y))
  PointerEvent { x: F64(@mouse.x), y: F64(@mouse.y), width, height, id: 1 }
}

fn Desk.point_at(edit self, x: F32, y: F32) {
  @mouse = vec2(x, y)
  @input.move(@event(), @buttons)
}

// A browser tells of the first button to go down and the last to come up. The rest come as moves.
fn Desk.toggle(edit self, button: Button) {
  (event, were) = (PointerEvent { ..@event(), button: button.number }, @buttons)
  @buttons ^= button.bit
  if were == 0 {
    @input.press(event, @tool)
  } else if @buttons == 0 {
    @input.lift(event)
  } else {
    @input.move(event, @buttons)
  }
}

fn Desk.lift_unheard(edit self, button: Button) { @buttons &= ~button.bit }

fn Desk.scroll(edit self, dy: F64) { @input.turn_wheel(PointerEvent { ..@event(), dy }) }

fn Desk.key_down(edit self, key: Str) {
  event = KeyEvent { key }
  @input.work_ring(event, @tool, @window)
  @input.work_view(event)
}

fn Desk.key_up(edit self, key: Str) { @input.lift_key(KeyEvent { key }, @window) }

fn Desk.place_at(self, pixel: Vec2) -> Vec2 {
  Screen { camera: @input.camera(@window), window: @window }.place_at(pixel)
}

// Passes the gestures on to the world, and returns them.
fn Desk.catch_up(edit self) -> List<Gesture> {
  made = @input.take_gestures()
  for gesture in made { @hand.make(gesture, edit @world) }
  made
}

// Whether some silk has been cut, and all of it was within a blade's reach of one line.
fn Desk.has_cut_only(edit self, from: Vec2, to: Vec2) -> Bool {
  _ = @catch_up()
  sheet = @world.sheet
  along = List.filled_by(101, k => from.mix(to, F32(k) / 100))
  not sheet.gaps.is_empty() and sheet.gaps.all(gap => {
    strand = sheet.web.strands[gap.strand]
    (start, end) = (sheet.drape.spots[strand.start], sheet.drape.spots[strand.end])
    along.any(at => distance_to_line(at, start, end) < 0.71)
  })
}

test "zooming out with Cut held cuts only along the move that follows" {
  var desk = desk_for(World(2, 1.6), :cut)
  desk.point_at(120, 200)
  for _ in 0..3 { desk.scroll(-500.0) }
  desk.point_at(520, 200)
  desk.toggle(:main)
  for _ in 0..6 { desk.scroll(500.0) }
  desk.point_at(520, 215)
  desk.toggle(:main)
  (from, to) = (desk.place_at(vec2(520, 200)), desk.place_at(vec2(520, 215)))
  expect desk.has_cut_only(from, to) and (to - from).length() < 5
}

test "the arrows and 0 do nothing while Space holds Cut, and pan again afterward" {
  var desk = desk_for(World(2, 1.6), :cut)
  desk.key_down("+")
  seen = desk.input.camera(desk.window)
  for key in [" ", "ArrowRight", "ArrowRight", "0", "s"] {
    desk.key_down(key)
    expect desk.input.camera(desk.window) == seen
  }

  desk.key_up(" ")
  expect desk.has_cut_only(desk.place_at(vec2(320, 200)), desk.place_at(vec2(320, 210)))

  desk.key_down("ArrowRight")
  expect desk.input.camera(desk.window).top_left.x > seen.top_left.x + 5
}

test "a stroke ends where it last was when its button comes up, heard or not" {
  var desk = desk_for(World(2, 1.6), :cut)
  desk.point_at(200, 200)
  desk.toggle(:main)
  desk.point_at(225, 200)
  is_other_down = each(false, true)
  if is_other_down { desk.toggle(:other) }
  if is_other_down and each(false, true) { desk.toggle(:main) } else { desk.lift_unheard(:main) }
  desk.point_at(425, 200)
  if is_other_down { desk.toggle(:other) }
  expect desk.has_cut_only(desk.place_at(vec2(200, 200)), desk.place_at(vec2(225, 200)))

  var twin = copy desk.world
  desk.toggle(:main)
  desk.point_at(425, 260)
  desk.toggle(:main)
  _ = desk.catch_up()
  twin.cut(desk.place_at(vec2(425, 200)), desk.place_at(vec2(425, 260)))
  expect desk.world.sheet == twin.sheet
}

test "a pan goes on while any button is down, and ends with the last" {
  var desk = desk_for(World(1, 1.6, area: 600), :moth)
  button = each(Button.all)
  desk.key_down("+")
  desk.point_at(200, 200)
  before = desk.input.camera(desk.window)
  desk.toggle(button)
  desk.point_at(225, 200)
  panned = desk.input.camera(desk.window)
  desk.lift_unheard(button)
  desk.point_at(425, 200)
  _ = desk.catch_up()
  expect before != panned and desk.input.camera(desk.window) == panned
  expect desk.world.insects.is_empty()
}

test "a tap works as usual though the lift before it was missed" {
  var desk = desk_for(World(1, 1.6, area: 600), each(Tool.all))
  desk.point_at(320, 200)
  desk.toggle(:main)
  desk.lift_unheard(:main)
  desk.tool = :fly
  for _ in 0..2 { desk.toggle(:main) }
  _ = desk.catch_up()
  expect desk.world.insects.size == 1 and desk.world.sheet.gaps.is_empty()
}

test "a mouse that's passing over doesn't lift a finger on the screen, or Space" {
  var desk = desk_for(World(1, 1.6, area: 600), :tickle)
  finger = finger_at(2, 320.0, 200.0)
  if each(false, true) { desk.input.press(finger, :tickle) } else { desk.key_down(" ") }
  desk.point_at(100, 100)
  _ = desk.catch_up()
  expect desk.world.tickle?.at == desk.place_at(vec2(320, 200))
}

test "a pointer's lift ends Space's stroke, but the view waits for Space before it glides" {
  var desk = desk_for(World(1, 1.6, area: 600), :tickle)
  desk.input.start_glide(vec2(5, 5), desk.window)
  seen = desk.input.camera(desk.window)
  desk.key_down(" ")
  desk.input.lift(desk.event())
  desk.input.glide_after(vec2(5, 5), vec2(0.5, 0.5), 0.2, desk.window)
  _ = desk.catch_up()
  expect desk.world.tickle is none and desk.input.camera(desk.window) == seen

  desk.key_up(" ")
  desk.input.glide_after(vec2(5, 5), vec2(0.5, 0.5), 0.2, desk.window)
  expect desk.input.camera(desk.window) != seen
}

fn finger_at(id: Int, x: F64, y: F64) -> PointerEvent {
  PointerEvent { x, y, width: 640.0, height: 400.0, touch: true, id }
}

test "a second finger turns a cut into a pinch, and the one that's left cuts no more" {
  var desk = desk_for(World(2, 1.6), :cut)
  var twin = copy desk.world
  (from, to) = (desk.place_at(vec2(200, 200)), desk.place_at(vec2(225, 200)))
  whole = desk.input.camera(desk.window)
  desk.input.press(finger_at(1, 200.0, 200.0), :cut)
  desk.input.move(finger_at(1, 225.0, 200.0), 1)
  desk.input.press(finger_at(2, 325.0, 200.0), :cut)
  desk.input.move(finger_at(2, 425.0, 200.0), 1)
  expect desk.input.camera(desk.window).size == whole.size / 2

  desk.input.lift(finger_at(2, 425.0, 200.0))
  desk.input.move(finger_at(1, 225.0, 260.0), 1)
  desk.input.lift(finger_at(1, 225.0, 260.0))
  twin.cut(from, to)
  expect desk.has_cut_only(from, to) and desk.world.sheet == twin.sheet
}

type Key = plus | minus | zero | left | down | w | d

table Key.text(self) -> Str {
  :plus  => "+"
  :minus => "-"
  :zero  => "0"
  :left  => "ArrowLeft"
  :down  => "ArrowDown"
  :w     => "w"
  :d     => "d"
}

// A pointer that's down can leave the window. A `glide` is one frame of following a spider.
type Act =
  | choose(Tool)
  | point_at(x: i8, y: i8)
  | nudge
  | toggle(Button)
  | lift_unheard(Button)
  | space
  | scroll(is_in: Bool)
  | key(Key)
  | follow(x: i8, y: i8)
  | glide(x: i8, y: i8)
  | settle
  | resize(is_wide: Bool)

// A press of Cut or Tickle, which was last at a pixel of a window, and so at a place in the world.
data Touch { tool: Tool, is_by_mouse: Bool, at: Vec2, pixel: Vec2, window: Vec2 }

// Someone at the desk, who knows what they're really pressing.
data Player { desk: Desk, is_space_down: Bool = false, touch: Touch? = none }

fn Player.act(edit self, act: Act) {
  (was_pressing, seen) = (@desk.is_down(:main), @desk.input.camera(@desk.window))
  edit desk = @desk
  match act {
    :choose(tool) => desk.tool = tool
    :point_at(x, y) => desk.point_at(320 + F32(x) * 3, 200 + F32(y) * 2)
    :nudge => desk.point_at(desk.mouse.x + 2, desk.mouse.y)
    :toggle(button) => desk.toggle(button)
    :lift_unheard(button) => desk.lift_unheard(button)
    :space => {
      if @is_space_down { desk.key_up(" ") } else { desk.key_down(" ") }
      @is_space_down = not @is_space_down
    }
    :scroll(is_in) => desk.scroll(if is_in { -500.0 } else { 500.0 })
    :key(key) => desk.key_down(key.text())
    :follow(x, y) => desk.input.start_glide(vec2(F32(x), F32(y)) / 8, desk.window)
    :glide(x, y) =>
      desk.input.glide_after(vec2(F32(x), F32(y)) / 8, vec2(0.7, 0.5), 0.2, desk.window)
    :settle => desk.input.settle(0.05)
    :resize(is_wide) => desk.window = if is_wide { vec2(640, 400) } else { vec2(400, 640) }
  }

  is_by_mouse = act is :point_at(_, _) | :nudge | :toggle(_)
  for gesture in @desk.catch_up() {
    // The mouse does nothing without its main button, and taps only as that comes up.
    if is_by_mouse and gesture is not :lift {
      expect if gesture is :tap(_) {
        was_pressing and act == :toggle(:main)
      } else {
        @desk.is_down(:main)
      }
    }

    @note(gesture, is_by_mouse)
  }

  if is_by_mouse and not @desk.is_down(:main) { expect @touch?.is_by_mouse != true }
  if is_by_mouse and @desk.buttons == 0 { expect @desk.input.camera(@desk.window) == seen }
  expect (@desk.world.tickle is not none) == (@touch?.tool == :tickle)
  if @touch is some(touch) and touch.window == @desk.window {
    expect is_near(@desk.place_at(touch.pixel), touch.at)
  }
}

fn is_near(one: Vec2, other: Vec2) -> Bool { (one - other).length() < 0.01 }

fn Player.note(edit self, gesture: Gesture, is_by_mouse: Bool) {
  (pixel, window) =
    (if is_by_mouse { @desk.mouse } else { @desk.input.ring * @desk.window }, @desk.window)
  match gesture {
    :press(tool, at) => {
      expect is_near(at, @desk.place_at(pixel))
      @touch = if tool is :cut | :tickle {
        Touch { tool, is_by_mouse, at, pixel, window }
      } else {
        none
      }
    }
    :drag(at) => if @touch is some(last) {
      // The line that's stroked in the world is the one that was drawn on the screen.
      expect is_near(last.at, @desk.place_at(last.pixel)) and is_near(at, @desk.place_at(pixel))
      @touch = Touch { ..last, at, pixel, window }
    }
    :tap(_) => {}
    :lift => @touch = none
  }
}

test "whatever happens, a tool works only while it's pressed, and only where it's stroked" (
  first: List<Act>,
  then: List<Act>,
) {
  set_time_limit(120s)
  var player = Player { desk: desk_for(World(1, 1.6, area: 600), :cut) }
  for act in first + [Act.choose(each(:cut, :tickle)), each(Act.toggle(:main), Act.space)] + then {
    player.act(act)
  }
}
