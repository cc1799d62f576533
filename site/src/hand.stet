// The keeper's hand on the glass: a press feeds, keeps a shell or drops a pellet, and a drag slides
// a cave.
import ./art/aim { Aim }
import ./art/pen { Point, point }
import ./art/stage
import ./session
import ./show

// A press that moves more pixels than this on the screen is a drag, and not a click.
const slack = 10.0

// `aim` is what was under the pointer when it went down, since a crayfish may walk out from under
// it. `cave` is the one that a drag would slide.
data Press { pointer: Int, start: Point, aim: Aim, cave: Size?, cave_x: Int, is_drag: Bool = false }

var press: Press? = none
pub var hover: Point? = none

pub live aimed_at = match (@press, @hover) {
  (some(held), _) => some(held.aim)
  (none, some(at)) => some(aim.aim_at(at, session.tank, show.puppets))
  (none, none) => none
}

// What was being held may not be in the next game's tank.
task forget_press {
  restart on session.game_number

  let_go()
}

fn point_of(event: PointerEvent) -> Point { point(event.x, event.y) * (stage.width / event.width) }

fn Press.is_drag_by(self, event: PointerEvent) -> Bool {
  pixels = (point_of(event) - @start).length() * event.width / stage.width
  @is_drag or pixels.round() > slack
}

pub fn press_down(event: PointerEvent) {
  if event.button != 0 or @press is not none { return }
  start = point_of(event)
  target = aim.aim_at(start, session.tank, show.puppets)
  cave = aim.cave_to_drag(start, session.tank, show.puppets)
  cave_x = if cave is some(which) { session.tank.caves[which].x } else { 0 }
  @press = Press { pointer: event.id, start, aim: target, cave, cave_x }
}

pub fn move(event: PointerEvent) {
  at = point_of(event)
  if not event.touch { @hover = at }
  held = @press else return
  if held.pointer != event.id or not held.is_drag_by(event) { return }
  @press = Press { ..held, is_drag: true }
  if held.cave is some(which) {
    session.slide_cave(which, held.cave_x + (at.x - held.start.x).to_int_clamped(-2000, 2000))
  }
}

pub fn lift(event: PointerEvent) {
  held = @press else return
  if held.pointer != event.id { return }
  @press = none

  // The page may have scrolled since the pointer last moved.
  if held.is_drag_by(event) { return }
  match held.aim {
    :crayfish(who) => session.feed(who)
    :shell(which) => session.display_shell(which)
    :gravel(spot) => session.drop_pellet(spot)
    :cave(_) => {}
  }
}

pub fn let_go() { @press = none }
pub fn leave() { @hover = none }
