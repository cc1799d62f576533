// The keeper's hand on the glass: a press feeds, keeps a shell or drops a pellet, and a drag slides
// a cave.
import ./art/aim { Aim }
import ./art/pen { Point, point }
import ./art/stage
import ./session
import ./show

// A press that moves more pixels than this on the screen is a drag, and not a click.
const slack = 10.0

// A cave that a drag would slide, and where it stood when the pointer went down.
data Grip { cave: Size, from_x: Int }

// A click goes to `aim`, which is settled as the pointer goes down, since a crayfish may walk out
// from under it. A drag goes to `grip`, and can hold a cave through its occupant's tail.
data Press { pointer: Int, start: Point, aim: Aim, grip: Grip?, is_drag: Bool = false }

var press: Press? = none
pub var hover: Point? = none

pub live aimed_at = match (@press, @hover) {
  (some(held), _) => some(held.aim)
  (none, some(at)) => some(aim.aim_at(at, session.tank, show.puppets))
  (none, none) => none
}

// What was being held may not be in the next game's tank.
task forget_press {
  restart on session.game_number

  let_go()
}

fn point_of(event: PointerEvent) -> Point { point(event.x, event.y) * (stage.width / event.width) }

fn Press.is_drag_by(self, event: PointerEvent) -> Bool {
  pixels = (point_of(event) - @start).length() * event.width / stage.width
  @is_drag or pixels.round() > slack
}

pub fn press_down(event: PointerEvent) {
  if event.button != 0 or @press is not none { return }
  start = point_of(event)
  target = aim.aim_at(start, session.tank, show.puppets)
  @press = Press { pointer: event.id, start, aim: target, grip: grip_at(start) }
}

fn grip_at(at: Point) -> Grip? {
  cave = try aim.cave_to_drag(at, session.tank, show.puppets)
  Grip { cave, from_x: session.tank.caves[cave].x }
}

pub fn move(event: PointerEvent) {
  at = point_of(event)
  if not event.touch { @hover = at }
  held = @press else return
  if held.pointer != event.id or not held.is_drag_by(event) { return }
  @press = Press { ..held, is_drag: true }
  if held.grip is some(grip) {
    session.slide_cave(grip.cave, grip.from_x + (at.x - held.start.x).to_int_clamped(-2000, 2000))
  }
}

pub fn lift(event: PointerEvent) {
  held = @press else return
  if held.pointer != event.id { return }
  @press = none

  // The page may have scrolled since the pointer last moved.
  if held.is_drag_by(event) { return }
  match held.aim {
    :crayfish(who) => session.feed(who)
    :shell(which) => session.display_shell(which)
    :gravel(spot) => session.drop_pellet(spot)
    :cave(_) => {}
  }
}

pub fn let_go() { @press = none }
pub fn leave() { @hover = none }
