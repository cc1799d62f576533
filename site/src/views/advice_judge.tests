// Judges the advice on doorways as a keeper could: by reading the line, pressing − and +, and
// reading the cards. To know what was possible, it tries every setting of the doorways.
import ../rules/aquarium { Aquarium }
import ../rules/outlook
import ../rules/tank { Tank }
import ../words

// A setting of the doorways that helps some crayfish.
data Help { doorways: List<Int>, losers: List<Size>, presses: Int }

fn everyone(tank: Tank) -> List<Size> { List<Size>.filled_by(tank.crayfish.size, who => who) }
pub fn doorways_of(tank: Tank) -> List<Int> { tank.caves.map(cave => Int(cave.den.doorway)) }

fn has_room(tank: Tank, who: Size) -> Bool {
  words.prospects(tank, who).starts_with("Room to molt")
}

pub fn lacking_room(tank: Tank) -> List<Size> {
  everyone(tank).filter(who => {
    card = words.prospects(tank, who)
    card.starts_with("No cave") or card.ends_with("a size too tight")
  })
}

// The tank after the presses that set these doorways, or none if a button is disabled.
fn after_presses(tank: Tank, doorways: [Int]) -> Tank? {
  var aquarium = Aquarium { tank, cuttlebones: 0 }
  for which, doorway in doorways {
    while aquarium.tank.caves[which].den.doorway != doorway {
      den = aquarium.tank.caves[which].den
      next = if den.doorway < doorway { den.wider() } else { den.narrower() }
      if not aquarium.swap_cave(which, try next) { return none }
    }
  }

  aquarium.tank
}

fn presses_to(doorways: [Int], tank: Tank) -> Int {
  var presses = 0
  for which, was in doorways_of(tank) { presses += (doorways[which] - was).abs() }
  presses
}

// For each crayfish, all the settings that help it.
fn all_help(tank: Tank) -> List<List<Help>> {
  var found = tank.crayfish.map(_ => List<Help>())
  fullness = tank.crayfish.map(one => one.body.fullness + one.body.belly)
  lacking = lacking_room(tank)
  for setting in 0..7.pow(tank.caves.size) {
    doorways = List.filled_by(tank.caves.size, which => 2 + setting / 7.pow(which) % 7)
    after = after_presses(tank, doorways) else continue
    losers = everyone(tank).filter(who => has_room(tank, who) and not has_room(after, who))
    presses = presses_to(doorways, tank)
    for who in lacking {
      if has_room(after, who) and losers.all(loser => fullness[loser] < fullness[who]) {
        found[who].push(Help { doorways, losers, presses })
      }
    }
  }

  found
}

// The crayfish that a line names, in the order that it names them.
pub fn named_in(line: Str, tank: Tank) -> List<Size> {
  line
    .replace(",", "")
    .replace(".", "")
    .split(' ')
    .list()
    .filter_map(word => tank.crayfish.find_where(one => one.name == word))
}

table places_of(caves: Size) -> List<Text> {
  1    => ["the cave"]
  2    => ["the left cave", "the right cave"]
  else => ["the left cave", "the middle cave", "the right cave"]
}

// The doorways as they'd be if the keeper did what the line says.
pub fn doorways_asked_for(line: Str, tank: Tank) -> List<Int> {
  var doorways = doorways_of(tank)
  for which, place in places_of(tank.caves.size) {
    rest = line.cut_text("{place} to ").1 else continue
    asked = rest[..1].to_int() else panic("no doorway is given for {place}")
    expect asked != doorways[which]
    doorways[which] = asked
  }

  doorways
}

fn is_nearest_molt(tank: Tank, who: Size, among: [Size]) -> Bool {
  ticks = outlook.ticks_until_molt(tank, who)
  among.has(who) and among.all(other => ticks <= outlook.ticks_until_molt(tank, other))
}

pub fn expect_right_advice(line: Str, tank: Tank) {
  help = all_help(tank)
  helpable = everyone(tank).filter(who => not help[who].is_empty())
  named = named_in(line, tank)
  who = named.first() else panic("the line names nobody")
  if helpable.is_empty() {
    expect line == "No doorway will help {tank.crayfish[who].name} yet, so don't feed it."
    expect is_nearest_molt(tank, who, lacking_room(tank))
    return
  }

  asked = doorways_asked_for(line, tank)
  expect help[who].any(it => it.doorways == asked)
  expect is_nearest_molt(tank, who, helpable)
  chosen = help[who].first_where(it => it.doorways == asked) else return
  expect named[1..] == chosen.losers
  expect help[who].all(it => (chosen.losers.size, chosen.presses) <= (it.losers.size, it.presses))
}

// The named crayfish has room to molt, and so has everyone as full or fuller who had it before.
pub fn is_helped(who: Size, before: Tank, after: Tank) -> Bool {
  fullness = after.crayfish.map(one => one.body.fullness + one.body.belly)
  has_room(after, who) and everyone(before).all(other => {
    has_room(after, other) or not has_room(before, other) or fullness[other] < fullness[who]
  })
}

// A change that the keeper has started on, and the tank as it was before the first press.
pub data Promise { who: Size, goal: List<Int>, start: Tank, pressed_at: Size }

// What the line owes the keeper after a press of − or + that was made while it read `line`.
pub fn promise_after_press(held: Promise?, line: Str, before: Tank, after: Tank) -> Promise? {
  if not line.contains("needs room") { return none }
  goal = doorways_asked_for(line, before)
  if presses_to(goal, after) != presses_to(goal, before) - 1 { return none }
  if doorways_of(after) == goal { return none }
  start = held?.start else before
  Promise { who: named_in(line, before)[0], goal, start, pressed_at: after.ticks }
}

// The same after anything else. Meals, molts and hardening are told from the bodies, not by events.
pub fn promise_after(held: Promise?, before: Tank, after: Tank) -> Promise? {
  promise = try held
  for who in everyone(before) {
    (was, now) = (before.crayfish[who].body, after.crayfish[who].body)
    if now.belly > was.belly or now.size > was.size { return none }
    if was.is_soft() and not now.is_soft() { return none }
  }

  if after.ticks - promise.pressed_at >= 100 { return none }
  if not is_helped(promise.who, promise.start, try after_presses(after, promise.goal)) {
    return none
  }

  promise
}

pub fn expect_promise_kept(promise: Promise, line: Str, tank: Tank) {
  done = after_presses(tank, promise.goal) else panic("a button that's needed is disabled")
  still_to_lose = everyone(tank)
    .filter(who => has_room(promise.start, who) and has_room(tank, who) and not has_room(done, who))

  expect named_in(line, tank) == [promise.who] + still_to_lose
  expect doorways_asked_for(line, tank) == promise.goal
}
