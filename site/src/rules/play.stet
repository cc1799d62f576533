// A game in play, with the adviser who watches it. The page changes a game only through this.
import ./adviser { Adviser }
import ./aquarium { Aquarium }
import ./event { Event }
import ./forecast
import ./game { Game, Move }
import ./outlook
import ./passing_time
import ./remedy
import ./steps

// Only the game is saved, so a reload forgets a change of doorways that was under way.
pub type Play { pub readonly game: Game, pub readonly adviser: Adviser = Adviser() }
  // Whatever has happened since the first press, a change that's under way would still help.
  claim @adviser.is_sound(@game.aquarium.tank)
  // This binds all the code below too, so none of it can start the tank over or turn it back.
  claim every method { is_one_step(old @game, @game) }
  claim every method { game.keeps_the_calendar(old @game, @game) }
  claim every method { is_stocked_by_cuttlebone(old @game.aquarium, @game.aquarium) }
  claim every method {
    outlook.keeps_its_promise(old @game.aquarium.tank, @game.aquarium.tank)
  }

spec fn is_one_step(was: Game, now: Game) -> Bool {
  (before, after) = (was.aquarium.tank, now.aquarium.tank)
  is_a_move = steps.is_a_move(before, after) and now.finished_on == was.finished_on
  is_a_tick = steps.is_a_tick(before, after) and game.ends_when_due(was, now)
  now.chapter == was.chapter
    and (is_a_move or is_a_tick)
    and now.diary.size >= was.diary.size
    and now.diary[..was.diary.size] == was.diary
}

// The only minerals that come into the tank are those of cuttlebones that are used up. With "Add it
// for me" off, that's one at most.
spec fn is_stocked_by_cuttlebone(was: Aquarium, now: Aquarium) -> Bool {
  used = was.cuttlebones + steps.cuttlebones_come(was.tank, now.tank) - now.cuttlebones
  now.tank.supplied == was.tank.supplied + 30 * used
    and used >= 0
    and (now.is_topping_up or used <= 1)
}

pub fn Play.new(take game: Game) -> Play {
  claim result.game == old game

  Play { game }
}

// Returns false if the move can't be made.
pub fn Play.make(edit self, move: Move) -> Bool {
  claim game.is_answered_rightly(old @game.aquarium, move, result, @game.aquarium)
  claim game.leaves_the_rest(old @game.aquarium, move, @game.aquarium)
  claim steps.is_a_move(old @game.aquarium.tank, @game.aquarium.tank)
  claim if not result { identical(self, old self) }

  // This is the very meal that "What if?" tries.
  claim if result and move is :feed(who) { (old @game.aquarium).with_meal(who) == @game.aquarium }

  // A meal makes the adviser let go, and no other move does, apart from a press of − or +.
  claim if result and move is :feed(_) { @adviser.change_held() is none }
  claim if move is not :feed(_) | :swap_cave(_, _) { identical(@adviser, old @adviser) }

  // After a press on the way, it holds the change that was asked for, unless that's done. After any
  // other press, it holds none.
  spec asked = old @adviser.request(@game.aquarium, forecast.of(@game.aquarium).costly_meals())
  claim if result and move is :swap_cave(which, den) {
    is_kept = asked is some(it)
      and adviser.is_on_the_way(old @game.aquarium.tank.caves[which].den, den, it.dens[which])
      and not it.is_done(@game.aquarium.tank)
    @adviser.change_held() == if is_kept { asked } else { none }
  }

  if move is :swap_cave(which, den) { return @adviser.swap_cave(edit @game, which, den) }
  if not @game.make(move) { return false }
  if move is :feed(who) { @adviser.hear(:ate(who)) }
  proof if @adviser.change_held() is some(change) {
    remedy.helps_after_presses(change, old @game.aquarium.tank, @game.aquarium.tank)
  }

  true
}

pub fn Play.tick(edit self) -> List<Event> {
  claim steps.is_a_tick(old @game.aquarium.tank, @game.aquarium.tank)
  claim steps.restocks_rightly(old @game.aquarium, @game.aquarium)

  // This is the very tick that the timeline goes by.
  claim passing_time.a_tick_later(old @game.aquarium) == @game.aquarium

  events = @game.tick()
  for event in events { @adviser.hear(event) }
  @adviser.look_again(@game.aquarium.tank)
  events
}
