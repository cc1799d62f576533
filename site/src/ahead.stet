// What lies ahead in the game that's being played, and the meal that the keeper is trying out. None
// of it is saved.
import ./rules/forecast as forecasts
import ./session

pub live forecast = forecasts.of(session.game.aquarium)

// The crayfish whose "What if?" is on.
pub var eater: Size? = none

pub live after_meal = if @eater is some(who) { @forecast.after_meals[who] } else { none }

pub fn toggle_trial(who: Size) {
  @eater = if @eater == who { none } else { who }
}

pub fn end_trial() { @eater = none }

// This is called after each tick, since an appetite can go and come back between two frames.
pub fn end_trial_if_not_hungry() {
  if @eater is some(who) and not session.tank.crayfish[who].body.has_appetite() { end_trial() }
}
