// The next minute, and what one meal given now would make of it.
import ./aquarium { Aquarium }
import ./timeline { Timeline }

// `after_meals` has a timeline for each crayfish, or none for one that can't eat.
pub data Forecast { left_alone: Timeline, after_meals: List<Timeline?> }

pub fn of(aquarium: Aquarium) -> Forecast {
  Forecast {
    left_alone: timeline.of(aquarium),
    after_meals: List.filled_by(aquarium.tank.crayfish.size, who => after_meal(aquarium, who)),
  }
}

fn after_meal(take aquarium: Aquarium, who: Size) -> Timeline? {
  if aquarium.tank.feed(who) { timeline.of(aquarium) } else { none }
}

// The first crayfish to lose a claw after this meal, of those that would otherwise lose none.
pub fn Forecast.meal_victim(self, eater: Size) -> Size? {
  fed = try @after_meals[eater]
  fed.first_loss_among(who => @left_alone.rows[who].first_claw_lost() is none)?.who
}

// The crayfish whose meal would cost someone a claw.
pub fn Forecast.costly_meals(self) -> List<Size> {
  List<Size>.filled_by(@after_meals.size, who => who).filter(who => @meal_victim(who) is not none)
}
