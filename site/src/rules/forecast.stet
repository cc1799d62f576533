// The next minute, and what one meal given now would make of it.
import ./aquarium { Aquarium }
import ./positions { positions_of }
import ./timeline { Loss, Timeline }

// `after_meals` has a timeline for each crayfish, or none for one that can't eat.
pub data Forecast { left_alone: Timeline, after_meals: List<Timeline?> }

pub fn of(aquarium: Aquarium) -> Forecast {
  claim result.left_alone == timeline.of(aquarium)
  claim result.after_meals.size == aquarium.tank.crayfish.size
  claim every who, tried in result.after_meals {
    if aquarium.with_meal(who) is some(fed) { tried == timeline.of(fed) } else { tried is none }
  }

  after_meals = List.filled_by(aquarium.tank.crayfish.size, who => after_meal(aquarium, who))
  Forecast { left_alone: timeline.of(aquarium), after_meals }
}

fn after_meal(aquarium: Aquarium, who: Size) -> Timeline? {
  timeline.of(try aquarium.with_meal(who))
}

// The first crayfish to lose a claw after this meal, of those that would otherwise lose none.
pub fn Forecast.meal_victim(self, eater: Size) -> Size? {
  require eater < @after_meals.size
  claim (result is not none) == @costs_a_claw(eater)
  claim if result is some(who) {
    @after_meals[eater] is some(fed)
      and fed.rows.get(who)?.first_claw_lost() is some(at)
      and fed.is_first_loss(Loss { who, at }, @left_alone.losers())
  }

  fed = try @after_meals[eater]
  fed.first_loss(excused: @left_alone.losers())?.who
}

spec fn Forecast.costs_a_claw(self, eater: Size) -> Bool {
  eater < @after_meals.size and @after_meals[eater] is some(fed) and any who, row in fed.rows {
    row.loses_a_claw()
      and not (who < @left_alone.rows.size and @left_alone.rows[who].loses_a_claw())
  }
}

// The crayfish whose meal would cost someone a claw.
pub fn Forecast.costly_meals(self) -> List<Size> {
  claim every who: Size { result.has(who) == @costs_a_claw(who) }

  positions_of(@after_meals).filter(who => @meal_victim(who) is not none)
}
