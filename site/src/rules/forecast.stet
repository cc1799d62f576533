// The next minute, and what one meal given now would make of it.
import ./aquarium { Aquarium }
import ./timeline { Timeline }

// `after_meals` has a timeline for each crayfish, or none for one that can't eat.
pub data Forecast { left_alone: Timeline, after_meals: List<Timeline?> }

pub fn of(aquarium: Aquarium) -> Forecast {
  Forecast {
    left_alone: timeline.of(aquarium),
    after_meals: List.filled_by(aquarium.tank.crayfish.size, who => after_meal(aquarium, who)),
  }
}

fn after_meal(take aquarium: Aquarium, who: Size) -> Timeline? {
  if aquarium.tank.feed(who) { timeline.of(aquarium) } else { none }
}
