import ./body { Body }
import ./fixtures { tank_of }

test "the advice passes from a costly meal to the next, and then to whatever is left to say" {
  aquarium = Aquarium(tank_of([Body(2, 600), Body(3, 300), Body(1, 0)], [:teacup, :coconut]), 0)
  expect chief_concern(aquarium, []) == :worth_feeding(0)
  expect chief_concern(aquarium, [0]) == :worth_feeding(1)
  expect chief_concern(aquarium, [0, 1]) == :no_doorway_helps(2)
}
