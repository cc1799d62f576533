import ./body { Shelter }
import ./tank { Tank }

// Something that happened in the tank, for the diary, the picture and the sound to take up. Each
// `who` and `by` is a position in the tank's list of crayfish.
pub type Event =
  | morning
  | ate(who: Size)
  | molted(who: Size, size: Int, shelter: Shelter)
  | regrew(who: Size, molts_left: Int)
  | hardened(who: Size)
  | grew_up(who: Size)
  | pinched(who: Size, by: Size)
  | evicted(who: Size, by: Size)
  | took_the_top(who: Size)
  | shell_eaten(shell: Size, by: Size?)
  | shell_displayed(shell: Size)

// Each crayfish and shell that the event names is in the tank.
pub spec fn Event.is_about(self, tank: Tank) -> Bool {
  (crayfish, shells) = (tank.crayfish.size, tank.shells.size)
  match self {
    :morning => true
    :ate(who) | :molted(who, _, _) | :regrew(who, _) => who < crayfish
    :hardened(who) | :grew_up(who) | :took_the_top(who) => who < crayfish
    :pinched(who, by) | :evicted(who, by) => who < crayfish and by < crayfish
    :shell_eaten(shell, some(by)) => shell < shells and by < crayfish
    :shell_eaten(shell, none) | :shell_displayed(shell) => shell < shells
  }
}
