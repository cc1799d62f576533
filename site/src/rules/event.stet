import ./body { Shelter }

// Something that happened in the tank, for the diary, the picture and the sound to take up. Each
// `who` and `by` is a position in the tank's list of crayfish.
pub type Event =
  | morning
  | ate(who: Size)
  | molted(who: Size, size: Int, shelter: Shelter)
  | regrew(who: Size, molts_left: Int)
  | hardened(who: Size)
  | grew_up(who: Size)
  | pinched(who: Size, by: Size)
  | evicted(who: Size, by: Size)
  | took_the_top(who: Size)
  | shell_eaten(shell: Size, by: Size?)
  | shell_displayed(shell: Size)
