// The keyboard's shortcuts.
import widgets/shortcuts { Command }
import ./rules/floor
import ./session

pub type Deed = feed(Size) | drop_pellet(x: Int) | add_cuttlebone | pause | hurry | help

var listener = shortcuts.Listener()

pub live commands: List<Command<Deed>> = feedings() + [
  Command { id: Deed.drop_pellet(100), label: "Drop a pellet on the left", keys: "l" },
  Command { id: Deed.drop_pellet(600), label: "Drop a pellet in the middle", keys: "m" },
  Command { id: Deed.drop_pellet(1100), label: "Drop a pellet on the right", keys: "r" },
  Command { id: Deed.add_cuttlebone, label: "Add cuttlebone", keys: "c" },
  Command { id: Deed.pause, label: "Pause or play", keys: "p" },
  Command { id: Deed.hurry, label: "Fast forward", keys: "f" },
  Command { id: Deed.help, label: "How to play", keys: "?" },
]

fn feedings() -> List<Command<Deed>> {
  List.filled_by(session.tank.crayfish.size, who => {
    Command {
      id: Deed.feed(who),
      label: "Feed {session.tank.crayfish[who].name}",
      keys: "{who + 1}",
    }
  })
}

pub fn press(event: KeyEvent) {
  deed = @listener.press(event, @commands) else return
  match deed {
    :feed(who) => session.feed(who)
    :drop_pellet(x) => session.drop_pellet(floor.nearest_spot(x, floor.depth / 2))
    :add_cuttlebone => session.add_cuttlebone()
    :pause => session.set_running(not session.is_running)
    :hurry => session.set_fast(not session.is_fast)
    :help => session.open(:help)
  }
}
