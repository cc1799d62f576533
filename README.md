# A Size Too Tight

A game about keeping crayfish, which can grow only by climbing out of their armor. Each molt leaves
one a size bigger and helplessly soft, and there are never quite enough caves. Raise everyone to
size 5 in each of five tanks, and earn stars for losing no claws, finishing in time, and keeping
shed shells for the cabinet.

It's a web page with no server, drawn on 2D canvases and written in Stet. Stet's pages are
experimental, and this one has been tried only in Chromium.

    stet run --watch    # serves it at http://127.0.0.1:8080 (needs Node 22.15 or later)
    stet test           # the page's tests need Chromium
    stet prove
    stet release        # writes the site to site/dist

## How to play

- **Feed** a crayfish by clicking it, or click the gravel to drop a pellet for whoever is quickest.
  Meals bring its molt nearer, and its card says how near.
- **Change a cave's doorway** with − and +, and drag a cave to move it. A crayfish needs a doorway
  at least one size up to molt safely. The strongest chooses first, so a narrow doorway is how you
  save a cave for somebody small. Where there are several caves, each row says left, middle or
  right.
- **Add cuttlebone** when the water runs short of minerals.
- **Keep a shed shell** for the cabinet, or leave it to be eaten and get its minerals back.

The line under the tank says what most needs doing, and `?` shows the rules and the keys. You can
make moves while it's paused. The game and your stars are saved in the browser.

## The advice on doorways

When the line turns to crayfish that lack room to molt, it names one of them, each cave to change
(left, middle or right), and the doorway to set it to.

- A change *helps* a crayfish if it gives it room to molt, touches no cave with someone soft inside,
  and takes room from nobody who is as full or fuller. Meals that are still being digested count in
  full, even past 100%.
- The line speaks for the crayfish nearest its molt that some change helps. That's the one that
  would be full enough to shed soonest in the home that it has now, with minerals left aside.
- It picks the change that takes room from the fewest others, and then the one that needs the fewest
  presses of − and +. It names anyone who would lose their room.
- If no change helps any of them, it names the one nearest its molt, says that no doorway will help
  it yet, and says not to feed it.

It judges only the tank as it stands now, and doesn't look ahead to the next molt or meal.

Once you start on a change, the line sees it through.

- A press is *on the way* if it moves a doorway one nearer to what the line asks for. You can take
  the caves in any order.
- After such a press, the line keeps to the same crayfish and the same final doorways, and no other
  advice interrupts it. It lists only the caves still to change, and its warning leaves out anyone
  who has already lost their room.
- It lets go, and thinks afresh, when the change is done, when you press − or + any other way, when
  anyone gets a meal, molts or hardens, or after ten seconds on the tank's clock with no press of −
  or +. A pellet or a shell is a meal when a crayfish eats it.
- It also lets go if the change would no longer help, judged by who had room before your first press
  and by how full they are now.
- Starting a tank clears it, and so does a reload or a move in another tab.

## The rules that it keeps

These are proved, for every way that a tank can be changed (site/src/rules/body.stet, tank.stet,
laws.stet, remedy.stet and adviser.stet):

- **A shell's size changes only at a molt,** and then by exactly one. Each molt leaves one shell.
- **A lost claw returns over three molts.** Each molt gives back a third, and nothing else gives
  back any. A claw that's on its way back can't be lost again, and a crayfish never reaches the
  largest size with a claw still missing.
- **A crayfish chooses when to shed.** Given the chance, it sheds if and only if it's hard, has
  growing left to do, has stored the minerals for its next shell, and is full enough for its shelter:
  80% in a cave with room to grow, 90% in one that just fits, and 100% in the open. That it gets the
  chance at every tick is only tested.
- **A shell on display returns no minerals.** Taking it leaves the water and the crayfish as they
  were, and it never comes off display. The minerals in the tank always equal those that were put
  in, less those on display. An eaten shell gives all of its own to the water, once.
- **A cave is safe.** It holds one crayfish, which fits its doorway. Only a soft crayfish in the open
  can lose a claw, and a soft one is never turned out of a cave. One that molts in a cave stays
  inside if and only if its new size fits.
- **The change that's picked for the advice helps,** and the search comes back empty only when no
  change would help anyone. Both are proved of a trial copy of the tank, with its doorways all set at
  once. It's only tested that the copy ends up with the same cards as pressing − and + would give,
  that the pick is the best one, and that the line reports it and its losers truly.
- **A press on the way keeps the change that was asked for,** with the same crayfish and the same
  final doorways, until they're all set. Any other press of − or + drops it, and no press locks a
  cave. So with the clock stopped, the presses that it asks for reach those doorways in any order.
  It's only tested that the line words the change truly, and that the named crayfish then has room,
  along with everyone as full or fuller who had it at the start.
- **A change that's judged again is kept if and only if it still helps,** by the same trial copy.
  It's only tested that this happens at every tick, and that meals, molts, hardening, ten seconds
  and a new tank make the line let go.

The rest is only tested: the pecking order and who gets which cave, how the crayfish move, eat and
hunt, the forecasts and the other advice, the stars, saving, and what the page shows. Scripted
keepers check that every star can be won in every tank, and that a neglected tank still finishes with
every claw grown back. The drawings are tested only at a few pixels, and no test listens to the
sound.

## Where the brief was silent

- A crayfish stops molting at size 5, unless it's missing a claw. Then it goes on until the claw is
  whole, which can take it to size 8. Past size 5 it can't lose another, and it never loses more
  than one to a molt.
- Rank goes by size and claws, and a whole claw counts for more than a size. The soft come last.
- A soft crayfish in the open crawls for any empty cave that it fits. The others take four seconds
  to notice it, and go for a pellet first.
- A cave can't be swapped or moved while someone soft is inside. Doing so turns out anyone hard.
- A shed shell is spared for 25 seconds, and is then food. If no crayfish eats it, the snails do.
- Nobody dies, and a cuttlebone comes each morning, so no tank runs out of minerals for good.
- The clock stops while the tab is hidden or a dialog is open. With two tabs, the one that was used
  last has the game.

## The code

| In site/src/ | |
|-|-|
| rules/ | The game, as plain values and functions. It advances in ticks, ten to a second, and the same moves always give the same game. |
| art/ | What's drawn on the canvases. |
| views/ | The page's markup and styles. |
| session.stet | The game in play, its clock and its saving. hand.stet and keys.stet turn input into moves, and show.stet keeps the animation. |

The page uses Stet's look, icons, dialogs, toasts, tooltips and shortcuts. It leaves out
extra/data_table: the crayfish are cards with live portraits, which mustn't be sorted out from under
the pointer, and there's no other table.
