# A Size Too Tight

A game about keeping crayfish, which can grow only by climbing out of their armor. Each molt leaves
one a size bigger and helplessly soft, and there are never quite enough caves. Raise everyone to
size 5 in each of five tanks, and earn stars for losing no claws, finishing in time, and keeping
shed shells for the cabinet.

It's a web page with no server, drawn on 2D canvases and written in Stet. Stet's pages are
experimental, and this one has been tried only in Chromium.

    stet run --watch    # serves it at http://127.0.0.1:8080 (needs Node 22.15 or later)
    stet test           # the page's tests need Chromium
    stet prove
    stet release        # writes the site to site/dist

## How to play

- **Feed** a crayfish by clicking it, or click the gravel to drop a pellet for whoever is quickest.
  The keys L, M and R drop one on the left, in the middle and on the right. Meals bring a molt
  nearer, and a crayfish's card says how near. In any window, a press that moves 10 px or less on
  the screen is a click or a tap. A longer one, or one that scrolls the tank, feeds nobody and drops
  nothing.
- **In a crowd,** a click on a body or a tail feeds that crayfish, or the one in front where those
  overlap. A near miss feeds the nearest, and the hint by the pointer says which. Claws, legs and
  feelers aren't exact: a click on one feeds whoever's body is under it, or else is at best a near
  miss.
- **Change a cave's doorway** with − and +, and drag a cave to move it. A crayfish needs a doorway
  at least one size up to molt safely. The strongest chooses first, so a narrow doorway is how you
  save a cave for somebody small. Where there are several caves, each row says left, middle or
  right. A crayfish whose home has room to grow sheds only there, and its card reads "going home to
  shed" while only the walk holds it back. If it loses that home or that room, it stops holding off.
- **Add cuttlebone** when the water runs short of minerals, or turn on **Add it for me**.
- **Keep a shed shell** for the cabinet, or leave it to be eaten and get its minerals back.

The line under the tank says what most needs doing, the timeline under that shows the next minute,
and `?` shows the rules and the keys. You can make moves while it's paused. The game and your stars
are saved in the browser.

When a crayfish is soft in the open, the line asks you to give it an empty cave that it fits. If
there's one already, or every cave has someone soft inside, it asks only for pellets, far from it.

## The next minute

The timeline shows what will really happen in the next 60 seconds on the tank's clock if you do
nothing more. It follows every move and tick, even while paused or before Begin.

- If you make no move, what it shows happens, at those times, and no other molt or lost claw does.
  Exactly 60 s away counts, and times round up to whole seconds.
- Each crayfish has a row, with a bar for each soft spell: solid in a cave, and striped in the open.
  A cross marks a lost claw. The row's words are about its present or next spell, and don't count a
  claw that's already gone.
- The line above the rows names the first to lose a claw. Only claws that go in the same tenth of a
  second are a tie, which goes by the cards' order.
- Where a card says "sheds in", that's the timeline's time. With no molt in the minute, it's the
  time that the crayfish needs to fill its shell, or "over 60 s" if that's a minute or less.

**What if?** shows just what the timeline would after one meal given now, with the real bars as
outlines. Looking never changes the game, and the cards and the advice keep to the real tank.

- One is on at a time. It goes off when you press it again, feed anyone by hand, start a tank or
  reload, when another tab takes the game, or when that crayfish can't eat. It then stays off.
- Other moves leave it on, and so does a meal that's refused.

**A meal is warned of** if it would cost a claw within the minute to a crayfish that otherwise loses
none in it. The eater's card names the first such crayfish. You can still give the meal, but the
advice never suggests it, and passes to the next crayfish worth feeding, or else to whatever it
would say next.

## Add it for me

The tank is *short* when the crayfish that are storing minerals want more between them than the
water has, which is when their cards say "short of minerals". Exactly enough isn't short.

- While the switch is on, if a tenth of a second on the tank's clock ends with the tank short,
  cuttlebones are added until it isn't, or none is left. One that came that morning counts at once.
- Turning it on does the same straight away, even while paused or before Begin. Turning it off takes
  nothing back.
- Each comes out of your stock, gives 30, and drops into the tank as yours do. With none left, it
  waits without complaint.
- The timeline, "What if?" and the meal warnings count the cuttlebones that it will add. Turning it
  on or off doesn't end a "What if?", or a change of doorways that's under way.
- It's saved with the game in play. It's off whenever you start a tank, and in a game that an
  earlier version saved.

## Kept cabinets

- When a tank finishes, its cabinet is kept in the browser, with that try's day and stars. So is
  that of a finished game that an earlier version saved.
- Each tank keeps one. A later try replaces it if it wins at least as many stars as the try that's
  kept, which may be fewer than the list shows for that tank. An unfinished try never does.
- In the list of tanks, **Cabinet** shows it as it was at the finish. Looking starts no tank, and
  changes nothing in the game in play. Each animal's last size is captioned "grown".
- One that can't be read is set aside, and costs no stars, no game and no other tank's cabinet.

## The advice on doorways

When the line turns to crayfish that lack room to molt, it names one of them, each cave to change
(left, middle or right), and the doorway to set it to.

- A change *helps* a crayfish if it gives it room to molt, touches no cave with someone soft inside,
  and takes room from nobody who is as full or fuller. Meals that are still being digested count in
  full, even past 100%.
- The line speaks for the crayfish nearest its molt that some change helps. That's the one that
  would be full enough to shed soonest in the home that it has now, with minerals left aside.
- It picks the change that takes room from the fewest others, and then the one that needs the fewest
  presses of − and +. It names anyone who would lose their room.
- If no change helps any of them, it names the one nearest its molt, says that no doorway will help
  it yet, and says not to feed it. But if the tank is short of minerals and there's a cuttlebone in
  stock, it asks for that instead.

This advice judges only the tank as it stands now, and doesn't look ahead to the next molt or meal.

Once you start on a change, the line sees it through.

- A press is *on the way* if it moves a doorway one nearer to what the line asks for. You can take
  the caves in any order.
- After such a press, the line keeps to the same crayfish and the same final doorways, and no other
  advice interrupts it. It lists only the caves still to change, and its warning leaves out anyone
  who has already lost their room.
- It lets go, and thinks afresh, when the change is done, when you press − or + any other way, when
  anyone gets a meal, molts or hardens, or after ten seconds on the tank's clock with no press of −
  or +. A pellet or a shell is a meal when a crayfish eats it.
- It also lets go if the change would no longer help, judged by who had room before your first press
  and by how full they are now.
- Starting a tank clears it, and so does a reload or a move in another tab.

## The rules that it keeps

### What's proved

The page changes a game only by a *step*: one of your moves, or a *tick*, which is a tenth of a
second on the tank's clock. These rules hold for every step, from any game that can be started or
loaded. They're about the game itself, and what the page shows or saves of it is only tested. The
claims are in site/src/rules/, and laws.stet and steps.stet are the places to start.

- **A shell's size changes only at a molt,** and then by exactly one. Each molt leaves one shell,
  with the size and claws that its owner had, and those never change.
- **A lost claw returns over three molts.** Each molt gives back a third, and nothing else gives
  back any. A crayfish loses at most one claw between one molt and the next, and none past size 5.
  A claw that's on its way back can't be lost again, and a crayfish never reaches the largest size
  with a claw still missing.
- **A crayfish chooses when to shed.** At every tick, each one sheds if and only if it's hard, has
  growing left to do, has stored the minerals for its next shell, and is full enough for its
  shelter: 80% in a cave with room to grow, 90% in one that just fits, and 100% in the open. The one
  exception is that it holds off, however full, while it's away from a home with room to grow. No
  move makes one shed. How fast it takes up minerals is only tested.
- **While its card says "Room to molt", a crayfish sheds nowhere but in that cave.** It can still
  lose the cave to another before it sheds, even if you do nothing, and the card then changes. It's
  only tested that it gets in within 15 seconds of being ready, if its cave stays as it is.
- **A shell on display returns no minerals.** Taking it leaves the water, the crayfish and the stock
  of cuttlebone as they were, and it never comes off display. The minerals in the tank always equal
  those that were put in, less those on display, and more come in only by using up a cuttlebone. An
  eaten shell gives all of its own to the water, once.
- **A shed shell waits for you.** Only you can put one on display, and nothing eats it for 25
  seconds unless you press Leave. That it's eaten in the end is only tested.
- **A cave is safe.** It holds one crayfish, which fits its doorway. Only a soft crayfish in the
  open can lose a claw, and a soft one is never turned out of a cave. One that molts in a cave stays
  inside if and only if its new size fits.
- **Homes go by the pecking order.** No two crayfish have the same home, and each fits its own.
  Whoever is soft in a cave keeps it. Those that are hard and still growing choose from the rest,
  strongest first. Each takes the snuggest cave with room to grow, or else one that just fits, and
  goes without only if none that it fits is left. Which of two equal caves it gets is only tested.
- **A move does what it says, or is refused and changes nothing.** It's refused only if the crayfish
  can't eat, six pellets are lying about, no cuttlebone is left, the shell has gone, or the cave has
  someone soft inside or can't slide any nearer. A cave slides as near as there's space for, and
  never touches or passes another. A move changes no body, cave or shell but the one that it names.
- **A tank finishes** at the first tick that finds everyone grown and hard, and no shell lying
  about. The stars are only tested.
- **The day of finishing is the day on which the last crayfish became grown and hard.** The calendar
  stops then, for the diary too, however long the last shell lies about. It's only tested that a
  game which an earlier version saved during that wait gets the right day.
- **The diary only grows,** and names only crayfish and shells that exist. That it tells what really
  happened, and leaves nothing out, is only tested.

Of "Add it for me":

- **While it's on, the tank is never left short with a cuttlebone in stock,** after any tick or
  move, or in a game that's loaded.
- **It adds none that isn't needed.** Without the last one that it adds, the tank would have been
  short. Each comes out of the stock and gives 30, and the stock gains only the morning's.
- **While it's off, it adds nothing,** turning it off takes nothing back, and no tick or other move
  turns it on or off. It's only tested that it starts off, and that a game with it off goes as it
  did before there was a switch.

Of the timeline, whose claims are in timeline.stet, timeline_laws.stet and forecast.stet:

- **If you make no move, it comes true.** For the next minute, it has every molt and lost claw at
  the right tick, and no others. It has who is soft, in which cave or in the open, and until when.
  The claw that it names is the first to go, with ties by the cards' order. Turning those ticks into
  seconds, words and bars is only tested, and so is the time on a card.
- **"What if?" gives the timeline that the real meal would.** It's only tested that the page shows
  the right crayfish's, that looking changes nothing, and when it goes off.
- **A meal is warned of if and only if** it's followed within the minute by a lost claw for a
  crayfish that otherwise loses none. The warning names the first of those. Given these warnings,
  the advice never suggests such a meal. It's only tested that they reach the advice and the cards.

Of the kept cabinets:

- **A try's cabinet takes the place of a kept one if and only if** the try has finished, with at
  least as many stars. It has that try's day, stars and shelves. It's only tested that the shelves
  tell each life truly, that each try is compared with its own tank's cabinet, and that looking at
  one changes nothing.

And of the advice on doorways:

- **The change that it picks helps, and is the best** by the order under "The advice on doorways".
  It finds none only when no change would help anyone, and it lists exactly those who would lose
  their room. Working out who is nearest its molt, and counting the presses, are only tested.
- **However you set those doorways, the same crayfish have room as it foresaw.** Between two equal
  caves, who has which may differ, and so may the rival that a card names.
- **A press on the way keeps the change that was asked for,** with the same crayfish and the same
  final doorways, until they're all set. Any other press of − or + drops it, and no press locks a
  cave. So with the clock stopped, the presses that it asks for reach those doorways in any order.
- **If you finish a change while the line still asks for it, the named crayfish has room,** along
  with everyone as full or fuller who had it before your first press. That holds with the clock
  running too.
- **The line drops a change that would no longer help,** and when you feed a crayfish by hand. Each
  time it looks again, it keeps one that still helps if and only if the last press was less than ten
  seconds ago. It's only tested that it looks at every tick, and that pellets, shells, molts,
  hardening and a new tank make it let go, and nothing else does.

Nothing is proved about which advice the line puts first. It's only tested, from drawn careless
starts, that doing what it says finishes the tank.

Of the pointer, whose claim is in site/src/art/aim.stet:

- **A click on a crayfish's body or tail never picks one that's behind it or beside it.** It picks
  one whose body or tail is there too, with none in front of it. It's only tested that those
  outlines are what's drawn, that the click and the hint go to the one that's picked, and where a
  near miss goes.

### Where the proofs stop

- **Replacing a game.** The compiler checks that the page calls `current.replace` only to start a
  tank or to follow another tab. No claim can cover an assignment to a var, so the game's var has a
  file to itself, site/src/current.stet, whose three one-line functions have to be read.
- **The page.** It's only tested that each button makes the right move, and that the clock ticks.
- **Panics.** The rules above say nothing of a step that *panics*, or stops with an error, as it
  would if an index or a counter failed its check at run time. The timeline runs the same ticks, and
  so has the same gap. Working out a crayfish's prospects, its progress, its shelf in the cabinet or
  a diary entry is proved not to panic.
- **Stet.** The proofs take its libraries at their word, and its model of a page's vars.

### What's checked as a game is loaded

A saved game has to keep the rules above on bodies, shells, minerals, the switch, caves, homes and
the diary's names, and have at most five crayfish and three caves. Every game in play is proved to
meet that. Its clock, minerals, cuttlebone and pellets' ages also can't be past a trillion, which no
play could reach. Any other save is set aside, with no message, and the first tank starts afresh.
The check doesn't show that a game was really played: a save that's edited by hand can still award
itself stars.

A kept cabinet is set aside if it has a star twice, or a size or a claw that no crayfish could have.

### What's only tested

The rest is only tested: how the crayfish move, eat and hunt, the cards' estimates and the other
advice, saving, and what the page shows. Scripted keepers check that every star can be won in every
tank, and that a keeper who does nothing but add cuttlebone still finishes, with every claw grown
back. Long games in each tank are compared with checksums of how they've always gone. Games that
earlier versions saved are read back, and saves with one number changed must be refused or playable.
Two tabs are compared with a model while storage fills and empties. Presses are tried in four sizes
of window, with emulated touch, and a real phone may start to scroll within the 10 px of a tap. The
drawings are tested only at a few pixels, and no test listens to the sound or times a frame.

## Where the brief was silent

- A crayfish stops molting at size 5, unless it's missing a claw. Then it goes on until the claw is
  whole, which can take it to size 8. Past size 5 it can't lose another, and it never loses more
  than one to a molt.
- Rank goes by size and claws, and a whole claw counts for more than a size. The soft come last.
- A soft crayfish in the open crawls for any empty cave that it fits. The others take four seconds
  to notice it, and go for a pellet first if they can eat.
- A cave can't be swapped or moved while someone soft is inside. Doing so turns out anyone hard.
- A pellet that nobody eats is gone after 20 seconds, and only six can lie about at once.
- A shed shell is spared for 25 seconds, and is then food. If no crayfish eats it, the snails do.
- The result waits for the last shell, and one that's kept during the wait counts for its star. A
  game that an earlier version finished keeps the day that it has.
- Nobody dies, and a cuttlebone comes each morning, so no tank runs out of minerals for good.
- The clock stops while the tab is hidden or a dialog is open. With two tabs, the one that was used
  last has the game.
- If the browser has no room to save, the page says so and plays on. The stars, the cabinets and
  the choice of sound are then saved along with the game, at the next move or second of play that
  finds room.
- The list has, for each tank, the most stars that were saved for it, or that its kept cabinet or a
  finished saved game shows. Stars that wait for room are merged with any that another tab wins.
- A tab whose save has failed keeps its game until another tab saves one, and then follows that tab
  as usual. Only opening another tab changes nothing. A save that fails in another tab stops this
  one's clock, unless the browser refuses even to replace a few characters with as many others.
- Starting a tank asks first only if the game in play has begun and is unfinished, so moves that
  were made before Begin go without asking.

## Limits

- A saved game that can't be read is set aside with no message.
- "Room to molt" can be withdrawn. Another crayfish can take the cave, even if you do nothing, and
  the card gives no warning before it changes.
- A crayfish that can't eat ignores pellets, so they won't draw it off a soft one.
- In forced colors, as in Windows' contrast themes, the timeline's bars and the cards' gauges
  vanish. Their words remain.
- In a narrow window, the keyboard's focus can go out of sight, under the pinned tank or the bar at
  the bottom.
- A choice of sound that's waiting for room may be saved over another tab's later choice.

## The code

| In site/src/ | |
|-|-|
| rules/ | The game, as plain values and functions. It advances in ticks, ten to a second, and the same moves always give the same game. The timeline plays up to six minutes at every tick, so a tick has to stay quick. laws.stet, steps.stet, one_outcome.stet and timeline_laws.stet are only for the proofs. |
| art/ | What's drawn on the canvases. |
| views/ | The page's markup and styles. |
| current.stet | The game in play. |
| ahead.stet | Its next minute, and the meal that's being tried. |
| session.stet | Its clock and its saving. saves.stet reads a saved game, hand.stet and keys.stet turn input into moves, and show.stet keeps the animation. |
| medals.stet, cabinets.stet | The stars and the cabinets that are kept from past tries. |

The page uses Stet's look, icons, dialogs, toasts, tooltips and shortcuts. It leaves out
extra/data_table: the crayfish are cards with live portraits, which mustn't be sorted out from under
the pointer, and the timeline's rows are bars that have to keep the cards' order, and share a phone's
screen with the caves.
