# A Size Too Tight

This is a game about keeping crayfish, which can grow only by climbing out of their armor. Each molt
leaves one a size bigger and helplessly soft, and there are never quite enough caves. Your job is to
raise everyone to size 5 in each of five tanks. You earn stars for losing no claws, for finishing in
time, and for keeping shed shells for the cabinet.

The game is a web page with no server, written in Stet. To play, run this, which needs Node 22.15 or
later, and open http://127.0.0.1:8080.

    stet run --watch

Stet's pages are experimental, and this one has been tried only in Chromium.

## How to play

Click a crayfish to feed it, which brings its molt nearer. Before it sheds, use − and + to give it a
cave whose doorway is at least one size up. The strongest chooses first, so a narrow doorway is how
you save a cave for somebody small. A molt also takes minerals from the water, so add a cuttlebone
when they run short. Afterward, keep the shell for the cabinet, or leave it to be eaten and get its
minerals back.

Each crayfish has a card that says how it's doing. The line under the tank says what most needs
doing, the timeline under that shows the next minute, and `?` shows the rules and the keys. You can
make moves while the game is paused, and it's saved in the browser as you go.

### A first safe molt

1. Open the page for the first time, on Two Lodgers. Pip is size 3, and its card says "The teacup
   will be a size too tight". The line says "Pip needs room to molt. Use − and + to set the left
   cave to 4."
2. Press **+** in the left cave's row. Pip's card now says "Room to molt in the coconut".
3. Press **Feed** on Pip's card twice. Its row in the timeline says "Sheds in 14 s, safe in the
   coconut".
4. Press **Begin**. After 14 seconds, Pip's card says "Size 4" and "Soft, and safe in the coconut".
5. Press **Keep** beside Pip's shell, under "Shed shells". The top bar says "1 of 2 shells kept".
6. Wait 20 seconds. The diary says "Pip's new shell hardened.", and the top bar still says "No claws
   lost".

## The rules

A rule that begins in **bold** is proved, to its last sentence, and the others rest on tests. Times
are on the tank's clock, and a *tick* is a tenth of a second on it.

### Molts and claws

- **A shell's size changes only at a molt,** and then by exactly one. Each molt leaves one shell,
  with the size and claws that its owner had, and those never change.
- **A crayfish has growing left to do until it's size 5 and both its claws are whole.** So a lost
  claw can take it as far as size 8, but it never gets there with a claw still missing.
- **A crayfish chooses when to shed,** and no move makes it. At every tick, it sheds if and only if
  it's hard, has growing left to do, has stored the minerals for its next shell, and is full enough
  for its shelter: 80% in a cave with room to grow, 90% in one that just fits, and 100% in the open.
  The one exception is that it holds off, however full, for as long as it has a home with room to
  grow and is away from it. So while its card says "Room to molt", it sheds only in that cave.
- It gets in within 15 seconds of being ready, if the cave stays as it is. Its card says "going home
  to shed" while only the walk holds it back.
- **Only a soft crayfish in the open can lose a claw.** It loses at most one between one molt and
  the next, and none past size 5.
- **A lost claw returns over three molts.** Each gives back a third, and nothing else gives back
  any. A claw that's on its way back can't be lost again.
- A soft crayfish in the open crawls for any empty cave that it fits. The others take four seconds
  to notice it, and go for a pellet first if they can eat. Nobody dies.

### Caves

- **A cave holds one crayfish, which fits its doorway.** One that molts there stays inside if and
  only if its new size fits. A soft crayfish is never turned out of a cave.
- **Rank goes by size and claws.** A whole claw counts for more than a size, and the soft come last.
- **Homes go by rank.** No two crayfish have the same home, and each fits its own. Whoever is soft
  in a cave keeps it. Those that are hard and still growing choose from the rest, strongest first.
  Each takes the snuggest cave with room to grow, or else one that just fits, and goes without only
  if none that it fits is left.
- Changing or moving a cave turns out anyone hard. Where there are several caves, each row says
  left, middle or right.

### Minerals and shells

- **No minerals are made or lost.** Those in the tank always equal those that were put in, less
  those on display. More come in only by using up a cuttlebone, which gives 30, and the stock gains
  just one each morning.
- **A shed shell waits for you.** Nothing eats it for 25 seconds, unless you press Leave. When it's
  eaten, it gives all of its minerals to the water, once.
- After those 25 seconds it's food, and if no crayfish eats it, the snails do.
- **A shell on display returns no minerals.** Only you can put one there, and it never comes off.
  Taking it leaves the water, the crayfish and the stock of cuttlebone as they were.
- The tank is *short* when the crayfish that are storing minerals want more between them than the
  water has, and their cards then say "short of minerals". Exactly enough isn't short.
- **While "Add it for me" is on, the tank is never left short with a cuttlebone in stock.** It adds
  them from your stock as each tick ends, counting that morning's, and as soon as you turn it on. It
  adds none that isn't needed, and none while it's off. Turning it off takes nothing back, and
  nothing but you turns it on or off during a game.
- The switch works even while paused or before Begin. Its cuttlebones drop into the tank as yours
  do, and with none left it waits without complaint. It's saved with the game. It's off when you
  start a tank, and in a game from before there was a switch.

### Moves

- **A move does what it says, or is refused and changes nothing.** It's refused only if the crayfish
  can't eat, six pellets are lying about, no cuttlebone is left, the shell has gone, or the cave has
  someone soft inside or can't slide any nearer. A cave slides as near as there's space for, and
  never touches or passes another. A move changes no body, cave or shell but the one that it names.
- A click on the gravel drops a pellet for whoever is quickest, and the keys L, M and R drop one on
  the left, in the middle and on the right. One that nobody eats is gone after 20 seconds.
- In any window, a press that moves 10 px or less on the screen is a click or a tap. A longer one,
  or one that scrolls the tank, feeds nobody and drops nothing. A drag on a cave moves it.
- **A click on a body or a tail picks that crayfish,** or the one in front where those overlap.
- A near miss feeds the nearest, and the hint by the pointer says which. A click on a claw, a leg or
  a feeler feeds whoever's body is under it, or else is at best a near miss.

### Finishing a tank

- **A tank finishes at the first tick that finds everyone grown and hard, and no shell lying
  about.** Its day is the one on which the last crayfish became grown and hard. The calendar stops
  then, for the diary too, however long the last shell lies there.
- A shell that's kept during that wait counts for its star. A game that an earlier version saved
  during the wait gets its day by this rule, and one that it finished keeps the day that it has.
- **The diary only grows,** and names only crayfish and shells that exist.
- **A try's cabinet takes the place of a kept one if and only if the try has finished, with at least
  as many stars.** It has that try's day, stars and shelves.
- Each tank keeps one cabinet, even from a game that an earlier version finished. It may have fewer
  stars than the list of tanks shows. In that list, "Cabinet" shows it as it was at the finish, with
  each animal's last size captioned "grown". Looking starts no tank, and changes no game.
- Starting a tank asks first only if the game in play has begun and is unfinished, so moves that
  were made before Begin go without asking.

### The timeline

- **If you make no move, the timeline comes true.** For the next minute, it has every molt and lost
  claw at the right tick, and no others. Exactly 60 s away counts, and so do the cuttlebones that
  "Add it for me" will add. It has who is soft, in which cave or in the open, and until when. The
  claw that it names is the first to go, and a tie within one tick goes by the cards' order.
- It follows every move and tick, even while paused or before Begin, and its times round up to whole
  seconds. Each crayfish has a row, with a bar for each soft spell: solid in a cave, and striped in
  the open. A cross marks a lost claw. The row's words are about its present or next spell, and
  don't count a claw that's already gone.
- Where a card says "sheds in", that's the timeline's time. With no molt in the minute, it's the
  time that the crayfish needs to fill its shell, or "over 60 s" if that's a minute or less.
- **"What if?" gives the timeline that one real meal would,** if it were given now.
- The real bars stay as outlines. Looking never changes the game, and the cards and the advice keep
  to the real tank. One is on at a time. It goes off when you press it again, feed anyone by hand,
  start a tank or reload, when another tab takes the game, or when that crayfish can't eat, and it
  then stays off. Other moves leave it on, and so does a meal that's refused.
- **A meal is warned of if and only if it would cost a claw within the minute** to a crayfish that
  otherwise loses none in it. The warning names the first of those, and the advice never suggests
  such a meal.
- The warning is on the eater's card, and you can still give the meal.

### The advice

The line speaks of the first of these that applies.

1. You have started on a change of doorways.
2. A crayfish is soft in the open, and can lose a claw. The line asks for an empty cave that it
   fits. If there's one already, or every cave has someone soft inside, it asks only for pellets,
   far from it.
3. A crayfish lacks room to molt, and will be full enough to shed within 40 seconds.
4. A shell is waiting for you to keep it or leave it.
5. Everyone is grown.
6. The tank is short. The line asks for a cuttlebone if there's one in stock.
7. A crayfish that has room is worth feeding, and its meal isn't warned of.
8. A crayfish lacks room to molt.

For those that lack room, it names one crayfish, each cave to change, and the doorway to set it to.
It judges only the tank as it stands now.

- A change *helps* a crayfish if it gives it room to molt, touches no cave with someone soft inside,
  and takes room from nobody who is as full or fuller. Meals that are still being digested count in
  full, even past 100%. The crayfish *nearest its molt* is the one that would be full enough to shed
  soonest in the home that it has now, with minerals left aside.
- **The line picks the best change that helps,** and finds none only when none would help anyone. It
  speaks for the crayfish nearest its molt that some change helps. It picks the change that takes
  room from the fewest others, and then the one with the fewest presses of − and +. It lists exactly
  those who would lose their room.
- If no change helps, it says so of the one nearest its molt, and says not to feed it. But if the
  tank is short and there's a cuttlebone in stock, it asks for that instead.
- **However you set those doorways, the same crayfish have room as it foresaw.** Between two equal
  caves, who has which may differ, and so may the rival that a card names.
- **Once you start on a change, the line sees it through.** After a press that moves any doorway one
  nearer to what it asks for, it keeps to the same crayfish and the same final doorways, and no
  other advice interrupts it. No press locks a cave, so with the clock stopped you can always
  finish, in any order. If you finish while it still asks, even with the clock running, the named
  crayfish has room, and so has everyone as full or fuller who had it before your first press.
- Meanwhile it lists only the caves still to change, and warns only of room that's still to lose.
- **It lets go when the change is done,** when you press − or + any other way, when you feed anyone
  by hand, or after ten seconds with no press of − or +. It also lets go of a change that would no
  longer help, judged by who had room before your first press and by how full they are now.
- It lets go too when anyone eats a pellet or a shell, molts or hardens, and when you start a tank,
  reload, or make a move in another tab. Nothing else makes it let go.

### Saving and tabs

- The clock stops while the tab is hidden or a dialog is open.
- With two tabs, the one that was used last has the game, and the other follows it with its clock
  stopped. Opening a tab doesn't take the game, and nor does turning the sound on or off.
- If the browser has no room to save, the page says so and plays on. The stars, the cabinets and the
  choice of sound are then saved along with the game, at the next move or second of play that finds
  room. Stars and cabinets that wait for room are merged with any that another tab wins.
- A tab whose save has failed keeps its game until another tab saves one. A save that fails still
  stops the other tab's clock, unless the browser refuses even to replace a few characters with as
  many others.
- The list has, for each tank, the most stars that were saved for it, or that its kept cabinet or a
  finished saved game shows.
- A saved game is loaded only if it keeps the rules on bodies, shells, minerals, the switch, caves,
  homes and the diary's names, and has at most five crayfish and three caves. Its clock, minerals,
  cuttlebone and pellets' ages also can't be past a trillion, which no play could reach. Any other
  save is set aside, and the first tank starts afresh. A save that's edited by hand can still award
  itself stars.
- A kept cabinet is set aside if it can't be read, has a star twice, or has a size or a claw that no
  crayfish could have. That costs no stars, no game and no other tank's cabinet.

## What's proved, and what's only tested

### What's proved

The rules in bold hold for every move and every tick, from any game that can be started or loaded.
Every game in play is also proved to pass the check on loading, apart from its limit of a trillion.
The claims are in site/src/rules/, where laws.stet and steps.stet are the places to start, and the
one on clicks is in site/src/art/aim.stet.

The proofs stop in three places.

- The compiler checks that the page replaces a game only to start a tank or to follow another tab.
  No claim can cover an assignment to a var, so the game's var has a file to itself,
  site/src/current.stet, whose three one-line functions have to be read.
- They say nothing of a move or a tick that *panics*, or stops with an error, and the timeline has
  the same gap. Working out a crayfish's prospects, its progress, its shelf in the cabinet or a
  diary entry is proved not to panic.
- They take Stet's libraries at their word, and its model of a page's vars.

### What's only tested

The proofs are about the game itself. All that the page shows or saves of it is only tested, and so
are the rules that aren't in bold. In particular, the bold rules depend on these:

- Each button and click makes the right move, the clock ticks, and the outlines that a click is
  judged by are what's drawn.
- The timeline's ticks are turned into the right seconds, words and bars, "What if?" shows the right
  crayfish's, and the warnings reach the cards and the advice.
- The advice works out rightly who is nearest its molt, counts the presses rightly, and looks again
  at every tick.
- The stars are counted rightly, the shelves tell each life truly, and each try is compared with its
  own tank's cabinet.

Nor is anything proved of how the crayfish move, eat, hunt or take up minerals, of which of two
equal caves one gets, or of whether the diary tells all that happened.

Scripted keepers check that every star can be won in every tank, that one who only adds cuttlebone
still finishes with every claw grown back, and that doing what the line says finishes a tank after a
careless start. Long games are compared with checksums of how they've always gone. Games that
earlier versions saved are read back, and saves with one number changed must be refused or playable.
Two tabs are compared with a model while storage fills and empties. Presses are tried in four sizes
of window, but with emulated touch, and a real phone may start to scroll within the 10 px of a tap.
The drawings are tested at only a few pixels, and no test listens to the sound or times a frame.

## Limits

- A saved game that can't be read is set aside with no message.
- "Room to molt" can be withdrawn. Another crayfish can take the cave, even if you do nothing, and
  the card gives no warning before it changes.
- A crayfish that can't eat ignores pellets, so they won't draw it off a soft one.
- In forced colors, as in Windows' contrast themes, the timeline's bars and the cards' gauges
  vanish. Their words remain.
- In a narrow window, the keyboard's focus can go out of sight, under the pinned tank or the bar at
  the bottom.
- A choice of sound that's waiting for room may be saved over another tab's later choice.

## The code

    stet test       # runs the tests, which need Chromium
    stet prove      # proves the claims
    stet release    # writes the site to site/dist

| In site/src/ | What it holds |
|-|-|
| rules/ | The game, as plain values and functions, where the same moves always give the same game. The timeline plays up to six minutes at every tick, so a tick has to stay quick. concern.stet chooses the advice. laws.stet, steps.stet, one_outcome.stet and timeline_laws.stet are only for the proofs. |
| art/ | What's drawn on the 2D canvases, and what the pointer is on. |
| views/ | The page's markup and styles. |
| current.stet, ahead.stet | The game in play, its next minute, and the meal that's being tried. |
| session.stet | Its clock and its moves. hand.stet and keys.stet turn input into moves, and show.stet keeps the animation. |
| saves.stet | All that's kept in the browser, and what a failed save does. |
| playing.tests, rules/fixtures.tests | The helpers that the tests share. |

Spec functions, views/advice_judge.tests and the tests' other models look like copies of the code on
purpose. Keep each apart from what it checks, or one slip would change both.

The page uses Stet's look, icons, dialogs, toasts, tooltips and shortcuts. It leaves out
extra/data_table. The crayfish are cards with live portraits, which mustn't be sorted out from under
the pointer. The timeline's rows are bars that have to keep the cards' order, and share a phone's
screen with the caves.
