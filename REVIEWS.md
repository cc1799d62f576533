# Reviews

## 2027-01-09

### What I tried

- **The built page, in Chromium with a real clock:** double clicks, held keys, keys in dialogs, the
  switch across a reload and a new tank, two tabs, the Back button, a save cut short, storage that
  was really full, six window sizes from 320 to 1280 px, and frame times past half an hour of play.
- **The rules, through tests that aren't committed:** 150 games of random moves across all five
  tanks, with their saves read back, and over 300 games that did just what the advice line said.
  Nothing panicked, and no crayfish took more than 11 s to get home to shed.

I saw no proved rule broken. I didn't try another browser, a screen reader or the sound.

### Bugs, worst first

**1. The advice line can stay on "don't feed it" for good, when only a cuttlebone will move the game
on.**

- *Input:* Start The Only Cave, press Begin, and touch nothing for 160 s on the tank's clock. Then
  do whatever the line says.
- *Right answer:* Sooner or later it says to add a cuttlebone. README.md says that it "says what
  most needs doing". The water has 0, all three cards say "short of minerals", and nobody can eat or
  shed. The owner asked to keep the order of the advice, but also said that newcomers learn the game
  from this line.
- *What it did:* From 160 s it read "No doorway will help Clementine yet, so don't feed it." It
  still did at 600 s, with all three at 100%, every Feed button disabled and 22 cuttlebones in stock.
  With one cuttlebone, the timeline has Goliath shed safely in 1 s.
- *Also:* Soft Water does the same if it's left for 180 s and the right cave is then set to 3, as
  the line asks. So did 2 of 20 scripted games of The Brood that followed the line from the start,
  looked in every 1 to 5 s, and kept every shell.

**2. A tab whose save once failed stops following other tabs, and later saves over their game.**

- *Input:* In tab A, pause The Brood. Fill the browser's storage, and drop a pellet, so that the
  page says that it couldn't save. Free the storage. In a new tab B, start Lefty, play for 5 s and
  pause. Go back to A, and press Play.
- *Right answer:* A shows Lefty and carries on with it, as it does when no save has failed.
  README.md says that the tab that was used last has the game, and that was B.
- *What it did:* A still showed The Brood. Play saved that over Lefty's game, and B changed to The
  Brood too. Lefty's game was gone, with no question asked.

**3. Stars are lost for good if the finished game is saved and they aren't.** It takes storage that's
within a few dozen characters of full.

- *Input:* In a browser with no stars, play Two Lodgers until only the last shell holds up a
  three-star result. Pause, and keep that shell. Leave 22 characters of storage free, and press Play.
  The result shows, and the page says that it couldn't save. Leave the page, free the storage, come
  back, and play for 2 s.
- *Right answer:* The list of tanks has three stars for Two Lodgers. README.md says that stars are
  saved "at the next move or second of play that finds room", and the finished game is still there.
- *What it did:* The list had 0 of 3 stars, while the result and the kept cabinet both showed three.

### For the owner to decide

- **Should the page say when it sets a saved game aside?** With a save of The Brood cut short, it
  opened on a fresh Two Lodgers and said nothing. The text was kept under "game.unread", where a
  player wouldn't find it.
- **Should "Room to molt" warn that the cave is about to be taken?** The promise holds only while the
  card says so. In random games, a crayfish shed without room as little as 5.6 s after its card last
  read "Room to molt", with no move in between. The timeline does show such a molt.

## 2027-01-09, a second review

### What I tried

I looked where the review above didn't, and didn't try its bugs again.

- **The built page, in Chromium:** clicks on crayfish that overlap, emulated taps that move a
  little, Tab and Shift+Tab in four narrow windows, keys after the focused button has gone or is
  disabled, forced colors, storage that's blocked, a slow load, a tab that was frozen, and 40 starts
  of a tank while another window ran at fast forward. No game was lost, and 60 starts in one tab
  left no growing pile of elements or listeners.
- **Saves from the first version:** I ran that version's rules through 20 games of random moves, and
  took 937 saves. Today's rules read them all, and finished the 93 that I played on. The page showed
  all 24 that I loaded into it.
- **The advice against the timeline,** in 100 games of random moves. It never said "All is well"
  with a claw due to be lost within 30 s.

I saw no panic, and no proved rule broken. I didn't try a real phone, another browser, a screen
reader or the sound.

### Bugs, worst first

**1. A click on one crayfish can feed another that's behind it.**

- *Input:* At 1280 by 800, start The Brood, leave it alone, and pause at 49 s on the tank's clock.
  Moe, the violet one, stands in front of Meeny's claws. Click the middle of Moe's back, just behind
  its eyes, at (245, 364) in the window.
- *Right answer:* Moe is fed. README.md says "Feed a crayfish by clicking it", and no part of Meeny
  is at that point. A meal can't be taken back, and brings a molt 40 s nearer.
- *What it did:* Meeny was fed, and Moe wasn't. Of 145 points on Moe that I tried, 73 offered to
  feed Meeny, and 53 Moe. The hint by the pointer does say "Feed Meeny", but a finger gets no hint.
  It takes two that are close together, which was so for a few seconds in five minutes of The Brood.

**2. On a phone, a tap on the tank does nothing if the finger moves by 4 px.**

- *Input:* At 360 by 740 with touch, in Two Lodgers before Begin, put a finger on Pip, move it 4 px
  down, and lift it. Do the same on the gravel.
- *Right answer:* Pip is fed, and a pellet drops, as they do when the finger moves by 3 px. That's
  under a millimeter, and the browser takes it for a tap: the Feed buttons worked with 12 px, the
  most that I tried.
- *What it did:* Nothing, with no message, and the page didn't scroll. It was the same at 5, 6, 8
  and 12 px. Tapping the gravel is a phone's only way to drop a pellet, which the advice asks for
  when a claw is seconds from being lost.

**3. In a narrow window, the keyboard's focus goes out of sight under the pinned tank.**

- *Input:* At 640 by 800, which is half of a laptop's screen, start The Brood. With the focus on
  Ghost's Feed button and the page scrolled to it, press Shift+Tab three times.
- *Right answer:* The page scrolls so that the focused button can be seen. The owner has asked for
  the controls to work by keyboard.
- *What it did:* The Feed buttons of Moe, Miny and Meeny each took the focus while wholly under the
  tank, so nothing on screen showed whom Enter would feed. It happens to "What if?" too, also at 360
  by 740 and 768 by 1024. Going forward with Tab, buttons hide under the bar at the bottom.

### For the owner to decide

- **Should a crayfish that has just been fed still go for a pellet first?** README.md says that the
  others "go for a pellet first", and the advice says to "drop pellets to draw the others off", but
  one that can't eat ignores them. In The Only Cave, add both cuttlebones and feed Goliath before
  Begin. At 130 s, with Button soft in the open, feed Goliath twice and drop six pellets. Goliath
  ate none, and took Button's claw. The timeline did foretell it.
- **Should the advice say "Give it an empty cave" when every cave has someone soft inside?** No cave
  can be changed then. That came up in 15 of the 20 random games of The Only Cave. An earlier ticket
  objected to the like in the advice on doorways, but said to leave the other advice as it is.
- **Should the timeline's bars show in forced colors,** as in Windows' contrast themes? The bars,
  their legend and the cards' gauges all vanish. The words remain.
