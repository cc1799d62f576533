# Reviews

## 2027-01-09

### What I tried

- **The built page, in Chromium with a real clock:** double clicks, held keys, keys in dialogs, the
  switch across a reload and a new tank, two tabs, the Back button, a save cut short, storage that
  was really full, six window sizes from 320 to 1280 px, and frame times past half an hour of play.
- **The rules, through tests that aren't committed:** 150 games of random moves across all five
  tanks, with their saves read back, and over 300 games that did just what the advice line said.
  Nothing panicked, and no crayfish took more than 11 s to get home to shed.

I saw no proved rule broken. I didn't try another browser, a screen reader or the sound.

### Bugs, worst first

**1. The advice line can stay on "don't feed it" for good, when only a cuttlebone will move the game
on.**

- *Input:* Start The Only Cave, press Begin, and touch nothing for 160 s on the tank's clock. Then
  do whatever the line says.
- *Right answer:* Sooner or later it says to add a cuttlebone. README.md says that it "says what
  most needs doing". The water has 0, all three cards say "short of minerals", and nobody can eat or
  shed. The owner asked to keep the order of the advice, but also said that newcomers learn the game
  from this line.
- *What it did:* From 160 s it read "No doorway will help Clementine yet, so don't feed it." It
  still did at 600 s, with all three at 100%, every Feed button disabled and 22 cuttlebones in stock.
  With one cuttlebone, the timeline has Goliath shed safely in 1 s.
- *Also:* Soft Water does the same if it's left for 180 s and the right cave is then set to 3, as
  the line asks. So did 2 of 20 scripted games of The Brood that followed the line from the start,
  looked in every 1 to 5 s, and kept every shell.

**2. A tab whose save once failed stops following other tabs, and later saves over their game.**

- *Input:* In tab A, pause The Brood. Fill the browser's storage, and drop a pellet, so that the
  page says that it couldn't save. Free the storage. In a new tab B, start Lefty, play for 5 s and
  pause. Go back to A, and press Play.
- *Right answer:* A shows Lefty and carries on with it, as it does when no save has failed.
  README.md says that the tab that was used last has the game, and that was B.
- *What it did:* A still showed The Brood. Play saved that over Lefty's game, and B changed to The
  Brood too. Lefty's game was gone, with no question asked.

**3. Stars are lost for good if the finished game is saved and they aren't.** It takes storage that's
within a few dozen characters of full.

- *Input:* In a browser with no stars, play Two Lodgers until only the last shell holds up a
  three-star result. Pause, and keep that shell. Leave 22 characters of storage free, and press Play.
  The result shows, and the page says that it couldn't save. Leave the page, free the storage, come
  back, and play for 2 s.
- *Right answer:* The list of tanks has three stars for Two Lodgers. README.md says that stars are
  saved "at the next move or second of play that finds room", and the finished game is still there.
- *What it did:* The list had 0 of 3 stars, while the result and the kept cabinet both showed three.

### For the owner to decide

- **Should the page say when it sets a saved game aside?** With a save of The Brood cut short, it
  opened on a fresh Two Lodgers and said nothing. The text was kept under "game.unread", where a
  player wouldn't find it.
- **Should "Room to molt" warn that the cave is about to be taken?** The promise holds only while the
  card says so. In random games, a crayfish shed without room as little as 5.6 s after its card last
  read "Room to molt", with no move in between. The timeline does show such a molt.
