# Reviews

## 2027-01-09, at 49e4ae2

Two bugs were found, both in the page. Nothing broke the brief's three rules, or any rule that's proved.

### What was tried

All of it was on the built page in Chromium. Phones were emulated.

- 206 games in random towns of every scale, 105 of them hard, against a separate model of the rules. Each was muddled by lays, lifts, Undo, Redo, digs and reloads, and then won on hints. Over 19,000 moves, the map, the open layers, the tally, the failed digs and the oddities named as lost always agreed.
- The mouse, taps and keys: sweeps, carried tiles, double clicks, and keys in dialogs.
- Two tabs, a frozen tab, and Back from another page. Starting again, and getting the game back.
- Storage that's full or blocked, saves that are cut short, reordered or doubled, 200 saved games, and 13 odd addresses.
- Windows from 320 to 1366 wide. In 360 towns at three widths, no name covered another, no pin covered another, and none left the screen.

### Bugs

**1. After one failed save, a tab can stop saving for good, though there's room.** It takes storage that was full for a moment, so it should be rare.

- Input: in `?town=village-2`, lay the bog at C4 and the station at D5. Fill the site's local storage with other keys, and lay the pond at C4 in 1700. Remove those keys. In a second tab, open `?town=town-1` and lay the gasworks at E3. In the first tab, dismiss the notice that changes couldn't be saved, finish Norchester, and reload.
- Right answer: Norchester is still finished. The browser had room for every move after the pond, and the other tab changed only another town. Without the second tab's move, all 15 tiles are saved.
- What it did: it opened with 2 tiles and "1 of 6 explained", so 13 tiles were lost. The notice never came back. Before the reload, only Towns said that the tiles weren't saved, and its list left out the second tab's game.

**2. On a phone, a hint is counted but its answer is off the screen.**

- Input: at 390 by 844, open `?town=city-4242-hard`, and dig to 1880. Scroll to oddity 11, choose it, and tap "Ask for a hint".
- Right answer: the player sees the hint that they've paid for. Otherwise the button seems dead, and trying another card costs another hint and replaces the first, unread.
- What it did: it counted a hint, and wrote "Trail 11 holds in 1880." about 500 px above the top of the screen. The page didn't scroll, and the card didn't change. The only sign was the line of counts, which sticks to the top of the screen with more than half of it cut off. An ordinary game shows no count, and there the line was off the screen too, with oddity 2 of `village-2` scrolled to the middle at 390 by 664.

### For the owner to decide

Each of these was seen, and follows README.md or isn't ruled out by it.

- **A game with no tile can push out a finished one.** With 200 games saved, one failed dig in a new hard game dropped the oldest, a finished Norchester, without a word. The new game isn't listed, so the list just gets shorter. Should a game with no tile go first?
- **A hard game calls an oddity "a mystery again" while its tiles are right.** Dig to 1300 in `village-2-hard`, and lay the meadow at G6 in 1880. It names 1, 2 and 3, though only the river was disturbed. The ticket says that the sentence never names one that's still explained, but naming only 3 would be a free verdict.
- **The sentence can be missed, or go stale.** In case 3 of its ticket, a double click on C4 loses oddity 2 and leaves only "You already have a river at C4." And "Oddity 1 is a mystery again." stays on show after another tab has explained it.
- **A second Enter on Dig down is judged,** though the second half of a double click isn't. Pressing it twice in a settled 1880 opens 1700 and counts a failed dig there.
- **A finished town can't be changed.** No tile can be lifted, and Undo is gone after a reload, so trying another history means starting again. That in turn can't be undone once another town has been opened.

## 2027-01-09, at a8f4fed

This second review looked where the first didn't, and found no new bug. The code is unchanged, so the two above are still open.

### What was tried

All of it was on the built page in Chromium. Phones, the pen and high contrast were emulated.

- Winning histories that a separate search found from the cards and trays, in 120 random towns of every scale, ordinary and hard. Each was loaded as a save, and each won. The map in every era, the count of tiles and the chronicle's changes all agreed with it.
- 16 games that two earlier versions saved, 7e94c66 and cab0693. Each opened with the same map, cards and tiles. A tab of cab0693 that was left open said that it couldn't save, and harmed no hard game.
- The playback in real time. The book's search, and scrolling to all 127 changes at three widths.
- Back while "Lift every tile?" is open, double clicks on Finish and on starting again, keys after the focused button has gone, and Undo after choosing a town whose save was missed.
- A tile carried with a pen, sweeps in windows 600 high, a phone on its side, and high contrast.
- A city played on hints with 200 saved games and the processor slowed four times. The slowest click took 0.16 s.

### For the owner to decide

Each of these was seen, and follows README.md or isn't ruled out by it.

- **In a hard city, a dig can pass into a layer that no tiles can pass.** In `city-18-hard`, lay just the gasworks at D5 in 1880. All 11 hints say that their trails hold, and the dig passes. But oddities 6 and 7 both need 1700's one mound. Each try there counts a failed dig, and says that they "still need a tile in 1700", though the cure is in 1880. An ordinary game's card says to try a layer above, but here only another counted hint does. README.md names this gap, and it's common: a model player who laid the fewest tiles that pass, without planning ahead, met such a layer in 68 of 200 tries, in 16 of cities 1 to 40. It met none in as many villages or market towns. Should a failed dig say when its layer can't be passed?
- **A double click on the last tile takes the story out of the line beneath the map.** Finish `village-2` by double clicking the stone circle onto B2. The square stays selected, so the whole playback tells only of B2, as in "B2: Cottages. Nothing changed here before the next era." The chronicle still has the story.
- **In high contrast, the progress bar isn't drawn,** and the name of the tile that's held can't be read in the tray. That's so in both the light and the dark scheme.
- **The map takes Alt+Left,** which is the browser's Back. Once a square has been clicked, it moves among the squares instead.
