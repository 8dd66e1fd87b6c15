# Reviews

## 2027-01-08, of db423e8

Two bugs were found. Both need several tabs, and neither happens every time. None was found in the game's rules or in the Shore tool.

### Bugs

**1. Opening a puzzle's link can take a move out of the harbor.**

- Input: have a harbor that's all quay, with only Nora's home at column 1. Click a room into each of columns 2 to 12 on story 1, a quarter of a second apart. Meanwhile, let a friend's puzzle link load in a second tab, and do nothing there.
- Right answer: eleven rooms. README.md says that opening a puzzle "never changes your harbor", and that this must always hold.
- What it did: a room that had been built and saved went missing, with no notice, and was still gone after a reload. In one run the saved first story went from `1RRRR.......` back to `1RRR........`, and ended as `1RRR.RRRRRRR`. With Shore in place of Room, the shore ended up wrong by a column.
- How often: 2 of 20 runs with one link, and 2 of 12 with three (5 of 16 with Shore). With three tabs that opened the page without a link, 0 of 12.

**2. A town's link that opens together with puzzles' links can show the wrong town.**

- Input: in a browser with no harbor town, open four tabs at the same moment, as test/links_at_once.py does. Three have puzzles' links, and one has `SMALL_TOWN` from test/support/chromium.py.
- Right answer: that tab shows the link's town, which scores 14 of 14. README.md says that a link from Share "opens exactly the town that you saw", and that links that open at the same moment are all kept.
- What it did: the tab showed the harbor's starting town, 34 of 74, with no notice or question, so a friend would take that for the town that was sent. The link was gone from the address, Undo was disabled, and a reload didn't help. The three puzzles were kept.
- How often: 10 of 30 runs. With just one puzzle's link beside it, 0 of 10.

### For the owner to decide

Each of these was tried, and can cost a player work. README.md gives the first five.

- **Should a dig that takes blocks ask first, or say what it took?** On a phone, one tap on column 7 of the starting harbor took seven blocks, Leon's home and the map shop among them, with no preview or notice. After a reload, Undo can't bring them back.
- **Should the page say when a crash's recovery was given up?** It says nothing, and merely pressing "Free build" to look for the town then replaced the unrecovered save for good.
- **Should a town's link ask when the browser refuses its database?** After a crash, with the database refused for one visit, the link replaced a built harbor with no question. That harbor didn't come back when the database did.
- **Should the player be told when a saved town can't be used?** With one letter of it changed by hand, the harbor opened empty with no notice, and the next move overwrote the town.
- **Should the player be told when early moves are dropped?** A fill that was made just after a crash went without a notice when the save came back.
- **Should holding Enter repeat Shore?** It digs and fills by turns, so the shore can look untouched while the column's blocks are gone. Undo keeps only the last 1,000 steps, which README.md doesn't say, so after 1,002 presses they couldn't be brought back.

### What else was tried

All of it was on the built site, in headless Chromium, with touch emulated. Nobody listened to the sound.

- About 3,000 random builds, removals, digs, fills, undos, redos and reloads, in both towns and on the waterline. After each, the save, the table and the score agreed with a separate model of the rules.
- Two puzzles made on other shores, one from a block in all 60 cells. Each was sent, opened and solved by its hints, and the harbor stayed as it was.
- Going Back to a page that the browser had cached, and waking a frozen tab, after the shore had been changed elsewhere. A killed browser, reopened on three links at once, kept its harbor in all 15 runs. Full storage gave a notice.
- Links that were empty, cut short, oversized, of the wrong size, on two shores, or had floating blocks or a repeated home.
- Keys, double clicks and clicks outside while a dialog was open, Caps Lock, an all-water harbor, and a window 320 pixels wide.

## 2027-01-08, of d7e9aa1, a second look

This looked where the review above didn't. The code hasn't changed, so that one's two bugs still stand, and matter more. Two small ones were found, and neither loses work.

### Bugs

**3. A damaged link that's opened in a background tab can show another puzzle, with no notice left to see.**

- Input: open a friend's puzzle, titled "Old one". Open another puzzle's link, less its last 9 characters, in a background tab, as a middle click does. Go to that tab 10 seconds later.
- Right answer: the player is told that the link couldn't be read. README.md says that a link that's cut short "gives a notice".
- What it did: the notice came and went in about 5 seconds, while the tab was hidden. The tab then showed "Old one" and "A friend took this town apart", with the link gone from the address, just as if that were the puzzle that was sent. A town's link that was cut short did the same.
- How often: 5 of 5 runs that waited 10 seconds or more. After 2 seconds, the notice was still there.

**4. In high-contrast mode, the stars that aren't earned look earned.**

- Input: turn on forced colors, as a Windows contrast theme does (emulated here), and open puzzle 1. Build balconies at columns 3 and 4 of story 1.
- Right answer: the list of goals shows no star earned at first, and then one, as it does in the usual colors.
- What it did: all three goals had the same solid black star, both before and after. The banner's count and the labels for a screen reader were right.

### For the owner to decide

Each of these was tried.

- **Should a notice cover Undo on a phone?** At 375 by 667, the harbor's tools are only in view after scrolling. With the town scrolled to the top, a refused tap's notice lay over the buttons for 5 seconds, and a tap on Undo did nothing. README.md says that this is only tested with the page scrolled to the top.
- **Should the buttons fit with large text?** In a friend's puzzle, 390 pixels wide with the browser's font at 24 pixels, Undo was wholly off the left edge, and couldn't be scrolled to. At 360 with a font of 20, over half of it was.
- **Should a reload stay on its tab's level?** After a puzzle's link was opened in a second tab and closed, a move in the first tab's harbor and a reload there opened that puzzle. The harbor was kept.
- **Should a link stay in the address until it's safe to drop?** A reload while a town's link is asking loses the link. With site data blocked, a puzzle's link leaves the address though the puzzle can't be saved, which a notice does say.
- **Should a hint say where its cell is?** Its words are "build the balcony in the marked place", and the mark is only on the canvas, so a screen reader's user can't follow it.

### What else was tried

All but the hints were tried on the built site, in headless Chromium. A long press couldn't be emulated.

- 1,350 random actions in two tabs that took turns, over puzzles, links, the maker, Forget and reloads. None raised an error or changed another level's town, and only Forget took stars away.
- Hints, in a test that isn't committed, on 507 puzzles made from the twelve answers with random blocks added. From random positions, with blocks facing either way, all reached three stars.
- Sixteen odd titles, from the maker to a link to a reload, with control characters, a right-to-left override, half a surrogate pair and 40 family emoji among them.
- Site data blocked, no database, a full database, and no clipboard. A clock that was moved back a day or on a year, with and without a crash. Mute, a reload and a second crash during a recovery.
- 300 friends' puzzles with nearly every cell built: the gallery took 7 seconds to open, and 1.5 with 50. Forgetting one left the right picture on each other card.
- 24,000 frames of a crowded harbor, with its clock sped up and then moved on 90 days. The script's memory stayed level.
- A double click and a double tap on "Keep it" with Shore picked, a tap while pinched in, a scroll that starts on the town, and shortcuts after the focused button had gone.
