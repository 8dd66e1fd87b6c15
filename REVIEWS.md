# Reviews

## 2027-01-08, of db423e8

Two bugs were found. Both need several tabs, and neither happens every time. None was found in the game's rules or in the Shore tool.

### Bugs

**1. Opening a puzzle's link can take a move out of the harbor.**

- Input: have a harbor that's all quay, with only Nora's home at column 1. Click a room into each of columns 2 to 12 on story 1, a quarter of a second apart. Meanwhile, let a friend's puzzle link load in a second tab, and do nothing there.
- Right answer: eleven rooms. README.md says that opening a puzzle "never changes your harbor", and that this must always hold.
- What it did: a room that had been built and saved went missing, with no notice, and was still gone after a reload. In one run the saved first story went from `1RRRR.......` back to `1RRR........`, and ended as `1RRR.RRRRRRR`. With Shore in place of Room, the shore ended up wrong by a column.
- How often: 2 of 20 runs with one link, and 2 of 12 with three (5 of 16 with Shore). With three tabs that opened the page without a link, 0 of 12.

**2. A town's link that opens together with puzzles' links can show the wrong town.**

- Input: in a browser with no harbor town, open four tabs at the same moment, as test/links_at_once.py does. Three have puzzles' links, and one has `SMALL_TOWN` from test/support/chromium.py.
- Right answer: that tab shows the link's town, which scores 14 of 14. README.md says that a link from Share "opens exactly the town that you saw", and that links that open at the same moment are all kept.
- What it did: the tab showed the harbor's starting town, 34 of 74, with no notice or question, so a friend would take that for the town that was sent. The link was gone from the address, Undo was disabled, and a reload didn't help. The three puzzles were kept.
- How often: 10 of 30 runs. With just one puzzle's link beside it, 0 of 10.

### For the owner to decide

Each of these was tried, and can cost a player work. README.md gives the first five.

- **Should a dig that takes blocks ask first, or say what it took?** On a phone, one tap on column 7 of the starting harbor took seven blocks, Leon's home and the map shop among them, with no preview or notice. After a reload, Undo can't bring them back.
- **Should the page say when a crash's recovery was given up?** It says nothing, and merely pressing "Free build" to look for the town then replaced the unrecovered save for good.
- **Should a town's link ask when the browser refuses its database?** After a crash, with the database refused for one visit, the link replaced a built harbor with no question. That harbor didn't come back when the database did.
- **Should the player be told when a saved town can't be used?** With one letter of it changed by hand, the harbor opened empty with no notice, and the next move overwrote the town.
- **Should the player be told when early moves are dropped?** A fill that was made just after a crash went without a notice when the save came back.
- **Should holding Enter repeat Shore?** It digs and fills by turns, so the shore can look untouched while the column's blocks are gone. Undo keeps only the last 1,000 steps, which README.md doesn't say, so after 1,002 presses they couldn't be brought back.

### What else was tried

All of it was on the built site, in headless Chromium, with touch emulated. Nobody listened to the sound.

- About 3,000 random builds, removals, digs, fills, undos, redos and reloads, in both towns and on the waterline. After each, the save, the table and the score agreed with a separate model of the rules.
- Two puzzles made on other shores, one from a block in all 60 cells. Each was sent, opened and solved by its hints, and the harbor stayed as it was.
- Going Back to a page that the browser had cached, and waking a frozen tab, after the shore had been changed elsewhere. A killed browser, reopened on three links at once, kept its harbor in all 15 runs. Full storage gave a notice.
- Links that were empty, cut short, oversized, of the wrong size, on two shores, or had floating blocks or a repeated home.
- Keys, double clicks and clicks outside while a dialog was open, Caps Lock, an all-water harbor, and a window 320 pixels wide.
