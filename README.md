# The Town in the Puddle

This is a building puzzle that you play in a web browser. Every block that you place beside the puddle appears upside down in it, where gravity still points down the screen. So an arch is a bowl, a roof is a ceiling, and a balcony's underside is a street. You build one town in which Nora can visit Leon above the water, and their reflections, Aron and Noel, can visit each other below it.

There are twelve puzzles with hints. There's also an open harbor, which the button "Free build" leads to, where you lay out the shore and build what you like. You can send that town to a friend as a link, either whole or taken apart as a puzzle. Your progress is kept in the browser.

## Run it, and solve puzzle 1

The game is written in Stet. With Stet and Node 22.15 or later, run this in the project's folder:

    stet run --watch

Once it has built the page, open http://127.0.0.1:8080. Puzzle 1 opens with a score of 7 of 14, and with Balcony picked in the tray under the town. Nora can already walk along the quay to Leon's, but Aron has nothing to walk on. Give him a street by clicking three cells on the lowest story, either above the water or in it. To use the keyboard instead, first press Tab until the town has the focus.

| Click the empty cell | Or press | The score is then | And the banner says |
|-|-|-|-|
| just right of Nora's home | → → → Enter | 7 of 14 | |
| just left of Leon's home | → Enter | 9 of 14 | ★ All friends can meet. Now the shops! |
| between Leon's home and the bread shop | → → Enter | 14 of 14 | ★★★ Both towns are delighted. |

Press Next for puzzle 2. From there on, you pick a block in the tray and click where it goes. Click stairs, an arch or a ladder again to turn it, and right-click a block to take it back. Hint shows a next move, and Help lists the keys.

If you change the program, these two commands have to pass. The second needs Chromium, and Python 3.10 or later.

    stet prove --thorough
    stet test --thorough --scripts

## Rules that must always hold

1. **What you do in one level costs you nothing in another.** Changing the harbor's shore never changes the shore, town or stars of a puzzle that you already have. Making, opening, playing or forgetting a puzzle never changes your harbor, or another puzzle's town or stars. Opening a link or playing in one tab never loses a move or a star in another level, or a friend's puzzle, whatever the timing.
2. **Neither Clear nor a link costs you a harbor town that you built,** unless you said yes, even just after a crash.
3. **Undo gives back exactly the town and the shore** that you had before the change.
4. **A link holds exactly the town or the puzzle that you saw** when you pressed Share or sent it, even if another tab has changed it since. It opens just that, asks first, or says that it couldn't be read, even if its tab is only looked at later.
5. **Every puzzle that opens from a link can be solved,** even if the link was edited by hand. It starts with no star, its own stock is enough for three, and following its hints gets there from any position.

## The other rules

### Walking and scoring

- The reflection has exactly the same blocks, in reversed vertical order.
- Each population's routes come from its own floors and headroom. A block is 6 tiles square, and a person is 3 tiles tall. People step up or down by at most 2 tiles, with headroom at the higher level on both sides. They climb ladders, and never jump, drop or cross the waterline.
- A family has at most one home, and a trade one shop. Every family is friends with every other. Two friends score 2 in each town where they can meet.
- A shop scores 5 if anyone can walk to it from home in one town, and 10 only if someone can in both. They needn't be the same family.
- A shop's sign reads correctly in each town that can reach it, and hangs upside down in each that can't, even above the water.
- A puzzle's first star is for joining all friends in both towns. The second is for doubling every shop as well. The third is for doing so within *par*, which is the number of blocks that its stored answer adds.

### Building, Undo and Clear

- A block stands on the quay, a flat roof, stone or an arch. Stairs, arches and ladders may hang from a wall on the side that they face instead, and a ladder may stand on a balcony, or on a ladder that's on the same side. A balcony only hangs, beside a wall, an arch or a top step.
- Removing a block, lifting one in the maker or digging out the quay also takes whatever that alone held up.
- A right click and Delete remove a block whichever tool is picked, and do nothing on the waterline. The Menu key and Shift+F10 do nothing in the town.
- Each change of the shore, each lift and each Clear is one step of Undo, with any blocks that it took.
- Clear asks first in the harbor, where "Keep it" and Escape change nothing. It works at once in a puzzle. It takes only the blocks, and leaves the shore.

### The harbor's shore

- Pick Shore, or press S, in the harbor. Puzzles and the maker have no such tool, and S does nothing there.
- A click, a tap or Enter turns a column's quay into open water, or its open water into quay. Any cell of the column will do, in either town, and so will the waterline. Pointing at a column frames it, shows its new shore faintly, and labels it "Dig" or "Fill".
- The tool never runs out, and the shore may be all quay or all water. A new browser has water in columns 4, 5 and 6.
- Digging doesn't ask, even if it takes homes and shops, but the blocks that it would take are crossed out while you point. Filling takes nothing, and doesn't bring them back.
- The shore is part of the town, and is saved with it. A town's link carries its shore, which takes the place of yours along with the town. A puzzle keeps the shore that it was made on.

### Making a puzzle

- Press "Make a puzzle" in the harbor. The town needs two homes or more, a shop and its highest score, and a notice says what's missing. The maker works on a copy, which another tab's work doesn't change.
- Click a block to lift it into the puzzle's tray. A lift that would take a home or a shop is refused, and nothing can be built. Clear puts every lifted block back. Neither that nor Undo changes the spares or the title.
- Add up to 3 spares of each kind but homes and shops.
- Type a title of up to 40 characters, which is sent just as it's typed. A letter with its marks, or an emoji, counts as one, unless the title takes over 1,600 bytes, which no ordinary writing does. A blank one becomes "A friend's puzzle".
- "Send puzzle" is refused while what's left would earn a star, or the title is too long.
- "Back to the harbor", a change of level or a reload drops the draft, with its title and spares. The harbor's own Undo is still there after "Back to the harbor".

### Links and friends' puzzles

- Share and "Send puzzle" copy a link. If the browser won't copy it, it's shown whole and selected, until you press Close or Escape. If the browser asks whether it may copy, nothing shows until you answer.
- A town's link asks first if the save has a harbor town, or another tab has just opened a town's link.
- A puzzle's link opens with no question, and those that open at the same moment are all kept, each in its own tab. What the maker left is given, the stock is the lifted blocks and the spares, and par is the number lifted. Any town that meets the goals counts. Share gives the puzzle's link, without your moves.
- A friend's puzzle is kept in Puzzles, under "From friends", newest first, with its own town and best stars. The same link resumes it, and doesn't move it. A puzzle that differs in anything, even its title or a spare, is a separate one.
- "Forget" asks first, and then drops the puzzle, its town and its stars. Puzzle 1 opens in every tab that had it open.
- A link that's cut short, or holds a puzzle that the maker couldn't have sent, changes nothing, and gives a notice that stays until you close it.

### Saving

- Each tab follows the others' work in the level that it has open.
- What the browser refuses to save gives a notice, and is tried again with the next change.
- After a crash, the save comes back a moment after the page opens. The page can't tell that there was no crash, so it always waits for that *recovery* before it saves or follows a link. The link stays in the address meanwhile.
- If the recovery was given up, a town's link asks anyway. A puzzle's link opens, but isn't saved until your first move, and stays in the address until then. So a link alone never replaces anything that wasn't recovered.
- A save that's all in one text, from before each level was saved by itself, still opens, and is never rewritten.

### Looks and sound

- The cells where the picked block can go are marked in both towns.
- An earned star is solid, and one that isn't is an outline, so they differ in high contrast too.
- The paper boat has a red hull and two white sails. It sails to and fro on the widest open water in view, and stays away if there's no room.
- Names and signs grow as the town gets smaller on the screen, but no wider than a cell.
- From 320 pixels wide, with the browser's font at up to 24, the buttons over the sky and the banner are whole, and cover no cell. To fit, they grow less than the other text does.
- If the browser has stopped the audio, the next move that has notes wakes it, unless the page is muted. Notes from earlier moves are dropped.

## Limits

- Stet's pages are experimental, and this one has only been tried in Chromium.
- Undo keeps 1,000 steps, and holding Enter repeats a tool.
- The harbor holds one town, and Undo ends with a reload, a change of level or another tab's work on the same level. After that, a town that was cleared or replaced is gone for good.
- A reload opens the level that any tab opened last, and drops a town's link that's still asking.
- Where two tabs change the same level at the same moment, either town may win, and so may either's stars. That includes a town's link and your very first move in the harbor.
- On a site that isn't on https, the browser has no lock to tell that another tab has just opened a town's link. So of two that open at the same moment, either town may win.
- A move reaches the disk a moment after it's made, and is only safe from a crash from then on.
- Moves that are made while the page waits for the recovery, even a Clear, are dropped if the recovery or another tab changes that level, or the page is closed.
- Stet gives the recovery up if the disk takes 20 seconds, and a reload tries again. If the browser refuses its database outright, the page takes it that there's nothing to recover.
- After a recovery was given up, a change of level is saved, as a move is, along with anything that was held back. Each replaces just its own part of the save that wasn't recovered: a move its level's town, and perhaps its stars, and a change of level which level was last.
- A save that's damaged, or a town that no longer fits its level, is passed over in silence, and the next move overwrites it. Only a hand edit or a change to the levels is known to cause either.
- A forgotten puzzle that came from an all-in-one save is gone from the game, but still takes up room.
- On a scrolled phone, a notice can cover the buttons.
- A hint's cell is only shown on the canvas.

## What's proved

These hold for every town. They say nothing of code that stops with an error or never ends, and they share three gaps:

- **The page.** That it applies each rule to the right level, cell and town, and shows the result, is only tested. So is Undo.
- **Saves and links.** Writing a town to the browser's storage or to a link, and reading it back, are only tested. So is what several tabs do together, since the proofs are about one step of one tab.
- **Counting blocks,** for the stock, for par and for a puzzle's homes and shops, is only tested.

### Walking and scoring

- **The reflection.** The people below walk among the same tiles as those above, with the rows reversed. Each block is there whole, and there's nothing else but the quay (`terrain.stet`). The blocks' shapes are only tested.
- **Steps.** A step is allowed exactly when the rules allow it. None ends inside a solid tile, in thin air or across the waterline, and each can be taken back. Walks begin and end inside a home or a shop, on a spot where someone can stand (`terrain.stet`).
- **Routes.** A route is found exactly when some series of steps leads there, and it has only such steps. Whoever can walk somewhere can walk back (`routes.stet`). That routes are shortest is only tested.
- **Who is reached.** Every pair of families and every shop is listed once. Each counts as reached in a town exactly when someone can walk there from home in that town (`survey.stet`).
- **The score** is the sum that the rules give, so a shop doubles exactly when it's reached in both towns. It's the highest score exactly when everyone is reached in both (`score.stet`, `survey.stet`).
- **Stars.** The first is earned exactly when all friends can meet in both towns, the second when every shop also has customers in both, and the third when the blocks used are also within par (`level.stet`).
- **Signs.** A sign's resting position is upright exactly where its shop is reached (`signs.stet`). Turning it there is only tested.

### Building

- **Support.** A block counts as held up exactly when the rules say so. If all are held up, a chain of blocks joins each one to the quay (`town.stet`).
- **No move or loaded town breaks the building rules.** Every block is held up, the given blocks are in place, no family or trade has two places, and the stock isn't exceeded (`project.stet`).
- **Refusals.** A block is refused only if its cell holds a given block, or it would break a building rule. A refusal changes nothing, and a block is only called unsupported if it wouldn't be held up facing either way (`project.stet`). Which way a new block faces, who moves into it, and a refusal's words are only tested.
- **Loading.** A town is refused only if it breaks a building rule, has the wrong size, or changes a puzzle's shore (`level.stet`).
- **Removing** is refused only for an empty cell or a given block. It keeps every block that can stand without the one removed, and always ends (`project.stet`).
- **The shore.** Digging or filling changes the shore in just that column, and adds or alters no block. It keeps every block that can stand on the new shore, so filling takes none. It's always allowed in the harbor, and never in a puzzle. Clearing leaves the shore as it is (`project.stet`).
- **A puzzle's shore.** A puzzle opens on its own shore, whatever the save holds (`progress.stet`).

The proofs about the shore tell a puzzle from the harbor by its having given blocks. That's proved of every friend's puzzle (`parcel.stet`), and only tested of the twelve and the harbor.

### Saving and sharing

- **Progress.** Saving a town never lowers a level's best stars, and every other level still opens with the same shore, town and stars. So changing the harbor's shore changes no puzzle (`progress.stet`).
- **One tab's saving.** A change to a level makes no entry for another, where levels are told apart by the SHA-256 of their names. News of other levels drops nothing that the tab has yet to store. A recovery leaves every entry at least as recent as its backup's, and replaces no stored one by an older one (`save.stet`). That the entries add up to the right progress, and that a backup is only deleted once a later one has all of it, aren't proved.
- **From friends.** Keeping a friend's puzzle touches no town or stars, and puts it first unless it's there already. Forgetting one drops just that puzzle, its town and its stars (`progress.stet`).
- **Making a puzzle.** A town is ready for the maker exactly when it has two homes or more, a shop, and everyone reached in both towns. A draft never gains a block, or loses a home or a shop. A lift keeps every block that can stand without the one lifted, and is refused only if it would take a home or a shop, or the cell is empty (`draft.stet`). That the maker's moves never reach the harbor or the save is only tested.
- **A friend's puzzle** is checked each time that its link opens. Any that passes starts with no star, and has a three-star answer within its stock. One that passed for its maker opens as the same puzzle for a friend. It's never saved under another puzzle's name, or the harbor's (`parcel.stet`). That it has the draft's own blocks and spares, that every good draft passes, and that nothing passes that the maker couldn't send, are only tested.
- **Hints** never run out before the answer is built (`hints.stet`). That each can be followed, and that they never go round in circles, are only tested.
- **Asking first.** The harbor's Clear and a town's link only replace its town after a yes, or once the page has found that there's no town to lose. A friend's puzzle is only forgotten after a yes (`app.stet`). Finding that there's no town, waiting for a crash's recovery, telling the harbor's Clear from a puzzle's, and that nothing else overwrites the saved harbor, aren't proved.

That a level's given town stands, and repeats no owner, is checked each time that the level opens. The tests open them all.

## What's only tested

Besides the gaps that are named above, tests of the rules check these things:

- Each puzzle has friends and a shop, its answer works, and hints lead to it.
- On generated towns, many of them on other shores, a click builds wherever a block of its kind is allowed. A town comes back from its save and from its link, and the animated people stay on legal steps while the town changes.
- Each generated draft with no star opens as it was made. Hints solve it from a random position, as they do small, crowded towns whose blocks face the wrong way.
- In generated series of saves, the entries hold what one whole progress would, whatever the clock says. Neither a crash nor a tab that's behind loses anything of another level.
- Sample saves and links from earlier versions still open.
- The boat keeps clear of every level's quay, and of all 4,096 of the harbor's shores.

No proof says what the page shows. Page tests play the example above and all twelve puzzles, and read back the table, the score and each number of stars. They cover undo, clearing, saving, two tabs that take turns, seven whose saves cross, links, the keyboard and touch, digging and filling, and making, playing and forgetting a friend's puzzle. In windows of nine shapes, scrolled to the top, they check that the buttons, the banner and the game's notices cover no cell or tool. From the canvas, they read:

- Stairs, arches and ladders facing each way, and stone, roofs and balconies, tile by tile against what's walked, in both towns. That leaves out the tiles on an arch's curve, beside a ladder's rail and under a chimney.
- Which end of a room, a home and a shop has its slab, in both towns.
- The tea shop's lettering, upright and upside down in each town. The other signs are drawn by the same code.
- The double badge, a few route lights and one walker.
- Which columns have quay, and the marks for a dig and a fill in both towns, but not the words "Dig" and "Fill".
- The boat's hull and one sail.
- An open cell's mark and a lifted balcony's outline in both towns, the railing in the tray, and the height of one name and one sign on a phone.
- That reduced motion stills the clouds, the boat, the ripples, a hint's pulse and the lanterns, while people still walk and signs still turn.

The rest of the artwork has only been looked at.

The scripts in test/ play the built site, for what a page test can't see or cause. They check that progress outlasts a killed browser, that a lost canvas is painted again, that buttons have enough contrast, that reduced motion stops a new star from swelling, that an earned star differs with forced colors, and which notes are played. They also cover:

- Links, Clear and other moves after a crash, with the recovery held up. Stet itself recovers a save that's all in one text, and only then reads the page's own backups. That order and the 20 seconds were observed, and Stet doesn't promise them, so run these scripts on any new version.
- The shore after a crash, a harbor with a block in every cell that's dug away and brought back, and Undo's 1,000 steps.
- Links and moves in several tabs at the same moment, with their writes held up so that they cross, and a tab that's behind the disk.
- The buttons and the banner in seven windows, with the browser's font at 16, 20 and 24 pixels.
- Audio that's suspended, closed or slow to wake.
- A link that can't be copied, by the keyboard, and by touch in a window 320 pixels wide.
- Each way to ask for a context menu. The events for a long press, a Mac and Firefox are imitated.

Nobody has listened to the sound, or copied a link by hand on a real phone.

## The code

The program is all in site/src, and its styles are in site/style.css.

| Part | Files |
|-|-|
| Rules | `blocks`, `town`, `terrain`, `routes`, `survey`, `score`, `signs`, `project`, `tools`, `hints`, `crowd`, `progress`, `draft` |
| Levels | `sketch`, `level`, `puzzles`, `harbor` |
| State and input | `game`, `making`, `mode`, `board`, `keyboard`, `sound` |
| Saving | `autosave`, `save`, `shelf`, `old_save` |
| Links | `link`, `parcel`, `sharing`, `receiving` |
| Views | `app`, `stage`, `tray`, `ledger`, `controls`, `chooser`, `maker`, `help` |
| Drawing | `camera`, and `picture/` |

A click or a key becomes a move, which `board` hands to `making` while the maker is open, and otherwise to `game`. There a rule changes the town, and `autosave` keeps the result. The views show whichever scene `board` has chosen.

A file's tests are beside it, with the ending .tests. They share `player.tests`, which plays the page, and `builder.tests`, which makes towns. The scripts in test/ share test/support.

The page uses Stet's look, icons, dialog, toasts, tooltips, shortcuts, data table and undo. It leaves out tabs, since picking a tool shows no panel. It saves by `Storage` itself, since a slot is written whole, the area `:unsent` puts back one tab's view of every text, and records aren't there for the first frame. A count of spares is the browser's own select, since its four choices need no markup or typing. The arrows, Enter and Delete don't go through the shortcuts widget, since they should only act while the town has the focus.
