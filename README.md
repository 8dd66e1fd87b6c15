# The Town in the Puddle

A building puzzle on a 2D canvas. Every block that you place beside the puddle appears upside down in it, where gravity still points down the screen. So an arch is a bowl, a roof is a ceiling, and a balcony's underside is a street. Build one town in which Nora can visit Leon, and Aron can visit Noel.

There are twelve puzzles with hints, and an open harbor where you build what you like and can send it to a friend as a link. Progress is kept in the browser.

Pick a block and click where it goes, above the water or in it. Click stairs, an arch or a ladder again to turn it, and right-click a block to take it back. Help lists the keys.

    stet run --watch                 # serves the page, and needs Node 22.15 or later
    stet prove --thorough
    stet test --thorough --scripts   # the page tests need Chromium

It's written in Stet, whose pages are experimental. This one has only been tried in Chromium.

## The rules

- The reflection has exactly the same blocks, in reversed vertical order.
- Each population's routes come from its own floors and headroom. A block is 6 tiles square, and a person is 3 tiles tall. People step up or down by at most 2 tiles, climb ladders, and never jump, drop or cross the waterline.
- Every family is friends with every other. Two friends score 2 in each town where they can meet.
- A shop scores 5 if anyone can walk to it from home in one town, and 10 only if someone can in both. They needn't be the same family.
- A shop's sign reads correctly in each town that can reach it, and hangs upside down in each that can't, even above the water.
- A block stands on the quay, a flat roof, stone or an arch. Stairs, arches and ladders may hang from a wall instead, and a ladder may stand on a balcony or a ladder. A balcony hangs beside a wall, an arch or a top step. Removing a block takes back whatever it alone held up.
- A puzzle's first star is for joining all friends in both towns. The second is for doubling every shop as well, and the third for doing so with no more blocks than its stored answer.

## What's proved

These hold for every town, for calls that return.

- The tiles that the people below walk among are the tiles above, with the rows reversed, and each block's shape is there whole (`terrain.stet`).
- No step ends inside a solid tile or in thin air, and every step can be taken back (`terrain.stet`).
- The search finds a spot exactly when some series of steps leads there, and each route that it gives is such a series (`routes.stet`).
- A listed friendship or shop counts as reached in a town exactly when there's such a walk from a home, on that town's own tiles (`survey.stet`). That the lists leave nobody out, and where a room's doorstep is, are only tested.
- A shop scores double exactly when it's reached in both towns (`score.stet`). Adding up the score is only tested.
- A sign's resting position is upright exactly where its shop is reached (`signs.stet`). Turning it and drawing it are only tested.
- After any building, removing or loading, every block passes the test for support, the given blocks are in place, and the stock isn't exceeded. A refused move changes nothing (`project.stet`). That the test for support matches the rule above is only tested, and so is which blocks a removal brings down.
- Recording a town never lowers a level's best stars (`progress.stet`).

## What's only tested

Besides those, tests cover the blocks' shapes, that routes are shortest, the stars, that each puzzle's answer works and that hints lead to it, and that the animated people stay on legal steps while the town changes. Page tests play all twelve puzzles, read back the table and the score, and check pixels of the reflection, the signs and the route lights. They also cover undo, saving, two tabs at once, links, the keyboard, touch and a phone's width.

The rest of the artwork has only been looked at. No test listens to the sound, or tries the setting for reduced motion.

## The code

It's all in site/src.

| Part | Files |
|-|-|
| Rules | `blocks`, `town`, `terrain`, `routes`, `survey`, `score`, `signs`, `project`, `tools`, `hints`, `crowd`, `progress` |
| Levels | `sketch`, `level`, `puzzles`, `harbor` |
| State and input | `game`, `keyboard`, `sharing`, `sound` |
| Views | `app`, `stage`, `tray`, `ledger`, `controls`, `chooser`, `help` |
| Drawing | `camera`, and `picture/` |

The page uses Stet's look, icons, dialog, toasts, tooltips, shortcuts, data table and undo. It leaves out tabs, since picking a tool shows no panel. The arrows, Enter and Delete don't go through the shortcuts widget, since they should only act while the town has the focus.
