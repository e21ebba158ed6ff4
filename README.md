# Spouts, Lids and Handles

Grow a cast pottery works from a garden shed into a world-famous manufactory. You start with five
plaster molds and four products. There are 28 molds to own, and their parts combine into 512
teapots, jugs, vases, jars, urns, ewers and amphoras, each drawn from the molds that make it.

## How to play

Each evening, take the orders that you want and press **Next day**. Every casting dampens and wears
its mold. A wet mold has to dry, and a worn one blurs its part on everything that uses it, which
lowers the pay. Spend what you earn on new shapes, drying racks, copies of busy molds and remakes of
worn ones. Every order and offer has a forecast, and one that would go short links to the mold that
is holding it up. A simple strategy wins in about eight weeks of game time.

The **?** button has the numbers and the keys. The game is saved in your browser, and Undo takes
back your last 50 moves, until you reload or play in another tab.

## The rules that it keeps

**A product is offered only when you own molds for all its parts and their joints match.** This is
proved of the catalog, of every buyer's offer and of every open order. That the catalog has *every*
such product, once each, is only tested.

**Each cast part goes into one piece at most.** Every casting has a serial number. It's proved that
none is in two pieces, twice in one, or both in a piece and loose, and that shipping removes its
pieces from the stock. That an order's count of pieces made agrees with the stock is only tested.

**The workshop fills the earliest deadline first.** It's proved that if a day's joining gives an
order a piece, every order with an earlier deadline is left all that it needs of that piece's
parts. It's also proved that no piece is left unjoined while there are parts to spare for it. Three
things are only tested: that a tie goes to the order taken first, that the racks serve the earliest
order, and that from any evening on, no order is delayed by those behind it in the line.

**The workshop never pours into a wet mold.** This is proved at every pour, as is that each casting
dampens and wears its mold, and that pouring a shape stops only when there's enough or all its molds
are wet.

It's also proved that cash is never negative, that a purchase takes just its price or changes
nothing, and that a piece is graded by its worst part.

The rest is only tested: the prices, pay and renown, the rates of drying and wear, the forecasts,
that the game can be won, saving and undo, and what the page shows. The proofs cover calls that
return, so they don't rule out a panic.

## Where the brief was silent

- A mold is *wet* at six drops. A *damp* one is still poured, and wears twice as fast.
- An order keeps its place in line even when it can't be finished. Give it up to free its parts.
- A later order may finish first, if it needs nothing that an earlier one is waiting for.
- Work that's done stays done. An urgent order goes to the front of the line, but it and those it
  passes may wait for molds that a later order has already wetted, and pieces aren't taken apart.
- A piece takes the oldest loose castings. So a later order can leave an earlier one a softer part,
  and a lower pay.
- The catalog draws each shape from its most worn mold. An order's board draws each piece from its
  own castings.
- Molds never break, and there's no debt, so a game can't be lost.

## Running it

It's written in Stet, whose pages are experimental. It has been tried only in Chromium. You need
Node 22.15 or later.

    stet run --watch    # serves the page
    stet prove          # proves the claims
    stet test           # runs the tests, a few of them in Chromium
    stet release        # writes the site to site/dist

| In site/src | What it has |
|-|-|
| rules/ | The game as plain values and functions, with its claims |
| art/ | Each shape's outline and raised detail, and where it goes on a pot |
| session.stet | The saved game and its undo history |
| views/, app.stet | The page |

The page uses Stet's look, icons, tabs, dialogs, toasts, tooltips, shortcuts, undo and data table.
The catalog's filter is a plain select and not the combobox, since it has 28 choices at most. Orders
don't use extra/sortable, since their deadlines set their order.
