# Spouts, Lids and Handles

Grow a cast pottery works from a garden shed into a world-famous manufactory. You start with five
plaster molds and four products. There are 28 molds to own, and their parts combine into 512
teapots, jugs, vases, jars, urns, ewers and amphoras, each drawn from the molds that make it.

## How to play

Each evening, take the orders that you want and press **Next day**. Every casting dampens and wears
its mold. A wet mold has to dry, and a worn one blurs its part on everything that uses it, which
lowers the pay. Spend what you earn on new shapes, drying racks, copies of busy molds and remakes of
worn ones. Every order and offer has a forecast, and one that would go short links to the mold that
is holding it up. An offer also says which worn spares it would use, and what it would cost your
other orders. A copy, a rack, a remake, a sale or giving up an order says what it would do to them.
A simple strategy wins in about eight weeks of game time.

To cast ahead, open a shape on the bench and set its *level*, which is how many spares to keep. The
levels together must fit in your cupboards. The same dialog draws the spares, and throws out the
worn ones. It's also where you sell a mold back.

The **?** button has the numbers and the keys. The game is saved in your browser, and Undo takes
back your last 50 moves, until you reload or play in another tab. If another tab has moved on since
you chose a move, the move isn't made, and the page catches up.

## The rules that it keeps

The proofs are about the game's moves, which all go through `Game.play`. They don't cover Undo or
starting over, which replace the whole game. They take the tables of shapes and forms as given, and
don't rule out a move that stops with an error. What the page shows, and that each button makes the
right move, are only tested.

**A product is offered only when you own molds for all its parts and their joints match.**

- Proved: this holds for the catalog, every offer and every open order. The catalog has *every* such
  product, once each, and no move empties it. Buyers call each new day. A product's picture is laid
  out from just its parts.
- Only tested: the page draws all 512, each with its molds' wear.

**Each cast part goes into one piece at most.**

- Proved: no casting is used twice, or is both in a piece and loose. None is lost unless you throw
  it out, and none comes back once it's shipped or thrown out. Each piece has just its product's
  parts, taken from the loose ones. An order's buyer is sent just the pieces that it counts as made.
- Only tested: which castings a piece gets, and that a loose casting keeps its grade.

**The workshop fills the earliest deadline first.**

- Proved: orders stand in line by deadline, and a tie goes to the one taken first. On every day:
  - When an order gets a piece, enough of those parts are left for all the orders that are still
    waiting ahead of it, *together*. One that goes out that day is no longer waiting.
  - An order goes out short at its deadline only if it couldn't have had another piece, even with
    the parts on the shelf and those that went that day to orders behind it.
  - A piece is joined whenever there are parts to spare for it.
  - A mold with more than two drops is left out of the racks only if they're full. It never loses
    its place to a mold that the orders want later, or to a drier one that they want equally.
  - Just the orders that are finished or due are shipped.
- Only tested: as the days pass, no order is delayed or paid less because of those behind it, unless
  a new order cuts in. Work that was done before then stays done, and *can* cause a delay.

**The workshop never pours into a wet mold.**

- Proved: this holds on every day. Each casting dampens and wears a mold of its shape, and molds get
  wet and dry at the rates in the help. A shape is poured for the orders until there's enough or all
  its molds are wet, and no further.
- Proved for one casting, but only tested over a whole day: a casting takes its mold's grade, and
  wears a damp mold double.
- Only tested: which copy is poured for an order, and where *damp*, *soft* and *blurred* begin.

**Nothing is cast ahead in a mold that's damp, wet or worn, or past its shape's level.**

- Proved: this holds on every day, and each shape is poured until its spares reach its level or it
  has no dry, crisp mold. The levels always fit in your one to six cupboards. Setting a level
  changes just that level, or nothing if it doesn't fit.
- Proved for one casting, but only tested over a whole day: which copy is poured for a spare.

**Spares never cost an open order anything.**

- Proved: casting ahead only adds crisp castings, and never uses a mold whose part an open order is
  short of. Throwing out is free. It removes just that shape's soft and blurred spares, and leaves
  the castings that the orders need.
- Only tested: each open order ships the same pieces, grade for grade, on the same day, whatever
  levels you set and whatever you throw out. An offer counts just the worn spares that taking it
  would keep you from throwing out.

**Cash changes only by shipments, purchases and sales, and is never negative.**

- Proved: this holds for every move. A piece is graded by its worst part. A shipment is paid by its
  pieces' grades and its buyer's standard, at half price if it's short. A full, crisp order gets
  just its agreed price, and any full one at least a quarter of that, rounded down. A purchase takes
  just its price and delivers what was bought, or changes nothing if it can't be had.
- Only tested: what's for sale, what it costs, and the percentages that buyers pay for worn pieces.
  One double click never pays for two things.

**A sale pays just what its button says, and takes just that one mold.**

- Proved: a sale pays a fifth of the full price, or a tenth from 40 wear on. That's less than it
  costs to buy the mold again. That mold goes, and a shape's last mold takes with it the shape's
  level and the offers that use it. Nothing else changes. Any mold can be sold, except the last of a
  shape that's used by an open order or by every product.
- Only tested: the button shows that price, sells that mold and gives the right reason if it can't.

**What's said before you buy, sell or give up an order is what then happens,** if you make that move
and only let the days pass.

- Proved: a forecast that's worked out for the move beforehand is the same as the orders' forecast
  once you've made it.
- Only tested: forecasts come true, and the lines beside a button or in the question appear and
  report them rightly.

The rest is only tested: the other choices between molds for the racks, renown and promotions, the
ledger, that the game can be won, saving, Undo and when a dialog closes. A saved game is checked as
it's read, and is set aside if its molds, orders and pieces disagree, or its levels don't fit.

## Spares

- A shape's *spares* are its newest loose castings, beyond all that the open orders still need.
  Leftovers count too. Orders use the oldest first, and none ships on the evening that it's taken.
- Each shape that you own has a *level*, which starts at 0. Setting it is one move, and lowering it
  throws nothing out. One that doesn't fit, or isn't a whole number from 0 up, changes nothing, and
  you're told why.
- A cupboard holds 24. Only levels take up room, so leftovers always fit. You start with one
  cupboard and may have six, and the next costs $30 times the number that you have.
- Each day, after the orders have been worked on and shipped, each shape is poured until its spares
  reach its level or it has no *fit* mold, which is one that's both dry and crisp. Of the fit ones
  the driest is poured, then the least worn, then the first bought.
- A level isn't an order, so it gives a mold no claim on the racks.
- Throwing out a shape's soft and blurred spares is one free move, and removes just those.
- An offer counts the soft and blurred spares that you could throw out now, and couldn't once you'd
  taken it, as in "Uses worn spares: 1 Ring foot, 2 Button lids". The shapes are in the order of the
  product's parts, and each opens its dialog. With none, there's no line.
- Spares never cost an open order anything. Whatever levels you set and whatever you throw out, if
  you then only let the days pass, each order ships the same pieces, grade for grade, on the same
  day. An order that you take later finds the molds as wet and worn as casting ahead has left them.
- A game that was saved before there were levels opens with one cupboard and every level at 0.

## Selling a mold

- The mold maker pays a fifth of the shape's full price for a crisp mold, and a tenth for a soft or
  blurred one. Water makes no difference, nor does whether it was bought as a copy.
- A sale is one move. It pays just what its button says, and takes just that mold, at once. The
  other molds keep their water, wear and order. Your castings, pieces, renown and rank all stay.
- While an order is open, the button says what the sale would do to the orders, in the same lines as
  a remake's. Its own price isn't counted.
- Selling a shape's only mold closes its dialog, takes its tile away and puts its level back to 0.
  It's then a new shape again, at the full price, and its loose castings wait until you own it.
- A sale that would leave the catalog empty can't be made. A mold that can't be sold has its button
  disabled, with the reason beside it.

Nothing is ever offered or on order without a mold for each of its parts. So for a shape's only
mold:

- It can't be sold while an open order uses its shape, even if all of those parts have been cast.
  You can wait for the order to ship, or give it up.
- It can be sold while an offer uses its shape, and that offer is then withdrawn. The button says
  whose it is beforehand. Undo brings it back, and buying the shape again doesn't.

## Giving up an order

- You're asked first. The question names the buyer, and says that any pieces that are made go at
  half price, and how much renown you may lose.
- While another order is open, it also says whom giving up would leave short, whom it would rescue,
  and what it would cost or earn your other orders, or else that their pay doesn't change. The order
  that you give up isn't counted, and nor are offers.

## Where the brief was silent

- Work that's done stays done. An urgent order cuts into the line, but takes no finished piece from
  another, and may wait for molds that were wetted before it came.
- An order that can't be finished keeps its place, since you may still rescue it. It goes on wetting
  molds and holding parts until its last day, or until you give it up.
- A copy, a rack or a remake may leave an order short, and you're told first. The racks serve the
  earliest order even if it has time to spare, so a purchase can take the place that a later one was
  counting on. While any order is open, each of those buttons says whom it would leave short, whom
  it would rescue and how it would change the orders' total pay, even if you can't afford it. Its
  own price isn't counted, and nor are offers that you haven't taken.
- A double click or tap on a button that spends money buys once. Separate clicks each buy one, and
  so does each Enter. The focus stays on the button, or on its frame. Every click on **Next day**
  counts.
- A mold is *wet* at six drops. A *damp* one is still poured, and wears twice as fast.
- The racks take molds that have more than two drops. Those that the earliest order is short of go
  first, starting with the one that has the most water to soak up for it, in whole drops for each
  copy. Molds that are alike in both ways are wanted equally, as are those that no order is short
  of. Of molds that are wanted equally, the wettest goes into the rack first, and a tie
  goes to the one that was bought first.
- A later order may finish first, if it needs nothing that an earlier one is waiting for. It can
  have the parts that an earlier one leaves, on the very day when that one goes out short.
- The oldest loose castings go to the earliest order, whatever their grade.
- The catalog draws each shape from its most worn mold. An order's board draws each piece from its
  own castings, with a pair of handles at the worse one's grade.
- A shape's tile draws its most worn copy too. Below that are the gauges of each copy, in the order
  that they were bought, with those that are in a rack framed and marked.
- A level is typed in digits, and is set when you press Enter or **Set level**. Undo brings back
  spares that were thrown out, since it brings back the whole game.
- A sale isn't confirmed first, since it can be undone, and it isn't in the ledger, which lists
  shipments.
- A dialog closes when what it shows goes in another tab: a shape's with its last mold, a product's
  when it leaves the catalog, and a promotion's when the game no longer has that rank. None opens
  again by itself. The question about giving up stays, but gives up nothing if the game has changed.
- The fashions stand above the offers, so on a short screen it's the last offer that you scroll to.
- A board shows every pot whole, and at least 44 pixels wide, on as many shelves as that takes.
- Molds never break, and there's no debt, so a game can't be lost.

## Running it

It's written in Stet, whose pages are experimental. It has been tried only in Chromium. You need
Node 22.15 or later.

    stet run --watch    # serves the page
    stet prove          # proves the claims
    stet test           # runs the tests, a few of them in Chromium
    stet release        # writes the site to site/dist

| In site/src | What it has |
|-|-|
| rules/ | The game as plain values and functions, with its claims |
| art/ | Each shape's outline and raised detail, and where it goes on a pot |
| session.stet | The saved game and its undo history |
| views/, app.stet | The page |

The page uses Stet's look, icons, tabs, dialogs, toasts, tooltips, shortcuts, undo and data table.
The catalog's filter is a plain select and not the combobox, since it has 28 choices at most. Orders
don't use extra/sortable, since their deadlines set their order.
