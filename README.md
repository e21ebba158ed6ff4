# Spouts, Lids and Handles

Grow a cast pottery works from a garden shed into a world-famous manufactory. You start with five
plaster molds and four products. There are 28 molds to own, and their parts combine into 512
teapots, jugs, vases, jars, urns, ewers and amphoras, each drawn from the molds that make it.

## How to play

Each evening, take the orders that you want and press **Next day**. Every casting dampens and wears
its mold. A wet mold has to dry, and a worn one blurs its part on everything that uses it, which
lowers the pay. Spend what you earn on new shapes, drying racks, copies of busy molds and remakes of
worn ones. Every order and offer has a forecast, and one that would go short links to the mold that
is holding it up. An offer also says what it would cost your other orders, and a copy, a rack, a
remake or a sale says what it would do to them. A simple strategy wins in about eight weeks of game
time.

To cast ahead, open a shape on the bench and set its *level*, which is how many spares to keep. The
levels together must fit in your cupboards. The same dialog draws the spares, and throws out the
worn ones. It's also where you sell a mold back.

The **?** button has the numbers and the keys. The game is saved in your browser, and Undo takes
back your last 50 moves, until you reload or play in another tab. If another tab has moved on since
you chose a move, the move isn't made, and the page catches up.

## The rules that it keeps

Every move on the page goes through `Game.play`, apart from Undo and starting over, which replace
the whole game. What's proved below about a day or a move is proved of that function, and
rules/workday.stet says what a day's work is.

**A product is offered only when you own molds for all its parts and their joints match.** This is
proved of the catalog, of every buyer's offer and of every open order. It's also proved that the
catalog has *every* such product, once each, that buyers call each new day if there's any to offer,
and that a product's picture is laid out from just its parts. That the page draws all 512, each with
its molds' wear, is only tested.

**Each cast part goes into one piece at most.** Every casting has a serial number. It's proved that
none is in two pieces, twice in one, or both in a piece and loose, that none is lost unless you
throw it out, and that none comes back once it's shipped or thrown out, or is sent to two buyers.
It's also proved that each piece has just the parts of its order's product, that those left the
loose stock, and that an order's count of pieces made is the number that it has in stock, or is
sent. Which castings a piece gets, and that they keep their grades while they're loose, are only
tested.

**The workshop fills the earliest deadline first.** It's proved that orders stand in line by
deadline, with a tie going to the one taken first, and that on every day:

- if an order gets a piece, each one ahead that stays open is left all that it needs of that
  piece's parts;
- an order that's due couldn't have had another piece, even with the parts that went to those
  behind it;
- no piece is left unjoined while there are parts to spare for it, and no order goes out short at
  its deadline while the parts for another piece are left on the shelf;
- no mold that needs a rack is left out for an empty place, for a mold that's wanted later, or for
  a drier one that's wanted equally;
- just the orders that are finished or due are shipped.

It's only tested that, from any evening on, no order is delayed or paid less for those behind it,
until a new one cuts in ahead. That test takes orders on different days, among wet and worn molds,
copies, remakes, spares and orders given up. Work that was done before that evening *can* delay an
order, since work that's done stays done.

**The workshop never pours into a wet mold.** This is proved of every day, as is that each casting
dampens and wears a mold of its shape, at the stated rates of wetting and drying. So is that a shape
is poured for the orders until there's enough or all its molds are wet, and no further. Two things
are proved of one casting, and only tested over a day: that it takes its mold's grade, and that it
wears a damp mold double. Which copy is poured for an order, and where *damp*, *soft* and *blurred*
begin, are only tested.

**Nothing is cast ahead in a mold that's damp, wet or worn, or past its shape's level.** This is
proved of every day, as is that each shape is poured until its spares reach its level or it has no
fit mold. Which fit copy is poured is proved of one casting, and only tested over a day. It's also
proved that the levels always fit in the cupboards, of which there are one to six, and that setting
a level changes just that level if it fits, and otherwise nothing. Reading what you type, and what
you're told of it, are only tested.

**Spares never cost an open order anything.** It's proved that casting ahead leaves alone every mold
whose part an open order is short of, changes no order or piece, and only adds crisp castings, as
the newest. It's proved that throwing out is free, removes just that shape's soft and blurred
spares, and leaves the oldest castings, which the orders need. That each order then ships the same
pieces, grade for grade, on the same day, is only tested, on generated games that are played out
from each evening with and without levels and throwing out.

**Money.** It's proved that a piece is graded by its worst part, and that a shipment is paid by its
pieces' grades and its buyer's standard, at half price if it's short. A full, crisp order gets just
its agreed price, and any full one at least a quarter, rounded down. Cash changes only by that pay,
by purchases and by selling molds, and is never negative. A purchase takes just its price and
delivers what was bought, or changes nothing if it can't be had.

**A sale pays just what its button says, and takes just that one mold.** It's proved that a sale
pays a fifth of the full price, or a tenth from 40 wear on, which is less than it costs to buy the
mold again. It removes just that mold, and if that was its shape's last, the shape's level and the
offers that use it. Nothing else changes. It's also proved that a sale is refused only for a shape's
last mold, just when an open order or every product uses it, and that no move empties the catalog.
That the button shows that price, sells that mold and gives the right reason is only tested.

**What's said beside a purchase or a sale is what then happens,** if you make it and only let the
days pass. It's proved that each leaves the orders with just the forecast that was worked out for it
beforehand. That there is such a forecast, that it comes true and that the lines report it rightly
are only tested, on generated games that are played to the end with and without the move.

The rest is only tested: the other choices between molds for the racks, what's for sale, what it
costs, the buyers' percentages, renown and promotions, the ledger, the forecasts, that the game can
be won, saving and undo, and what the page shows. A saved game is checked as it's read, and is set
aside if its molds, orders and pieces disagree, or its levels don't fit. The proofs take the tables
of shapes and forms as given. They cover calls that return, so they don't rule out a panic.

## Spares

- A shape's *spares* are its newest loose castings, beyond all that the open orders still need.
  Leftovers count too. Orders use the oldest first, and none ships on the evening that it's taken.
- Each shape that you own has a *level*, which starts at 0. Setting it is one move, and lowering it
  throws nothing out. One that doesn't fit, or isn't a whole number from 0 up, changes nothing, and
  you're told why.
- A cupboard holds 24. Only levels take up room, so leftovers always fit. You start with one
  cupboard and may have six, and the next costs $30 times the number that you have.
- Each day, after the orders have been worked on and shipped, each shape is poured until its spares
  reach its level or it has no *fit* mold, which is one that's both dry and crisp. Of the fit ones
  the driest is poured, then the least worn, then the first bought.
- A level isn't an order, so it gives a mold no claim on the racks.
- Throwing out a shape's soft and blurred spares is one free move, and removes just those.
- Spares never cost an open order anything. Whatever levels you set and whatever you throw out, if
  you then only let the days pass, each order ships the same pieces, grade for grade, on the same
  day. An order that you take later finds the molds as wet and worn as casting ahead has left them.
- A game that was saved before there were levels opens with one cupboard and every level at 0.

## Selling a mold

- The mold maker pays a fifth of the shape's full price for a crisp mold, and a tenth for a soft or
  blurred one. Water makes no difference, nor does whether it was bought as a copy.
- A sale is one move. It pays just what its button says, and takes just that mold, at once. The
  other molds keep their water, wear and order. Your castings, pieces, renown and rank all stay.
- While an order is open, the button says what the sale would do to the orders, in the same lines as
  a remake's. Its own price isn't counted.
- Selling a shape's only mold closes its dialog, takes its tile away and puts its level back to 0.
  It's then a new shape again, at the full price, and its loose castings wait until you own it.
- A sale that would leave the catalog empty can't be made. A mold that can't be sold has its button
  disabled, with the reason beside it.

Nothing is ever offered or on order without a mold for each of its parts. The request for selling
didn't say what that means for a shape's only mold, so these two rules are open to the owner:

- It can't be sold while an open order uses its shape, even if all of those parts have been cast.
  You can wait for the order to ship, or give it up.
- It can be sold while an offer uses its shape, and that offer is then withdrawn. The button says
  whose it is beforehand. Undo brings it back, and buying the shape again doesn't.

## Where the brief was silent

- Work that's done stays done. An urgent order cuts into the line, but takes no finished piece from
  another, and may wait for molds that were wetted before it came.
- An order that can't be finished keeps its place, since you may still rescue it. It goes on wetting
  molds and holding parts until its last day, or until you give it up.
- A copy, a rack or a remake may leave an order short, and you're told first. The racks serve the
  earliest order even if it has time to spare, so a purchase can take the place that a later one was
  counting on. While any order is open, each of those buttons says whom it would leave short, whom
  it would rescue and how it would change the orders' total pay, even if you can't afford it. Its
  own price isn't counted, and nor are offers that you haven't taken.
- A mold is *wet* at six drops. A *damp* one is still poured, and wears twice as fast.
- The racks take molds that have more than two drops. Those that the earliest order is short of go
  first, starting with the one that has the most water to soak up for it, in whole drops for each
  copy. Molds that are alike in both ways are wanted equally, as are those that no order is short
  of. Of molds that are wanted equally, the wettest goes into the rack first, and a tie
  goes to the one that was bought first.
- A later order may finish first, if it needs nothing that an earlier one is waiting for. It can
  have the parts that an earlier one leaves, on the very day when that one goes out short.
- The oldest loose castings go to the earliest order, whatever their grade.
- The catalog draws each shape from its most worn mold. An order's board draws each piece from its
  own castings, with a pair of handles at the worse one's grade.
- A shape's tile draws its most worn copy too. Below that are the gauges of each copy, in the order
  that they were bought, with those that are in a rack framed and marked.
- A level is typed in digits, and is set when you press Enter or **Set level**. Undo brings back
  spares that were thrown out, since it brings back the whole game.
- A sale isn't confirmed first, since it can be undone, and it isn't in the ledger, which lists
  shipments. A shape's dialog also closes if its last mold goes in another tab.
- The fashions stand above the offers, so on a short screen it's the last offer that you scroll to.
- A board shows every pot whole, and at least 44 pixels wide, on as many shelves as that takes.
- Molds never break, and there's no debt, so a game can't be lost.

## Running it

It's written in Stet, whose pages are experimental. It has been tried only in Chromium. You need
Node 22.15 or later.

    stet run --watch    # serves the page
    stet prove          # proves the claims
    stet test           # runs the tests, a few of them in Chromium
    stet release        # writes the site to site/dist

| In site/src | What it has |
|-|-|
| rules/ | The game as plain values and functions, with its claims |
| art/ | Each shape's outline and raised detail, and where it goes on a pot |
| session.stet | The saved game and its undo history |
| views/, app.stet | The page |

The page uses Stet's look, icons, tabs, dialogs, toasts, tooltips, shortcuts, undo and data table.
The catalog's filter is a plain select and not the combobox, since it has 28 choices at most. Orders
don't use extra/sortable, since their deadlines set their order.
