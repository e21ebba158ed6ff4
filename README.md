# Spouts, Lids and Handles

This is a game for the browser, in which you grow a cast pottery works from a garden shed into a
world-famous manufactory. You start with five plaster molds and four products. There are 28 molds to
own, and their parts combine into 512 teapots, jugs, vases, jars, urns, ewers and amphoras, each
drawn from the molds that make it.

## Starting it

You need Stet, the language that it's written in, and Node 22.15 or later. Run this command in the
project's folder, and open the address that it prints.

    stet run --watch

Stet's pages are experimental, and the game has been tried only in Chromium.

## How to play

Each evening, take the orders that you want and press **Next day**. Every casting dampens and wears
its mold. A wet mold has to dry, and a worn one blurs its part on everything that uses it, which
lowers the pay. Spend what you earn on new shapes, drying racks, copies of busy molds and remakes of
worn ones. Open a shape on the bench to see all that you can do with its molds. The **?** button has
the numbers and the keys.

Molds never break and there's no debt, so a game can't be lost. A simple strategy wins in about
eight weeks of game time.

### A first game

The buyers differ from game to game, but these steps go the same way in any new one.

1. Open **Mold maker**, and buy the Trumpet neck for $60. Your cash falls from $130 to $70, and your
   products rise from 4 to 7.
2. Go back to **Workshop**, and press **Take order** on either offer. The order gets a board, which
   says when it will be ready and what it will pay.
3. Press **Next day**. Three pots now stand on the board, and the Melon body's mold is wet.
4. Keep pressing **Next day** until the board says "Shipped", if it doesn't already. You've then
   been paid just what it said.

## The rules

Each subject below lists the rules that are proved, and then those that are only tested. A proof
covers every game, and a test covers only the games that it tries.

The proofs are about the game's moves, which all go through `Game.play`. They don't cover Undo or
starting over, which replace the whole game. They take the tables of shapes and forms as given, and
don't rule out a move that stops with an error. What the page shows, and that each button makes the
right move, are only tested.

### Products and the catalog

These are proved:

- **A product is offered only when you own molds for all its parts and their joints match.** That
  holds for the catalog, every offer and every open order.
- The catalog has *every* such product, once each, and no move empties it.
- A product's picture is laid out from just its parts.

This is only tested:

- The page draws all 512 products. The catalog draws each shape from its most worn mold.

### Molds

A mold is *dry*, *damp* or *wet* by its water. Its wear sets its *grade*, which is *crisp*, *soft*
or *blurred*, and one that isn't crisp is called *worn*.

These are proved:

- **The workshop never pours into a wet mold.** A mold is wet at six drops.
- Each casting dampens and wears a mold of its shape, and molds get wet and dry at the rates in the
  help.
- A shape is poured for the orders until there's enough or all its molds are wet, and no further. So
  a damp mold is still poured.

These are only tested:

- A casting takes its mold's grade, and wears a damp mold twice as fast. That's proved for one
  casting, but not over a whole day.
- A mold is damp at three drops, soft at 40 wear and blurred at 80.
- For an order, the driest copy is poured, and of those the least worn.
- A shape's tile draws its most worn copy. Below that are the gauges of each copy, in the order that
  they were bought, with those that are in a rack framed and marked.

### Drying racks

The molds that the earliest order is short of are wanted first, starting with the one that has the
most water to soak up for it, in whole drops for each copy. Molds that are alike in both ways are
*wanted equally*, as are those that no order is short of.

These are proved:

- The racks take molds that have more than two drops, and leave one out only if they're full.
- If an order is short of a mold's part, that mold never loses its place to one whose part only
  later orders are short of, or none.
- No mold loses its place to a drier one that's wanted equally.

This is only tested:

- Every other choice follows the order above, and a tie goes to the mold that was bought first.

### Castings and pieces

These are proved:

- **Each cast part goes into one piece at most.** No casting is used twice, or is both in a piece
  and loose.
- No casting is lost unless you throw it out, and none comes back once it's shipped or thrown out.
- Each piece has just its product's parts, taken from the loose ones, and is graded by its worst.
- An order's buyer is sent just the pieces that it counts as made.

These are only tested:

- The oldest loose castings go to the earliest order, whatever their grade. A loose casting keeps
  its grade.
- An order's board draws each piece from its own castings, with a pair of handles at the worse one's
  grade. It shows every pot whole, and at least 44 pixels wide, on as many shelves as that takes.

### Offers

These are proved:

- Buyers call each new day.
- An order that you take joins the line, and doesn't ship that evening.

This is only tested:

- The fashions stand above the offers, so on a short screen it's the last offer that you scroll to.

### The line of orders

These are proved, for every day:

- **The workshop fills the earliest deadline first.** Orders stand in line by deadline, and a tie
  goes to the one that was taken first.
- When an order gets a piece, enough of those parts are left for all the orders that are still
  waiting ahead of it, *together*. One that goes out that day is no longer waiting.
- A piece is joined whenever there are parts to spare for it. So a later order may finish first, if
  it needs nothing that an earlier one is waiting for. It can have the parts that an earlier one
  leaves, on the very day when that one goes out short.
- An order goes out short at its deadline only if it couldn't have had another piece, even with the
  parts on the shelf and those that went that day to orders behind it.
- Just the orders that are finished or due are shipped. So one that can't be finished keeps its
  place, since you may still rescue it. It goes on wetting molds and holding parts until its last
  day, or until you give it up.

These are only tested:

- As the days pass, no order is delayed or paid less because of those behind it, unless a new order
  cuts in.
- Work that's done stays done. An urgent order cuts into the line, but takes no finished piece from
  another, and may wait for molds that were wetted before it came.

### Cash, renown and rank

These are proved:

- Cash changes only by shipments, purchases and sales, and is never negative.
- A shipment is paid by its pieces' grades and its buyer's standard, at half price if it's short. A
  full, crisp order gets just its agreed price, and any full one gets at least a quarter of that,
  rounded down.

The percentages that buyers pay for worn pieces are only tested. So are renown, promotions, that the
game can be won, and the ledger, which lists shipments.

### Buying

This is proved:

- A purchase takes just its price and delivers what was bought, or changes nothing if it can't be
  had.

These are only tested:

- A shape's first mold costs its full price, a copy half and a remake a quarter. Each rack costs $70
  more than the last, and you may have eight.
- A double click or tap on a button that spends money buys once. Separate clicks each buy one, and
  so does each Enter. The focus stays on the button, or on its frame. Every click on **Next day**
  counts.

### Spares and cupboards

A shape's *spares* are its newest loose castings, beyond all that the open orders still need.
Leftovers count too. To cast ahead, open a shape on the bench and set its *level*, which is how many
spares to keep. The same dialog draws the spares, and throws out the worn ones.

These are proved:

- The levels together always fit in your cupboards. You have from one to six, and each holds 24.
  Only levels take up room, so leftovers always fit.
- Setting a level is one move. It changes just that level, so lowering one throws nothing out. A
  level that doesn't fit changes nothing.
- Each day, after the orders have been worked on and shipped, each shape is poured until its spares
  reach its level or it has no *fit* mold, which is one that's both dry and crisp. Nothing is cast
  ahead in any other mold, or past the level.
- Casting ahead only adds crisp castings, and never uses a mold whose part an open order is short
  of.
- Throwing out is one free move. It removes just that shape's soft and blurred spares, and leaves
  the castings that the orders need.

These are only tested:

- Spares never cost an open order anything. Whatever levels you set and whatever you throw out, if
  you then only let the days pass, each order ships the same pieces, grade for grade, on the same
  day. An order that you take later finds the molds as wet and worn as casting ahead has left them.
- Of the fit molds the driest is poured, then the least worn, then the first bought. That's proved
  for one casting, but not over a whole day.
- A level isn't an order, so it gives a mold no claim on the racks.
- Each shape that you own has a level, which starts at 0. You start with one cupboard, and the next
  costs $30 times the number that you have.
- A level is typed in digits, and is set when you press Enter or **Set level**. If it doesn't fit,
  or isn't a whole number from 0 up, it isn't set and you're told why.
- An offer counts the soft and blurred spares that you could throw out now, and couldn't once you'd
  taken it, as in "Uses worn spares: 1 Ring foot, 2 Button lids". The shapes are in the order of the
  product's parts, and each opens its dialog. With none, there's no line.

### Selling a mold

To sell a mold back to the mold maker, open its shape on the bench.

These are proved:

- A sale pays a fifth of the shape's full price for a crisp mold, and a tenth from 40 wear on.
  Water makes no difference, nor does whether it was bought as a copy. That's
  always less than it costs to buy the mold again.
- A sale is one move, and takes just that mold, at once. A shape's only mold also puts its level
  back to 0, and withdraws the offers that use its shape.
- Nothing else changes. The other molds keep their water, wear and order. Your castings, pieces,
  renown and rank all stay, and the sale isn't in the ledger.
- Any mold can be sold, except a shape's only one if every product uses that shape, or an open order
  does. That's so even if all of those parts have been cast, so wait for the order to ship, or give
  it up.

These are only tested:

- The button shows just what the sale pays, and sells that mold. It doesn't ask first, since a sale
  can be undone. If the mold can't be sold, the button is disabled, with the reason beside it.
- The button says beforehand whose offers would be withdrawn. Undo brings them back, and buying the
  shape again doesn't.
- Selling a shape's only mold takes its tile away. It's then a new shape again, at the full price,
  and its loose castings wait until you own it.

### Giving up an order

To give up an order, press the × on its board.

These are only tested:

- You're asked first. The question names the buyer, and says that any pieces that are made go at
  half price, and how much renown you may lose.
- The question stays open if another tab plays, but gives up nothing if the game has changed.

### Forecasts and warnings

A forecast says how the orders will end if you only let the days pass.

This is proved:

- A forecast that's worked out for a purchase, a sale or giving up an order is the same as the
  orders' forecast once you've made that move.

These are only tested:

- Forecasts come true. Every order and offer has one, and one that would go short links to the mold
  that is holding it up.
- While any order is open, the button for a copy, a rack, a remake or a sale says whom it would
  leave short, whom it would rescue and how it would change the orders' total pay, even if you can't
  afford it. Its own price isn't counted, and nor are offers that you haven't taken.
- Even a purchase may leave an order short. The racks serve the earliest order even if it has time
  to spare, so a purchase can take the place that a later one was counting on.
- While another order is open, the question about giving up says the same of your other orders, or
  else that their pay doesn't change. The order that you give up isn't counted, and nor are offers.
- An offer only warns. It says whom it would leave short and what it would cost your other orders,
  but not what it would gain them.

### Saving, Undo and other tabs

These are only tested:

- The game is saved in your browser. A save is checked as it's read, and is set aside if its molds,
  orders and pieces disagree, or its levels don't fit.
- A game that was saved before there were levels opens with one cupboard and every level at 0.
- Undo takes back your last 50 moves, until you reload or play in another tab. It brings back the
  whole game, including spares that were thrown out.
- If another tab has moved on since you chose a move, the move isn't made, and the page catches up.
- A dialog closes when what it shows goes, in this tab or another: a shape's with its last mold, a
  product's when it leaves the catalog, and a promotion's when the game no longer has that rank.
  None opens again by itself.

## Working on it

    stet prove      # proves the claims
    stet test       # runs the tests, a few of them in Chromium
    stet release    # writes the site to site/dist

| In site/src | What it has |
|-|-|
| rules/ | The game as plain values and functions, with its claims |
| rules/game.stet, workshop.stet | The game with its moves, and the workshop with its order book |
| rules/day/ | The day's work. It's done in work.stet, and its rules are in workday.stet |
| rules/buying.stet, selling/, spares.stet | Buying, selling a mold, and levels and throwing out |
| rules/forecast.stet | Forecasts, and what a move would do to the orders |
| rules/proofs/, rules/day/proofs/ | Lemmas |
| art/ | Each shape's outline and raised detail, and where it goes on a pot |
| session.stet | The saved game, its undo history and the guard against a tab that's behind |
| dialog_subject.stet | What closes a dialog when what it shows has gone |
| views/, app.stet | The page |

A claim states a rule, unless it's under a comment that begins "Proof aid". That comment covers the
rest of its function's claims, or the whole file's if it's at the top. Such claims only help to
prove another, as do invariants and `prove` steps.

Spec functions such as `parts_owed`, the model in rules/day/model.tests and `what_then_happens` in
helpers.tests look like the code that they check. Keep them apart from it, or one slip would change
both.

A test gets its evening from `game_with` in rules/setup.tests, as in
`game_with(money: 29, wear: [(:melon, 40)])`, or plays up to it with `game_after`. Generated tests
draw from the ranges in rules/evenings.tests and the games in rules/player.tests. The page's tests
share helpers.tests.

The page uses Stet's look, icons, tabs, dialogs, toasts, tooltips, shortcuts, undo and data table.
The catalog's filter is a plain select and not the combobox, since it has 28 choices at most. Orders
don't use extra/sortable, since their deadlines set their order.
