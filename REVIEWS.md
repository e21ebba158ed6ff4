# Reviews

None of the questions below is still open. The owner kept 1 to 4 as built. README.md has today's
rules for 5 to 7, for double clicks and for dialogs, and what's now proved of the line of orders.

## 2027-01-08, at 597bdf4

**No bug was found.**

### What was tried

All of it was on the built page, in Chromium, and not on a real phone or with a screen reader.

- About 6,000 random moves in 59 games, compared with a separate model of the rules. They covered
  worn and wet copies, racks, overbooking, giving up, levels, throwing out, about 860 sales, Undo
  and reloads. The cash, renown, molds and castings always matched, as did the forecasts, the sale
  prices and refusals, and the lines beside a sale, a copy or a remake.
- Double clicks and double taps on Sell, Take order and a tile, a second Enter, shortcut keys behind
  a dialog and in a select, and 13 odd or extreme levels.
- Selling in two tabs, 60 moves and 60 Undos, starting over and undoing that, an old save, a save
  that was cut short, and full storage. The last two both give a warning.
- All 512 products with mixed wear, each room at 320 pixels, and a sale's accessible names.
- A far larger game than winning takes, with 101 Ear handles and 24 orders of 24 pieces. That
  shape's dialog opens in 2 seconds, a sale takes 3.5, and a day takes a quarter of one.

### For the owner to decide

README.md names each of these, so none is a bug, but each could cost a player something.

1. **A reload makes a slip of the hand final.** A sale isn't confirmed, and Undo doesn't outlast a
   reload or a move in another tab. Sell your only Pineapple body for $144 and reload: Undo is
   disabled, and the mold costs $720. Should selling a shape's only mold ask first?
2. **A sale can spoil an offer, with no line beside the button.** Have two Melon bodies, no order,
   and an offer of 6 jars at $10, due in two days. The button says just "Sell $16", and the offer
   goes from $60 to "2 short, for $20". Should it warn, as it does when an offer is withdrawn?
3. **A shape's only mold can't be sold even when its work is done.** Take an order for 5 jars in a
   new game, and pass a day. The Button lid's dialog says "your orders need 0 more", and also "Can't
   be sold: it's needed for your order". The ticket refuses only a sale that empties the catalog.
   Should this one go ahead?
4. **A level can lower the pay of an order that's taken later.** Have two racks and the starting
   molds, with 30 wear on the Ring foot, and a second Ear handle with 80. Set levels of 2 Melon
   bodies, 3 Ring feet and 1 Ear handle, and pass two days. An order from Willow Tea Rooms for 12
   urns at $10, due in four days, then pays $65. Without the levels it pays $68. The offer's
   forecast is right either way.

### What's called proved

One sentence in README.md said more than its claim. When a later order gets a piece, the claim
leaves enough parts for each order ahead taken alone, and not for all of them together. In a scratch
copy, I set aside only the largest of their needs. The claims of casting.stet and workshop.stet were
still proved, though an order jumped the line, and a test in deadlines.tests caught it. The
committed code does set aside enough for them all.

## 2027-01-08, at d1c13d9

**No bug was found.** This second review looked where the one above didn't.

### What was tried

All of it was on the released page, in Chromium, and not on a real phone or with a screen reader.

- Three games of 200 days, two of them won, and two overbooked from partway on. About 2,300 offers
  had the right parts, size, price and fashion, and about 4,200 of the mold maker's cards gave the
  right gain. Promotions, the tiles' counts and a ledger of over 100 shipments were right too. Each
  of about 850 short shipments blamed a part that had run out, and whose molds were all wet.
- Double clicks and taps on the other buttons, such as Remake, Buy a copy, Throw out, Give up, and a
  Next day that brings a promotion. None fell through to a different button.
- Storage that's blocked, cleared from another tab, or full and then freed. Leaving the page, playing
  in another tab and coming back. Dialogs left open while another tab plays.
- Sorting and paging the ledger, and undoing its last page. The catalog's filter. All 512 products
  blurred and unfolded at a quarter of the speed, where a day takes a quarter of a second.
- Dark mode, forced colors, a window of 320 by 256, Tab and Shift+Tab under the top bar, a held
  Enter, keys with Ctrl or Alt, and that a sale's message is in a live region inside its dialog.

### For the owner to decide

The rules in README.md allow each of these, but each could cost a player something. Each example
starts on day 1, with the five starting molds, dry and unworn.

5. **Giving up an order can cut another's pay, with no warning.** Have 3 loose, blurred Ring feet.
   Railway Canteen has ordered 3 jars by day 3, and The Grand Hotel 3 jars at $20 by day 6, forecast
   at $60. Give up the first. The question names only half price and 3 renown, but the hotel now gets
   the blurred feet, and pays $15. Should it say what happens to the other orders, as a sale does?
6. **Worn leftovers can't be thrown out once an order counts on them.** Have the same 3 feet, and an
   offer of 3 jars at $20 from The Grand Hotel, due in three days. Throw them out and then take it,
   and it's forecast at $60. Take it first, and it's $15, and there's no Throw out button, though the
   crisp mold could replace them in a day. The offer does say "$15 (3 blurred)", but not that
   leftovers are the cause. Should it say so, or let you throw them out later?
7. **An order that can't be finished takes a later one down with it.** Have orders for 6 jars by day
   3 and 3 jars by day 4, at $10. Both say "2 short" and "too few Melon bodies", for $20 and $5.
   Giving up the first gets the second its full $30, but nothing says so. The lines asked about in
   question 5 would cover this too.

### Too small to call bugs

- A double click on "Buy a drying rack $70" buys two, for $210, and one on "Buy a cupboard $30" buys
  two, for $90. Undo takes them back, but neither can be sold.
- A promotion's dialog that's open while another tab starts over turns into "A garden shed!". A
  product's dialog stays open after another tab sells one of its molds.
