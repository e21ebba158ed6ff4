# Reviews

## 2027-01-08, at 597bdf4

**No bug was found.**

### What was tried

All of it was on the built page, in Chromium, and not on a real phone or with a screen reader.

- About 6,000 random moves in 59 games, compared with a separate model of the rules. They covered
  worn and wet copies, racks, overbooking, giving up, levels, throwing out, about 860 sales, Undo
  and reloads. The cash, renown, molds and castings always matched, as did the forecasts, the sale
  prices and refusals, and the lines beside a sale, a copy or a remake.
- Double clicks and double taps on Sell, Take order and a tile, a second Enter, shortcut keys behind
  a dialog and in a select, and 13 odd or extreme levels.
- Selling in two tabs, 60 moves and 60 Undos, starting over and undoing that, an old save, a save
  that was cut short, and full storage. The last two both give a warning.
- All 512 products with mixed wear, each room at 320 pixels, and a sale's accessible names.
- A far larger game than winning takes, with 101 Ear handles and 24 orders of 24 pieces. That
  shape's dialog opens in 2 seconds, a sale takes 3.5, and a day takes a quarter of one.

### For the owner to decide

README.md names each of these, so none is a bug, but each could cost a player something.

1. **A reload makes a slip of the hand final.** A sale isn't confirmed, and Undo doesn't outlast a
   reload or a move in another tab. Sell your only Pineapple body for $144 and reload: Undo is
   disabled, and the mold costs $720. Should selling a shape's only mold ask first?
2. **A sale can spoil an offer, with no line beside the button.** Have two Melon bodies, no order,
   and an offer of 6 jars at $10, due in two days. The button says just "Sell $16", and the offer
   goes from $60 to "2 short, for $20". Should it warn, as it does when an offer is withdrawn?
3. **A shape's only mold can't be sold even when its work is done.** Take an order for 5 jars in a
   new game, and pass a day. The Button lid's dialog says "your orders need 0 more", and also "Can't
   be sold: it's needed for your order". The ticket refuses only a sale that empties the catalog.
   Should this one go ahead?
4. **A level can lower the pay of an order that's taken later.** Have two racks and the starting
   molds, with 30 wear on the Ring foot, and a second Ear handle with 80. Set levels of 2 Melon
   bodies, 3 Ring feet and 1 Ear handle, and pass two days. An order from Willow Tea Rooms for 12
   urns at $10, due in four days, then pays $65. Without the levels it pays $68. The offer's
   forecast is right either way.

### What's called proved

One sentence in README.md said more than its claim. When a later order gets a piece, the claim
leaves enough parts for each order ahead taken alone, and not for all of them together. In a scratch
copy, I set aside only the largest of their needs. The claims of casting.stet and workshop.stet were
still proved, though an order jumped the line, and a test in deadlines.tests caught it. The
committed code does set aside enough for them all.
