// What the workshop does in a day: it dries its molds, pours parts, serves the line of orders and
// casts ahead. The rules for all that are in workday.stet.
part of workshop

// Passes a night and the day after it, and returns what was shipped that evening.
pub fn Workshop.work(edit self, day: Int) -> List<Shipment> {
  claim is_days_work(old self, self, result, day)

  // Proof aid for Game's claims about its orders' ids and deadlines.
  claim every order in @orders {
    order.due > day and any before in old @orders { before.id == order.id }
  }

  shipped = @work_on_orders(day)
  spec served = self
  @cast_ahead()
  proof workday.casts_nothing_that_is_lacking(old self, served, self, shipped, day)
  shipped
}

fn Workshop.work_on_orders(edit self, day: Int) -> List<Shipment> {
  // Proof aid for Workshop.work.
  claim every order in @orders {
    order.due > day and any before in old @orders { before.id == order.id }
  }

  claim workday.works_on_orders(old self, self, result, day)

  racked = @racked()
  @dry_molds(racked)
  spec dried = @molds
  prove every shape: Shape { pours_today(dried, shape) == 0 }
  @pour_parts()
  shipped = @serve_orders(day)
  prove workday.casts_what_is_wanted(old self, @molds)
  shipped
}

// The positions of the molds that spend tonight in the racks.
pub fn Workshop.racked(self) -> List<Int> {
  claim workday.racks_by_deadline(self, result)

  var queue = queue_for_racks(@molds, @orders, @stock)
  queue.truncate(min(queue.size, @racks * places_per_rack))
  queue
}

fn Workshop.dry_molds(edit self, racked: [Int]) {
  // Proof aid for work_on_orders.
  claim identical(self, Workshop { ..old self, molds: @molds }) and @molds.size == old @molds.size
  claim every at, mold in @molds { mold == (old @molds)[at].dried(racked.has(at)) }

  for at in 0..@molds.size { @molds[at].dry_overnight(racked.has(at)) }
}

fn Workshop.pour_parts(edit self) {
  // Proof aid for work_on_orders.
  claim @orders == old @orders and @racks == old @racks and @stock.has_kept_all(old @stock)
  claim @molds.size == old @molds.size
  claim every at, before in old @molds {
    if before.is_wet() { @molds[at] == before }
  }

  claim are_poured_from(@molds, old @molds)
  claim every shape: Shape {
    @stock.count(shape) - old @stock.count(shape)
      == pours_today(@molds, shape) - pours_today(old @molds, shape)
  }

  claim every shape: Shape {
    @stock.count(shape) <= max(parts_owed(@orders, shape), old @stock.count(shape))
  }

  claim every mold in @molds {
    mold.is_wet() or @stock.count(mold.shape) >= parts_owed(@orders, mold.shape)
  }

  for shape in @shapes {
    casting.pour(edit @molds, edit @stock, shape, demand(@orders, shape))
  }
}

// Goes down the line once. An order that's finished or due leaves as soon as it has had its turn,
// so that it keeps no parts from those behind it.
fn Workshop.serve_orders(edit self, day: Int) -> List<Shipment> {
  // Proof aid for work_on_orders.
  claim @molds == old @molds and @racks == old @racks
  claim workday.accounts_for_castings(old @stock, @stock, result)
  claim workday.joins_all_it_can(@orders, @stock) and workday.sends_all_it_can(result, @stock)
  claim every order in @orders {
    order.due > day and any before in old @orders { before.id == order.id }
  }

  claim any worked: List<Order> {
    workday.only_adds_pieces(old @orders, worked)
      and workday.fills_by_deadline(old @orders, worked, @stock, day)
      and workday.serves_due_orders_first(old @orders, worked, @stock, day)
      and workday.ships_what_is_ready(worked, @orders, result, day)
      and every shape: Shape {
        @stock.count(shape) - parts_owed(worked, shape)
          == old @stock.count(shape) - parts_owed(old @orders, shape)
      }
  }

  var shipped = List<Shipment>()
  var at = 0
  spec var worked = List<Order>()
  while at < @orders.size {
    invariant 0 <= at <= @orders.size and worked.size <= old @orders.size
    invariant @orders[at..] == (old @orders)[worked.size..]
    invariant workday.only_adds_pieces((old @orders)[..worked.size], worked)
    invariant workday.ships_what_is_ready(worked, @orders[..at], shipped, day)
    invariant workday.accounts_for_castings(old @stock, @stock, shipped)
    invariant workday.joins_all_it_can(@orders[..at], @stock)
    invariant workday.sends_all_it_can(shipped, @stock)
    invariant workday.fills_by_deadline((old @orders)[..worked.size], worked, @stock, day)
    invariant every order in @orders {
      any before in old @orders { before.id == order.id }
    }

    invariant every shape: Shape {
      @stock.count(shape) - parts_owed(worked, shape)
        == old @stock.count(shape) - parts_owed((old @orders)[..worked.size], shape)
    }

    invariant every turn, order in worked {
      order.due > day
        or order.made == order.quantity
        or workday.ran_out(turn, old @orders, worked, old @stock)
    }

    spec shelf = @stock
    spec turns = (old @orders)[..worked.size + 1]
    prove turns == (old @orders)[..worked.size] + [@orders[at]]
    @fill(at)
    proof workday.takes_its_turn(turns, worked, @orders[at], @orders[..at], shelf, @stock, day)
    spec worked = worked + [@orders[at]]
    prove workday.accounts_for_castings(old @stock, @stock, shipped)
    prove workday.sends_all_it_can(shipped, @stock)
    if @orders[at].leaves_on(day) { shipped.push(@send_off(at, day)) } else { at += 1 }
  }

  proof workday.counts_from_behind(old @orders, worked, old @stock, @stock, day)
  shipped
}

// Gives the order at this place its turn.
fn Workshop.fill(edit self, at: Int) {
  // Proof aid for serve_orders. These repeat casting.fill's claims in terms of the whole line, so
  // that the prover needn't look inside this function there. Without them, that proof isn't found.
  claim @molds == old @molds and @racks == old @racks and @stock.has_kept_all(old @stock)
  claim @orders == (old @orders).with_item_at(at, @orders[at])
  claim @orders[at] == Order { ..(old @orders)[at], made: @orders[at].made }
  claim @orders[at].made >= (old @orders)[at].made
  claim casting.is_held_up(@orders[at], (old @orders)[..at], @stock)
  claim @orders[at].made == (old @orders)[at].made
    or casting.has_shared_parts((old @orders)[..at], @orders[at], @stock)
  claim every shape: Shape { @stock.count(shape) <= old @stock.count(shape) }
  claim every shape: Shape {
    @stock.count(shape) >= min(old @stock.count(shape), parts_owed((old @orders)[..at], shape))
  }

  claim every shape: Shape {
    @stock.count(shape) - @orders[at].owes(shape)
      == old @stock.count(shape) - (old @orders)[at].owes(shape)
  }

  var order = copy @orders[at]
  casting.fill(edit order, @orders[..at], edit @stock)
  @orders[at] = order
}

// A shape that an order is still short of has only wet molds by now, so this never wets or wears a
// mold that an open order will need.
fn Workshop.cast_ahead(edit self) {
  // Proof aid for Workshop.work.
  claim @racks == old @racks and identical(@cupboards, old @cupboards)
  claim workday.casts_ahead(old self, self)

  for done, shape in @shapes {
    invariant every mold in @molds {
      if @shapes[..done].has(mold.shape) {
        workday.spare_count(self, mold.shape) >= @cupboards.level(mold.shape) or not mold.is_fit()
      }
    }

    level = @cupboards.level(shape)
    if level > 0 {
      casting.pour_ahead(edit @molds, edit @stock, shape, demand(@orders, shape) + level)
    }
  }
}
