// A slow, plain workshop, written from the rules that the player is told. It checks what the claims
// leave open: which molds are racked, which copy is poured, just how much it wears, and which
// castings each piece gets.
import ../evenings { Evening, first_workshop }
import ../molds { Grade }
import ../orders { Order }
import ../shapes { Shape }
import ../stock { Piece }
import ../workshop { Workshop }

data PlainMold { shape: Shape, water: Int, wear: Int }
data Part { shape: Shape, grade: Grade }
data Job { order: Order, pieces: List<List<Part>> }
data Model { molds: List<PlainMold>, loose: List<Part>, jobs: List<Job>, levels: List<Int> }

fn job_of(order: Order, pieces: [Piece]) -> Job {
  parts = pieces.map(piece => piece.parts.map(it => Part { shape: it.shape, grade: it.grade }))
  Job { order: Order { ..order, made: 0 }, pieces: parts }
}

fn model_of(workshop: Workshop) -> Model {
  Model {
    molds: workshop.molds.map(it => PlainMold { shape: it.shape, water: it.water, wear: it.wear }),
    loose: workshop.stock.loose.map(it => Part { shape: it.shape, grade: it.grade }),
    jobs: workshop.orders.map(order => job_of(order, workshop.stock.pieces_for(order.id))),
    levels: Shape.all.map(shape => workshop.cupboards.level(shape)),
  }
}

// How many loose parts of this shape the first few jobs can spare. It's negative if they're short.
fn Model.spare(self, shape: Shape, front: Int) -> Int {
  var spare = @loose.count(part => part.shape == shape)
  for job in @jobs[..front] {
    for _ in job.pieces.size..job.order.quantity {
      spare -= job.order.product.parts().count(part => part == shape)
    }
  }

  spare
}

fn Model.pour(edit self, shape: Shape) {
  while @spare(shape, @jobs.size) < 0 {
    ready = @molds.filter(mold => mold.shape == shape and mold.water < 6)
    best = ready.min_by(mold => (mold.water, mold.wear)) else return
    grade = Grade.all[min(best.wear / 40, 2)]
    @loose.push(Part { shape, grade })
    edit mold = @molds[@molds.find(best) else panic("it was just found")]
    mold.wear += if mold.water >= 3 { 2 } else { 1 }
    mold.water += if shape.role == :body { 2 } else { 1 }
  }
}

fn Model.cast_ahead(edit self, shape: Shape) {
  while max(0, @spare(shape, @jobs.size)) < @levels[Int(shape)] {
    var choices = List<(Int, Int, Int)>()
    for at, mold in @molds {
      if mold.shape == shape and mold.water < 3 and mold.wear < 40 {
        choices.push((mold.water, mold.wear, at))
      }
    }

    (_, _, best) = choices.min() else return
    @loose.push(Part { shape, grade: :crisp })
    @molds[best].wear += 1
    @molds[best].water += if shape.role == :body { 2 } else { 1 }
  }
}

fn Model.can_join(self, at: Int) -> Bool {
  parts = @jobs[at].order.product.parts()
  @jobs[at].pieces.size < @jobs[at].order.quantity
    and parts.all(shape => @spare(shape, at) >= parts.count(part => part == shape))
}

// The jobs ahead have the oldest parts, so the spare ones are the newest.
fn Model.take_spare(edit self, shape: Shape, front: Int) -> Part {
  var left = @spare(shape, front), at = @loose.size
  while left > 0 {
    at -= 1
    if @loose[at].shape == shape { left -= 1 }
  }

  @loose.remove(at)
}

// The racks take the molds that the bench wouldn't dry, for one job after another and then for
// none. The mold with the most to soak up for that job goes first, and then the wettest.
fn Model.dry(edit self, racks: Int) {
  var racked = List<Int>()
  for front in 1..=@jobs.size + 1 {
    while racked.size < 2 * racks {
      var choices = List<(Int, Int, Int)>()
      for at, mold in @molds {
        if mold.water <= 2 or racked.has(at) { continue }
        short = if front <= @jobs.size { -@spare(mold.shape, front) } else { 0 }
        drops = short * if mold.shape.role == :body { 2 } else { 1 }
        copies = @molds.count(it => it.shape == mold.shape)
        if short > 0 or front > @jobs.size { choices.push((drops / copies, mold.water, -at)) }
      }

      best = choices.max() else break
      racked.push(-best.2)
    }
  }

  for at in 0..@molds.size {
    @molds[at].water = if racked.has(at) { 0 } else { max(0, @molds[at].water - 2) }
  }
}

// Returns the jobs that were shipped.
fn Model.work(edit self, day: Int, racks: Int) -> List<Job> {
  @dry(racks)
  for shape in Shape.all { @pour(shape) }
  var shipped = List<Job>()
  for id in @jobs.map(job => job.order.id) {
    at = @jobs.find_where(job => job.order.id == id) else panic("it hasn't had its turn")
    while @can_join(at) {
      piece = @jobs[at].order.product.parts().map(shape => @take_spare(shape, at))
      @jobs[at].pieces.push(piece)
    }

    if @jobs[at].pieces.size == @jobs[at].order.quantity or @jobs[at].order.due == day {
      shipped.push(@jobs.remove(at))
    }
  }

  for shape in Shape.all { @cast_ahead(shape) }
  shipped
}

// A month is long enough for a busy mold to blur.
test "each day of play goes as it does in a plain workshop" (play: [Evening; 30]) {
  var workshop = first_workshop()
  for day, evening in play {
    _ = evening.spend(edit workshop, day)
    var model = model_of(workshop)
    expected = model.work(day + 1, workshop.racks)
    expect workshop.work(day + 1).map(it => job_of(it.order, it.pieces)) == expected
    expect model_of(workshop) == model
  }
}
