// A shape's spares, and the level that they're kept at.
import ../rules/cupboards { most_cupboards }
import ../rules/game { Game }
import ../rules/molds { Grade }
import ../rules/shapes { Shape }
import ../rules/workshop { Workshop }
import ../session
import ./pot { PartPicture }
import ./words

// Nothing is drawn if the shape has no spares and no level.
pub view SpareCount(shape: Shape, workshop: Workshop) {
  live count = workshop.spares(shape).size
  live level = workshop.cupboards.level(shape)

  if @level > 0 {
    <small class="spare">"{@count} of {@level} spare"</small>
  } else if @count > 0 {
    <small class="spare">"{@count} spare"</small>
  }
  if workshop.is_too_worn_to_cast_ahead(shape) {
    <small class="too-worn">"too worn to cast ahead"</small>
  }
}

pub view Spares(shape: Shape, game: Game) {
  live spares = game.workshop.spares(shape)
  live worn = game.workshop.worn_spares(shape).size
  live tally = words.tally(@spares.map(it => it.grade), Grade.all)

  <section class="spares" aria-label="Spares" tabindex="-1">
    <div class="title">
      <h3>"Spares"</h3>
      <p role="status"><SpareCount shape={shape} workshop={game.workshop}/></p>
    </div>
    <LevelForm key={shape} shape={shape} game={game}/>
    if not @spares.is_empty() {
      <div class="shelf" aria-hidden="true">
        for spare in @spares key spare.serial {
          <div class="casting is-{spare.grade.name}">
            <PartPicture shape={shape} grade={spare.grade}/>
            if spare.grade != :crisp { {spare.grade.name} }
          </div>
        }
      </div>
      <div class="grades">
        <small>{@tally}</small>
        if @worn > 0 {
          <button type="button" class="small" on.click={session.play(:throw_out(shape))}>
            "Throw out {@worn.with_noun("worn spare", "worn spares")}"
          </button>
        }
      </div>
    }
  </section>
}

// What's typed isn't a move until it's sent, so that a level of 12 isn't first set to 1.
view LevelForm(shape: Shape, game: Game) {
  var draft: Text? = none
  var refusal = ""

  live cupboards = game.workshop.cupboards
  live typed = @draft else "{@cupboards.level(shape)}"

  // A tab that has fallen behind only catches up. It keeps what was typed, and doesn't refuse it,
  // since the cupboards may have changed.
  fn send() {
    level = read_level(@typed)
    if level is some(wanted) and wanted <= @cupboards.room_for(shape) {
      if session.play_if_still(game, :set_level(shape, wanted)) { (@draft, @refusal) = (none, "") }
    } else if session.is_still(game) {
      @refusal = reason_to_refuse(level)
    }
  }

  fn reason_to_refuse(level: Int?) -> Text {
    if level is none { return "A level has to be a whole number, from 0 up." }
    advice = if @cupboards.count < most_cupboards { " Buy a cupboard for more." } else { "" }
    "That doesn't fit. Your cupboards have room for {@cupboards.room_for(shape)} of this shape.{advice}"
  }

  <form on.submit={send()}>
    <label for="level">"Level to keep"</label>
    <input
      id="level"
      inputmode="numeric"
      autocomplete="off"
      aria-describedby="level-room level-refusal"
      aria-invalid={@refusal != ""}
      value={@typed}
      on.input={(@draft, @refusal) = (value, "")}
    />
    <button class="small">"Set level"</button>
    <small id="level-room">{words.room_taken(@cupboards)}</small>
    <p id="level-refusal" class="remark bad" role="alert">{@refusal}</p>
  </form>
}

// A whole number that's too long for an Int is still one, and fits no cupboard.
fn read_level(typed: Str) -> Int? {
  digits = typed.trim()
  if digits.is_empty() or not digits.bytes.all(it => it.is_digit()) { return none }
  digits.to_int() else Int.max_value()
}
