// The figures and the buttons that stay at the top of the window.
import icons { Icon }
import ../rules/game { Game }
import ../session
import ./words

pub view Figures(game: Game) {
  <dl class="figures">
    <div><dt>"Day"</dt><dd id="day">"{game.day}"</dd></div>
    <div><dt>"Cash"</dt><dd id="cash" key={game.money}>{words.dollars(game.money)}</dd></div>
  </dl>
}

pub view Buttons(on.help) {
  <div class="buttons">
    <button class="ghost icon" aria-label="How to play" data-tip="How to play" on.click={on.help()}>
      <Icon name={icons.circle_question_mark}/>
    </button>
    <button
      class="ghost icon"
      aria-label="Undo"
      data-tip="Undo"
      disabled={not session.can_undo}
      on.click={session.take_back()}
    >
      <Icon name={icons.undo_2}/>
    </button>
    <button class="primary" on.click={session.play(:next_day)}>
      <Icon name={icons.sunrise}/>"Next day"
    </button>
  </div>
}
