// The title, the works as it stands, and what the next rank asks for.
import ../rules/game { Game }
import ../rules/ranks { Rank }
import ../session
import ./sheet { Sheet }
import ./skyline { Skyline }

pub view Masthead(game: Game) {
  <header id="top" class="dusk">
    <div class="page-width masthead">
      <div class="standing">
        <h1>"Spouts, Lids " <i>"and"</i> " Handles"</h1>
        <p id="rank">
          <b>{game.rank.title}</b>
          if game.rank.next() is some(next) {
            " · next, a {next.title.lower_ascii()}"
          } else {
            " since day {game.promoted_on}"
          }
        </p>
        <div class="goals">
          <Goal label="Renown" reached={game.renown} wanted={game.rank.next()?.renown}/>
          <Goal
            label="Products"
            reached={session.catalog.size}
            wanted={game.rank.next()?.products}
          />
        </div>
      </div>
      <div class="works"><Skyline rank={game.rank}/></div>
    </div>
  </header>
}

view Goal(label: Str, reached: Int, wanted: Int?) {
  <div class="goal">
    <span>
      "{label} " <b>"{reached}"</b> if wanted is some(goal) { " of {goal}" }
    </span>
    if wanted is some(goal) {
      <div class="track"><div style.width="{min(reached, goal) * 100 / goal}%"></div></div>
    }
  </div>
}

pub view Promotion(game: Game, on.close) {
  <Sheet title="A {game.rank.title.lower_ascii()}!" on.close={on.close()}>
    <div class="dusk postcard"><Skyline rank={game.rank}/></div>
    <p>
      "It's day {game.day}, and you have {session.catalog.size} products and {game.renown} renown."
    </p>
    <p>{what_comes_next(game.rank)}</p>
    <button class="primary" autofocus on.click={on.close()}>"Back to work"</button>
  </Sheet>
}

fn what_comes_next(rank: Rank) -> Text {
  if rank.next() is none {
    return "Your teapots are poured on every continent, and you've won. Stay to finish the catalog, or start over and try to get here sooner."
  }

  "Buyers now order {rank.smallest_order} to {rank.largest_order} pieces at a time, so you'll want more racks, and copies of your busiest molds."
}
