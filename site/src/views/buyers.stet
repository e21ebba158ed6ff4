// The fashions, and this evening's offers, each with a forecast of how it would go.
import icons { Icon }
import ../art/glazes
import ../rules/forecast
import ../rules/game { Game }
import ../rules/market
import ../rules/orders { Order, percent_paid }
import ../rules/shapes { Shape }
import ../session
import ./effect_lines { EffectLines }
import ./outlook { Outlook }
import ./pot { PartPicture, Pot, grades_of }
import ./shape_dialog
import ./words

pub view Buyers(game: Game) {
  <aside aria-label="Buyers" tabindex="-1">
    <section class="fashions" aria-label="Fashion">
      <p>
        "Buyers pay "
        <b>"{market.fashion_bonus_percent}% more"</b>
        " for anything with the part that's in fashion."
      </p>
      <Fashion shape={game.fashion()} when="This week"/>
      <Fashion
        shape={game.fashion(weeks_ahead: 1)}
        when="From day {market.week_of(game.day) * market.days_per_week + 1}"
      />
    </section>
    <div class="heading"><h2>"At the door"</h2><small>"They leave tonight."</small></div>
    if game.offers.is_empty() {
      <p class="nobody">"No one else is waiting. More buyers call tomorrow."</p>
    }
    <ul class="bare offers">
      for offer in game.offers { <Offer offer={offer} game={game}/> }
    </ul>
  </aside>
}

view Fashion(shape: Shape, when: Str) {
  <div class="fashion">
    <PartPicture shape={shape}/><p><small>"{when} "</small>{shape.title()}</p>
  </div>
}

view Offer(offer: Order, game: Game) {
  live standard = offer.buyer.standard

  <li class="offer">
    <div class="picture">
      <Pot
        product={offer.product}
        glaze={glazes.for_buyer(offer.buyer)}
        grades={grades_of(offer.product, game.workshop.molds)}
      />
    </div>
    <div class="terms">
      <h3><span>{words.goods(offer)}</span> " " <span>{words.dollars(offer.full_pay())}</span></h3>
      <small>"{offer.buyer.title} · due {words.when(offer.due, game.day)}"</small>
      <p class="tags">
        <span
          class="badge"
          tabindex="0"
          data-tip="Pays {percent_paid(@standard, :soft)}% for a soft piece, and {percent_paid(@standard, :blurred)}% for a blurred one"
        >
          {@standard.name}
        </span>
        if offer.product.uses(game.fashion()) > 0 {
          <span class="badge primary"><Icon name={icons.sparkles}/>"in fashion"</span>
        }
      </p>
    </div>
    <footer>
      if game.prospect(offer.id) is some(prospect) {
        <Prospect prospect={prospect} today={game.day}/>
      }
      <button
        class="small"
        aria-label="Take order from {offer.buyer.title}"
        on.click={session.play(:accept(offer.id))}
      >
        "Take order"
      </button>
    </footer>
  </li>
}

view Prospect(prospect: forecast.Prospect, today: Int) {
  <div class="outlook">
    <Outlook shipment={prospect.shipment} today={today}/>
    if not prospect.worn_spares.is_empty() { <WornSpares counts={prospect.worn_spares}/> }
    // An offer says less than a purchase does, on purpose. Its own pay is the reason to take it, so
    // of the other orders it only gives warnings.
    <EffectLines effect={prospect.effect} orders="your other orders" only_warns={true}/>
  </div>
}

// Each shape leads to its dialog, where they can still be thrown out.
view WornSpares(counts: [(Shape, Int)]) {
  <p class="remark caution">
    "Uses worn spares: "
    for at, (shape, count) in counts key shape {
      if at > 0 { ", " }
      <span class="counted">
        "{count} "
        <button class="link" on.click={shape_dialog.inspect(shape)}>
          if count == 1 { {shape.title()} } else { {words.plural(shape)} }
        </button>
      </span>
    }
  </p>
}
