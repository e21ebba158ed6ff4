import widgets/dialog
import widgets/tabs
import widgets/toasts
import widgets/tooltips
import ./rules/shapes { Shape }
import ./session
import ./views/bar
import ./views/bench { Bench }
import ./views/buyers { Buyers }
import ./views/catalog { Catalog }
import ./views/ledger { Ledger }
import ./views/masthead { Masthead, Promotion }
import ./views/mold_maker { MoldMaker }
import ./views/order_book { OrderBook }
import ./views/pot { Definitions }
import ./views/shape_dialog { ShapeDialog }

table Room   | title: Str {
  workshop   | "Workshop"
  mold_maker | "Mold maker"
  catalog    | "Catalog"
  ledger     | "Ledger"
}

var room = Room.workshop
var inspected: Shape? = none

view Page() {
  <div class="page light">
    <Definitions/>
    <Masthead game={session.game}/>
    <div class="bar">
      <div class="page-width">
        <tabs.Tabs
          id="rooms"
          aria-label="Rooms"
          items={Room.all}
          selected={@room}
          on.select={@room = value}
        >
          view label(choice) { {choice.title} }
        </tabs.Tabs>
        <bar.Figures game={session.game}/>
        <bar.Buttons/>
      </div>
    </div>
    <main class="page-width">
      <tabs.Panel id="rooms">
        match @room {
          :workshop => {
            <OrderBook game={session.game}/>
            <Bench game={session.game} on.inspect={@inspected = value}/>
          }
          :mold_maker => <MoldMaker game={session.game} on.inspect={@inspected = value}/>
          :catalog => <Catalog game={session.game}/>
          :ledger => <Ledger sales={session.game.ledger}/>
        }
      </tabs.Panel>
      <Buyers game={session.game}/>
    </main>
    if @inspected is some(shape) {
      <ShapeDialog shape={shape} game={session.game} on.close={@inspected = none}/>
    }
    if session.is_celebrating {
      <Promotion game={session.game} on.close={session.stop_celebrating()}/>
    }
    <dialog.ConfirmDialog/>
    <toasts.ToastList/>
    <tooltips.Tooltips/>
  </div>
}
