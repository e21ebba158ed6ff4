import widgets/dialog
import widgets/shortcuts
import widgets/tabs
import widgets/toasts
import widgets/tooltips
import ./session
import ./views/bar
import ./views/bench { Bench }
import ./views/buyers { Buyers }
import ./views/catalog { Catalog }
import ./views/give_up_dialog { GiveUpDialog }
import ./views/help { Help }
import ./views/ledger { Ledger }
import ./views/masthead { Masthead, Promotion }
import ./views/mold_maker { MoldMaker }
import ./views/order_book { OrderBook }
import ./views/pot { Definitions }
import ./views/shape_dialog { ShapeDialog }

table Room   | title: Str {
  workshop   | "Workshop"
  mold_maker | "Mold maker"
  catalog    | "Catalog"
  ledger     | "Ledger"
}

type Shortcut = next_day | undo | help | visit(Room)

var room = Room.workshop
var shows_help = false
var listener = shortcuts.Listener()

live commands = [
  shortcuts.Command { id: Shortcut.next_day, label: "Next day", keys: "n" },
  shortcuts.Command { id: Shortcut.undo, label: "Undo", keys: "u" },
  shortcuts.Command { id: Shortcut.help, label: "How to play", keys: "?" },
]
  + Room.all.map(it => shortcuts.Command {
    id: Shortcut.visit(it),
    label: it.title,
    keys: "{Int(it) + 1}",
  })

fn visit(chosen: Room) {
  @room = chosen
  Window.scroll_into_view("top")
}

fn press(key: KeyEvent) {
  // Holding a key down mustn't run through a week of deadlines.
  if key.repeat { return }
  shortcut = @listener.press(key, @commands) else return
  match shortcut {
    :next_day => session.play(:next_day)
    :undo => session.take_back()
    :help => @shows_help = true
    :visit(chosen) => visit(chosen)
  }
}

view Page() {
  <div class="page light" on.keydown={press(event)}>
    <Definitions/>
    <Masthead game={session.game}/>
    <div class="bar">
      <div class="page-width">
        <tabs.Tabs
          id="rooms"
          aria-label="Rooms"
          items={Room.all}
          selected={@room}
          on.select={visit(value)}
        >
          view label(choice) { {choice.title} }
        </tabs.Tabs>
        <bar.Figures game={session.game}/>
        <bar.Buttons on.help={@shows_help = true}/>
      </div>
    </div>
    if session.is_unreadable {
      <p class="alert warning" role="alert">
        "Your saved game couldn't be read, so this is a new one."
      </p>
    }
    <main class="page-width">
      <tabs.Panel id="rooms"><OpenRoom/></tabs.Panel>
      <Buyers game={session.game}/>
    </main>
    <Overlays/>
  </div>
}

view OpenRoom() {
  match @room {
    :workshop => {
      <OrderBook game={session.game}/>
      <Bench game={session.game}/>
    }
    :mold_maker => <MoldMaker game={session.game}/>
    :catalog => <Catalog game={session.game}/>
    :ledger => <Ledger lines={session.game.ledger}/>
  }
}

view Overlays() {
  <ShapeDialog game={session.game}/>
  <GiveUpDialog/>
  if session.is_celebrating {
    <Promotion game={session.game} on.close={session.stop_celebrating()}/>
  }
  if @shows_help {
    <Help on.close={@shows_help = false}><shortcuts.Sheet commands={@commands}/></Help>
  }
  <dialog.ConfirmDialog/>
  <toasts.ToastList/>
  <tooltips.Tooltips/>
}
