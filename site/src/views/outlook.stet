import ../rules/orders { Shipment }
import ./shape_dialog
import ./words

// Says how an order is forecast to end. A short one leads to the mold that's holding it up.
pub view Outlook(shipment: Shipment, today: Int) {
  pay = words.dollars(shipment.pay())

  <p class="remark {words.tone(shipment)}">
    if shipment.is_full() {
      "Ready {words.when(shipment.day, today)}, for {pay}{words.flaws(shipment)}"
    } else {
      "{shipment.missing()} short, for {pay}: too few "
      <button class="link" on.click={shape_dialog.inspect(shipment.scarcest)}>
        {words.plural(shipment.scarcest)}
      </button>
    }
  </p>
}
