// A card to print and leave in each compartment, which tells passengers how to order.
import browser
import icons { Icon }
import locale
import widgets/toasts
import ../../src/journey { Journey }

pub view CardPanel(train: Journey) {
  var origin = ""

  task read_origin { @origin = window.location.origin }

  fn copy_link() {
    if await Clipboard.write("{@origin}/ride/{train.code}") {
      toasts.show("The link is copied.", kind: :success)
    } else {
      toasts.show("This browser wouldn't copy the link.", kind: :error)
    }
  }

  <div class="with-aside">
    <div class="compartment-card light">
      <div class="dawn"></div>
      <h2>"Breakfast before your stop"</h2>
      <p>"{train.details.name} · {locale.date(train.details.morning, :full)}"</p>
      <p>"Go to " <strong>{@origin}</strong> " and enter"</p>
      <p class="boarding-code">{train.code}</p>
      <p>"Choose your trays and your station. If we run late, we'll let you sleep."</p>
    </div>
    <div class="card stack screen-only">
      <h2>"One for each compartment"</h2>
      <p class="muted">
        "Anyone who has the code can see this train's stops and menu, and order from it."
      </p>
      <div class="row">
        <button class="primary" on.click={window.print()}>
          <Icon name={icons.printer}/>"Print"
        </button>
        <button on.click={await copy_link()}><Icon name={icons.link}/>"Copy link"</button>
      </div>
    </div>
  </div>
}
