// The menu, with buttons for how many of each tray an order has.
import editing { Draft }
import icons { Icon }
import ../../share/breakfast { max_trays_per_order }
import ../../src/order { Choice }
import ../../src/train { Tray }
import ./tray_picture { TrayPicture }

// The order may keep the trays that it `had`, even if they've since sold out.
pub view TrayPicker(menu: List<Tray>, had: [Text], edit choice: Draft<Choice>) {
  live chosen = @choice.tray_ids.filter_map(it => it.value())

  // A tray that has left the menu has no button to remove it by.
  task drop_withdrawn_trays {
    restart on menu, @chosen

    if @chosen.any(id => not menu.any(it => it.id == id)) {
      @choice.tray_ids.retain(part => menu.any(it => it.id == part.value()))
    }
  }

  // Trays are kept in the menu's order, so that every order reads the same way.
  fn add(place: Size) {
    ahead = @chosen.count(id => menu[..place].any(it => it.id == id))
    @choice.tray_ids.insert(ahead, Draft.of(menu[place].id))
  }

  fn remove(id: Text) {
    if @chosen.find(id) is some(place) { _ = @choice.tray_ids.remove(place) }
  }

  <fieldset>
    <legend>"What would you like?"</legend>
    // A message that no tray is chosen goes in here, and the key clears it once one is.
    <div key={@chosen.is_empty()}>
      <small class="hint" tabindex="-1" form-part={edit @choice.tray_ids}>
        "Up to {max_trays_per_order} trays, which all come with one knock."
      </small>
    </div>
    <div class="menu-choices">
      for place, tray in menu {
        name = tray.details.name
        count = @chosen.count(it => it == tray.id)
        is_used_up = tray.is_sold_out and count >= had.count(it => it == tray.id)
        <div
          class="menu-choice"
          class.chosen={count > 0}
          class.sold-out={is_used_up and count == 0}
        >
          <TrayPicture picture={tray.details.picture}/>
          <span class="about">
            <strong>{name}</strong>
            <small>
              if tray.is_sold_out { "Sold out" } else { {tray.details.description} }
            </small>
          </span>
          <span class="stepper">
            <button
              type="button"
              class="icon"
              aria-label="Remove {name}"
              disabled={count == 0}
              on.click={remove(tray.id)}
            >
              <Icon name={icons.minus}/>
            </button>
            <output aria-label="Number of {name}">"{count}"</output>
            <button
              type="button"
              class="icon"
              aria-label="Add {name}"
              disabled={is_used_up or @chosen.size >= max_trays_per_order}
              on.click={add(place)}
            >
              <Icon name={icons.plus}/>
            </button>
          </span>
        </div>
      }
    </div>
  </fieldset>
}
