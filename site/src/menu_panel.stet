// Where a steward writes the breakfast menu.
import calls
import editing { Draft }
import widgets/dialog
import ../../src/menu
import ../../src/train { Picture, Tray, TrayDetails }
import ./layout { Field }
import ./tray_picture { TrayPicture }

pub view MenuPanel(code: Text, trays: List<Tray>) {
  var draft = Draft<TrayDetails>.blank()

  <div class="with-aside">
    <div class="stack">
      if trays.is_empty() {
        <p class="empty">"The menu is empty. Passengers can order once it has a tray."</p>
      }
      <ul class="list trays">
        for tray in trays { <TrayRow code={code} tray={tray}/> }
      </ul>
    </div>
    <form
      class="card"
      edits={edit @draft}
      key={1}
      on.submit={
        await Server.menu.add(code, form)
        form.reset()
      }
    >
      <h2>"Add a tray"</h2>
      <TrayFields tray={edit @draft}/>
      <button class="primary">"Add tray"</button>
    </form>
  </div>
}

view TrayRow(code: Text, tray: Tray) {
  live name = tray.details.name
  live decision = calls.deciding_on(tray.details)
  live stock_label = if tray.is_sold_out { "Offer again" } else { "Mark sold out" }
  var is_editing = false

  <li tabindex="-1">
    <TrayPicture picture={tray.details.picture}/>
    <div><strong>{@name}</strong><small>{tray.details.description}</small></div>
    if tray.is_sold_out { <span class="badge warning">"Sold out"</span> }
    <span class="row-buttons">
      <button
        class="ghost"
        aria-label="{@stock_label}: {@name}"
        on.click={await Server.menu.set_sold_out(code, tray.id, not tray.is_sold_out)}
      >
        {@stock_label}
      </button>
      <button class="ghost" aria-label="Edit {@name}" on.click={@is_editing = true}>"Edit"</button>
      <button
        class="ghost"
        aria-label="Remove {@name}"
        on.click={await Server.menu.remove(code, tray.id, @decision.seen)}
      >
        "Remove"
      </button>
    </span>
    if @is_editing {
      <TrayEditor code={code} tray={tray} key={tray.id} on.close={@is_editing = false}/>
    }
  </li>
}

view TrayEditor(code: Text, tray: Tray, on.close) {
  var draft = Draft.of(tray.details)

  <dialog.Dialog aria-label="Edit a tray" on.close={on.close()}>
    <form
      edits={edit @draft}
      key={tray.id}
      on.submit={
        await Server.menu.update(code, tray.id, form)
        on.close()
      }
    >
      <h2>"Edit a tray"</h2>
      <p class="muted">"This changes it for everyone who has already ordered it, too."</p>
      <TrayFields tray={edit @draft}/>
      <footer>
        <button type="button" on.click={on.close()}>"Cancel"</button>
        <button class="primary">"Save"</button>
      </footer>
    </form>
  </dialog.Dialog>
}

view TrayFields(edit tray: Draft<TrayDetails>) {
  <Field label="Name" value={edit @tray.name} required/>
  <label>"What's on it" <textarea value={edit @tray.description}></textarea></label>
  <fieldset class="pictures">
    <legend>"Picture"</legend>
    for picture in Picture.all {
      <label>
        <input
          type="radio"
          name="picture"
          class="sr-only"
          aria-label={picture.name}
          value={picture}
          checked={edit @tray.picture}
        />
        <TrayPicture picture={picture}/>
      </label>
    }
  </fieldset>
}
