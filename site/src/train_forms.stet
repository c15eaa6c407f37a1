// The forms for a train's name, morning and pace of service.
import editing { Draft }
import locale
import router
import time
import widgets/combobox
import widgets/dialog
import widgets/toasts
import ../../src/train { TrainDetails }
import ../../src/trains
import ./layout { Field }

pub view NewTrainDialog(on.close) {
  var tomorrow = locale.local_date(Clock.now())?.plus_days(1)
  var own_zone = locale.zone_name() else "UTC"
  var draft = Draft<TrainDetails>.blank().preset((edit new) => {
    if @tomorrow is some(day) { new.morning.set(day) }
    new.zone.set(@own_zone)
    new.kitchen_opens.set(time.TimeOfDay { hour: 5, minute: 0, second: 0, ms: 0 })
    new.minutes_per_tray.set(6)
  })

  <dialog.Dialog aria-label="New train" on.close={on.close()}>
    <form
      edits={edit @draft}
      key={1}
      on.submit={
        code = await Server.trains.add(form)
        router.push("/trains/{code}?section=stops")
      }
    >
      <h2>"New train"</h2>
      <TrainFields details={edit @draft} zone={@own_zone}/>
      <footer>
        <button type="button" on.click={on.close()}>"Cancel"</button>
        <button class="primary">"Add train"</button>
      </footer>
    </form>
  </dialog.Dialog>
}

pub view TrainEditor(code: Text, details: TrainDetails) {
  var draft = Draft.of(details)

  <form
    class="card"
    edits={edit @draft}
    key={code}
    on.submit={
      await Server.trains.update(code, form)
      toasts.show("The settings are saved.", kind: :success)
    }
  >
    <h2>"This train"</h2>
    <TrainFields details={edit @draft} zone={details.zone}/>
    <footer><button class="primary">"Save"</button></footer>
  </form>
}

view TrainFields(edit details: Draft<TrainDetails>, zone: Text) {
  var typed = ""
  live zones = Server.trains.zones(@typed)

  <Field label="Name" placeholder="Nightjet 466 to Zürich" value={edit @details.name} required/>
  <div class="field-pair">
    <Field label="Morning of breakfast" type="date" value={edit @details.morning} required/>
    <div>
      <label>
        "Time zone"
        <combobox.SelectField
          value={edit @details.zone}
          options={@zones?.map(zone_option)}
          saved={zone_option(zone)}
          on.search={@typed = value}
          required
        />
      </label>
    </div>
    <Field
      label="Kitchen opens"
      hint="No tray is planned to start earlier."
      type="time"
      value={edit @details.kitchen_opens}
      required
    />
    <Field
      label="Minutes per tray"
      hint="For a trip with one tray."
      type="number"
      value={edit @details.minutes_per_tray}
      required
    />
    <Field
      label="Minutes for each extra tray"
      hint="Added for each tray after an order's first."
      type="number"
      value={edit @details.minutes_per_extra_tray}
      required
    />
  </div>
}

fn zone_option(name: Text) -> combobox.Option { combobox.Option { value: name, label: name } }
