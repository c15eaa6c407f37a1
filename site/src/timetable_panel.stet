// Where a steward enters the stops and their times.
import calls
import editing { Draft }
import widgets/dialog
import ../../src/journey { Journey, Station }
import ../../src/stops
import ../../src/timetable { StopDetails }
import ./layout { Field }

pub view TimetablePanel(train: Journey) {
  var draft = Draft<StopDetails>.blank()

  <div class="with-aside">
    <div class="stack">
      if train.stations.is_empty() {
        <p class="empty">"No stops yet. Add them in any order, and they'll be sorted by time."</p>
      }
      <ul class="list stops">
        for station in train.stations { <StopRow code={train.code} station={station}/> }
      </ul>
    </div>
    <form
      class="card"
      edits={edit @draft}
      key={1}
      on.submit={
        await Server.stops.add(train.code, form)
        form.reset()
        Window.focus("new-stop")
      }
    >
      <h2>"Add a stop"</h2>
      <Field label="Station" id="new-stop" value={edit @draft.name} required/>
      <ArrivalFields stop={edit @draft}/>
      <button class="primary">"Add stop"</button>
    </form>
  </div>
}

view StopRow(code: Text, station: Station) {
  live name = station.details.name
  live decision = calls.deciding_on(station.details)
  var is_editing = false

  <li tabindex="-1">
    <strong class="time">{station.scheduled.label}</strong>
    <div>
      {@name}
      if station.details.day is :day_before { <small>"The day before"</small> }
    </div>
    <button class="ghost" aria-label="Edit {@name}" on.click={@is_editing = true}>"Edit"</button>
    <button
      class="ghost"
      aria-label="Remove {@name}"
      on.click={await Server.stops.remove(code, station.id, @decision.seen)}
    >
      "Remove"
    </button>
    if @is_editing {
      <StopEditor code={code} station={station} key={station.id} on.close={@is_editing = false}/>
    }
  </li>
}

view StopEditor(code: Text, station: Station, on.close) {
  var draft = Draft.of(station.details)

  <dialog.Dialog aria-label="Edit a stop" on.close={on.close()}>
    <form
      edits={edit @draft}
      key={station.id}
      on.submit={
        await Server.stops.update(code, station.id, form)
        on.close()
      }
    >
      <h2>"Edit a stop"</h2>
      <Field label="Station" value={edit @draft.name} required/>
      <ArrivalFields stop={edit @draft}/>
      <footer>
        <button type="button" on.click={on.close()}>"Cancel"</button>
        <button class="primary">"Save"</button>
      </footer>
    </form>
  </dialog.Dialog>
}

view ArrivalFields(edit stop: Draft<StopDetails>) {
  <Field label="Timetabled arrival" type="time" value={edit @stop.arrives} required/>
  <label>
    "Day"
    <select value={edit @stop.day}>
      <option value="breakfast_day">"The day of breakfast"</option>
      <option value="day_before">"The day before, up to midnight"</option>
    </select>
  </label>
}
