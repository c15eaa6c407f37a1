// The fields that placing an order and changing one have in common.
import editing { Draft }
import icons { Icon }
import ../../share/breakfast { leads, minutes_to_eat }
import ../../share/minutes { Minute, span }
import ../../src/journey { Journey, Station }
import ../../src/order { Choice }
import ./layout { Field }
import ./train_time { clock_label }
import ./tray_picture { TrayPicture }

// What has been `saved` stays on offer, even if the tray has since sold out or the station is near.
pub view OrderFields(train: Journey, saved: read Choice? = none, edit choice: Draft<Choice>) {
  <fieldset class="menu-choices" form-part={edit @choice.tray_ids}>
    <legend>"What would you like?"</legend>
    for tray in train.menu {
      <label>
        <input
          type="radio"
          name="tray"
          aria-label={tray.details.name}
          checked={@choice.tray_ids.any(it => it.value() == tray.id)}
          on.change={@choice.tray_ids.set([tray.id])}
          disabled={tray.is_sold_out and saved?.tray_ids.has(tray.id) != true}
        />
        <TrayPicture picture={tray.details.picture}/>
        <span>
          <strong>{tray.details.name}</strong>
          <small>
            if tray.is_sold_out { "Sold out" } else { {tray.details.description} }
          </small>
        </span>
      </label>
    }
  </fieldset>
  <div class="field-pair">
    <div>
      <label>
        "Getting off at"
        <select value={edit @choice.stop_id} required>
          <option value="">"Choose a station"</option>
          for station in train.stations
              if is_ahead(train, station) or saved?.stop_id == station.id {
            <option value={station.id}>"{station.details.name}, {station.expected.label}"</option>
          }
        </select>
      </label>
    </div>
    <Field
      label="Compartment"
      hint="Only the dining car sees this and your station."
      value={edit @choice.compartment}
      required
    />
  </div>
  <fieldset class="leads">
    <legend>"How long before your stop?"</legend>
    for lead in leads {
      <label>
        <input type="radio" name="lead" value={lead} checked={edit @choice.lead}/>{span(lead)}
      </label>
    }
  </fieldset>
  <Field
    label="Note for the kitchen (optional)"
    placeholder="Oat milk, no nuts, knock loudly…"
    value={edit @choice.note}
  />
  if train.stations.first_where(it => it.id == @choice.stop_id.value()) is some(station)
      and @choice.lead.value() is some(lead) {
    <KnockPreview train={train} wanted={station.expected.minute - lead}/>
  }
}

view KnockPreview(train: Journey, wanted: Minute) {
  <p class="alert primary preview">
    <Icon name={icons.bell_ring}/>
    if wanted >= soonest_knock(train) {
      "We'll aim to knock at {clock_label(train, wanted)}. If the train runs late, you sleep longer."
    } else {
      "We can't knock before {clock_label(train, soonest_knock(train))}, but we'll come as soon as we can."
    }
  </p>
}

fn soonest_knock(train: Journey) -> Minute {
  max(train.now.minute, train.kitchen_opens.minute) + train.details.minutes_per_tray
}

// Whether there could still be time to eat before this station.
pub fn is_ahead(train: Journey, station: Station) -> Bool {
  soonest_knock(train) + minutes_to_eat <= station.expected.minute
}
