// The fields that placing an order and changing one have in common.
import editing { Draft }
import icons { Icon }
import ../../share/breakfast { leads, minutes_to_eat }
import ../../share/minutes { Minute, span }
import ../../src/journey { Journey, Station }
import ../../src/order { Choice }
import ../../src/tickets { Ticket }
import ./layout { Field }
import ./order_notice { OrderNotice }
import ./tray_picker { TrayPicker }
import ./trips { trip_length }

// What has been `saved` stays on offer, even if the tray has since sold out or the station is near.
pub view OrderFields(train: Journey, saved: read Ticket? = none, edit choice: Draft<Choice>) {
  <TrayPicker menu={train.menu} had={saved?.choice.tray_ids else []} choice={edit @choice}/>
  <div class="field-pair">
    <div>
      <label>
        "Getting off at"
        <select value={edit @choice.stop_id} required>
          <option value="">"Choose a station"</option>
          for station in train.stations
              if is_ahead(train, station) or saved?.choice.stop_id == station.id {
            <option value={station.id}>"{station.details.name}, {station.expected.label}"</option>
          }
        </select>
      </label>
    </div>
    <Field
      label="Compartment"
      hint="Only the dining car sees this and your station."
      value={edit @choice.compartment}
      required
    />
  </div>
  <OrderNotice code={train.code} typed={@choice.compartment.text()} changing={saved?.id}/>
  <fieldset class="leads">
    <legend>"How long before your stop?"</legend>
    for lead in leads {
      <label>
        <input type="radio" name="lead" value={lead} checked={edit @choice.lead}/>{span(lead)}
      </label>
    }
  </fieldset>
  <Field
    label="Note for the kitchen (optional)"
    placeholder="Oat milk, no nuts, knock loudly…"
    value={edit @choice.note}
  />
  if train.stations.first_where(it => it.id == @choice.stop_id.value()) is some(station)
      and @choice.lead.value() is some(lead) {
    <KnockPreview
      train={train}
      wanted={station.expected.minute - lead}
      soonest={soonest_knock(train, max(1, @choice.tray_ids.size))}
    />
  }
}

view KnockPreview(train: Journey, wanted: Minute, soonest: Minute) {
  <p class="alert primary preview">
    <Icon name={icons.bell_ring}/>
    if wanted >= soonest {
      "We'll aim to knock at {train.offsets.label(wanted)}, or earlier if we're busy. If the train runs late, you sleep longer."
    } else {
      "We can't knock before {train.offsets.label(soonest)}, but we'll come as soon as we can."
    }
  </p>
}

fn soonest_knock(train: Journey, tray_count: Int) -> Minute {
  max(train.now.minute, train.kitchen_opens.minute) + trip_length(train, tray_count)
}

// Whether there could still be time to eat one tray before this station.
pub fn is_ahead(train: Journey, station: Station) -> Bool {
  soonest_knock(train, 1) + minutes_to_eat <= station.expected.minute
}
