// Where a steward says how late the train is.
import calls
import widgets/dialog
import ../../share/minutes { span }
import ../../src/delays { Running }
import ../../src/journey { Journey }
import ./layout { Field }
import ./route_line { has_passed }

pub view DelayDialog(train: Journey, on.close) {
  live decision = calls.deciding_on(Running {
    delays: train.stations.map(it => it.delay),
    report_count: train.report_count,
  })

  // This is a var, so that the choice doesn't move on by itself while the steward is typing.
  var next_stop = train.stations.first_where(it => not has_passed(train, it))?.id else ""

  <dialog.Dialog aria-label="Record a delay" on.close={on.close()}>
    <form
      on.submit={
        await Server.delays.record(train.code, @decision.seen, form)
        on.close()
      }
    >
      <h2>"Record a delay"</h2>
      <p class="muted">
        "Waiting trays move with their stops. One that has been started keeps its time."
      </p>
      <label>
        "From this stop onward"
        // A stop whose time has passed is offered too, since a late train may not have reached it.
        <select name="stop_id" value={@next_stop} required>
          <option value="">"Choose a stop"</option>
          for station in train.stations {
            so_far: Text = if station.delay > 0 { ", now {span(station.delay)} late" } else { "" }
            <option value={station.id}>
              "{station.details.name} ({station.scheduled.label}{so_far})"
            </option>
          }
        </select>
      </label>
      <Field
        label="Minutes behind the timetable"
        hint="This replaces any earlier delay from that stop on. Enter 0 for back on time."
        name="minutes"
        inputmode="numeric"
        required
        autofocus
      />
      <Field
        label="What to tell passengers (optional)"
        name="reason"
        placeholder="Waiting for a freight train to pass"
      />
      <footer>
        <button type="button" on.click={on.close()}>"Cancel"</button>
        <button class="primary">"Update the times"</button>
      </footer>
    </form>
  </dialog.Dialog>
}
