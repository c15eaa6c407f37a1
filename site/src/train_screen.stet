// Everything that a steward does on one train.
import icons { Icon }
import locale
import widgets/tabs
import ../../src/journey
import ../../src/queue
import ./card_panel { CardPanel }
import ./delay_dialog { DelayDialog }
import ./layout { Shell }
import ./menu_panel { MenuPanel }
import ./queue_panel { QueuePanel }
import ./settings_panel { SettingsPanel }
import ./timetable_panel { TimetablePanel }

table Section | label: Str {
  queue       | "Queue"
  stops       | "Stops"
  menu        | "Menu"
  card        | "Boarding card"
  settings    | "Settings"
}

view TrainScreen(code: Text, edit section: Section = :queue) at "/trains/{code}" in Shell {
  live train = await Server.journey.get(code)
  live tickets = await Server.queue.list(code)
  live risks = await Server.queue.risks(code)
  var is_recording = false

  <title>{@train.details.name}</title>
  <header class.screen-only={@section is :card}>
    <hgroup>
      <h1>{@train.details.name}</h1>
      <p>"{locale.date(@train.details.morning, :full)} · " <code>{code}</code></p>
    </hgroup>
    <p class="train-time"><small>"Train time"</small>{@train.now.label}</p>
  </header>
  <div class="sections screen-only">
    <tabs.Tabs
      id="sections"
      aria-label="Sections"
      items={Section.all}
      selected={@section}
      on.select={@section = value}
    >
      view label(tab) { {tab.label} }
    </tabs.Tabs>
    <button disabled={@train.stations.is_empty()} on.click={@is_recording = true}>
      <Icon name={icons.clock_alert}/>"Record a delay"
    </button>
  </div>
  if @is_recording {
    <DelayDialog train={@train} on.close={@is_recording = false}/>
  }
  <tabs.Panel id="sections">
    match @section {
      :queue => <QueuePanel train={@train} tickets={@tickets} risks={@risks}/>
      :stops => <TimetablePanel train={@train}/>
      :menu => <MenuPanel code={code} trays={@train.menu}/>
      :card => <CardPanel train={@train}/>
      :settings => <SettingsPanel train={@train}/>
    }
  </tabs.Panel>
}
