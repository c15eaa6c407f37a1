// The dining car's working screen.
import icons { Icon }
import ../../src/journey { Journey }
import ./delay_dialog { DelayDialog }
import ./route_line { DelayNews, RouteLine }

pub view QueuePanel(train: Journey) {
  <RunningCard train={train}/>
}

view RunningCard(train: Journey) {
  var is_recording = false

  <div class="card stack">
    <h2>"How we're running"</h2>
    if train.news is some(news) { <DelayNews news={news}/> }
    <RouteLine train={train}/>
    <button disabled={train.stations.is_empty()} on.click={@is_recording = true}>
      <Icon name={icons.clock_alert}/>"Record a delay"
    </button>
    if @is_recording {
      <DelayDialog train={train} on.close={@is_recording = false}/>
    }
  </div>
}
