// The stops along the line, with when the train is now expected at each.
import icons { Icon }
import ../../share/minutes { span }
import ../../src/journey { Journey, News, Station }

// `marked` has the ids of the stops to pick out as the reader's own.
pub view RouteLine(train: Journey, marked: List<Text> = []) {
  <ol class="route" aria-label="Stops">
    for station in train.stations {
      <li class.passed={has_passed(train, station)} class.marked={marked.has(station.id)}>
        <span class="station">
          {station.details.name}
          if marked.has(station.id) { <small>"Your stop"</small> }
        </span>
        if station.delay > 0 {
          <s class="muted time"><span class="sr-only">"was "</span>{station.scheduled.label}</s>
        }
        <strong class="time" class.warning={station.delay > 0}>{station.expected.label}</strong>
      </li>
    }
  </ol>
}

pub fn has_passed(train: Journey, station: Station) -> Bool {
  station.expected.minute < train.now.minute
}

pub view DelayNews(news: News) {
  <div
    class="alert news"
    class.warning={news.minutes > 0}
    class.success={news.minutes == 0}
    role="status"
  >
    <Icon name={icons.megaphone}/>
    <div>
      <strong>
        if news.minutes == 0 {
          "On time from {news.station}"
        } else {
          "Running {span(news.minutes)} late from {news.station}"
        }
      </strong>
      <small>
        if not news.reason.is_blank() { "{news.reason} · " }
        "Reported at {news.at.label}"
      </small>
    </div>
  </div>
}
