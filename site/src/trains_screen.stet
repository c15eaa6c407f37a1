// The steward's list of trains.
import icons { Icon }
import locale
import router
import ../../src/trains { ListedTrain }
import ./layout { Shell }
import ./train_forms { NewTrainDialog }

view TrainsScreen() at "/trains" in Shell {
  live listed = await Server.trains.list()
  var is_adding = false

  fn add_sample() {
    tomorrow = locale.local_date(Clock.now())?.plus_days(1) else return
    code = await Server.trains.add_sample(tomorrow)
    router.push("/trains/{code}")
  }

  <title>"Dining car"</title>
  <header>
    <hgroup><h1>"Dining car"</h1><p>"Choose the train that you're working."</p></hgroup>
    <button class="primary" on.click={@is_adding = true}>
      <Icon name={icons.plus}/>"New train"
    </button>
  </header>
  if @listed.is_empty() {
    <div class="empty">
      <Icon name={icons.train_front}/>
      <p>"No trains yet. Add tonight's, and then its stops and its menu."</p>
      <button on.click={await add_sample()}>"Try a sample train"</button>
    </div>
  }
  <TrainCards listed={@listed.filter(it => not it.has_passed)}/>
  if @listed.any(it => it.has_passed) {
    <h2>"Earlier trains"</h2>
    <TrainCards listed={@listed.filter(it => it.has_passed).reversed()}/>
  }
  if @is_adding { <NewTrainDialog on.close={@is_adding = false}/> }
}

view TrainCards(listed: List<ListedTrain>) {
  <div class="train-cards">
    for train in listed {
      <a class="card train-card" href="/trains/{train.code}">
        <h2>{train.name}</h2>
        <p class="muted">{locale.date(train.morning, :full)}</p>
        <p class="row">
          <span>{train.order_count.with_noun("order", "orders")}</span>
          <code class="end">{train.code}</code>
        </p>
      </a>
    }
  </div>
}
