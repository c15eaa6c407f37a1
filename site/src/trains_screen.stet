// The steward's list of trains.
import icons { Icon }
import locale
import ../../src/trains { ListedTrain }
import ./layout { Shell }
import ./train_forms { NewTrainDialog }

view TrainsScreen() at "/trains" in Shell {
  live listed = await Server.trains.list()
  var is_adding = false

  <title>"Dining car"</title>
  <header>
    <hgroup><h1>"Dining car"</h1><p>"Choose the train that you're working."</p></hgroup>
    <button class="primary" on.click={@is_adding = true}>
      <Icon name={icons.plus}/>"New train"
    </button>
  </header>
  if @listed.is_empty() {
    <p class="empty">"No trains yet. Add tonight's, and then its stops and its menu."</p>
  }
  <div class="train-cards">
    for train in @listed { <TrainCard train={train}/> }
  </div>
  if @is_adding { <NewTrainDialog on.close={@is_adding = false}/> }
}

view TrainCard(train: ListedTrain) {
  <a class="card train-card" href="/trains/{train.code}">
    <h2>{train.name}</h2>
    <p class="muted">{locale.date(train.morning, :full)}</p>
    <code>{train.code}</code>
  </a>
}
