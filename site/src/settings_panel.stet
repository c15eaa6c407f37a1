// A train's settings, and what to do with it once its morning is over.
import router
import widgets/dialog
import ../../src/journey { Journey }
import ../../src/trains
import ./layout { Field }
import ./train_forms { TrainEditor }

pub view SettingsPanel(train: Journey) {
  fn delete() {
    detail = "Its stops, its menu and every order on it will be gone for good."
    if await dialog.confirm(
      "Delete {train.details.name}?",
      detail: detail,
      accept: "Delete",
      is_destructive: true,
    ) {
      await Server.trains.delete(train.code)
      router.replace("/trains")
    }
  }

  <div class="with-aside">
    <TrainEditor code={train.code} details={train.details}/>
    <div class="stack">
      <form
        class="card"
        on.submit={
          code = await Server.trains.run_again(train.code, form)
          router.push("/trains/{code}")
        }
      >
        <h2>"Run it again"</h2>
        <p class="muted">
          "Makes a new train with the same stops and menu, and a code of its own."
        </p>
        <Field label="On the morning of" name="morning" type="date" required/>
        <button>"Copy to that date"</button>
      </form>
      <div class="card stack">
        <h2>"Clear it away"</h2>
        <p class="muted">"Once breakfast is over, there's no need to keep who slept where."</p>
        <button class="danger" on.click={await delete()}>"Delete this train"</button>
      </div>
    </div>
  </div>
}
