// A passenger's first screen, where they find their train.
import icons { Icon }
import locale
import router
import ../../src/journey
import ../../src/orders
import ./layout { Field, Shell }

view HomeScreen() at "/" in Shell {
  live rides = await Server.orders.my_rides()

  <title>"My breakfast"</title>
  if not @rides.is_empty() {
    <h2>"Your breakfasts"</h2>
    <div class="train-cards">
      for ride in @rides {
        <a class="card train-card" href="/ride/{ride.code}" aria-label={ride.name}>
          <h2>{ride.name}</h2>
          <p class="muted">{locale.date(ride.morning, :full)}</p>
          <p class="row">
            "{ride.tray_count.with_noun("tray", "trays")} ordered"
            <Icon class="end" name={icons.arrow_right}/>
          </p>
        </a>
      }
    </div>
  }
  <div class="boarding">
    <hgroup>
      <h1>"Welcome aboard"</h1>
      <p>
        "Order tonight, and we'll time your breakfast to your station, however late the train runs."
      </p>
    </hgroup>
    <BoardingForm/>
  </div>
}

view BoardingForm() {
  <form
    class="card"
    on.submit={
      code = await Server.journey.find(form)
      router.push("/ride/{code}")
    }
  >
    <h2>"Find your train"</h2>
    <Field
      label="Boarding code"
      hint="It's on the card in your compartment, or ask the steward."
      name="code"
      placeholder="XXXX-XXXX"
      autocomplete="off"
      autocapitalize="characters"
      required
    />
    <button class="primary">"See the menu"</button>
  </form>
}
