// A passenger's screen for one train.
import icons { Icon }
import locale
import ../../share/breakfast { max_trays_each }
import ../../src/account
import ../../src/journey
import ../../src/orders
import ./knock_card { can_grow, KnockCard }
import ./layout { Shell }
import ./order_forms { FirstOrderForm, NewOrderDialog }
import ./route_line { DelayNews, RouteLine }

view RideScreen(code: Text) at "/ride/{code}" in Shell {
  live train = await Server.journey.get(code)
  live tickets = await Server.orders.mine(code)
  live me = await Server.account.me()
  live standing = @tickets.filter(it => it.status is not :called_off)
  live may_have_more = @me.is_steward or @standing.sum(it => it.trays.size) < max_trays_each
  var is_adding = false

  <title>{@train.details.name}</title>
  <header>
    <hgroup>
      <h1>{@train.details.name}</h1>
      <p>"Breakfast on {locale.date(@train.details.morning, :full)}"</p>
    </hgroup>
    <p class="train-time"><small>"Train time"</small>{@train.now.label}</p>
  </header>
  <div class="with-aside">
    <div class="stack">
      if @train.news is some(news) { <DelayNews news={news}/> }
      for ticket in @tickets {
        <KnockCard train={@train} ticket={ticket} may_have_more={@may_have_more}/>
      }
      if @tickets.is_empty() {
        <div class="card"><FirstOrderForm train={@train}/></div>
      } else if @may_have_more {
        <div>
          <button on.click={@is_adding = true}>
            <Icon name={icons.plus}/>
            if @tickets.any(can_grow) { "Place a separate order" } else { "Place another order" }
          </button>
        </div>
      }
    </div>
    <div class="card stack">
      <h2>"Along the line"</h2>
      <RouteLine train={@train} marked={@standing.map(it => it.choice.stop_id)}/>
    </div>
  </div>
  if @is_adding {
    <NewOrderDialog train={@train} like={@tickets.last()?.choice} on.close={@is_adding = false}/>
  }
}
