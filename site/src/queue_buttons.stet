// The buttons that move an order through the queue.
//
// Start and Call off take their cue at the press, before asking anything, so that a delay which
// comes during the question stops them. `calls.deciding_on` would also stop them for one that the
// screen had long shown.
import calls { Seen }
import icons { Icon }
import widgets/dialog
import ../../share/breakfast { harmless_minutes_early }
import ../../share/minutes { span }
import ../../src/journey { Journey }
import ../../src/queue { Loser, Risk }
import ../../src/tickets { Ticket }
import ./ticket_words { tray_list }
import ./trips { minutes_until_due }

// The orders that would be flagged if this one were started or put back.
fn losers_to(ticket: Ticket, risks: [Risk]) -> List<Loser> {
  risks.first_where(it => it.id == ticket.id)?.losers else []
}

fn warnings_of(losers: [Loser]) -> List<Text> {
  compartments = Set.of(losers.map(it => it.compartment))
  compartments.map(it => "Compartment {it} would lose its knock.")
}

pub view StartButton(
  train: Journey,
  ticket: Ticket,
  risks: List<Risk>,
  children: view(),
  ...button,
) {
  live decision = calls.deciding_on(ticket.choice)

  fn start() {
    cue = ticket.cue(train.report_count)

    // These are the ones that the steward is told of, even if `risks` changes while they decide.
    losers = losers_to(ticket, risks)
    var question = "Start the order for compartment {ticket.choice.compartment}?"
    var warnings = warnings_of(losers)
    var agreed_early = 0
    early_by = minutes_until_due(train, ticket)
    if early_by > harmless_minutes_early {
      agreed_early = early_by
      question = "Wake compartment {ticket.choice.compartment} early?"
      hoped = if ticket.knock is none { "asked" } else { "expect" }
      warnings.insert(
        0,
        "You'd knock {span(early_by)} sooner than they {hoped}. Once an order is started, no delay will move it.",
      )
    }

    if not warnings.is_empty() {
      detail = warnings.join(" ")
      if not await dialog.confirm(
        question,
        detail: detail,
        accept: "Start it now",
        is_destructive: not losers.is_empty(),
      ) {
        return
      }
    }

    await Server.queue.start(train.code, cue, @decision.seen, losers.map(it => it.id), agreed_early)
  }

  <button on.click={await start()} ...>children()</button>
}

pub view MarkServedButton(code: Text, ticket: Ticket, ...button) {
  <button on.click={await Server.queue.serve(code, ticket.id, ticket.press_count)} ...>
    <Icon name={icons.check}/>"Mark served"
  </button>
}

pub view CallOffButton(train: Journey, ticket: Ticket) {
  live decision = calls.deciding_on(ticket.choice)

  fn call_off() {
    cue = ticket.cue(train.report_count)
    question = "Call off {tray_list(ticket)} for compartment {ticket.choice.compartment}?"
    detail = "Their page will tell them not to wait for a knock."
    if await dialog.confirm(question, detail: detail, accept: "Call it off", is_destructive: true) {
      await Server.queue.call_off(train.code, cue, @decision.seen)
    }
  }

  <button
    class="ghost small"
    aria-label="Call off {ticket.choice.compartment}"
    on.click={await call_off()}
  >
    "Call off"
  </button>
}

pub view PutBackButton(code: Text, ticket: Ticket, risks: List<Risk>) {
  fn put_back() {
    // allow(unchecked-edit): a delay changes the status of the order in hand as they watch.
    seen = Seen.of(ticket.status)
    press_count = ticket.press_count
    losers = losers_to(ticket, risks)
    if not losers.is_empty() {
      question = "Put back the order for compartment {ticket.choice.compartment}?"
      detail = warnings_of(losers).join(" ")
      if not await dialog.confirm(
        question,
        detail: detail,
        accept: "Put it back",
        is_destructive: true,
      ) {
        return
      }
    }

    await Server.queue.put_back(code, ticket.id, press_count, seen, losers.map(it => it.id))
  }

  <button
    class="ghost small"
    aria-label="Put back {ticket.choice.compartment}"
    on.click={await put_back()}
  >
    <Icon name={icons.undo_2}/>"Put back"
  </button>
}
