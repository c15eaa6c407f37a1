// The page. Each screen is a view with an address. To add one, write it in a file of its own and
// import that file here.
import calls { CallError }
import locale
import site
import ./layout { Layout }
import ./account_screen
import ./home_screen
import ./people_screen
import ./reset_screens
import ./ride_screen
import ./train_screen
import ./trains_screen
import ./welcome { Welcome }

// A browser's rules for a time zone may not be the server's, so no time is worked out by them.
// `locale.date_time` and `locale.moment_date` aren't listed only because the data table has them.
claim never uses locale.utc_offset except [locale.local_date]  // for a new train's default morning
claim never uses locale.moment_at
claim never uses locale.moment_time

// A half-filled order has a compartment and a station, so it doesn't outlast a sign-out.
const config = site.Config { erase_unsent_at_sign_out: true }

// This takes a screen's place if there's no such address, or if a query that the screen awaits is
// refused.
view ErrorPage(error: CallError) at else in Layout {
  // If a session has just ended, the layout is already offering a sign-in.
  if error.kind is :signed_out and not Server.session_ended {
    <Welcome/>
  } else {
    <main class="flow narrow">
      <h1>{error.message}</h1>
      <a href="/">"Back to the start"</a>
    </main>
  }
}
