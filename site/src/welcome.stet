// The first thing that a visitor sees.
import ./sign_in { SignInForm }

pub view Welcome() {
  <main>
    <div class="pitch">
      <h1>"Breakfast Before Your Stop"</h1>
      <p>
        "Choose a tray, tell us your station, and go to sleep. If the train runs late, so does the knock."
      </p>
    </div>
    <SignInForm/>
  </main>
}
