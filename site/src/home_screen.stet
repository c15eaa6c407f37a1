// A passenger's first screen.
import ./layout { Shell }

view HomeScreen() at "/" in Shell {
  <h1>"Welcome aboard"</h1>
}
