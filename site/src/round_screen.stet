// The first screen, which shows how the open round stands.
import ./layout { Shell }

view RoundScreen() at "/" in Shell {
  <h1>"No round is open"</h1>
}
