// The first screen, which depends on who has signed in.
import ./layout { Shell }

view HomeScreen() at "/" in Shell {
  <h1>"Check Meter Loans"</h1>
}
