// The first screen.
import ./shell { Shell }

view OverviewScreen() at "/" in Shell { <h1>"Credit"</h1> }
