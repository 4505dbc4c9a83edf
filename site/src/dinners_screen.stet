// The first screen, where a shopper picks her dinners.
import ./layout { Shell }

view DinnersScreen() at "/" in Shell {
  <title>"Dinners"</title>
  <h1>"What's for dinner?"</h1>
  <p class="empty">"There are no recipes yet."</p>
}
