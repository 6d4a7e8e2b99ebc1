// The first screen, where everyone looks up what to write.
import ./layout { Shell }

view WordingsScreen() at "/" in Shell {
  <title>"Wordings in force"</title>
  <h1>"Wordings in force"</h1>
  <p class="empty">"The desk hasn't ruled on anything yet."</p>
}
