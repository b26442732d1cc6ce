// Keeps analysis off the screen of someone who is playing.
import icons { Icon }
import ../../share/wording
import ../../src/matches
import ./shell { Shell }

// Goes around the screens that show any. The server refuses a player their data, but Back shows a
// screen's last results before it asks.
pub view AnalysisLayout(children: view()) in Shell {
  live current = await Server.matches.current()

  if @current is none { children() } else { <NoPeeking/> }
}

pub view NoPeeking() {
  <div class="empty">
    <Icon name={icons.eye_off}/>
    <h1 class="headline">"No peeking"</h1>
    <p>{wording.no_peeking}</p>
  </div>
}
