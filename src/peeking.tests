// Back shows a screen's last results before it asks the server, so the page has to hide them too.
import test_tabs { BrowserTab }
import server/scenarios { wait }
import ./helpers/accounts { invited }
import ./helpers/circle { Circle, seesaw }
import ./helpers/screens { open_every_screen }
import ./main { play }

with scenarios

fn closed_screens(tabs: [BrowserTab]) -> List<Text> {
  tabs.filter(tab => tab.is_visible("No peeking")).map(tab => tab.address())
}

test "Back shows a player no screen that the server would refuse them" with test_tabs {
  set_time_limit(5m)
  play(() => {
    (club, lee) = (Circle(), invited("lee", :leader))
    _ = club.match_after(seesaw, between: (club.ann, lee))
    tabs = open_every_screen(lee.client)
    for tab in tabs {
      tab.click(if tab.address() == "/" { "Room" } else { "Games" })
    }

    _ = club.match_after([], between: (club.ann, lee))
    wait(4s)
    for tab in tabs {
      expect tab.is_visible("ann to move")
      tab.set_network(:offline)
      tab.back()
      tab.back()
    }

    // The board may stay up for a while, as the page waits for the server.
    shown_at_once = tabs
      .filter(tab => not tab.is_visible("No peeking") and not tab.is_visible("Resign"))
      .map(tab => tab.address())
    wait(40s)
    closed_offline = closed_screens(tabs)
    for tab in tabs {
      tab.set_network(:ok)
      tab.reload()
    }

    refused = closed_screens(tabs)
    expect refused.any(address => address.contains("/retry/"))  // The links led all the way.
    expect refused.any(address => address.contains("/rounds/"))
    expect not shown_at_once.any(address => refused.has(address))
    expect closed_offline == refused
  })
}
