// The frame around the screens that need an account.
import avatar { Avatar }
import icons { Icon }
import router
import widgets/dialog
import widgets/toasts
import widgets/tooltips
import ../../src/account
import ../../src/challenges
import ../../src/matches
import ../../src/questions
import ./layout { Layout }
import ./notices { Notices }

// Anyone who is signed in can use this, even while they wait to be let in.
pub view Frame(children: view()) in Layout {
  live me = await Server.account.me()

  task live { await Server.follow_changes() }

  <div class="shell">
    <header>
      <a class="brand" href="/"><Icon name={icons.coins}/>"Where the Win Slipped"</a>
      <nav>
        <NavLink href="/" section=""><Icon name={icons.dices}/>"Games"</NavLink>
        <NavLink href="/matches" section="matches"><Icon name={icons.history}/>"Matches"</NavLink>
        if @me.is_leader {
          <NavLink href="/room" section="room"><Icon name={icons.layout_grid}/>"Room"</NavLink>
          <NavLink href="/progress" section="progress">
            <Icon name={icons.trending_up}/>"Progress"
          </NavLink>
          <NavLink href="/people" section="people"><Icon name={icons.users}/>"People"</NavLink>
        }
      </nav>
      <div class="row">
        <a href="/account" aria-label="Your account" data-tip="Your account">
          <Avatar name={@me.name}/>
        </a>
        <button
          class="ghost icon"
          aria-label="Sign out"
          data-tip="Sign out"
          on.click={Server.sign_out("/")}
        >
          <Icon name={icons.log_out}/>
        </button>
      </div>
    </header>
    <main class="flow">children()</main>
    <dialog.ConfirmDialog/>
    <toasts.ToastList/>
    <tooltips.Tooltips/>
  </div>
}

// Goes around the screens for members of the circle.
pub view Shell(children: view()) in Frame {
  // Notices makes these calls, but only a layout can wait for them. So they come with the screen
  // and don't push it down afterward, and their refusal sends a newcomer to the waiting room.
  live _current = await Server.matches.current()
  live _offers = await Server.challenges.mine()
  live _question = await Server.questions.current()

  <Notices/>
  children()
}

// `section` is the first segment of the addresses that the link stands for.
view NavLink(section: Str, children: view(), ...a) {
  live is_current = (router.segments().first() else "") == section

  <a aria-current={if @is_current { "page" }} ...>
    children()
  </a>
}
