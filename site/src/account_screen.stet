// A user's own account.
import ../../src/account
import ../../src/challenges
import ../../src/matches
import ../../src/questions
import ./layout { Field }
import ./notices { Notices }
import ./shell { Frame }

view AccountScreen() at "/account" in Frame {
  live me = await Server.account.me()
  var is_changed = false

  if not @me.is_waiting { <NoticesForMembers/> }
  <title>"Your account"</title>
  <h1>"Your account"</h1>
  <form
    class="card short-form"
    on.submit={
      @is_changed = false
      await Server.account.change_password(form)
      form.reset()
      @is_changed = true
    }
  >
    <Field
      label="Current password"
      name="old_password"
      type="password"
      required
      autocomplete="current-password"
    />
    <Field
      label="New password"
      name="new_password"
      type="password"
      required
      autocomplete="new-password"
    />
    <button class="primary">"Change password"</button>
    <p role="status">
      if @is_changed { "Your password has been changed." }
    </p>
  </form>
}

// Shell does this on the other screens. This one is outside it, since a newcomer can use it too.
view NoticesForMembers() {
  live current = Server.matches.current()
  live offers = Server.challenges.mine()
  live question = Server.questions.current()

  if @current is some(current) and @offers is some(offers) and @question is some(question) {
    <Notices current={current} offers={offers} question={question}/>
  }
}
