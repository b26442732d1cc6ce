// A user's own account.
import ../../src/account
import ../../src/questions
import ./layout { Field }
import ./notices { QuestionNotice }
import ./shell { Frame }

view AccountScreen() at "/account" in Frame {
  live me = await Server.account.me()
  var is_changed = false

  if not @me.is_waiting { <QuestionForMembers/> }
  <title>"Your account"</title>
  <h1>"Your account"</h1>
  <form
    class="card short-form"
    on.submit={
      @is_changed = false
      await Server.account.change_password(form)
      form.reset()
      @is_changed = true
    }
  >
    <Field
      label="Current password"
      name="old_password"
      type="password"
      required
      autocomplete="current-password"
    />
    <Field
      label="New password"
      name="new_password"
      type="password"
      required
      autocomplete="new-password"
    />
    <button class="primary">"Change password"</button>
    <p role="status">
      if @is_changed { "Your password has been changed." }
    </p>
  </form>
}

// Shell does this on the other screens. This one is outside it, since a newcomer can use it too.
view QuestionForMembers() {
  live loading = Server.questions.current()

  <div class="notices">
    if @loading is some(question) { <QuestionNotice key={1} question={question}/> }
  </div>
}
