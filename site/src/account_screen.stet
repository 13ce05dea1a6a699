// A user's own account.
import editing { Draft }
import ../../src/account
import ./layout { Field, HomeLayout }

view AccountScreen() at "/account" in HomeLayout {
  live is_staff = await Server.account.is_staff()
  live name = await Server.account.my_name()
  var is_changed = false

  <title>"Your account"</title>
  <header>
    <h1>"Your account"</h1>
    if @is_staff { <a class="button" href="/people">"People"</a> }
  </header>
  <NameForm name={@name}/>
  <form
    class="card"
    on.submit={
      @is_changed = false
      await Server.account.change_password(form)
      form.reset()
      @is_changed = true
    }
  >
    <Field
      label="Current password"
      name="old_password"
      type="password"
      required
      autocomplete="current-password"
    />
    <Field
      label="New password"
      name="new_password"
      type="password"
      required
      autocomplete="new-password"
    />
    <button class="primary">"Change password"</button>
    <p role="status">
      if @is_changed { "Your password has been changed." }
    </p>
  </form>
}

view NameForm(name: Text) {
  var draft = Draft.of(name)
  var is_changed = false

  <form
    class="card"
    edits={edit @draft}
    key="name"
    on.submit={
      @is_changed = false
      await Server.account.change_name(form)
      @is_changed = true
    }
  >
    <Field label="Your name" autocomplete="name" value={edit @draft}/>
    <button class="primary">"Save name"</button>
    <p role="status">
      if @is_changed { "Your name has been changed." }
    </p>
  </form>
}
