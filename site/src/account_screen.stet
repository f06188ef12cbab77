// A user's own account.
import editing { Draft }
import widgets/toasts
import ../../src/account
import ./layout { Field, Heading, Shell }

view AccountScreen() at "/account" in Shell {
  live me = await Server.account.me()
  var name = Draft.of(@me.name)

  <Heading title="Your account" detail="The others see your name beside your reports and claims."/>
  <div class="columns">
    <form
      class="card"
      edits={edit @name}
      key={1}
      on.submit={
        await Server.account.rename(form)
        toasts.show("Your name has been changed.", kind: :success)
      }
    >
      <Field label="Your name" value={edit @name} required autocomplete="name"/>
      <button>"Change name"</button>
    </form>
    <PasswordForm/>
  </div>
}

view PasswordForm() {
  <form
    class="card"
    on.submit={
      await Server.account.change_password(form)
      form.reset()
      toasts.show("Your password has been changed.", kind: :success)
    }
  >
    <Field
      label="Current password"
      name="old_password"
      type="password"
      required
      autocomplete="current-password"
    />
    <Field
      label="New password"
      name="new_password"
      type="password"
      required
      autocomplete="new-password"
    />
    <button>"Change password"</button>
  </form>
}
