// The first screen, which shows how the open round stands.
import ../../src/account
import ./layout { Layout }

view RoundScreen() at "/" in Layout {
  live me = await Server.account.me()

  <header>
    <a href="/account">{@me.name}</a>
    <button on.click={Server.sign_out("/")}>"Sign out"</button>
  </header>
  <h1>"No round is open"</h1>
}
