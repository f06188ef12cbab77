// The first screen, which shows how the open round stands.
import ../../src/account
import ./layout { Layout }

view RoundScreen() at "/" in Layout {
  live name = await Server.account.my_name()

  <header>
    <a href="/account">{@name}</a>
    <button on.click={Server.sign_out("/")}>"Sign out"</button>
  </header>
  <h1>"No round is open"</h1>
}
