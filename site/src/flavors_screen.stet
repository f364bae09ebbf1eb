// The shop's list of flavors.
import ../../src/account
import ../../src/flavors
import ./layout { Layout }

view FlavorsScreen() at "/" in Layout {
  live name = await Server.account.my_name()
  live all_flavors = await Server.flavors.list()

  <header>
    <h1>"Flavors"</h1>
    <a href="/account">{@name}</a>
    <button on.click={Server.sign_out("/")}>"Sign out"</button>
  </header>
  if @all_flavors.is_empty() { <p class="empty">"There are no flavors yet."</p> }
  <ul class="list">
    for flavor in @all_flavors { <li>{flavor.name}</li> }
  </ul>
}
