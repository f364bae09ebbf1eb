// The shop's list of flavors.
import ../../src/flavors
import ./layout { Shell }

view FlavorsScreen() at "/" in Shell {
  live all_flavors = await Server.flavors.list()

  <title>"Flavors"</title>
  <main class="flow">
    <h1>"Flavors"</h1>
    if @all_flavors.is_empty() { <p class="empty">"There are no flavors yet."</p> }
    <ul class="list">
      for flavor in @all_flavors { <li>{flavor.name}</li> }
    </ul>
  </main>
}
