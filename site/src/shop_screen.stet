// Where an admin sets the shop's name, notice and time zone.
import editing { Draft }
import locale
import widgets/toasts
import ../../src/account
import ../../src/shop
import ./layout { Field, Shell }

view ShopScreen() at "/shop" in Shell {
  live zones = await Server.shop.time_zones()
  live details = await Server.shop.details()
  live is_admin = await Server.account.is_admin()
  var draft = Draft.of(@details)

  <title>"Shop settings"</title>
  <main class="flow narrow">
    <h1>"Shop settings"</h1>
    <form
      class="card"
      edits={edit @draft}
      key={1}
      on.submit={
        await Server.shop.update(form)
        toasts.show("The settings are saved.", kind: :success)
      }
    >
      <Field label="Shop name" value={edit @draft.name} required/>
      <label>
        "Notice for customers"
        <textarea aria-label="Notice for customers" value={edit @draft.notice}></textarea>
        <small>
          "Shown on the menu and with each order. Say where and when to pick up, and what a box costs."
        </small>
      </label>
      <label>
        "Time zone"
        <select aria-label="Time zone" value={edit @draft.time_zone}>
          for name in @zones { <option value={name}>{name}</option> }
        </select>
        <small>"Cutoffs that are already posted stay at the same instant."</small>
      </label>
      <footer>
        if locale.zone_name() is some(here)
            and here != @draft.time_zone.text()
            and @zones.has(here) {
          <button type="button" on.click={@draft.time_zone.set(here)}>"Use {here}"</button>
        }
        if @is_admin {
          <button class="primary">"Save settings"</button>
        } else {
          <p class="muted">"Only an admin can change these."</p>
        }
      </footer>
    </form>
  </main>
}
