// Where an admin sets the shop's name, notice and time zone.
import editing { Draft }
import locale
import text_search
import widgets/combobox
import widgets/toasts
import ../../src/account
import ../../src/shop
import ./layout { Field, Shell }

view ShopScreen() at "/shop" in Shell {
  live zones = await Server.shop.time_zones()
  live details = await Server.shop.details()
  live is_admin = await Server.account.is_admin()
  var draft = Draft.of(@details)

  <title>"Shop settings"</title>
  <main class="flow narrow">
    <h1>"Shop settings"</h1>
    <form
      class="card"
      edits={edit @draft}
      key={1}
      on.submit={
        await Server.shop.update(form)
        toasts.show("The settings are saved.", kind: :success)
      }
    >
      <Field label="Shop name" value={edit @draft.name} required/>
      <label>
        "Notice for customers"
        <textarea aria-label="Notice for customers" value={edit @draft.notice}></textarea>
        <small>
          "Shown on the menu and with each order. Say where and when to pick up, and what a box costs."
        </small>
      </label>
      <ZoneField zone={edit @draft.time_zone} zones={@zones}/>
      <footer>
        if locale.zone_name() is some(here)
            and here != @draft.time_zone.text()
            and @zones.has(here) {
          <button type="button" on.click={@draft.time_zone.set(here)}>"Use {here}"</button>
        }
        if @is_admin {
          <button class="primary">"Save settings"</button>
        } else {
          <p class="muted">"Only an admin can change these."</p>
        }
      </footer>
    </form>
  </main>
}

view ZoneField(edit zone: Draft<Text>, zones: List<Text>) {
  live matches = zones.filter(name => text_search.contains(name, @zone.text().replace(" ", "_")))

  <label>
    "Time zone"
    <combobox.Combobox
      aria-label="Time zone"
      text={@zone.text()}
      options={@matches[..min(50, @matches.size)]}
      mode={:auto_highlight}
      on.input={@zone.set(value)}
      on.pick={@zone.set(value)}
    >
      view row(name) { {name} }
    </combobox.Combobox>
    <small>"Type a nearby city. Cutoffs that are already posted stay at the same instant."</small>
  </label>
}
