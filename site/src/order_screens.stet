// Ordering a box, and changing one.
import drafts
import editing { Draft }
import router
import time { Date }
import widgets/toasts
import ../../share/order_form { OrderForm }
import ../../src/menu { Menu }
import ../../src/orders
import ./box_builder { BoxBuilder }
import ./layout { Shell }
import ./half_built
import ./wording

view NewOrderScreen(day: Date) at "/order/{day}" in Shell {
  live start = await Server.orders.blank_form()
  live days_menu = await Server.menu.for_day(day)
  var draft =
    Draft<OrderForm>.blank().preset((edit new) => new.set(half_built.with_nothing_unticked(@start)))

  <title>"Order a box"</title>
  <main class="flow">
    <Heading title="Your box" menu={@days_menu}/>
    <form
      class="builder"
      edits={edit @draft}
      key={day}
      on.submit={
        number = await Server.orders.place(day, form)
        toasts.show("Box {number} is ordered.", kind: :success)
        form.reset()
        router.push("/boxes")
      }
    >
      <div class="kept"><drafts.Autosave name="new box"/></div>
      <BoxBuilder order={edit @draft} menu={@days_menu} gains_from={@start.wishes}>
        <button class="primary" disabled={not @days_menu.is_open}>"Place order"</button>
      </BoxBuilder>
    </form>
  </main>
}

view ChangeOrderScreen(day: Date, number: Int) at "/boxes/{day}/{number}" in Shell {
  live saved = await Server.orders.saved_form(day, number)
  live days_menu = await Server.menu.for_day(day)
  var draft = Draft.of(@saved)

  <title>"Change box {number}"</title>
  <main class="flow">
    <Heading title="Box {number}" menu={@days_menu}/>
    <form
      class="builder"
      edits={edit @draft}
      key={(day, number)}
      on.submit={
        await Server.orders.change(day, number, form)
        toasts.show("Box {number} is changed.", kind: :success)
        router.push("/boxes")
      }
    >
      <div class="kept"><drafts.Autosave name="changed box"/></div>
      <BoxBuilder
        order={edit @draft}
        menu={@days_menu}
        gains_from={@saved.wishes}
        saved={@saved.wishes}
      >
        <button class="primary" disabled={not @days_menu.is_open}>"Save changes"</button>
        <button
          type="button"
          class="ghost"
          on.click={
            form.reset()
            router.push("/boxes")
          }
        >
          "Leave it as it was"
        </button>
      </BoxBuilder>
    </form>
  </main>
}

view Heading(title: Str, menu: Menu) {
  <hgroup>
    <h1>"{title} for {wording.day_name(menu.day)}"</h1>
    <p>
      "Add the ones you must have, rule out any you don't want, and leave the rest to the baker."
    </p>
  </hgroup>
}
