// The shop window, which visitors see too.
import icons { Icon }
import time { Date }
import widgets/relative_time { RelativeTime }
import widgets/tabs
import ../../share/classics { classics }
import ../../share/wishes { BoxSize }
import ../../src/menu { Menu }
import ../../src/shop
import ./allergen_views { FlavorLabel }
import ./doughnut { Doughnut }
import ./layout { Shell }
import ./wording

view MenuScreen(edit day: Date? = none) at "/" in Shell {
  live menus = await Server.menu.upcoming()
  live details = await Server.shop.details()
  live shown = @menus.first_where(it => it.day == @day) else @menus.first()

  <title>{@details.name}</title>
  <main class="flow">
    <Hero notice={@details.notice}/>
    if @shown is some(shown) {
      if @menus.size > 1 {
        <tabs.Tabs
          id="days"
          aria-label="Pickup day"
          items={@menus.map(it => it.day)}
          selected={shown.day}
          on.select={@day = value}
        >
          view label(each_day) { {wording.day_name(each_day)} }
        </tabs.Tabs>
        <tabs.Panel id="days"><DayMenu menu={shown}/></tabs.Panel>
      } else {
        <DayMenu menu={shown}/>
      }
    } else {
      <p class="empty">
        "We aren't taking orders right now. The next menu will be here as soon as it's posted."
      </p>
    }
  </main>
}

view Hero(notice: Str) {
  <div class="hero">
    <div class="stack">
      <h1>"Your favorites, and " <em>"a few surprises."</em></h1>
      <ul>
        <li>
          <Icon name={icons.heart}/>
          <span><b>"Name your must-haves."</b>" We set them aside the moment you order."</span>
        </li>
        <li>
          <Icon name={icons.ban}/>
          <span><b>"Rule out your nevers."</b>" They won't go in your box."</span>
        </li>
        <li>
          <Icon name={icons.sparkles}/>
          <span>
            <b>"Leave the rest to the baker,"</b>" who mixes it up as much as the trays allow."
          </span>
        </li>
      </ul>
      <p class="muted shop-notice">{notice}</p>
    </div>
    <div class="carton size-dozen">
      for flavor in classics { <Doughnut look={flavor.look}/> }
    </div>
  </div>
}

view DayMenu(menu: Menu) {
  <div class="stack">
    <div class="row">
      <hgroup>
        <h2>"Baking for {wording.day_name(menu.day)}"</h2>
        <p>
          "Orders close " <RelativeTime at={menu.cutoff}/> ", on {wording.deadline(menu.cutoff)}."
        </p>
      </hgroup>
      if menu.room >= BoxSize.half_dozen.spaces {
        <a class="button primary end" href="/order/{menu.day}">
          "Order a box" <Icon name={icons.arrow_right}/>
        </a>
      } else {
        <span class="badge warning end">"Sold out"</span>
      }
    </div>
    <ul class="flavor-grid">
      for item in menu.items key item.flavor.name {
        <li class="card flavor" class.is-faded={item.left == 0}>
          <Doughnut look={item.flavor.look}/>
          <h3>{item.flavor.name}</h3>
          <p>{item.flavor.description}</p>
          <FlavorLabel contains={item.flavor.contains}/>
          if menu.room >= BoxSize.half_dozen.spaces { <LeftBadge left={item.left}/> }
        </li>
      }
    </ul>
  </div>
}

pub view LeftBadge(left: Int) {
  if left <= 0 {
    <span class="badge">"All reserved"</span>
  } else if left <= 5 {
    <span class="badge warning">"Only {left} left"</span>
  } else {
    <span class="badge">"{left} left"</span>
  }
}
