// The worked example in README.md, step by step.
import test_tabs { css, open_tab }
import server/scenarios { wait }
import ./account { sign_in_by_form }
import ./helpers { glazed, jam, lemon, maple }
import ./main { play }

test "a newcomer posts a day, orders a box, and sees what it holds" with scenarios, test_tabs {
  play(() => {
    wait(each(0h, 14h))  // By then, the cutoff that the form suggests has passed.
    tab = open_tab("/")
    tab.click("Sign in or join")
    sign_in_by_form(tab, "admin", "a-password")
    for label in ["Kitchen", "Post a day", "Add twelve classics"] { tab.click(label) }
    tab.type("Orders close", "On the day")
    for (flavor, count) in [(glazed, 24), (lemon, 12), (maple, 6), (jam, 12)] {
      tab.type(flavor, "{count}")
    }

    for label in ["Post this day", "Menu", "Order a box", "Half dozen"] { tab.click(label) }
    for label in ["One more {maple}", "One more {maple}", "Never {lemon}"] { tab.click(label) }
    tab.click("Place order")
    expect tab.texts(css(".line")) == ["2 × Maple Pecan", "4 × Baker's choice"]

    for label in ["Kitchen", "Tuesday, Mar 2", "Close orders now", "Close and fill"] {
      tab.click(label)
    }

    for label in ["Confirm the fill", "My boxes"] {
      tab.click(label)
      expect tab.texts(css(".line")) == ["2 × Honey Glazed", "2 × Maple Pecan", "2 × Raspberry Jam"]
    }
  })
}
