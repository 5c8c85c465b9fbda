// The example in README.md, step by step. Change the two together.
import test_tabs { css, open_tab }
import server/scenarios { checkpoint }
import ./account { mailed_code, sign_in_by_form }
import ./club { enter }
import ./main { play }

test "a new club gets from its first sign-in to a plan" with scenarios, test_tabs {
  play(() => {
    (tab, since) = (open_tab("/"), checkpoint())
    sign_in_by_form(tab, "admin", "a-password")
    tab.click("New budget")
    tab.type("Title", "Next season")
    tab.type("Pot in dollars", "1000")
    tab.click("Open the budget")
    enter(tab, ["600", "300", "100"])
    tab.click("Hand in")

    tab.click("People")
    for name in ["Ann", "Bo"] {
      tab.type("Their name", name)
      tab.type("Their email", "{name.lower_ascii()}@example.com")
      tab.click("Invite")
    }

    for (name, amounts) in [("ann", ["200", "300", "500"]), ("bo", ["500", "450", "50"])] {
      tab.visit("/reset#{mailed_code(name, since)}")
      tab.type("Password", "a-long-password")
      tab.click("Set password")
      tab.click("Sign in with it")
      sign_in_by_form(tab, name, "a-long-password")
      tab.click("Divide the pot")
      enter(tab, amounts)
      tab.click("Hand in")
    }

    tab.click("Sign out")
    sign_in_by_form(tab, "admin", "a-password")
    for label in ["Review your division", "Close and show the result", "Close it"] {
      tab.click(label)
    }

    expect tab.texts(css(".own .figure")) == ["$600", "$300", "$100"]
    expect tab.texts(css(".range .figure")) == ["$200 – $600", "$300 – $450", "$50 – $500"]
    expect tab.texts(css(".middle-amount .figure")) == ["$500", "$300", "$100"]
    expect tab.texts(css(".plan .figure")) == ["$556", "$333", "$111"]
  })
}
