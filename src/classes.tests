import test_tabs { css, open_tab }
import server/scenarios
import ./account { join_by_form, joined }
import ./main { play }

with scenarios

test "someone signs up and starts a class, which only they see" with test_tabs {
  play(() => {
    tab = open_tab("/")
    join_by_form(tab, "Tess")
    tab.type("Class name", " ")
    tab.click("Start a class")
    expect tab.is_visible("Enter a name of up to 80 characters.")
    tab.type("Class name", "Physics")
    tab.click("Start a class")
    expect tab.texts(css(".class-card h3")) == ["Physics"]
    expect joined("Ann").send(Server.classes.taught()).is_empty()
  })
}

test "signing out clears every tab" with test_tabs {
  play(() => {
    tab = open_tab("/")
    join_by_form(tab, "Tess")
    open_tab("/").click("Sign out")
    expect tab.is_visible("Sign in") and not tab.is_visible("Your classes")
  })
}
