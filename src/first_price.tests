// Follows the numbered steps in README.md.
import test_tabs { css, open_tab }
import server/scenarios
import ./account { sign_in_by_form }
import ./main { play }
import ./tab_helpers { on_card }

test "a newcomer gets from signing in to a price per kilogram" with scenarios, test_tabs {
  play(() => {
    tab = open_tab("/")
    sign_in_by_form(tab, "supervisor", "a-password")
    tab.click("Settings")
    tab.click("Start with Ghana's usual ones")

    tab.click("Record")
    for (label, name) in [("Market", "Ho"), ("Crop", "Maize"), ("Measure", "tin")] {
      tab.type(label, name)
    }

    tab.type("Price of one, in cedis", "20")
    tab.click("Record price")
    expect tab.texts(css(".latest .badge")) == ["Missing"]

    tab.click("A measurement")
    for kilograms in ["2.4", "2.6"] {
      tab.type("Kilograms, without the container", kilograms)
      tab.click("Send for approval")
    }

    tab.click(css("nav a[href^='/measurements']"))
    for kilograms in ["2.4", "2.6"] { tab.click(on_card(tab, kilograms, "Approve")) }

    tab.click("Prices")
    tab.click("Maize")
    expect tab.texts(css(".sum strong")) == ["GH₵20.00", "2.5 kg", "GH₵8.00"]
    line = "Mar 1, 2027 · measured by Supervisor · approved by Supervisor"
    expect tab.texts(css(".finding, .finding + small"))
      == ["1 tin weighs 2.4 kg", line, "1 tin weighs 2.6 kg", line]
  })
}
