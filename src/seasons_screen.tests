import calls { Edit }
import test_tabs { BrowserTab, css }
import server/scenarios { becomes_true }
import ./january { January }
import ./main { play }
import ./seasons
import ./tab_helpers { is_warned }

with scenarios, test_tabs

fn rows(tab: BrowserTab) -> List<Text> { tab.texts(css("tbody tr > :nth-child(-n + 4)")) }

fn add(tab: BrowserTab, crop: Str, measure: Str, days: Str) {
  tab.type("Crop", crop)
  tab.type("Measure", measure)
  tab.type("Days it's good for", days)
  tab.click("Make it seasonal")
}

fn choose(tab: BrowserTab, item: Str) {
  tab.click("Change Tomato by the heap")
  tab.click(item)
}

test "a supervisor makes a setting, another changes it, and it's removed" {
  play(() => {
    January { esi, yaw, .. } = January()
    tab = esi.open_tab("/lists")
    tab.click("Seasons")
    expect tab.is_visible("No measure is seasonal.")
    add(tab, "Tomato", "heap", "30")
    expect rows(tab) == ["Tomato by the heap", "30 days", "Esi", "Jan 8, 2027"]

    other = yaw.open_tab("/seasons")
    choose(other, "Change the days")
    other.type("New number of days", "1")
    other.click("Save")
    expect rows(other) == ["Tomato by the heap", "1 day", "Yaw", "Jan 8, 2027"]

    choose(other, "Remove the setting")
    other.click("Remove it")
    expect becomes_true(15s, () => tab.is_visible("No measure is seasonal."))
  })
}

test "a collector and a reader see each setting, and are offered no change" {
  play(() => {
    January { team, ama, abena, .. } = January()
    team.make_seasonal("Tomato heap", 30)
    for person in [ama, abena] {
      tab = person.open_tab("/seasons")
      expect rows(tab) == ["Tomato by the heap", "30 days", "Esi", "Jan 8, 2027"]
      expect tab.count(css("table button, main form")) == 0
    }
  })
}

test "both forms refuse 181 days, and -1, and say what's allowed" {
  play(() => {
    January { team, esi, .. } = January()
    team.make_seasonal("Tomato heap", 30)
    (tab, days) = (esi.open_tab("/seasons"), each("181", "-1"))
    refusal = "Enter a whole number of days from 0 to 180."
    add(tab, "Onion", "heap", days)
    expect tab.has_text(css("form.card"), refusal)

    choose(tab, "Change the days")
    tab.type("New number of days", days)
    tab.click("Save")
    expect tab.has_text(css("dialog form"), refusal)
    expect esi.send(Server.seasons.list()).map(it => it.good_days) == [30]
  })
}

test "a setting isn't removed if it has changed under the supervisor's eyes" {
  play(() => {
    January { team, esi, yaw, .. } = January()
    team.make_seasonal("Tomato heap", 30)
    tab = esi.open_tab("/seasons")
    choose(tab, "Remove the setting")
    (tomato, heap) = team.crop_and_measure("Tomato heap")
    _ = yaw.send(Server.seasons.change(tomato, heap, Edit.of(30, 7)))
    expect becomes_true(15s, () => tab.screen().contains("7 days"))
    tab.click("Remove it")
    expect is_warned(tab)
    expect rows(tab) == ["Tomato by the heap", "7 days", "Yaw", "Jan 8, 2027"]
  })
}
