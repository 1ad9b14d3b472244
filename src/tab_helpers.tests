// What scenes press and read in an open tab, nearly all of it on the Waiting screen.
import test_tabs { BrowserTab, css }

pub const waiting = "/measurements/waiting"

// Whether a press was stopped by someone else's change, on any screen.
pub fn is_warned(tab: BrowserTab) -> Bool { tab.has_text(css("body"), "has changed since") }

// ## The button that approves those that agree

// Its label, or nothing if there's no button.
pub fn button(tab: BrowserTab) -> List<Text> {
  tab.texts(css("main button")).filter(label => label.starts_with("Approve the "))
}

pub fn press(tab: BrowserTab) { tab.click(button(tab)[0]) }
pub fn confirm(tab: BrowserTab) { tab.click(css("dialog button.primary")) }

pub fn press_and_confirm(tab: BrowserTab) {
  press(tab)
  confirm(tab)
}

// ## The cards

// Their headings.
pub fn cards(tab: BrowserTab) -> List<Text> { tab.texts(css(".submission h2")) }

// A button on the card of a weighing.
pub fn on_card(tab: BrowserTab, kilograms: Str, label: Str) -> Text {
  index =
    cards(tab).find_where(it => it.ends_with(" {kilograms} kg")) else panic("there's no such card")
  row_count = button(tab).size  // That button's row comes before the cards.
  css(".submission:nth-of-type({row_count + index + 1}) button", text: label)
}

pub fn send_back(tab: BrowserTab, kilograms: Str, reason: Str = "Was it dry?") {
  tab.click(on_card(tab, kilograms, "Send back"))
  tab.type("Reason", reason)
  tab.click("Send it back")
}
