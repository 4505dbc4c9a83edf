// Reading the page, and pressing and typing in it.
import test_tabs { BrowserTab, css }

pub fn shown_total(tab: BrowserTab) -> Text { tab.texts(css(".total strong")).join("") }

pub fn shown_lines(tab: BrowserTab) -> List<Text> {
  tab.texts(css(".line :is(.name, .why, .packs, .price)")).chunks(4).map(cells => cells.join(" | "))
}

// Ticks an item on a saved list, or unticks it.
pub fn press_item(tab: BrowserTab, name: Str) { tab.click(css(".line .name", text: name)) }

pub fn ticked(tab: BrowserTab) -> List<Text> { tab.texts(css(".is-ticked .name")) }

// The two fields in which an ingredient is picked by its name.
pub const cupboard_field = "Add or correct an ingredient"
pub const recipe_field = "Add an ingredient"

pub fn pick(tab: BrowserTab, field: Str, typed: Str) {
  tab.type(field, typed)
  tab.press_in(field, "enter")
}

// On the Cupboard screen.
pub fn enter_amount(tab: BrowserTab, name: Str, amount: Str) {
  pick(tab, cupboard_field, name)
  tab.type("Amount to spare", amount)
  tab.click("Remember")
}

pub fn add_to_recipe(tab: BrowserTab, name: Str, amount: Str) {
  pick(tab, recipe_field, name)
  tab.type("Amount of {name}", amount)
}
