import locale
import ../../src/catalog { Pounds }

pub fn money(amount: Pounds) -> Text { locale.money(amount, "GBP") }
