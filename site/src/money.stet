import locale
import ../../share/packs { Pounds }

pub fn money(amount: Pounds) -> Text { locale.money(amount, "GBP") }

pub fn pence(count: Int) -> Text { locale.money_minor(count, "GBP") }
