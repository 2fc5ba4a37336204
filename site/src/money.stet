import locale
import ../../share/terms { Money }

// Pay is worked out in hundredths, so those are shown whatever the currency.
pub fn text(amount: Money, currency: Str) -> Text { locale.money(amount, currency, decimals: 2) }
