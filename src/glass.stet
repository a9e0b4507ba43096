// Each glass has one spelling, so two lenses of the same glass are equal wherever they were read.
import unicode

pub type Glass = Text where it == spelling(it) and not means_air(it)

pub fn spelling(name: Str) -> Text { unicode.trim(name).upper_ascii() }

pub fn means_air(spelled: Str) -> Bool { spelled is "" | "AIR" | "VACUUM" }
