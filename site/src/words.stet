// How things are written, on whichever screen they appear.
import locale
import messages { translate }
import ../../share/kilograms { Kg }
import ../../src/amendments { Way }
import ../../src/entries { Kind }
import ../../src/roles { Role }

pub fn role(of: Role) -> Text {
  match of {
    :grower => translate("Grower")
    :storekeeper => translate("Storekeeper")
    :chair => translate("Chair")
  }
}

pub fn kind(of: Kind) -> Text {
  match of {
    :delivery => translate("Delivery")
    :sale => translate("Sale")
    :loss => translate("Drying loss")
    :correction => translate("Correction")
    :amendment => translate("Amendment")
  }
}

pub fn way(of: Way) -> Text {
  kind(if of is :delivery { :delivery } else { :sale })
}

pub fn figure(weight: Kg) -> Text { locale.number(weight, decimals: 2) }
pub fn kg(weight: Kg) -> Text { "{figure(weight)} kg" }

pub fn change(by: Kg) -> Text { "{signed(by)} kg" }

pub fn signed(by: Kg) -> Text {
  sign = if by > 0 { "+" } else if by < 0 { "−" } else { "" }
  "{sign}{figure(by.abs())}"
}

// What an amendment says that a delivery or a sale was.
pub fn version(grower: Str, weight: Kg) -> Text {
  if weight == 0 { translate("It never happened") } else { "{grower} · {kg(weight)}" }
}

pub fn percent(part: Kg, whole: Kg) -> Text {
  fraction = if whole == 0 { 0.0 } else { F64(part) / F64(whole) }
  locale.percent(fraction, max_decimals: 1)
}

pub fn shillings(amount: Int) -> Text { "TSh {locale.number(amount)}" }

// Everyone reads the same times as the store's clock, wherever their phone thinks it is.
const zanzibar = "Africa/Dar_es_Salaam"

pub fn day(at: Moment) -> Text { locale.moment_date(at, zone: zanzibar) }
pub fn moment(at: Moment) -> Text { locale.date_time(at, zone: zanzibar) }
