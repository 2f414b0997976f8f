// How things are written, on whichever screen they appear.
import locale
import messages { translate }
import ../../share/kilograms { Kg }
import ../../src/amendments { Way }
import ../../src/entries { Kind }
import ../../src/roles { Role }

pub fn role(of: Role) -> Text {
  match of {
    :grower => translate("Grower")
    :storekeeper => translate("Storekeeper")
    :chair => translate("Chair")
  }
}

pub fn kind(of: Kind) -> Text {
  match of {
    :delivery => translate("Delivery")
    :sale => translate("Sale")
    :loss => translate("Drying loss")
    :correction => translate("Correction")
    :amendment => translate("Amendment")
  }
}

pub fn way(of: Way) -> Text {
  kind(if of is :delivery { :delivery } else { :sale })
}

pub fn figure(weight: Kg) -> Text { locale.number(weight, decimals: 2) }
pub fn kg(weight: Kg) -> Text { "{figure(weight)} kg" }

pub fn change(by: Kg) -> Text { "{signed(by)} kg" }

pub fn signed(by: Kg) -> Text {
  sign = if by > 0 { "+" } else if by < 0 { "−" } else { "" }
  "{sign}{figure(by.abs())}"
}

// What an amendment says that a delivery or a sale was.
pub fn version(grower: Str, weight: Kg) -> Text {
  if weight == 0 { translate("It never happened") } else { "{grower} · {kg(weight)}" }
}

// To three significant figures, with a half rounded up. The least, which is 0.01 kg of a store
// that's nearly full, takes nine decimals.
pub fn percent(part: Kg, whole: Kg) -> Text {
  if part == 0 { return locale.percent(0) }
  scale = scale_for(part, whole)
  figures = (2 * part.units * scale + whole.units) / (2 * whole.units)
  locale.percent(F64(figures) / F64(scale), max_decimals: 9)
}

pub fn percent_is_rounded(part: Kg, whole: Kg) -> Bool {
  part != 0 and part.units * scale_for(part, whole) % whole.units != 0
}

// The power of ten that gives the fraction three figures before its point.
fn scale_for(part: Kg, whole: Kg) -> Int {
  require 0 < part <= whole

  var scale = 100
  while part.units * scale < 100 * whole.units { scale *= 10 }
  scale
}

pub fn shillings(amount: Int) -> Text { "TSh {locale.number(amount)}" }

// Everyone reads the same times as the store's clock, wherever their phone thinks it is.
const zanzibar = "Africa/Dar_es_Salaam"

pub fn day(at: Moment) -> Text { locale.moment_date(at, zone: zanzibar) }
pub fn moment(at: Moment) -> Text { locale.date_time(at, zone: zanzibar) }
