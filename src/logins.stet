// Few growers have email, so they sign in with a phone number, or with a word if they have no
// phone.
import unicode

// A phone number is the same login however it's spaced, and with or without Tanzania's code.
pub fn tidy(typed: Str) -> Text {
  login = unicode.trim(typed)
  number = login.replace(" ", "").replace("-", "")
  digits = number.strip_prefix("+") else number
  if digits.is_empty() or not digits.bytes.all(byte => byte.is_digit()) { return login }
  if digits.size == 12 and digits.strip_prefix("255") is some(local) { "0{local}" } else { number }
}

expect tidy(each("0777123456", " 0777 123-456", "+255 777 123 456", "255777123456")) == "0777123456"
expect tidy(" bi-asha ") == "bi-asha"
expect tidy("+254 712 345678") == "+254712345678"
