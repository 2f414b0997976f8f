// Few growers have email, so they sign in with a phone number, or with a word if they have no
// phone.
import unicode
import server/members { Members }
import ./spelling

// Returns the login of the account that this stands for, or else the one to give a new account.
// CHAIR_LOGIN is saved as it's written, so a saved login isn't always a tidy one.
pub fn resolve(everyone: Members, typed: Str) -> Text {
  login = tidy(typed)
  saved = everyone.list().items.map(member => copy member.name).filter(name => tidy(name) == login)

  // If two accounts were saved with one number, each can still be reached by its own spelling.
  if saved.has(typed) { return typed }
  if saved.has(login) { login } else { saved.first() else login }
}

// A phone number is the same login however it's spaced, and with or without Tanzania's code.
fn tidy(typed: Str) -> Text {
  login = unicode.trim(typed)
  var number = ""
  for char in spelling.tidy(login).chars {
    if not is_divider(char) { number.push_char(char) }
  }

  digits = number.strip_prefix("+") else number
  if digits.is_empty() or not digits.bytes.all(byte => byte.is_digit()) { return login }
  for prefix in ["", "255", "+255", "00255"] {
    local = number.strip_prefix(prefix) else continue
    subscriber = local.strip_prefix("0") else local
    if subscriber.size == 9 and subscriber[0] is '1'..='9' { return "0{subscriber}" }
  }

  number
}

fn is_divider(char: Char) -> Bool {
  char is ' ' | '.' | '(' | ')' or unicode.category(char) is :dash_punctuation
}

expect tidy(each("0777123456", " 0777 123-456", "+255 777 123 456", "255777123456")) == "0777123456"
expect tidy(" bi-asha ") == "bi-asha"
expect tidy("+254 712 345678") == "+254712345678"
