// Email addresses, as accounts have them.
import smtp
import unicode
import server/account

// Joining takes these two tests, in `backend.sign_up_with_code`.
pub fn can_join(address: Str) -> Bool {
  account.is_email(address) and smtp.Address.parse_international(address) is not none
}

// What an invitation is filed under, and found by. Case doesn't matter in any script, and müller.de
// is the same domain as xn--mller-kva.de.
pub fn key_of(address: Str) -> Text {
  mailed = smtp.Address.parse_international(address)?.with_ascii_domain()
  recased(mailed?.as_str() else address, unicode.fold_char)
}

// An address as Family lists it.
pub fn in_lower_case(address: Str) -> Text { recased(address, unicode.lower_char) }

fn recased(address: Str, change: fn(Char) -> Char) -> Text {
  var output = ""
  for c in address.chars {
    // The owner of ſam@example.com hasn't shown that sam@example.com is theirs.
    changed = change(c)
    output.push_char(if changed.utf8_size() == 1 and c.utf8_size() > 1 { c } else { changed })
  }

  output
}

expect key_of("JOSÉ@Example.com") == "josé@example.com"
expect key_of("ann@müller.de") == key_of("Ann@xn--mller-kva.de")
expect key_of("ſam@example.com") != key_of("sam@example.com")
expect key_of("\u{212a}im@example.com") != key_of("kim@example.com")

// Family tells invitations apart by how they're listed.
test "an address is filed under the same key as it is in lower case" {
  for code in 0..0x20000 {
    c = Char.of(u32(code)) else continue
    if unicode.lower_char(c) == c { continue }
    for address in ["a@a{c}.de", "a@{c}.de", "{c}@müller.de"] {
      expect key_of(in_lower_case(address)) == key_of(address)
    }
  }
}
