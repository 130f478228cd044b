// An email address has four forms, and a name in the code says which one it holds.
// - It's *typed* as someone entered it, without the spaces around it.
// - It's *saved* as its account has it. That's as it was typed, or as Chromium once sent it.
// - Its *key* is the same for every spelling of one mailbox. Invitations are filed under that.
// - It's *listed* as Family shows it, which is the typed or the saved one in lower case.
import smtp
import unicode
import server/account
import ./chromium_addresses

// Joining takes these two tests, in `backend.sign_up_with_code`.
pub fn can_join(typed: Str) -> Bool {
  account.is_email(typed) and smtp.Address.parse_international(typed) is not none
}

// The addresses that an account at this very mailbox may be saved under, with the typed one first.
pub fn same_mailbox(typed: Str) -> List<Text> {
  forms = [Text(typed), key_of(typed)]
  if chromium_addresses.is_misread(typed) { return forms }
  forms + [chromium_addresses.as_chromium_sent(typed)]
}

// Case doesn't matter in any script, and müller.de is the same domain as xn--mller-kva.de.
pub fn key_of(address: Str) -> Text {
  mailed = smtp.Address.parse_international(address)?.with_ascii_domain()
  recased(mailed?.as_str() else address, unicode.fold_char)
}

pub fn as_listed(address: Str) -> Text { recased(address, unicode.lower_char) }

fn recased(address: Str, change: fn(Char) -> Char) -> Text {
  var output = ""
  for c in address.chars {
    // The owner of ſam@example.com hasn't shown that sam@example.com is theirs.
    changed = change(c)
    output.push_char(if changed.utf8_size() == 1 and c.utf8_size() > 1 { c } else { changed })
  }

  output
}

expect key_of("JOSÉ@Example.com") == "josé@example.com"
expect key_of("ann@müller.de") == key_of("Ann@xn--mller-kva.de")
expect key_of("ſam@example.com") != key_of("sam@example.com")
expect key_of("\u{212a}im@example.com") != key_of("kim@example.com")

// Family tells invitations apart by how they're listed.
test "an address is filed under the same key as it is in lower case" {
  for code in 0..0x20000 {
    c = Char.of(u32(code)) else continue
    if unicode.lower_char(c) == c { continue }
    for address in ["a@a{c}.de", "a@{c}.de", "{c}@müller.de"] {
      expect key_of(as_listed(address)) == key_of(address)
    }
  }
}

test "whatever is typed has a form to try, which is itself" (typed: Text) {
  expect same_mailbox("{each("", "jo@")}{typed}")[0].ends_with(typed)
}
