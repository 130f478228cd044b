// Email addresses, as accounts have them.
import smtp
import unicode
import server/account

// Joining takes these two tests, in `backend.sign_up_with_code`.
pub fn can_join(address: Str) -> Bool {
  account.is_email(address) and smtp.Address.parse_international(address) is not none
}

// What an invitation is filed under, and found by. Case doesn't matter in any script, and a browser
// may send müller.de as xn--mller-kva.de.
pub fn key_of(address: Str) -> Text {
  mailed = smtp.Address.parse_international(address)?.with_ascii_domain()
  var key = ""
  for c in (mailed?.as_str() else address).chars {
    // The owner of ſam@example.com hasn't shown that sam@example.com is theirs.
    folded = unicode.fold_char(c)
    key.push_char(if folded.utf8_size() == 1 and c.utf8_size() > 1 { c } else { folded })
  }

  key
}

expect key_of("JOSÉ@Example.com") == "josé@example.com"
expect key_of("ann@müller.de") == key_of("Ann@xn--mller-kva.de")
expect key_of("ſam@example.com") != key_of("sam@example.com")
expect key_of("\u{212a}im@example.com") != key_of("kim@example.com")
