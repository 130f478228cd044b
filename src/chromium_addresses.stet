// What Chromium makes of an address in a field of type email, where it rewrites a domain that isn't
// ASCII. The forms once had such fields, and accounts are still saved under what it sent. So every
// search for an account tries this too.
import unicode

// In bytes. An address has at most 254, and a visitor mustn't have the server convert a megabyte.
const longest_typed = 2_048

// Whether Chromium drops or replaces a letter of its domain. That makes another domain, as
// strasse.de is to straße.de.
pub fn is_misread(typed: Str) -> Bool {
  domain = typed.cut('@').1 else ""
  domain.chars.any(c => c is 'ß' | 'ẞ' | 'ς' | '\u{200c}' | '\u{200d}')
}

// If it was misread this may be a stranger's address, so never send mail to it then.
pub fn as_chromium_sent(typed: Str) -> Text {
  (local_part, some(domain)) = typed.cut('@') else return typed
  if not is_ascii(local_part) or typed.size > longest_typed { return typed }
  var visible = ""
  for c in unicode.fold_full(unicode.nfkc(domain)).chars {
    if not unicode.is_default_ignorable(c) {
      visible.push_char(if c == '。' { '.' } else { c })
    }
  }

  labels = unicode.nfc(visible).split('.').list().map(label => {
    if is_ascii(label) { Text(label) } else { "xn--{punycode(label)}" }
  })

  "{local_part}@{labels.join(".")}"
}

fn is_ascii(text: Str) -> Bool { text.size == text.char_count() }

// RFC 3492, with its constants. smtp's conversion refuses some domains that Chromium's doesn't,
// such as those with an emoji.
fn punycode(label: Str) -> Text {
  var codes = List<Int>(), output = ""
  for c in label.chars {
    codes.push(Int(c))
    if Int(c) < 128 { output.push_char(c) }
  }

  plain = output.size
  if plain > 0 { output.push('-') }
  var done = plain, last = 128, delta = 0, bias = 72
  for next in Set.of(codes.filter(it => it >= 128).sorted()) {
    delta += (next - last) * (done + 1)
    for code in codes {
      if code < next { delta += 1 }
      if code != next { continue }
      output.add(digits(delta, bias))
      bias = adapted(delta / if done == plain { 700 } else { 2 }, done + 1)
      delta = 0
      done += 1
    }

    delta += 1
    last = next + 1
  }

  output
}

fn digits(delta: Int, bias: Int) -> Text {
  alphabet = "abcdefghijklmnopqrstuvwxyz0123456789"
  var output = "", rest = delta
  loop {
    threshold = (36 * (output.size + 1) - bias).clamp(1, 26)
    if rest < threshold { return output + alphabet[rest..rest + 1] }
    output.push_char(Char(alphabet[threshold + (rest - threshold) % (36 - threshold)]))
    rest = (rest - threshold) / (36 - threshold)
  }
}

fn adapted(damped: Int, count: Int) -> Int {
  var delta = damped + damped / count, bias = 0
  while delta > 455 {
    delta /= 35
    bias += 36
  }

  bias + 36 * delta / (delta + 38)
}
