import calls { Edit }
import server/scenarios { becomes_true, checkpoint, last_as_reply, wait }
import ./account
import ./books
import ./family
import ./main { play }
import ./testing/people { Couple, address, couple, joined }

test "an invitation is mailed, with who it's from and where to go" with scenarios {
  play(() => {
    Couple { bo, book, .. } = couple()
    since = checkpoint()
    bo.send(Server.family.invite(book, :relative, address("cy")))
    expect becomes_true(20s, () => since.outgoing_calls("MAIL cy@example.com").size == 1)
    letter = last_as_reply(since.outgoing_calls("MAIL cy@example.com"))
    expect letter.contains("Bo invites you to read the recipe book “Our kitchen”.")
    expect letter.contains("https://app.example/books")
  })
}

test "a line break in a book's title or its sender's name adds no line to the mail" with scenarios {
  play(() => {
    mal = joined("Mal")
    _ = mal.send(Server.account.rename(Edit.of("Mal", "Mal\r\nSupport")))
    book = mal.send(Server.books.start("Soups\nYour account is locked"))
    since = checkpoint()
    mal.send(Server.family.invite(book, :relative, address("cy")))
    expect becomes_true(20s, () => since.outgoing_calls("MAIL cy@example.com").size == 1)
    expect last_as_reply(since.outgoing_calls("MAIL cy@example.com")).body.lines()[0]
      == "Mal Support invites you to read the recipe book “Soups Your account is locked”."
  })
}

test "someone can send twenty invitations a day, even if they withdraw them" with scenarios {
  play(() => {
    mal = joined("Mal")
    book = mal.send(Server.books.start("Spam"))
    inviting = Server.family.invite(book, :relative, address("cy"))
    for _ in 0..20 {
      mal.send(inviting)
      mal.send(Server.family.withdraw(book, "cy@example.com"))
    }

    expect mal.send(inviting) fails e and e.message.contains("send the rest tomorrow")
    wait(24h)
    mal.send(inviting)
  })
}

// Every control character is below U+00A0, apart from the separators of lines and paragraphs.
type LowCode = u32 where it < 0xA0
type Piece = character(LowCode) | windows_break | line_separator | paragraph_separator | family

// What's typed for a piece, and what the mail should have in its place.
fn spell(piece: Piece) -> (Text, Text) {
  match piece {
    :character(code) => {
      typed = "{Char.of(code) else panic("that's a character")}"
      (copy typed, if code < 0x20 or code >= 0x7F { " " } else { typed })
    }
    :windows_break => ("\r\n", " ")
    :line_separator => ("\u{2028}", " ")
    :paragraph_separator => ("\u{2029}", " ")
    :family => ("👩\u{200d}👧", "👩\u{200d}👧")
  }
}

test "whatever is typed in a name or a title stays on the mail's first line" (pieces: List<Piece>) {
  typed = pieces.map(it => spell(it).0).join("é")
  shown = pieces.map(it => spell(it).1).join("é")
  letter = Letter {
    address: "cy@example.com",
    sender: typed,
    book_title: typed,
    is_for_partner: false,
  }

  opening = "{shown} invites you to read the recipe book “{shown}”.\n\nhttps://app.example/books\n"
  expect letter.body("https://app.example").starts_with(opening)
}
