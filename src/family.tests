import calls { Seen }
import server/scenarios
import ./books
import ./invitations
import ./main { play }
import ./testing/people { Couple, address, couple, joined, let_in, try_joining }

test "a partner and a relative each get the book on their shelf" with scenarios {
  play(() => {
    Couple { bo, book, .. } = couple()
    cy = let_in(bo, book, "Cy", :relative)
    expect bo.send(Server.books.shelf()).map(it => it.is_partner) == [true]
    expect cy.send(Server.books.shelf()).map(it => it.is_partner) == [false]
    expect cy.send(Server.books.cover(book)).couple == ["Ann", "Bo"]
    expect bo.send(Server.family.list(book)).invited.is_empty()
  })
}

test "an invitation that makes no sense is refused, with the reason" with scenarios {
  play(() => {
    Couple { ann, book, .. } = couple()
    _ = let_in(ann, book, "Cy", :relative)
    ann.send(Server.family.invite(book, :relative, address("di")))
    for (role, name, reason) in [
      (Role.partner, "ed", "This book already has its two partners."),
      (Role.relative, "BO", "They already keep this book."),
      (Role.relative, "cy", "They can already read this book."),
      (Role.relative, "Di", "They've been invited already."),
    ] {
      expect ann.send(Server.family.invite(book, role, address(name))) fails e
        and e.message == reason
    }
  })
}

test "an invitation works for its own address, once, and not after it's withdrawn" with scenarios {
  play(() => {
    Couple { ann, book, .. } = couple()
    accepting = Server.invitations.accept(book, Seen.of(Role.relative))
    cy = let_in(ann, book, "Cy", :relative)
    ann.send(Server.family.remove(book, ann.send(Server.family.list(book)).relatives[0].id))
    ann.send(Server.family.invite(book, :relative, address("di")))
    expect cy.send(accepting) fails e and e.message == "That invitation is no longer open."
    expect cy.send(Server.books.cover(book)) fails e and e.kind is :not_found

    ann.send(Server.family.withdraw(book, "di@example.com"))
    expect joined("Di").send(accepting) fails e and e.kind is :not_found
  })
}

test "a relative can become the partner, but only knowingly, and only one is asked" with scenarios {
  play(() => {
    ann = joined("Ann")
    book = ann.send(Server.books.start("Our kitchen"))
    bo = let_in(ann, book, "Bo", :relative)
    ann.send(Server.family.invite(book, :partner, address("bo")))
    expect ann.send(Server.family.invite(book, :partner, address("ed"))) fails e
      and e.message.contains("Withdraw that invitation first")
    expect bo.send(Server.invitations.accept(book, Seen.of(Role.relative))) fails e
      and e.code == "changed_elsewhere"
    bo.send(Server.invitations.accept(book, Seen.of(Role.partner)))
    expect bo.send(Server.books.shelf()).map(it => it.is_partner) == [true]
  })
}

test "a relative who is removed can't come back by an invitation to be the partner" with scenarios {
  play(() => {
    ann = joined("Ann")
    book = ann.send(Server.books.start("Our kitchen"))
    bo = let_in(ann, book, "Bo", :relative)
    ann.send(Server.family.invite(book, :partner, address("bo")))
    ann.send(Server.family.invite(book, :relative, address("cy")))
    ann.send(Server.family.remove(book, ann.send(Server.family.list(book)).relatives[0].id))
    expect bo.send(Server.invitations.accept(book, Seen.of(Role.partner))) fails e
      and e.kind is :not_found
    expect ann.send(Server.family.list(book)).invited.map(it => it.address) == ["cy@example.com"]
  })
}

test "a relative can leave, but can't see or change who else is in the book" with scenarios {
  play(() => {
    Couple { ann, book, .. } = couple()
    cy = let_in(ann, book, "Cy", :relative)
    expect cy.send(Server.family.list(book)) fails e and e.kind is :forbidden
    for call in [
      Server.family.invite(book, :relative, address("mal")),
      Server.family.withdraw(book, "di@example.com"),
      Server.family.remove(book, "anyone"),
    ] {
      expect cy.send(call) fails e and e.kind is :forbidden
    }

    expect ann.send(Server.family.leave(book)) fails e and e.kind is :forbidden
    cy.send(Server.family.leave(book))
    expect cy.send(Server.books.shelf()).is_empty()
  })
}

test "an invitation from an earlier version is listed by its key, and can be withdrawn" {
  var db = State {}
  db.books.insert("ours", state.Book { title: "Ours", founder_id: "ann" })
  key = "fox@xn--mller-kva.de"
  db.invitations.insert(("ours", key), Invitation { role: :relative, sender_id: "ann" })
  ann = backend.fake_user("ann")
  expect list(ann, db, "ours").invited.map(it => it.address) == [key]
  withdraw(ann, edit db, "ours", key)
  expect db.invitations.size() == 0
}

table Letters   | lower: Str | upper: Str {
  plain         | "jo"       | "JO"
  accent        | "é"        | "É"
  loose_accent  | "e\u{301}" | "E\u{301}"
  sigma         | "ος"       | "ΟΣ"
  chinese       | "用"       | "用"
  long_s        | "ſ"        | "ſ"
  dot           | "."        | "."
  plus          | "+"        | "+"
  slash         | "/"        | "/"
  question_mark | "?"        | "?"
  percent       | "%"        | "%"
}

table Host | lower: Str         | upper: Str {
  plain    | "example.com"      | "EXAMPLE.COM"
  accent   | "müller.de"        | "MÜLLER.DE"
  encoded  | "xn--mller-kva.de" | "XN--MLLER-KVA.DE"
  dotless  | "localhost"        | "LOCALHOST"
}

test "just the addresses that can create an account can be invited, in either case" (
  parts: [Letters; 2],
  host: Host,
  joins_in_capitals: Bool,
) with scenarios {
  set_time_limit(5m)
  play(() => {
    lower = "{parts[0].lower}{parts[1].lower}@{host.lower}"
    upper = "{parts[0].upper}{parts[1].upper}@{host.upper}"
    (own, to) = if joins_in_capitals { (upper, lower) } else { (lower, upper) }
    ann = joined("Ann")
    (book, guest) = (ann.send(Server.books.start("Our kitchen")), try_joining("Guest", own))
    inviting = Server.family.invite(book, :relative, to)
    is_invited = ann.post_call(inviting).status() == 200
    expect is_invited == (guest is not none)
    invited = guest else return
    expect invited.send(Server.invitations.mine()).map(it => it.title) == ["Our kitchen"]
    invited.send(Server.invitations.accept(book, Seen.of(Role.relative)))
    expect ann.post_call(inviting).contains("They can already read this book.")
  })
}
