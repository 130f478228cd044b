// The books that someone keeps or reads, and their invitations to others.
import calls
import icons { Icon }
import locale
import router
import widgets/dialog
import ../../src/books { Cover }
import ../../src/family
import ../../src/invitations { Offer }
import ./layout { Field, HomeLayout }

// Most people have one book, and want to be in it.
view Home() at "/" in HomeLayout {
  live covers = await Server.books.shelf()
  live offers = await Server.invitations.mine()

  task go_on {
    if @offers.is_empty() and @covers is [only] {
      router.replace("/books/{only.id}")
    } else {
      router.replace("/books")
    }
  }
}

view ShelfScreen() at "/books" in HomeLayout {
  live covers = await Server.books.shelf()
  live offers = await Server.invitations.mine()

  <title>"Your bookshelf"</title>
  <h1>"Your bookshelf"</h1>
  for offer in @offers { <Invitation offer={offer}/> }
  for cover in @covers { <BookCover cover={cover}/> }
  <section>
    <h2>"Start a recipe book"</h2>
    <p class="muted">
      "A couple needs only one. If your partner has started it already, ask them to invite you, and it will appear here."
    </p>
    <NewBookForm/>
  </section>
}

view Invitation(offer: Offer) {
  live decision = calls.deciding_on(offer.role)

  action decline() {
    skip if running

    if await dialog.confirm("Decline the invitation to “{offer.title}”?", accept: "Decline") {
      await Server.invitations.decline(offer.book_id)
    }
  }

  <div class="card stack invitation">
    <h2>
      match offer.role {
        :partner => "{offer.sender} invites you to keep “{offer.title}” together."
        :relative => "{offer.sender} invites you to read “{offer.title}”."
      }
    </h2>
    if offer.role is :partner {
      <p>"You'd both write its recipes and give verdicts. A partner joins for good."</p>
    }
    <div class="row">
      <button
        class="primary"
        aria-label="Accept {offer.title}"
        on.click={
          await Server.invitations.accept(offer.book_id, @decision.seen)
          router.push("/books/{offer.book_id}")
        }
      >
        "Accept"
      </button>
      <button class="ghost" aria-label="Decline {offer.title}" on.click={decline()}>
        "Decline"
      </button>
    </div>
  </div>
}

view BookCover(cover: Cover) {
  action leave() {
    skip if running

    detail = "You'd need a new invitation to read it again."
    if await dialog.confirm("Leave “{cover.title}”?", detail: detail, accept: "Leave the book") {
      await Server.family.leave(cover.id)
    }
  }

  <div class="card cover">
    <Icon name={icons.book_heart}/>
    <div>
      <h2><a href="/books/{cover.id}">{cover.title}</a></h2>
      <p class="muted">"Kept by {locale.list(cover.couple)}"</p>
    </div>
    if not cover.is_partner {
      <button class="ghost" aria-label="Leave {cover.title}" on.click={leave()}>"Leave"</button>
    } else if cover.may_discard {
      <button
        class="ghost"
        aria-label="Throw away {cover.title}"
        on.click={await Server.books.discard(cover.id)}
      >
        "Throw away"
      </button>
    }
  </div>
}

view NewBookForm() {
  <form
    class="one-line"
    on.submit={
      id = await Server.books.start(form)
      router.push("/books/{id}")
    }
  >
    <Field label="Name of the book" name="title" placeholder="Our kitchen" required/>
    <button>"Start the book"</button>
  </form>
}
