// The books that someone keeps or reads.
import locale
import router
import ../../src/books { Cover }
import ./layout { Field, HomeLayout }

view Home() at "/" in HomeLayout {
  task open_shelf { router.replace("/books") }
}

view ShelfScreen() at "/books" in HomeLayout {
  live covers = await Server.books.shelf()

  <title>"Your bookshelf"</title>
  <h1>"Your bookshelf"</h1>
  for cover in @covers { <BookCover cover={cover}/> }
  <NewBookForm/>
}

view BookCover(cover: Cover) {
  <div class="card cover">
    <h2>{cover.title}</h2>
    <p class="muted">"Kept by {locale.list(cover.couple)}"</p>
  </div>
}

view NewBookForm() {
  <form
    on.submit={
      _ = await Server.books.start(form)
      form.reset()
    }
  >
    <Field label="Name of the book" name="title" placeholder="Our kitchen" required/>
    <footer><button class="primary">"Start the book"</button></footer>
  </form>
}
