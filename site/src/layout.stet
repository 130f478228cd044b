// What the screens share.
import avatar { Avatar }
import drafts
import icons { Icon }
import router
import widgets/dialog
import widgets/menus
import widgets/toasts
import widgets/tooltips
import ../../src/account
import ../../src/books
import ./sign_in { SignInAgain }

// Goes around every screen.
pub view Layout(children: view()) {
  // The partners often have the same meal open, each on their own device.
  task live { await Server.follow_changes() }

  <title>"Just Right for Two"</title>
  if Server.session_ended { <SignInAgain/> }

  // An invisible screen keeps its typing and its scroll position.
  <div class.signed-out={Server.session_ended}>children()</div>
  <dialog.ConfirmDialog/>
  <toasts.ToastList/>
  <tooltips.Tooltips/>

  // The last title wins, and the screen's may be private.
  if Server.session_ended { <title>"Sign in again"</title> }
}

// For the screens that need no account.
pub view NarrowLayout(children: view()) in Layout { <main class="flow narrow">children()</main> }

// For the screens that need an account, but aren't inside a book.
pub view HomeLayout(children: view()) in Layout {
  live name = await Server.account.my_name()

  <div class="shell">
    <header>
      <a class="brand" href="/"><Icon name={icons.blend}/>"Just Right for Two"</a>
      <AccountMenu name={@name}/>
    </header>
    <main class="flow narrow">children()</main>
  </div>
}

// For the screens inside a book. A relative has only its recipes.
pub view BookLayout(book: Text, children: view()) at "/books/{book}" in Layout {
  live name = await Server.account.my_name()
  live cover = await Server.books.cover(book)
  live section: Text = router.segments().get(2) else "recipes"

  <div class="shell">
    <header>
      <a class="brand" href="/books/{book}">
        <Icon name={icons.blend}/><span>{@cover.title}</span>
      </a>
      <nav>
        <a href="/books/{book}" aria-current={if @section is not ("meals" | "family") { "page" }}>
          <Icon name={icons.book_open}/>"Recipes"
        </a>
        if @cover.is_partner {
          <a href="/books/{book}/meals" aria-current={if @section == "meals" { "page" }}>
            <Icon name={icons.utensils}/>"Meals"
          </a>
          <a href="/books/{book}/family" aria-current={if @section == "family" { "page" }}>
            <Icon name={icons.users}/>"Family"
          </a>
        } else {
          <a href="/books"><Icon name={icons.library}/>"Bookshelf"</a>
        }
      </nav>
      <AccountMenu name={@name}/>
    </header>
    <main class="flow">
      <drafts.UnsavedDrafts/>
      children()
    </main>
  </div>
}

view AccountMenu(name: Str) {
  <div class="row end screen-only">
    <menus.Menu class="ghost" aria-label="Menu for {name}">
      view label() {
        <Avatar name={name}/>
        <span class="wide-only">{name}</span>
        <Icon name={icons.chevron_down}/>
      }
      <menus.MenuLink href="/books">"Bookshelf"</menus.MenuLink>
      <menus.MenuLink href="/account">"Account"</menus.MenuLink>
      <menus.MenuItem on.click={Server.sign_out("/")}>"Sign out"</menus.MenuItem>
    </menus.Menu>
  </div>
}

// An input and its label. If what's typed is refused, Stet puts the reason after the label, inside
// the div.
pub view Field(label: Str, ...input) {<div><label>{label} <input .../></label></div>}

// Use this for every address. With type="email", Chromium would rewrite straße.de as strasse.de,
// and refuse an accent before the @.
pub view EmailField(label: Str, ...input) {
  <div>
    <label>
      {label}
      <input
        inputmode="email"
        autocapitalize="none"
        autocorrect="off"
        spellcheck="false"
        required
        ...
      />
    </label>
  </div>
}
