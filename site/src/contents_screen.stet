// A book's first screen, which lists its recipes.
import icons { Icon }
import locale
import text_search
import widgets/tabs
import ../../src/books
import ../../src/meals
import ../../src/recipes { Entry }
import ./course_mark { CourseMark }
import ./layout { BookLayout }
import ./reminder { Reminder }

table Section | label: Str        | when_empty: Str {
  in_book     | "All"             | "Every recipe has been put away."
  adjusting   | "Still adjusting" | "No recipe has an amount that you're still adjusting."
  put_away    | "Put away"        | "Recipes that you put away are kept here."
}

fn Section.has(self, entry: Entry) -> Bool {
  match self {
    :in_book => not entry.is_put_away
    :adjusting => not entry.is_put_away and not entry.adjusting.is_empty()
    :put_away => entry.is_put_away
  }
}

fn find(entries: [Entry], section: Section, search: Str) -> List<Entry> {
  var found = entries.filter(entry => section.has(entry) and mentions(entry, search.trim()))
  locale.sort_by(edit found, entry => entry.title)
  found
}

fn mentions(entry: Entry, words: Str) -> Bool {
  text_search.contains(entry.title, words)
    or entry.ingredients.any(name => text_search.contains(name, words))
}

view ContentsScreen(
  book: Text,
  edit search: Text = "",
  edit show: Section = :in_book,
) at "/books/{book}" in BookLayout {
  live cover = await Server.books.cover(book)
  live entries = await Server.recipes.contents(book)
  live unjudged = await Server.meals.awaiting_me(book)

  <title>{@cover.title}</title>
  <header>
    <hgroup><h1>"Recipes"</h1><p>"Kept by {locale.list(@cover.couple)}"</p></hgroup>
    if @cover.is_partner {
      <a class="button primary" href="/books/{book}/new-recipe">
        <Icon name={icons.plus}/>"Add a recipe"
      </a>
    }
  </header>
  if @cover.is_partner and @cover.couple.size == 1 {
    <p class="alert">
      <span>
        "It takes two. "
        <a href="/books/{book}/family">"Invite your partner"</a>
        " so that their verdicts count too."
      </span>
    </p>
  }
  if @entries.is_empty() {
    <BlankBook is_partner={@cover.is_partner}/>
    return
  }
  for meal in @unjudged { <Reminder book={book} meal={meal}/> }
  <div class="row apart finder">
    if @cover.is_partner {
      <tabs.Tabs
        id="sections"
        aria-label="Which recipes"
        items={Section.all}
        selected={@show}
        on.select={@show = value}
      >
        view label(section) { {section.label} }
      </tabs.Tabs>
    }
    <input
      type="search"
      aria-label="Search"
      placeholder="Find a dish or an ingredient"
      value={edit @search}
    />
  </div>
  if @cover.is_partner {
    <tabs.Panel id="sections">
      <Cards book={book} entries={@entries} section={@show} search={@search}/>
    </tabs.Panel>
  } else {
    <Cards book={book} entries={@entries} section={:in_book} search={@search}/>
  }
}

view BlankBook(is_partner: Bool) {
  <div class="card empty">
    <CourseMark course={:main}/>
    <h2>"There are no recipes in this book yet."</h2>
    if is_partner {
      <p>
        "Start with a dish that the two of you disagree about, and mark the amounts that you're still adjusting."
      </p>
    }
  </div>
}

view Cards(book: Text, entries: [Entry], section: Section, search: Str) {
  live found = find(entries, section, search)

  if @found.is_empty() {
    <p class="empty">
      if search.is_blank() { {section.when_empty} } else { "No recipe here mentions “{search}”." }
    </p>
  }
  <ul class="recipe-cards">
    for entry in @found { <RecipeCard book={book} entry={entry}/> }
  </ul>
}

view RecipeCard(book: Text, entry: Entry) {
  <li class="card">
    <div class="heading">
      <CourseMark course={entry.course}/>
      <hgroup>
        <h2><a href="/books/{book}/recipes/{entry.id}">{entry.title}</a></h2>
        <p>{entry.course.label}</p>
      </hgroup>
    </div>
    if not entry.note.is_blank() { <p class="note">{entry.note}</p> }
    if not entry.adjusting.is_empty() {
      <p class="adjusting">
        <Icon name={icons.sliders_horizontal}/>
        <span>"Adjusting: {entry.adjusting.join(" · ")}"</span>
      </p>
    }
  </li>
}
