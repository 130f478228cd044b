// Who keeps a book and who reads it.
import avatar { Avatar }
import editing { Draft }
import icons { Icon }
import widgets/dialog
import widgets/toasts
import ../../src/books { Cover }
import ../../src/family { Invited, Relative, Role }
import ./layout { BookLayout, EmailField, Field }

view FamilyScreen(book: Text) at "/books/{book}/family" in BookLayout {
  live cover = await Server.books.cover(book)
  live people = await Server.family.list(book)

  <title>"Family"</title>
  <h1>"Family"</h1>
  <div class="columns">
    <div class="stack">
      <Couple cover={@cover} invited={@people.invited.first_where(it => it.role is :partner)}/>
      <RenameForm key={book} cover={@cover}/>
    </div>
    <section class="card stack relatives">
      <h2>"Relatives"</h2>
      <p class="muted">
        "They can read your recipes. They can't change them, or see your meals and verdicts."
      </p>
      <ul class="list">
        for relative in @people.relatives { <RelativeRow book={book} relative={relative}/> }
        for invited in @people.invited if invited.role is :relative {
          <InvitedRow book={book} invited={invited}/>
        }
      </ul>
      <InviteForm
        book={book}
        role={:relative}
        label="A relative's email"
        button="Invite a relative"
      />
    </section>
  </div>
}

view Couple(cover: Cover, invited: Invited?) {
  <section class="card stack couple">
    <h2>"The two of you"</h2>
    <p class="muted">"You both write recipes and give verdicts. A partner joins for good."</p>
    <ul class="list">
      for i, name in cover.couple key i { <li><Avatar name={name}/><div>{name}</div></li> }
      if invited is some(partner) { <InvitedRow book={cover.id} invited={partner}/> }
    </ul>
    if cover.couple.size == 1 and invited is none {
      <InviteForm
        book={cover.id}
        role={:partner}
        label="Your partner's email"
        button="Invite your partner"
      />
    }
  </section>
}

view RelativeRow(book: Text, relative: Relative) {
  action remove() {
    skip if running

    detail = "They'll no longer be able to read your recipes."
    if await dialog.confirm(
      "Remove {relative.name}?",
      detail: detail,
      accept: "Remove them",
      is_destructive: true,
    ) {
      await Server.family.remove(book, relative.id)
    }
  }

  <li>
    <Avatar name={relative.name}/>
    <div>"{relative.name} "<small>{relative.address}</small></div>
    <button class="ghost" aria-label="Remove {relative.name}" on.click={remove()}>"Remove"</button>
  </li>
}

view InvitedRow(book: Text, invited: Invited) {
  <li>
    <span class="avatar"><Icon name={icons.mail}/></span>
    <div>"{invited.address} "<small>"Invited"</small></div>
    <button
      class="ghost"
      aria-label="Withdraw the invitation to {invited.address}"
      on.click={await Server.family.withdraw(book, invited.address)}
    >
      "Withdraw"
    </button>
  </li>
}

view InviteForm(book: Text, role: Role, label: Str, button: Str) {
  <form
    class="one-line"
    on.submit={
      await Server.family.invite(book, role, form)
      form.reset()
      toasts.show("The invitation is on its way by email.", kind: :success)
    }
  >
    <EmailField label={label} name="to" autocomplete="off" data-never-store=""/>
    <button class="primary">{button}</button>
  </form>
}

view RenameForm(cover: Cover) {
  var draft = Draft.of(cover.title)

  <form
    class="card one-line"
    edits={edit @draft}
    key={cover.id}
    on.submit={await Server.books.rename(cover.id, form)}
  >
    <Field label="Name of the book" value={edit @draft} required/>
    <button>"Rename"</button>
  </form>
}
