# Just Right for Two

A couple's recipe book. They mark the amounts that they're still adjusting, such as the chili or the minutes in the oven. After a meal the cook records what was used, and each says too little, just right or too much. The app draws each one's remaining range and suggests what to try next, until one of them writes in a settled amount. Relatives can read the recipes. Anyone can cook one for 1 to 24 people, and a verdict on an ingredient counts in proportion at every size. A partner can rewrite a recipe for the size that they usually cook, and its verdicts keep their proportion.

    stet run --watch    # serves it at http://127.0.0.1:8081, and needs Node 22.15 or later

Create an account with the code that `stet run` prints in place of mailing it. Then start a book, and invite your partner under Family. NOTES.md has the rules.

**Typing another ingredient over a tasted line counts as renaming it,** so its verdicts stay with it. The app can't tell the two apart, so the editor reminds you that another ingredient needs a new line.

Sizes have two limits:
- **Retyping a recipe's amounts for a bigger pot doesn't rescale its verdicts,** even if you change Serves too, which only corrects the label. Set Cook for and press Rewrite instead.
- **Times never scale,** and nor does heat. A verdict on one counts as it is at every size, though a bigger pot may take longer.

**Paste a list reads one number at the start of a line, and a unit after it.** If a digit or a fraction would be left over, as in `1 lb 2 oz beef`, or the number is followed by C, F, degrees or seconds, the line keeps all its words and gets no amount. The editor says that it won't be scaled until you give it one. It doesn't guess further: `1 h baking` and `1 and a half cups` each get the amount 1 with no unit, which is scaled. So look over what you paste.

## Books from earlier versions
Books from before sizes open with the same suggestions. Their recipes serve 2, and their meals were for 2, at a batch of 1. Books from before rewriting open as they were.

Books from before the rule on names open with every meal and verdict, and a line that took another's place has all of that one's verdicts. That version let lines share names, so:
- **Verdicts that counted toward several lines** now count toward one: the line that they were given on if it's there, or else the first that took them.
- **A line that's being adjusted under a name that another was tasted under** has that name's verdicts instead of the other, for as long as it keeps the name. So if two lines were tasted as Chili, rename both, and each has its own verdicts again.
- **Of two lines that are adjusted under one name,** only the first gets a suggestion, and the second asks for a name of its own. The recipe can still be cooked, but an edit has to leave no adjusted or tasted line sharing a name.

Earlier versions saved an address as the browser sent it, and Chromium rewrote some domains. Those accounts still sign in by typing what they always did. But one that was saved at strasse.de in place of straße.de has to type strasse.de to reset its password, and be invited there. Invitations that were already open are listed as before, so withdraw any that shows the wrong domain.

Back up first, since an earlier version won't open data that this one has added to.

## What's proved
`stet prove --thorough` shows these for every input, taking Stet's store, sign-in and big integers on trust. They cover what the server saves and answers, and the sums that take an answer to another size. They say nothing of a call that panics.

Two gaps are shared by all of these rules:
- **The screens are only tested.** That includes reading what you type, asking for the right size, and showing the answer.
- **The rules go by a line's amount and unit, and not by what its words mean.** A time or heat is a line whose unit is minutes, hours, °C or °F, and any other amount is scaled. A number in a line's name never is.

A line is *tasted* once it has been adjusted at a saved meal. Two lines have the same name only if they also have the same unit.

**Suggestions**
- At every size, a line's suggestion obeys every verdict given under its name and unit in that recipe, whatever was edited or rewritten since, and whichever version saved the book. No verdict counts toward two lines.
- A partner gets an answer for each line that's being adjusted, unless it's the second of one name in an old book. It has every verdict that either of them gave under its name, or on that line under a name that no adjusted line has now. It has no others, and none in another unit.
- At every size, the suggestion is above every amount that those verdicts call too little, and below every one that they call too much. It may clear one by just a thousandth, as a middle or an amount that was called right can. Ingredients count in exact proportion, and times and heat as they are. There's no suggestion exactly when no amount from 0 to 9999, in thousandths, fits at that size.
- Each person's range and the overlap hold just the amounts that the verdicts leave at that size.
- The app says that an amount is right for you both only if you both called the same proportion right. If you did and nothing rules it out, the app says so, at any size where it isn't past 9999 and some amount above 0 fits.
- Otherwise, if the overlap has two ends, the suggestion is in its middle half, or is 9999 if that half lies beyond.
- An amount that was called right, or the recipe's own, is suggested for that reason only if its exact proportion fits. Rounding moves it by at most 2%, or by less than a thousandth, and never to 0. That it isn't rounded at the size that it was written or tasted at is only tested.
- An ingredient's written amount isn't suggested as the recipe's own if it's within 2% or a thousandth of one that was called too little or too much, in proportion. That goes by the amount as it's written, before it's rounded for another size. The app steps past the end only for that reason, or because the written amount doesn't fit at that size.
- A meal's page pairs a tasted amount only with a line that its verdicts count toward. That it finds such a line, and shows that line's suggestion, is only tested.
- The order of the verdicts, the names beside the ranges, the kitchen measure, how far a step goes, and which of the liked and written amounts comes first are only tested.

**Scaling**
- A written ingredient is scaled to within 2% or a thousandth of its exact proportion, and never to 0. It's unchanged for the number that the recipe serves, and a time or heat always is. Which measure it's rounded to is only tested.
- A size is refused exactly when it takes a written ingredient past 9999. That the message names the line is only tested.

**Rewriting**
- A rewrite is accepted exactly when a partner confirms the recipe as it's saved, for another size that isn't refused, and sends the lines that scaling gives. It saves those lines and that Serves, and leaves the rest of the recipe and who settled what as they were. One that's refused saves nothing. That the confirmation lists those same lines is only tested.
- One confirmation never scales a recipe twice, even if the recipe is later put back as it was.
- For any number of people, each verdict rules out the same amounts after a rewrite as before, and no edit can undo or fake a rewrite. The written amounts are rounded, though, so they and the suggestion can change: 100 g for 3, rewritten for 1, is then 99 g for 3.
- An edit to the lines or Serves that was begun before a rewrite is refused. What's proved is that the server refuses one that's sent as begun then, or with the recipe as it was then. That the editor notices when an edit began is only tested. Refusing a Settle form from before a rewrite is only tested too.

**Editing a recipe**
- A pasted line is never read as an amount with a digit or a fraction left in its name. Which amount and unit it gets, and that one with none keeps its words, are only tested.
- An edit that's accepted is saved exactly as it was sent, apart from its note of when it was begun.
- A tasted line that stays is still the same line, whatever it's called, and keeps its unit.
- A line takes a removed line's place, and its verdicts, only if it's untasted itself and has a name that the removed one was tasted under, or is on record as having last had. Two lines never take the same place.
- If you give a line a name that was tasted under, it's either the line that was tasted or takes that one's place. It can't have the name while another line that was tasted under it is still in the recipe.
- Adding or editing a recipe leaves no adjusted line sharing its name and unit, and a settled line isn't adjusted again while it does.
- Nobody can change a tasted line's own unit, or record a meal in other units than its recipe's.
- The rest of the rule on names is only tested, against a model of it: that valid edits are accepted, that a removed line's last name is recorded and brings its verdicts back, and that a tasted line that isn't being adjusted keeps its present name to itself. The messages, and converting what the version before saved, are only tested too.

**Meals and verdicts**
- A meal is accepted exactly when a partner records it from the current recipe, with every adjusted amount, and the recipe isn't put away, the day has come and isn't before 1900, its size isn't refused, and it isn't a repeat for that number. It's saved with the number, amounts, day and note that were sent, the other lines scaled for that number, and its sender as cook.
- A verdict is accepted exactly when a partner gives it on an amount that was being adjusted at a saved meal. It's saved or taken back as it was sent, and no other verdict changes.
- Nobody can give, change or remove someone else's verdict, or remove a meal and leave a verdict on it.
- A saved meal is never edited, and nor is its size. Changing a recipe touches no meal or verdict. That a meal's page and the diary give it back as it was saved is only tested.
- Removing a meal works only for its cook. That the cook can do it is only tested.

**Who may do and see what**
- Only a book's partners can change its recipes, meals and verdicts. A partner is never replaced, and nobody gets in without an invitation, which only a partner can make. A relative who is removed has no invitation left. Matching an invitation to the right person's email address is only tested, and so is keeping strangers from reading the recipes.
- When a relative or a stranger asks about a book or tries to change it, the reply or the refusal is the same whatever meals and verdicts there are. That holds at every size, since the page scales what it's sent and no query takes a size. Editing, rewriting, settling, reopening or putting away a recipe copies nothing from them into it.
- That last rule covers the calls that src/privacy.stet lists: today, every query, and every mutation that names a book. It leaves out timing, and calls about a book of the relative's own, which are only tested. A relative can still draw conclusions from what the partners choose to write or settle.

## What's checked as it runs
The store checks every change against the rules in src/state.stet, and saves none that breaks one. Two of those aren't proved: that nobody sets someone else's name, and that an email address is set once, by its owner.

## What else is only tested
`stet test --thorough --scripts` covers the rest, with several people at once, lost replies and crashes.

- Who can see recipes and email addresses. The compiler checks that nothing but the store's rules can open a recipe, a meal or a verdict without passing the test of membership.
- Reading and writing amounts, adding a recipe, settling, the diary, reminders, accounts, which addresses can be invited, and mail. That each form uses the address as it was typed is tested in Chromium.
- That edits and suggestions stay quick on the largest recipe, that a recipe still works after thousands of rewrites, and that an edit writes little to the disk.
- That a meal's page and the recipe's suggest the same for the same number, or else that the meal's says it means its own pot.
- All that the page shows, including the charts and which way a verdict's arrow points.

## Finding your way
- share/ has amounts, ranges and suggestions, which the server and the page both use. batch.stet says how large a pot is, even across rewrites, scaling.stet takes an amount from one batch to another, and progress.stet works a line's search out for a size.
- src/ is the server. Start with state.stet and rules.stet for what's saved, and access.stet for who may see it. lineage.stet says which line a verdict counts toward, tasted_lines.stet holds edits to the rule on names, and old_lineage.stet and old_addresses.stet deal with what earlier versions saved. stored.stet and the files that end in _claims define the words that claims use.
- site/src/ is the page, with a file for each screen.

The page uses Stet's look, data table, sortable list, dialogs, menus, tabs, toasts, tooltips and icons. The chart is drawn by hand, since there's no part for one. Units are a plain select and not a combobox, since there are only fifteen.

## Putting it online
Stet's pages are experimental, and `stet doc KNOWN.pages` lists their known bugs.

**Nothing limits books, recipes or meals,** and anyone can create an account. So a stranger can fill the server's memory. Every save also waits while a recipe is edited, which at worst takes about a quarter of a second for each hundred meals of it.

For a hosting service, run `stet release --verify --target x86_64-linux-gnu` and then `stet deploy docker`, which adds a Dockerfile and out/backup. Ship everything in out/, and give it these settings. `stet doc DEPLOY BACKUPS` has the rest.
- HOST=0.0.0.0 serves other machines, and PORT is 8080 by default. HOSTS lists the names that people call it by, separated by commas, such as notes.example.com or a router's nas.lan or nas.fritz.box. The server refuses any other, apart from an address or a local name such as localhost.
- STET_BEHIND_PROXY=https says that a proxy in front of it handles TLS. With no proxy, as on a local network, set it to `none`. Passwords and cookies then travel unencrypted.
- DATA is the folder that it saves in, which has to be on a disk that lasts. After the first start, set DATA_THERE=1, so that it won't start empty if that disk is missing. Back it up with `out/backup --from FOLDER --to NEW_FOLDER`, and never with cp.
- SMTP is the mail relay's HOST:PORT, and SMTP_LOGIN is user:password@HOST if it needs a login. MAIL_FROM is the sender's address, and SITE_URL is where a mail's links lead. Nobody can create an account until mail works, and SMTP=log prints it instead.
