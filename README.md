# Just Right for Two

This is a recipe book for a couple who don't quite agree on how much chili a dish needs, or how long it stays in the oven. They mark the amounts that they're still adjusting. After a meal the cook records what was used, and each of them says too little, just right or too much. The app draws each one's remaining range and suggests what to try next, until one of them writes in a settled amount.

Relatives can read the recipes. Anyone can cook one for 1 to 24 people, and a partner can rewrite it for the number that they usually feed. A verdict on an ingredient counts in proportion at every size. NOTES.md has the rules in full.

## Running it
You need Stet, and Node 22.15 or later.

    stet run --watch

That serves the app at http://127.0.0.1:8081, and prints each mail in place of sending it. To reach a first suggestion, play both Ann and Bo:

1. Open that address, and press **Create an account**. Enter ann@example.com, Ann and a password of at least 8 characters, and press **Join**. Type in the code that the terminal prints, and press **Join** again.
2. Name the book Our kitchen, and press **Start the book**. Under **Family**, enter bo@example.com as your partner's email, and press **Invite your partner**.
3. In a private window, create an account for Bo at bo@example.com in the same way, and press **Accept**.
4. As Ann, go to **Recipes**, press **Add a recipe**, and name the dish Bean chili. Press **Add an ingredient**, enter 1 tsp of Chili, tick **Still adjusting**, and press **Save the recipe**.
5. Press **I cooked this** and **Save the meal**, and then **Too little**. The page says "Next time, try 1½ tsp for 2".
6. As Bo, open Bean chili and press **I cooked this**. Change the chili to 3, and press **Save the meal** and then **Too much**. The page says "Next time, try 2 tsp for 2", which is halfway between what Ann found too little and Bo too much.

## Limits
**Lines and verdicts.** A line is *tasted* once it has been adjusted at a saved meal.
- Typing another ingredient over a tasted line counts as renaming it, so it keeps its verdicts. The editor reminds you to add a new line instead.
- A line in another unit starts with no verdicts, so 1 tbsp can be suggested after 2 tsp was too much.
- Relatives read the written amount, even one that you both rejected. Unticking Still adjusting leaves that amount for everyone, and gives no warning.

**Sizes.**
- Retyping a recipe's amounts for a bigger pot doesn't rescale its verdicts, and changing Serves only corrects the label. Set Cook for and press Rewrite instead.
- A line in minutes, hours, °C or °F is never scaled, though a bigger pot may take longer. Its verdicts count as they are at every size, so verdicts on a time at different sizes can leave no amount at any size.
- Every other amount is scaled, including a gas mark or any other number with no unit. A number in a line's name or in the method never is.
- Paste a list reads one number at the start of a line, and a unit after it. If a digit or a fraction would be left over, as in `1 lb 2 oz beef`, or the number is followed by C, F, degrees or seconds, the line keeps its words and gets no amount. It guesses no further, so `1 h baking` and `1 and a half cups` each get the amount 1, which is scaled.

**Using and hosting it.**
- A partner who was invited by mistake can't be removed once they've accepted.
- A click beside a dialog closes it, and loses what's typed in it.
- Anyone can create an account, and nothing limits books, recipes or meals, so a stranger can fill the server's memory.
- Every save waits while a recipe is edited, which at worst takes about a quarter of a second for each hundred meals of it.
- Stet's pages are experimental, and `stet doc KNOWN.pages` lists their known bugs.

**What earlier releases saved.**
- Lines could share a name before the rule on names, which NOTES.md gives. An upgrade from then keeps every meal and verdict, but some verdicts may move to another line, and it gives no notice of that.
- A draft from a release before Rewrite isn't refused after a rewrite, so it can save amounts for the old size.
- Chromium used to change some domains as people joined. Those accounts still sign in as they always did. But one that was saved at strasse.de in place of straße.de has to reset its password and be invited at strasse.de, and one at an emoji domain has to be invited in its xn-- form.
- An invitation from that time may list the wrong domain, and should then be withdrawn.

## What's proved
`stet prove --thorough` shows these for every input, taking Stet's store, sign-in and big integers on trust. They cover what the server saves and answers, the sums that take an answer to another size, and one rule on pasting. They say nothing of a call that panics.

**Suggestions**
- At every size, a line's suggestion is above every amount that its verdicts call too little, and below every one that they call too much, if only by a thousandth. There's none exactly when no amount from 0 to 9999 fits. The ranges hold just the amounts that fit.
- A partner gets an answer for each line that's being adjusted, unless it's the second of one name in an old book. Its verdicts are all those given under its name and unit in that recipe, whatever was edited since, and those given on that line under a name that no adjusted line has now. No verdict counts toward two lines.
- An amount is called right for you both only if you both called that proportion right. If you did and it still fits, the app says so, unless it's past 9999 or only 0 fits. Otherwise, an overlap with two ends gives a suggestion in its middle half, or 9999 if that half lies beyond.
- An amount that was called right, or the recipe's own, is suggested as that only if its exact proportion fits. An ingredient's written amount also isn't if it's within 2% or a thousandth of a rejected one. The app steps past the end of a range only if the written amount can't be suggested.
- A meal's page pairs a tasted amount only with a line that its verdicts count toward.

**Sizes**
- Rounding moves a scaled ingredient, or a liked or written amount that's suggested, by at most 2% or a thousandth, and never to 0. Scaling changes no time or heat, and nothing at the number that the recipe serves. A size is refused exactly when it takes a written ingredient past 9999.
- A rewrite is accepted exactly when a partner confirms the saved recipe for another size that isn't refused, with the lines that scaling gives. It then changes just those lines and Serves, and otherwise saves nothing. One confirmation never scales a recipe twice.
- Each verdict rules out the same amounts after a rewrite as before, and no edit can undo or fake a rewrite. The server refuses an edit that's sent as begun before one.

**Editing**
- A pasted line never gets an amount while a digit or a fraction is left in its name.
- An edit that's accepted is saved as it was sent, apart from its note of when it began.
- A tasted line stays the same line when it's renamed, and keeps its unit. No meal is recorded in other units than its recipe's.
- A line takes a removed line's place only if it's untasted, and has a name that the removed one was tasted under or is on record as last having. Two lines never take one place.
- A line that's given a name that was tasted under is the line that was tasted, or takes its place once it has gone.
- Adding or editing a recipe leaves no adjusted line sharing its name and unit, and a settled line isn't adjusted again while it does.

**Meals and verdicts**
- A meal is accepted exactly when a partner records it from the current recipe, which isn't put away, with every adjusted amount, for a day from 1900 to today and a size that isn't refused, and it isn't a repeat. It's saved as it was sent, with the other lines scaled and its sender as cook.
- A verdict is accepted exactly when a partner gives it on an amount that was being adjusted at a saved meal. It's saved or taken back as it was sent, and no other verdict changes.
- Nobody can give, change or remove someone else's verdict. Only its cook can remove a meal, and no verdict is left without its meal.
- A saved meal is never edited, and changing a recipe touches no meal or verdict.

**Who may do and see what**
- Only a book's partners change its recipes, meals and verdicts, and a partner is never replaced. Nobody gets in without a partner's invitation, and a relative who is removed has none left.
- What a relative or a stranger is told about a book is the same whatever meals and verdicts it has, and changing a recipe copies nothing from those into it. This covers the calls that src/privacy.stet lists, which are every query and every mutation that names a book. It doesn't cover timing, or what a relative may guess from the amounts that you write.

The compiler also checks that only the store's rules can open a recipe, a meal or a verdict without passing the test of membership.

## What's only tested
`stet test --thorough --scripts` covers the rest, with several people at once, lost replies and crashes.

- Every screen is only tested. That includes reading what you type, the charts, the messages, what a rewrite's confirmation lists, noticing when an edit began, and that a meal's page agrees with the recipe's.
- For suggestions and sizes, tests cover which measure an amount is rounded to, that nothing is rounded where it was written or tasted, how far a step goes, whether a liked or a written amount comes first, the order of verdicts, the names beside the ranges, and that a meal's page finds a tasted amount's line.
- The rest of the rule on names is tested against a model: that valid edits are accepted, that a removed line's last name brings its verdicts back, and that a tasted line that isn't being adjusted keeps its name to itself.
- Tests cover which amount and unit a pasted line gets, adding a recipe, settling, refusing a Settle form from before a rewrite, that a cook can remove a meal, reading meals back, and reminders.
- They cover accounts, mail, matching an invitation to an address, who can see recipes and addresses, and a relative's calls about a book of their own.
- They cover reading what earlier releases saved, the speed of the largest recipe, thousands of rewrites, and that an edit writes little to the disk.
- Two of the store's rules aren't proved, but are checked on every change: nobody sets someone else's name, and an email address is set once, by its owner.

## Layout
- share/ has what the server and the page both use. Start with suggestion.stet, which picks an amount, and scaling.stet, which takes one to another size.
- src/ is the server. Start with state.stet and rules.stet for what's saved, access.stet for who may see it, and adjusting.stet for the main claim. stored.stet and the files that end in _claims define the words that claims use.
- site/src/ is the page, with a file for each screen.
- A module's tests are beside it. The tests of each screen are in src/screens/, and the helpers that they share are in src/testing/. The scripts in test/ run the built server.

The page uses Stet's look, data table, sortable list, dialogs, menus, tabs, toasts, tooltips and icons. The chart is drawn by hand, since there's no part for one. Units are a plain select and not a combobox, since there are only fifteen.

## Hosting
For a hosting service, run `stet release --verify --target x86_64-linux-gnu` and then `stet deploy docker`, which adds a Dockerfile and out/backup. Ship everything in out/, and give it these settings. `stet doc DEPLOY BACKUPS` has the rest.
- HOST=0.0.0.0 serves other machines, and PORT is 8080 by default. HOSTS lists the names that people call it by, separated by commas, such as notes.example.com or a router's nas.lan or nas.fritz.box. The server refuses any other, apart from an address or a local name such as localhost.
- STET_BEHIND_PROXY=https says that a proxy in front of it handles TLS. With no proxy, as on a local network, set it to `none`. Passwords and cookies then travel unencrypted.
- DATA is the folder that it saves in, which has to be on a disk that lasts. After the first start, set DATA_THERE=1, so that it won't start empty if that disk is missing. Back it up with `out/backup --from FOLDER --to NEW_FOLDER`, and never with cp.
- SMTP is the mail relay's HOST:PORT, and SMTP_LOGIN is user:password@HOST if it needs a login. MAIL_FROM is the sender's address, and SITE_URL is where a mail's links lead. Nobody can create an account until mail works, and SMTP=log prints it instead.

## Upgrading
Back up first, since an earlier release may not open data that a later one has added to. Then start the new release on the same DATA. It reads every earlier release's books as they are, within the limits above.
