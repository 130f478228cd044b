# Just Right for Two

A couple's recipe book. They mark the amounts that they're still adjusting, such as the chili or the minutes in the oven. After a meal the cook records what was used, and each says too little, just right or too much. The app draws each one's remaining range and suggests what to try next, until one of them writes in a settled amount. Relatives can read the recipes.

    stet run --watch    # serves it at http://127.0.0.1:8081, and needs Node 22.15 or later

Create an account with the code that `stet run` prints in place of mailing it. Then start a book, and invite your partner under Family. NOTES.md has the rules, and the questions that the brief left open.

## What's proved
`stet prove --thorough` shows these for every input, taking Stet's store and sign-in on trust.

- Given a recipe's meals, the suggestion is above every amount that was called too little and below every one that was called too much. There's no suggestion exactly when no amount from 0 to 9999, in thousandths, fits.
- Given each person's verdicts, their range and the overlap hold just the amounts that those leave. An amount is found right for both exactly when there's one that both called right and nothing rules out. Otherwise, if the overlap has two ends, the suggestion is in its middle half.
- No mutation can give, change or remove someone else's verdict, or remove a meal and leave a verdict on it.
- No mutation can edit a meal, and one that changes a recipe touches no meal or verdict.
- Only a book's partners can change its recipes, meals and verdicts. A partner is never replaced, and nobody gets in without an invitation, which only a partner can make.

## What's only tested
`stet test --thorough --scripts` covers the rest, with several people at once, lost replies and crashes.

- Fetching the right meals for a suggestion, saving the amounts and verdicts that were sent, and keeping a line's verdicts and unit through edits.
- Who can see what. The compiler checks that recipes, meals and verdicts can't be opened without passing the test of membership. That relatives learn nothing of meals or verdicts is tested.
- Reading and writing amounts, the choice of a kitchen measure, settling, dates, accounts and mail.
- All that the page shows, including the charts.

## Finding your way
- share/ has amounts, ranges and suggestions, which the server and the page both use.
- src/ is the server. Start with state.stet and rules.stet for what's saved, and access.stet for who may see it.
- site/src/ is the page, with a file for each screen.

The page uses Stet's look, data table, sortable list, dialogs, menus, tabs, toasts, tooltips and icons. The chart is drawn by hand, since there's no part for one. Units are a plain select and not a combobox, since there are only fifteen.

## Putting it online
Stet's pages are experimental, and `stet doc KNOWN.pages` lists their known bugs.

For a hosting service, run `stet release --verify --target x86_64-linux-gnu` and then `stet deploy docker`, which adds a Dockerfile and out/backup. Ship everything in out/, and give it these settings. `stet doc DEPLOY BACKUPS` has the rest.
- HOST=0.0.0.0 serves other machines, and PORT is 8080 by default. HOSTS lists the names that people call it by, separated by commas, such as notes.example.com or a router's nas.lan or nas.fritz.box. The server refuses any other, apart from an address or a local name such as localhost.
- STET_BEHIND_PROXY=https says that a proxy in front of it handles TLS. With no proxy, as on a local network, set it to `none`. Passwords and cookies then travel unencrypted.
- DATA is the folder that it saves in, which has to be on a disk that lasts. After the first start, set DATA_THERE=1, so that it won't start empty if that disk is missing. Back it up with `out/backup --from FOLDER --to NEW_FOLDER`, and never with cp.
- SMTP is the mail relay's HOST:PORT, and SMTP_LOGIN is user:password@HOST if it needs a login. MAIL_FROM is the sender's address, and SITE_URL is where a mail's links lead. Nobody can create an account until mail works, and SMTP=log prints it instead.
