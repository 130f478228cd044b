# Notes

## Rules that always hold
Who may do what:

- Anyone can create an account and start a book, and is then one of its partners.
- A **partner** sees everything in the book. They write recipes, record meals, give their own verdicts, settle amounts, and invite or remove relatives.
- A **relative** reads the recipes, and can leave. They change nothing else, and never see a meal, a verdict, a suggestion or anyone's email address.
- **Anyone else** sees nothing of a book, except that an invitation shows its title and who sent it. There's no administrator.

What must never go wrong:

1. At every size, a suggestion is above every amount that either partner called too little, and below every amount that either called too much. Ingredients are compared in exact proportion, however the recipe has been rewritten since, and times and heat as they are.
2. The app says that no such amount exists when there is none at the size shown, and only then.
3. Nobody can give, change or remove another person's verdict, not even by removing its meal.
4. A recorded meal never changes, and nor does its number or its batch. Editing or rewriting a recipe, settling an amount or putting a recipe away touches no meal and no verdict.
5. Only a book's partners change its recipes, record its meals and give verdicts on them.
6. A book has at most two partners, and neither ever leaves or is replaced.
7. Nobody gets into a book without an invitation from one of its partners.
8. No edit parts a line from its verdicts, or changes the unit that they were given in.
9. A valid meal or verdict is accepted, and saved as it was sent. So is an edit that's accepted.
10. A line's suggestion obeys every verdict given under its name and unit in that recipe, whatever was edited since.
11. No verdict counts toward two lines.
12. At every size, a relative learns nothing about meals or verdicts.
13. A rewrite saves exactly the amounts that its confirmation listed, or nothing.
14. One confirmation never scales a recipe twice.
15. Pasting never gives a line an amount while leaving a digit or fraction in its name.
16. A meal's page and the recipe's never suggest different amounts "for" the same number.

## Other rules that you'd notice
- An amount is from 0 to 9999, to a thousandth of its unit. "No such amount" means none of those.
- "Right" doesn't narrow a range. But once both partners have called the same proportion right, at any sizes, and nothing rules it out, that amount is suggested in place of the middle.
- An overlap with only one end has no middle. The app then suggests an amount that someone called right, or else the recipe's own, if its exact proportion is still in range. Otherwise it goes a modest step past the end.
- An ingredient's written amount isn't suggested as the recipe's own if it's within 2%, or a thousandth, of one that either partner called too little or too much. That's 2% of the rejected amount, taken in proportion to the written pot, and exactly 2% or a thousandth counts. Middles, amounts called right, times and heat may be that close.
- The amount as it's written decides that, alike at every size, and not what Cook for rounds it to. If ⅓ tsp for 2 was too little, a written 0.34 tsp is suggested, though it shows as 1 tsp for 6.
- Verdicts don't expire. Someone whose taste has changed can change or take back their own.
- A middle is rounded to a kitchen measure, such as ¼ tsp or 5 g, at the size shown, and to a finer one as the overlap narrows.
- An invitation is to any email address that could create an account, in any script. Whoever has confirmed that address, in capitals or not, finds it on their bookshelf, and accepts or declines. It lasts until then, or until a partner withdraws it or removes that person as a relative.
- Inviting, joining, signing in and resetting a password use the address that was typed, without the spaces around it. straße.de isn't strasse.de. Family lists an invitation as it was typed, and a relative as they joined, in lower case.
- Typing fox@müller.de also finds an account that's saved as fox@xn--mller-kva.de, and can't create a second one. If both forms already have an account, the password says which, and otherwise the typed form comes first.
- Signing in also tries the address that Chromium used to send for what's typed, such as uwe@strasse.de for uwe@straße.de, with the same password. No mail goes there.
- Each invitation is also mailed. One person can send 20 in a day. In the mail, each line break or other control character in the book's title or the sender's name is a space, and so is a mark that changes the direction of text.
- Only one person at a time can be invited as a partner. A relative can be, and then stops being a relative.
- One person can keep or read several books. A book can be thrown away only while it has no recipe, and nobody else is in it or invited.
- There's no limit on books, recipes or meals.
- A recipe is never deleted. A partner can put it away, which hides it from relatives, and bring it back.
- A recipe has up to 100 lines. One that's being adjusted needs an amount to start from.
- A pasted number and unit with no name are read as that, and the cook fills in the name. Any kind of space is a space, the fraction slash is a slash, and min, mins, hr, hrs and lbs are units.
- A pasted number also gets no amount before deg, sec, secs, a degree sign that isn't read as a unit, or a time or heat that has more attached to it, as in `25 minutes, covered`.
- The editor marks any line that has no amount and has a digit or fraction in its name, whether it was pasted, typed or saved earlier. It can still be saved.
- Whoever records a meal is its cook. It can be for any day from 1900 up to today, going by the earliest time zone. One that was saved with an earlier day stays, and can be judged.
- The same recipe can't be recorded twice for one day with the same number of people and the same amounts, unless it has changed in between. A rewrite is a change, but an edit that rounding hides at that size isn't.
- The cook can remove a meal that was a mistake, unless their partner has a verdict on it.
- A line is **tasted** once it has been adjusted at a saved meal. Within its recipe and its unit, it **owns** each name that it was tasted under, and the name that it has now or had when it was removed. Names are compared without regard to case or the spaces around them.
- So a name is free again once its line is renamed without having been tasted under it, even in the same save, or once those meals are removed.
- A line keeps its verdicts when it's renamed or moved. While a tasted line's name is being changed, the editor says so, and that another ingredient needs a new line.
- An untasted line that takes an owned name while the owner is out of the recipe becomes that line, with all of its verdicts, however long ago it was removed. Two lines can't both become it.
- Any other save that would put a line under a name that another owns is refused. The message stands beside that line, says what the owner is called now, and suggests a name such as “Chili, to garnish”.
- A line that's being adjusted can't share its name and unit with another, so a settled line can't be adjusted again while it does. Lines that are neither adjusted nor tasted may.
- A tasted line's unit can't change. A new line in another unit starts with no verdicts.
- Until the partner joins, suggestions go by the founder's verdicts alone.
- Wherever a meal's verdicts are listed, a missing one says whose it is.
- A partner is reminded of missing verdicts on the book's last three meals. They can still judge older ones.
- A settled amount may go against a verdict, since it's the way out when no amount suits both. The app first says whose verdict it goes against, in proportion.
- A settled amount shows who settled it, until someone edits it. A rewrite isn't an edit, and nor is removing it and typing it in again in one save. Either partner can start adjusting it again, and its earlier verdicts still count.
- In the list of ingredients, partners see the suggested amount and relatives see the written one.

Sizes:

- A recipe **serves** from 1 to 24, and starts at 2. Changing that only corrects the label: the written amounts are the same pot, with the same ranges and suggestions.
- Anyone who reads a recipe can set **Cook for**, from 1 to 24. The **batch** is that divided by Serves. It saves nothing, and printing follows it. It follows Serves until it's set.
- Ingredients are multiplied by the batch. Times, heat, lines with no amount and the method's text aren't. Above a batch of 1, the page says that a bigger pot may take longer. At any batch but 1, a recipe that has a method says above it, in print too, that its amounts aren't scaled.
- A scaled amount is rounded to a kitchen measure or a third, if one is within 2%. An everyday one, such as ⅛ tsp or 1 g, comes before a finer one. Otherwise it goes to the nearest thousandth, but never to 0. Nothing is rounded at the batch that it was written or tasted at.
- A size that takes a written amount past 9999 is refused, on the page and for a meal, and the message names the line. The page goes back to the last size that was entered and accepted, or else to Serves, and says which.
- A meal is recorded for a number of people, starting from Cook for, with what really went into that pot. Changing the number in the form refills the amounts that the cook hasn't typed. Meals from before sizes were for 2, at a batch of 1.
- A meal's page lists its ingredients, ranges and suggestions at its own batch, even if Serves has changed since, or the recipe has been rewritten.
- If that pot isn't what the recipe now makes for the meal's number, which only correcting Serves can bring about, the page says why. Its ingredients' suggestions and ranges are then "for this meal's pot", while times and heat keep the number.
- A meal for another number than the recipe served that day says above its method, in print too, that the method's amounts aren't scaled.
- An amount that was called right, or the recipe's own, is rounded only as far as still fits. It isn't suggested at a size where it's past 9999, or where only 0 fits.
- A third is 0.333, so ⅓ tsp for 2 is a little less than 1 tsp for 6. The end of a range is shown to the thousandth, and isn't rounded to a measure.
- A verdict can come to more than 9999 at a larger size. If that takes a middle past 9999, the suggestion is 9999. Past 576 times that, which only rewrites can bring about, a chart shows it as “5759424+”.
- A mark or a warning about another batch tells what was really used, and for how many.
- Settling is always for the number that the recipe serves.

Rewriting:

- While the size shown differs from Serves, a partner can **rewrite** the recipe for it, even one that's put away. The button isn't printed. A size that's refused can't be written.
- Its confirmation lists each ingredient that has an amount, as written now and afterward, and not the suggestions. It reminds them to look over the method. It stays as it opened, and is refused if the recipe is no longer that one, or has been rewritten since, even there and back.
- Serves becomes that number, and each written amount is scaled and rounded as Cook for does it. Nothing else in the recipe changes.
- The rounded amount is the recipe's own from then on, so rewriting back may not restore the old one.
- Verdicts are never rounded by a rewrite. Each still counts for the pot that it was given on, through any number of rewrites and corrections of Serves.
- A change to the lines or to Serves that was begun before a rewrite is refused after it, even from a draft that's opened later. The editor says why, and offers to drop just those changes. It begins with the first such change, so other edits, and an editor that was only open, carry on. Typing in Paste a list is such a change, and only opening it isn't.
- A settled amount or a meal whose form was opened before a rewrite is refused too.
