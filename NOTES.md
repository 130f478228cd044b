# Notes

## Rules that always hold
Who may do what:

- Anyone can create an account and start a book, and is then one of its partners.
- A **partner** sees everything in the book. Only partners write its recipes, record meals, give verdicts, settle amounts, and invite or remove people. A book has at most two, and neither ever leaves or is replaced.
- A **relative** reads the recipes, and can leave. They change nothing else, never see anyone's email address, and at every size learn nothing about meals, verdicts or suggestions.
- **Anyone else** sees nothing of a book, except that an invitation shows its title and who sent it. Nobody gets in without one from a partner, and there's no administrator.

What must never go wrong:

1. At every size, a line's suggestion is above every amount that either partner called too little, and below every one that either called too much. That includes every verdict given under its name and unit in that recipe, whatever was edited or rewritten since. Ingredients are compared in exact proportion, and times and heat as they are.
2. The app says that no such amount exists when there is none at the size shown, and only then.
3. Nobody can give, change or remove another person's verdict, not even by removing its meal.
4. A recorded meal never changes, and nor does its number or its batch. Nothing that's done to a recipe touches a meal or a verdict.
5. No edit parts a line from its verdicts: it keeps them when it's renamed or moved, and its unit can't change once it's tasted. No verdict counts toward two lines.
6. A valid meal or verdict is accepted, and saved as it was sent. So is an edit that's accepted.
7. A rewrite saves exactly the amounts that its confirmation listed, or nothing, and one confirmation never scales a recipe twice.
8. Pasting never gives a line an amount while leaving a digit or fraction in its name.
9. A meal's page and the recipe's never suggest different amounts "for" the same number.

## Other rules that you'd notice
Suggestions:

- An amount is from 0 to 9999, to a thousandth of its unit. A third is 0.333, so ⅓ tsp for 2 is a little less than 1 tsp for 6.
- "Right" doesn't narrow a range. Verdicts don't expire, but each partner can change or take back their own. Until the partner joins, suggestions go by the founder's alone.
- An overlap with only one end has no middle. Unless both called one proportion right, the app then suggests an amount that one of them did, or else the recipe's own. Failing those, it goes a modest step past the end.
- The 2% that keeps a written ingredient from being suggested is of the rejected amount, in proportion to the written pot, and exactly 2% or a thousandth counts. Middles, amounts called right, times and heat may be that close.
- The amount as it's written decides that, alike at every size, and not what Cook for rounds it to. If ⅓ tsp for 2 was too little, a written 0.34 tsp is suggested, though it shows as 1 tsp for 6.
- A middle is rounded to a kitchen measure, such as ¼ tsp or 5 g, at the size shown, and to a finer one as the overlap narrows. An amount that was called right, or the recipe's own, is rounded only as far as still fits, and isn't suggested where it's past 9999 or only 0 fits.
- A partner's list of ingredients shows the suggestions in place of the written amounts.
- The end of a range is shown to the thousandth. It can pass 9999 at a larger size, and past 576 times that a chart shows “5759424+”.
- A mark or a warning about another batch tells what was really used, and for how many.

Settling:

- A settled amount is for the number that the recipe serves. It may go against a verdict, since it's the way out when no amount suits both, but the app first says whose verdict it goes against, in proportion.
- It shows who settled it, until someone edits it. A rewrite isn't an edit, and nor is removing it and typing it in again in one save. Either partner can start adjusting it again, and its earlier verdicts still count.

Recipes:

- A recipe is never deleted. A partner can put it away, which hides it from relatives, and bring it back.
- A recipe has up to 100 lines. One that's being adjusted needs an amount to start from.
- A pasted number and unit with no name are read as that, and the cook fills in the name. Any kind of space is a space, the fraction slash is a slash, and min, mins, hr, hrs and lbs are units.
- A pasted number also gets no amount before deg, sec, secs, a degree sign that isn't read as a unit, or a time or heat that has more attached to it, as in `25 minutes, covered`.
- The editor says that a line won't be scaled if it has no amount and a digit or fraction in its name, however it was entered. It can still be saved.

The rule on names:

- Within its recipe and its unit, a tasted line **owns** each name that it was tasted under, and the name that it has now or had when it was removed. Names are compared without regard to case or the spaces around them.
- So a name is free again once its line is renamed without having been tasted under it, even in the same save, or once those meals are removed.
- An untasted line that takes an owned name while the owner is out of the recipe becomes that line, with all of its verdicts, however long ago it was removed.
- Any other save that would put a line under a name that another owns is refused. The message stands beside that line, says what the owner is called now, and suggests a name such as “Chili, to garnish”.
- A line that's being adjusted can't share its name and unit with another, so a settled line can't be adjusted again while it does. Lines that are neither adjusted nor tasted may.

In a book from before that rule:

- A line that took another's place has all of that one's verdicts. Verdicts that counted toward several lines count toward the one that they were given on if it's there, or else the first that took them.
- A line that's being adjusted under a name that another was tasted under has that name's verdicts in place of the other, until it's renamed. So if two lines were tasted as Chili, renaming both gives each its own again.
- Of two lines that are adjusted under one name, only the first gets a suggestion, and the second asks for a name of its own. The recipe can still be cooked, but an edit has to leave no adjusted or tasted line sharing a name.

Meals:

- Whoever records a meal is its cook. They can remove it, unless their partner has a verdict on it.
- Today, the last day that a meal can be for, goes by the earliest time zone. A meal that's already saved for a day before 1900 can still be judged.
- A meal is a repeat if its recipe, day, number and amounts are another's, and the recipe hasn't changed in between. A rewrite is a change, but an edit that rounding hides at that size isn't.
- A meal is recorded for a number of people, starting from Cook for, with what really went into that pot. Changing the number refills the amounts that the cook hasn't typed.
- Wherever a meal's verdicts are listed, a missing one says whose it is. A partner is reminded of theirs on the book's last three meals, and can still judge older ones.
- A meal's page lists its ingredients, ranges and suggestions at its own batch. If Serves has been corrected so that this isn't the recipe's pot for that number, the page says why. Its ingredients' suggestions and ranges are then "for this meal's pot", while times and heat keep the number.

Sizes:

- A recipe **serves** from 1 to 24, and starts at 2. Recipes and meals from before sizes are for 2.
- **Cook for** follows Serves until it's set, and saves nothing. The **batch** is that divided by Serves, and printing follows it. Above a batch of 1, the page says that a bigger pot may take longer.
- At any batch but 1, a recipe's page or a meal's says above the method, in print too, that the method's amounts aren't scaled. A meal goes by what the recipe served that day.
- A scaled amount is rounded to a kitchen measure or a third if one is within 2%, and otherwise to the nearest thousandth but 0. An everyday measure, such as ⅛ tsp or 1 g, comes before a finer one.
- When a size is refused, on the page or for a meal, the message names the line that would pass 9999. The page goes back to the last size that was entered and accepted, or else to Serves, and says which.

Rewriting:

- While the size shown differs from Serves, a partner can rewrite the recipe for it, even one that's put away. The button isn't printed.
- Its confirmation lists each ingredient that has an amount, as written now and afterward, and reminds them to look over the method. It stays as it opened, and is refused if the recipe has changed or been rewritten since, even there and back.
- Each written amount is rounded as Cook for does it, and is the recipe's own from then on. So it and the suggestion can change: 100 g for 3, rewritten for 1, is then 99 g for 3. Verdicts are never rounded, and each still counts for the pot that it was given on.
- A change to the lines or to Serves that was begun before a rewrite is refused after it, even from a draft that's opened later. The editor says why, and offers to drop just those changes. Typing in Paste a list begins such a change, but opening it, opening the editor and other edits don't.
- A settled amount or a meal whose form was opened before a rewrite is refused too.

Books and people:

- One person can keep or read several books. A book can be thrown away only while it has no recipe, and nobody else is in it or invited.
- An invitation is to any email address that could create an account, in any script. Whoever has confirmed that address, in capitals or not, finds it on their bookshelf, and accepts or declines. It lasts until then, or until a partner withdraws it or removes that person as a relative.
- Only one person at a time can be invited as a partner. A relative can be, and stops being a relative on accepting.
- Each invitation is also mailed, and one person can send 20 in a day. In the mail, each control character or mark of text direction in the book's title or the sender's name is a space.
- Inviting, joining, signing in and resetting a password use the address that was typed, without the spaces around it. straße.de isn't strasse.de. Family lists an invitation as it was typed, and a relative as they joined, in lower case.
- Typing fox@müller.de also finds an account that's saved as fox@xn--mller-kva.de, and can't create a second one. If both forms already have an account, the password says which, and otherwise the typed form comes first.
- Signing in also tries the address that Chromium used to send for what's typed, such as uwe@strasse.de for uwe@straße.de, with the same password. No mail goes there.
