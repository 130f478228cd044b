# Notes

## Open questions
The brief leaves these open. Each says what the app does until the owner decides otherwise.

- **When is a new line the same ingredient as an old one?** When the old one has been removed, and they have the same unit and name. The app guesses, and the alternative is for the editor to ask. A wrong guess can't be undone, and goes one of two ways:
  - A line gets verdicts that weren't about it, so the app may say that no amount fits. That happens to a garnish when the line whose name it has, or once had, is removed. It also happens when two lines of one name are replaced and can't be told apart.
  - A line goes without its verdicts, so the app may suggest an amount that was called too much. That happens when Chili is typed over with Cumin and a new Chili is added, since it looks like a renaming. It can happen to a line that's retyped in a later save, if another has read just like it and a third has its old name.

## Rules that always hold
Who may do what:

- Anyone can create an account and start a book, and is then one of its partners.
- A **partner** sees everything in the book. They write recipes, record meals, give their own verdicts, settle amounts, and invite or remove relatives.
- A **relative** reads the recipes, and can leave. They change nothing else, and never see a meal, a verdict, a suggestion or anyone's email address.
- **Anyone else** sees nothing of a book, except that an invitation shows its title and who sent it. There's no administrator.

What must never go wrong:

1. A suggestion is above every amount that either partner called too little, and below every amount that either called too much.
2. The app says that no such amount exists when there is none, and only then.
3. Nobody can give, change or remove another person's verdict, not even by removing its meal.
4. A recorded meal never changes. Editing a recipe, settling an amount or putting a recipe away touches no meal and no verdict.
5. Only a book's partners change its recipes, record its meals and give verdicts on them.
6. A book has at most two partners, and neither ever leaves or is replaced.
7. Nobody gets into a book without an invitation from one of its partners.
8. No edit parts a line from its verdicts, or changes the unit that they were given in. For a line that is replaced, see the open question above.
9. A valid meal or verdict is accepted, and saved as it was sent.

## Other rules that you'd notice
- An amount is from 0 to 9999, to a thousandth of its unit. "No such amount" means none of those.
- "Right" doesn't narrow a range. But once both partners have called the same amount right, and nothing rules it out, that amount is suggested in place of the middle.
- An overlap with only one end has no middle. The app then suggests an amount that someone called right, or else the recipe's own, if that's still in range. Otherwise it goes a modest step past the end.
- Verdicts don't expire. Someone whose taste has changed can change or take back their own.
- Verdicts don't follow a recipe that's doubled. Amounts are compared as they are, so twice the beans gets the same suggestion for the chili.
- A middle is rounded to a kitchen measure, such as ¼ tsp or 5 g, and to a finer one as the overlap narrows.
- An invitation is to any email address that could create an account, in any script. Whoever has confirmed that address, in capitals or not, finds it on their bookshelf, and accepts or declines. It lasts until then, or until a partner withdraws it or removes that person as a relative.
- Each invitation is also mailed. One person can send 20 in a day. In the mail, each line break or other control character in the book's title or the sender's name is a space, and so is a mark that changes the direction of text.
- Only one person at a time can be invited as a partner. A relative can be, and then stops being a relative.
- One person can keep or read several books. A book can be thrown away only while it has no recipe, and nobody else is in it or invited.
- There's no limit on books, recipes or meals.
- A recipe is never deleted. A partner can put it away, which hides it from relatives, and bring it back.
- A recipe has up to 100 lines. One that's being adjusted needs an amount to start from.
- Whoever records a meal is its cook. It can be for any day up to today, going by the earliest time zone.
- The same recipe can't be recorded twice for one day with the same amounts, unless it has changed in between.
- The cook can remove a meal that was a mistake, unless their partner has a verdict on it.
- Verdicts follow a line through renaming and reordering. While that line is in the recipe, another with its name, or its old name, starts with none.
- A line that's typed in again, with the same name and unit, is the same line. That holds in the save that removes it, and later for the last 100 removed lines, unless it could as well be another. Lines of one name are told apart by their amounts, and then by their order.
- Otherwise, when a line is removed, its verdicts pass for good to each line that has its unit and a name that it has gone by, whether that line was added before or after. They don't pass to a line that was at the same meal under that name, such as a garnish, nor to any more lines while one that took them has another name.
- A line that has been adjusted at a meal can't trade names with another in the same unit, in one save. If both were at that meal, it can't over several saves either.
- Once a line has been adjusted at a meal, or has taken the place of one that was, its unit can't change. A new line in another unit starts with no verdicts.
- A recipe remembers up to 2,000 new names and handovers of its tasted lines. Past that it can still be cooked, judged and settled, but not edited.
- Until the partner joins, suggestions go by the founder's verdicts alone.
- A partner is reminded of missing verdicts on the book's last three meals. They can still judge older ones.
- A settled amount may go against a verdict, since it's the way out when no amount suits both. The app first says whose verdict it goes against.
- A settled amount shows who settled it, until someone edits it. Either partner can start adjusting it again, and its earlier verdicts still count.
- In the list of ingredients, partners see the suggested amount and relatives see the written one.
