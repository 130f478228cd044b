# Reviews

## 2027-01-08, of 839ec81
Unless a case says otherwise, it starts from the ticket's Bean chili, which serves 2.

### Bugs, worst first
**1. Paste a list misreads ordinary lines, and Cook for and Rewrite then give wrong amounts.** In the editor, paste these, save, and set Cook for to 6.

| Pasted | Right for 6 | Shown for 6 |
|-|-|-|
| `180°C` | 180 °C | 540 °C |
| `40 minutes` | 40 minutes | 120 minutes |
| `25 min baking` | 25 minutes | 75 min baking |
| `1 and 1/2 cups milk` | 4½ cups | 3 and 1/2 cups milk |
| `1 1⁄2 cups flour`, with the fraction slash U+2044 | 4½ cups | 3 1⁄2 cups flour |
| `1 lb 2 oz beef` | 3 lb 6 oz | 3 lb 2 oz beef |
| `2 to 3 tsp cumin` | 6 to 9 tsp | 6 to 3 tsp cumin |
| `2 cups rice`, with a no-break space after the 2 | 6 cups | 2 cups rice |

README.md says that times and heat never scale, and NOTES.md that ingredients are multiplied by the batch. A line that can't be read could fairly be flagged instead. But nothing warns of these, and at Serves each has the words that were pasted. The only sign is how the editor's fields and the list's columns split them. Rewrite for 6 then saves the wrong amounts as the recipe's own.

**2. Lines that were pasted before a rewrite are saved after it, at the old size.** Bo opens the editor, presses Paste a list, and types `1 tsp Cumin`. Ann rewrites the recipe for 6. Bo presses Add these, and then Save the recipe twice. His edit was begun before the rewrite, so it should be refused with the reason, as in the ticket's case 7. Instead the first press gets the general "this has changed since you opened it", with no mark on Cumin, and the second is accepted. The recipe for 6 has 1 tsp of cumin, a third of what he meant.

**3. A meal's page shows an unscaled method beside scaled ingredients, and doesn't say so.** Make the method "Add 200 ml of water.", record a meal for 6, and open it. NOTES.md says that at any batch but 1, a line above the method says that its amounts aren't scaled. The page has 1200 g of beans, 200 ml of water and no such line. After a rewrite for 4 it even says "All the amounts here are for this meal's pot."

### For the owner to decide
README.md or NOTES.md names each of these gaps. I tried them, and each could hurt a user.

- **Rounding can bring back an amount that both rejected.** Write the chili as ⅓ tsp, cook it for 6 with 1 tsp, and have both call that too much. The app suggests 0.999 tsp for 6, and ⅓ tsp for 2, since "nothing rules it out". No rewrite is needed for that. NOTES.md's open question is the same thing: if ⅓ tsp for 2 was too little, rewriting for 6 changes the suggestion from 1½ tsp to 1 tsp.
- **Another unit starts with no verdicts.** Both call 2 tsp too much. Replace the line with Chili, 1 tbsp, and the app suggests 1 tbsp, which is 3 tsp, since "nothing rules it out".
- **Retyping a recipe for a bigger pot keeps the old verdicts.** Both call 2 tsp for 2 too much. Triple the amounts in the editor and set Serves to 6, and the app suggests 1 tsp for 6, where a rewrite would leave 3 tsp.
- **Typing over a tasted line hands on its verdicts.** Type Sugar over Chili, and Sugar has the chili's ranges. The editor's reminder is all that stops it.
- **A wrong partner is there for good.** If someone accepts an invitation that went to a mistyped address, they can't leave or be removed, and the real partner can't be invited.
- **A stranger can hold up everyone's saves.** A new account recorded 1,000 meals of a 100-line recipe in 8 seconds. One edit of that recipe then kept another user's save waiting for 1.5 seconds.

### What I tried that held
- The built server, with its page in Chromium, against a model in exact fractions: 40 random recipes with meals, corrections of Serves and 109 rewrites. All 4,710 answers, at sizes from 1 to 24, obeyed the verdicts, and said that no amount fits just when none does. Each rewrite saved what its confirmation listed.
- An editor that meets a rewrite while it's offline, closed, reloaded or in conflict with another edit, and a second rewrite after Drop my changes. Meal and Settle forms that are reloaded across a rewrite.
- Lost replies and a killed server during a rewrite, a verdict that's changed while the first is delayed, both partners recording one dinner, and settling while a confirmation is open.
- A stranger and a relative calling the partners' exports, and a relative's open page when they're removed or the recipe is put away.
- 100 lines that were each judged at 20 meals. The page opened in 2 seconds and changed size in half a second, and the suggestions were the same after a kill and a restart.

I didn't try books from earlier versions, or real mail.

## 2027-01-08, a second look, of 2dbd8e2
The code is the same as in the review above, so its three bugs are still open. These cases start from Bean chili too, and were seen in the built server, with its page in Chromium 156.

### Bugs, worst first
**1. A meal's page suggests twice what the recipe does for the same number, and nothing says why.** Both call 1 tsp of chili too little at one meal for 2, and 2 tsp too much at the next. The pot really feeds four, so Bo corrects Serves to 4, and Ann rewrites the recipe for 2. The recipe's page now says "Next time, try ¾ tsp for 2", between ½ and 1 tsp. The second meal's page says "Next time, try 1½ tsp for 2", with "Ranges for 2" between 1 and 2 tsp.

Next time they'll cook the recipe's pot for 2, where 1½ tsp is half as much again as what both called too much. Settle warns against it. NOTES.md has a meal's page keep its own batch, so the page should say that it means another pot. It does say so after the correction, in "All the amounts here are for this meal's pot", but that sentence is gone after the rewrite.

**2. A draft from the release before is saved after a rewrite, at the old size.** Run 0557381, the last release without Rewrite. Bo opens the editor, adds Cumin, 1 tsp, and closes the tab without saving. Start today's server on the same data and port. Ann rewrites the recipe for 6, and Bo opens the editor and presses Save the recipe.

It should be refused with the reason, as in the ticket's case 7, and NOTES.md says "even from a draft that's opened later". Instead the editor says only "You typed this earlier", and the first press is accepted. The recipe for 6 has 1 tsp of cumin, a third of what he meant. The same happens if his tab stays open and he reloads it, and with a draft from 2f00a2f. A draft that today's page began is refused.

**3. An address whose domain isn't ASCII can invite the wrong person, or lock its owner out.** NOTES.md says that an invitation is to any address that could create an account, in any script, and that whoever has confirmed that address finds it.
- Ann types `uwe@straße.de` under A relative's email. It should go to that address. It's listed and mailed as `uwe@strasse.de`, which is another domain. An account at that one accepted it and listed the recipes, and the account at `uwe@straße.de` had no invitation.
- Join as `fox@müller.de`, and then type that address and the right password in Chromium. It should sign in, but says "Those details don't match an account", and Forgot your password sends no mail.

I made the accounts at `straße.de` and `müller.de` by calling `account/join` with the address as it's typed, since Chromium changes it before sending. I had no other browser to try.

### For the owner to decide
README.md or NOTES.md names the first four of these gaps. I tried each, and each could hurt a user.

- **A bigger pot's time can end the search at every size.** Both call 45 minutes for 2 too much, and 50 minutes for 12 too little, which may both be true. The app then says "No amount fits all your verdicts", for 2 and for 12.
- **A time or heat that has no unit in the list is scaled.** Press Add a time or heat, and enter Gas mark, 4, with no unit. Cook for 6 lists "12 Gas mark" among the ingredients. There's no unit for seconds or a tin's size either.
- **An upgrade can move verdicts to another line, with no notice.** In 05974f0, both call 1 tsp of Chili too much. Rename it Chili flakes, and add a new Chili in tsp. The flakes' suggestion was ½ tsp. After the upgrade it's the rejected 1 tsp, since "nothing rules it out".
- **Relatives cook the amount that both rejected.** Both call the written 1 tsp too much, and a relative reads "1 tsp Chili, Still being adjusted". Unticking Still adjusting leaves that 1 tsp as the recipe's plain amount for everyone, without the warning that Settle gives.
- **A stray click loses what's typed in a dialog.** Type some lines in Paste a list, and click beside it. It closes without asking, and is empty when it's opened again, though a reload does quote the text. The meal and Settle forms close in the same way.

### What I tried that held
- Books saved by five earlier releases (57645cc, b243ecd, 05974f0, 2f00a2f and 0557381), each with 250 random histories of edits and 588 meals. Every meal and verdict came through. From the last two, so did every suggestion. From the first three, 30 to 35 recipes changed, and those that I read follow README.md's rules on names.
- Mail through an SMTP relay on the loopback address: codes, reset links, and invitations with accents and emoji. A refused address and 20 deferred ones didn't delay other mail.
- Both partners editing at once, with no rewrite: amounts, units, the method, and added, removed, moved and settled lines. I tried each with the editor open, reloaded and closed, and nobody's saved change was lost.
- One browser that both partners sign in to, Back after signing out, resetting and changing a password, and a relative who becomes the partner with the page open.
- A relative's connection while a meal is recorded and judged, which is sent nothing.
- Printing a four-page recipe, printing in dark mode, a phone's width, four other locales, Honolulu's time zone, odd dates, double clicks, searching, and removing a meal from a table's last page.
- Ten years of daily meals of one recipe, judged by both. Its page opened in about 2 seconds, and a change of size or a rewrite took under 1.
- A second server on the same data, which is refused, and a store that's cut short, which starts with what's left and logs a warning.

I didn't try other browsers, a relay with TLS or a login, or the backup script.
