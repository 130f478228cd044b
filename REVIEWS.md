# Reviews

## 2027-01-08, of 839ec81
Unless a case says otherwise, it starts from the ticket's Bean chili, which serves 2.

### Bugs, worst first
**1. Paste a list misreads ordinary lines, and Cook for and Rewrite then give wrong amounts.** In the editor, paste these, save, and set Cook for to 6.

| Pasted | Right for 6 | Shown for 6 |
|-|-|-|
| `180°C` | 180 °C | 540 °C |
| `40 minutes` | 40 minutes | 120 minutes |
| `25 min baking` | 25 minutes | 75 min baking |
| `1 and 1/2 cups milk` | 4½ cups | 3 and 1/2 cups milk |
| `1 1⁄2 cups flour`, with the fraction slash U+2044 | 4½ cups | 3 1⁄2 cups flour |
| `1 lb 2 oz beef` | 3 lb 6 oz | 3 lb 2 oz beef |
| `2 to 3 tsp cumin` | 6 to 9 tsp | 6 to 3 tsp cumin |
| `2 cups rice`, with a no-break space after the 2 | 6 cups | 2 cups rice |

README.md says that times and heat never scale, and NOTES.md that ingredients are multiplied by the batch. A line that can't be read could fairly be flagged instead. But nothing warns of these, and at Serves each has the words that were pasted. The only sign is how the editor's fields and the list's columns split them. Rewrite for 6 then saves the wrong amounts as the recipe's own.

**2. Lines that were pasted before a rewrite are saved after it, at the old size.** Bo opens the editor, presses Paste a list, and types `1 tsp Cumin`. Ann rewrites the recipe for 6. Bo presses Add these, and then Save the recipe twice. His edit was begun before the rewrite, so it should be refused with the reason, as in the ticket's case 7. Instead the first press gets the general "this has changed since you opened it", with no mark on Cumin, and the second is accepted. The recipe for 6 has 1 tsp of cumin, a third of what he meant.

**3. A meal's page shows an unscaled method beside scaled ingredients, and doesn't say so.** Make the method "Add 200 ml of water.", record a meal for 6, and open it. NOTES.md says that at any batch but 1, a line above the method says that its amounts aren't scaled. The page has 1200 g of beans, 200 ml of water and no such line. After a rewrite for 4 it even says "All the amounts here are for this meal's pot."

### For the owner to decide
README.md or NOTES.md names each of these gaps. I tried them, and each could hurt a user.

- **Rounding can bring back an amount that both rejected.** Write the chili as ⅓ tsp, cook it for 6 with 1 tsp, and have both call that too much. The app suggests 0.999 tsp for 6, and ⅓ tsp for 2, since "nothing rules it out". No rewrite is needed for that. NOTES.md's open question is the same thing: if ⅓ tsp for 2 was too little, rewriting for 6 changes the suggestion from 1½ tsp to 1 tsp.
- **Another unit starts with no verdicts.** Both call 2 tsp too much. Replace the line with Chili, 1 tbsp, and the app suggests 1 tbsp, which is 3 tsp, since "nothing rules it out".
- **Retyping a recipe for a bigger pot keeps the old verdicts.** Both call 2 tsp for 2 too much. Triple the amounts in the editor and set Serves to 6, and the app suggests 1 tsp for 6, where a rewrite would leave 3 tsp.
- **Typing over a tasted line hands on its verdicts.** Type Sugar over Chili, and Sugar has the chili's ranges. The editor's reminder is all that stops it.
- **A wrong partner is there for good.** If someone accepts an invitation that went to a mistyped address, they can't leave or be removed, and the real partner can't be invited.
- **A stranger can hold up everyone's saves.** A new account recorded 1,000 meals of a 100-line recipe in 8 seconds. One edit of that recipe then kept another user's save waiting for 1.5 seconds.

### What I tried that held
- The built server, with its page in Chromium, against a model in exact fractions: 40 random recipes with meals, corrections of Serves and 109 rewrites. All 4,710 answers, at sizes from 1 to 24, obeyed the verdicts, and said that no amount fits just when none does. Each rewrite saved what its confirmation listed.
- An editor that meets a rewrite while it's offline, closed, reloaded or in conflict with another edit, and a second rewrite after Drop my changes. Meal and Settle forms that are reloaded across a rewrite.
- Lost replies and a killed server during a rewrite, a verdict that's changed while the first is delayed, both partners recording one dinner, and settling while a confirmation is open.
- A stranger and a relative calling the partners' exports, and a relative's open page when they're removed or the recipe is put away.
- 100 lines that were each judged at 20 meals. The page opened in 2 seconds and changed size in half a second, and the suggestions were the same after a kill and a restart.

I didn't try books from earlier versions, or real mail.
