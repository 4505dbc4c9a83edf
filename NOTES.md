# Notes

## Open questions
- **Does an amount that's put back after its deadline take back her answers?** Today it does, since the Cupboard then shows none. So if she had 4 eggs until Monday, and says on Tuesday that she didn't use the list that bought more, she's asked about eggs again.

## Rules that must always hold

| Who | May | May not |
|-|-|-|
| A visitor | Sign in or join | See anything else |
| A shopper | Read the recipes. Fill her own basket, answer its questions, save it as final, and tick off or delete her saved lists. See and correct what's remembered of her cupboard | Change a recipe or an ingredient, or see anyone else's basket |
| An editor | Shop, and add, change and remove recipes and ingredients | See or change anyone else's basket, or see people's addresses |
| An admin | Edit, and invite people, give roles and disable accounts | See or change anyone else's basket |

1. **Nobody runs short.** The stock that she has confirmed, plus the packs on her list, covers every dinner that she has chosen. Stock that she hasn't confirmed, under the ingredient's present name, counts as nothing.
2. **Nobody overpays.** For each ingredient, no other combination of whole packs covers what's missing for less.
3. **No question is pointless.** The cupboard is only asked about when a yes would change what she buys, and never about something that her answers have settled.
4. **The question that could save the most comes first.**
5. **A basket is private.** Only its shopper can see or change it, or tell what's in it. Nobody else learns anything of her lists or ticks, even on a device that they share.
6. **A final basket never changes.** Its dinners, recipes, packs and prices stay as they were when she saved it, whatever an editor does. She can still delete it.
7. **Only editors change recipes and ingredients.**
8. **An ingredient has one unit, for good,** and at least one pack.
9. **A recipe's ingredients all exist,** so one that a recipe uses can't be removed.
10. **She's never asked about something that one of her recent lists needs without being told to leave that out.** Her recent lists are those that she saved less than 336 hours ago and hasn't deleted. An ingredient that's removed and added again is a new one, which they don't need.
11. **While she stays signed in, a poor signal never undoes a tick or an untick that her list has shown,** whichever tabs are open. A page that's still loading takes no press, and doesn't yet show her unsent ones.
12. **Her list never counts on a remembered amount until she has seen it and confirmed it for this basket.** It's the same basket until she saves it, even if she takes every dinner out.
13. **A leftover that a saved list uses up is never offered again,** unless she enters it or says that she didn't use that list.
14. **What's remembered is as private as her basket.**
15. **A suggestion for a sold-out pack, with the stock that she confirmed for that list, covers her dinners.**
16. **No other way to do without that size costs less.**
17. **Once she has corrected an amount, her basket counts on no more than that until she answers again.**
18. **No invitation can be accepted once its known sender has been demoted or disabled.**

## Other rules that a user would notice
- Anyone may join, as a shopper. An admin makes editors.
- Prices are in pounds. An ingredient is measured in grams or millilitres, or is counted.
- A shopper has one basket at a time. Saving it as final empties it, along with her cupboard answers, since those dinners will use that stock.
- A basket has each recipe once. Choosing or cooking it again replaces its servings.
- Until it's saved, a basket follows the editors' changes. If one changes the list just as she saves it, nothing is saved, and she's asked to look again.
- If an editor removes a recipe that's in her basket, she's told, and can't save until she has taken it out.
- She can save with questions unanswered. The list then buys what she hasn't confirmed.
- An ingredient's amounts are scaled to her servings and added up exactly. Only the total is rounded up, to a whole gram, millilitre or item.
- Of two combinations that cost the same, the one that leaves less over is bought.
- A leftover is what she has confirmed, plus what she buys, less what the dinners need.
- Every question could save money. One that could change the packs, but not the price, isn't asked.
- Her answers about an ingredient count for a week from the first of them. After that she's asked again.
- If an ingredient is renamed, even to mend a typo, answers that were given under the old name no longer count, and she's asked again.
- She can answer yes, no or none, or give an exact amount, which replaces her earlier answers about that ingredient. She can also take those back, and be asked again.
- If her recent lists need an ingredient, under any name, the question, "I have none" and the box for an exact amount all say "to spare". She's told the sum of those lists' needs, including what they took from her cupboard.
- An answer to a question that her basket is no longer asking is refused. So is one that was shown before her recent lists' need for it changed.
- She may have a remembered amount to spare of each ingredient. By itself it changes no list and settles no question. Her **best guess** is that amount, if there is one and her answers allow it. Otherwise it's what she has confirmed.
- Saving a list sets each of its ingredients' amounts to her best guess, plus what it buys, less what it needs, up to 1,000,000. Zero means no amount. Lists that were saved before amounts were remembered add nothing.
- Deleting a list leaves the amounts alone, unless she ticks "I didn't use this list". Then each that nothing has set since goes back to her best guess at that save, as if the list had bought and needed none. Entering an amount, removing one and saving another list that has the ingredient all count as setting it. So if she didn't use two lists that share an ingredient, its amount only goes back to her best guess at the later save.
- If she enters or removes an amount, or "I didn't use this list" puts one back, and it's less than the stock that she has confirmed, her answers about that ingredient are taken back, as by "Ask again". Otherwise they stay, also when an amount passes its deadline. An entry does that to answers under an earlier name too, but an amount that's put back only does it to those under its own name.
- An amount counts only under the name that it was set for, and goes if its ingredient is removed.
- An editor may give an ingredient "Keeps for", from 1 to 365 days of 24 hours. Left empty, that's 3 for meat and fish, 10 for fruit and veg, dairy and bakery, and 180 for other aisles. An amount is forgotten that long after it's set. Later edits to the ingredient don't move its deadline. Nor does a list that buys none of it, even if her answers didn't allow the amount.
- An amount that has been forgotten, or whose ingredient has gone, stays in the saved data until she next saves a list or enters an amount, and for as long as "I didn't use this list" could put it back.
- The Cupboard screen shows what's remembered, even with an empty basket, by aisle and with each deadline. She can remove an amount, or enter one from 0 to 1,000,000 for any ingredient, even one that no recipe uses. That gives it a new deadline, and answers no question. It's refused if the ingredient has been renamed or removed since she saw it.
- A single question says what we expect her to have when her best guess is a remembered amount.
- "Check them all at once" opens a sheet, with a row for each ingredient left to check, in the questions' order. A row gives the need, the most that it could save, any need of her recent lists, and a box for what she has to spare. Until she types in it, the box has her best guess, or is empty if that's zero.
- "Confirm these" records each filled box as an exact answer. "Confirm these, and I have none of the rest" also records none for each empty row that she was shown. Enter in a box confirms nothing.
- The sheet is all or nothing. A bad amount is marked on its row. If a row to be recorded is no longer being asked about, or its name or recent need has changed, she's asked to look again. Such a row starts afresh, and her other typing stays. She's also asked once if a row to be recorded appeared, or its best guess changed, while the sheet was open.
- What she types in the sheet goes when it's closed or the page is reloaded, so that it can't come back for another basket.
- Once the page has loaded, a tick or an untick shows at once, and stays on her device until it has been sent, from whichever screen is open. Meanwhile one line on its list says that there are ticks still to be sent. Those for a deleted list are dropped. One that has been sent stays on the device too, for her other tabs, until she signs out or sends another over 30 days later.
- Only the items that she pressed are sent. If two devices press the same item, the last to reach the server stands. A press whose reply was lost doesn't count again when it's resent, unless that's over a day later.
- With no signal, Back still shows the list that she opened last, as long as she hasn't reloaded the page.
- On a saved list's Shopping tab, each item that isn't ticked has a "Sold out?" button. It shows a suggestion for each pack size that the item buys, smallest first, even with no signal. Pressing it again hides them, and so does a tick from any device, after which an untick brings back just the button. It never ticks anything, and neither it nor the suggestions are printed.
- A suggestion replaces all of the item's packs, and uses no pack of the sold-out size, at any price. It covers the item's need, less the stock confirmed for that list. It gives that size, the packs to buy, their cost, how much more that is than the item's, and the leftover, or else says "There's no other size."
- Suggestions go by the pack sizes and prices of the moment when the list was saved, so an editor's changes don't alter them. They're only advice, and nothing is recorded. A list that was saved before there was such a button goes by today's packs and prices, and says so.
- "Cook these again" adds a saved list's dinners to her basket, with today's recipes and prices. If they don't all fit, none is added.
- A basket holds up to 14 different dinners, each for 1 to 12 people. A recipe has up to 30 ingredients, each from 0.01 to 5,000 of its unit, and an ingredient has up to 6 pack sizes. A shopper keeps up to 500 saved lists.
- A shopper has no quota, and only those limits hold her. Her 500 lists take about 15 MB of memory with the sample's recipes, and 400 MB with the largest.
- **The largest baskets can slow everyone down.** Planning a basket takes about a millisecond with the sample. With 14 recipes of 5 kg a head for every ingredient it takes up to 0.8 seconds, again every 2 seconds for each open page, twice over while its sheet is open, and a save or a sheet's confirmation, even a refused one, holds up everyone's changes for that long. Others could notice the delay, and infer that someone has such a basket. Smaller limits on recipes, or joining by invitation, would narrow all of that.
- An editor's unsaved recipe or ingredient stays on their device, even through a sign-out, until they save, cancel or discard it.
- On the Cupboard screen and in a recipe's form, an ingredient whose whole name has been typed, ignoring capitals, is offered first, so Enter picks it unless she has moved to another. A recipe's form doesn't offer those that it already has.
- A recipe isn't saved while an ingredient's name is typed in its form but hasn't been added.
- An ingredient can't be added or renamed with another's name, ignoring capitals, the kind and number of spaces between words, and U+200B to U+200D, U+2060 and U+FEFF. A name of only those characters and spaces is refused as empty, and so is such a name for one. An ingredient that already has such a name keeps it, and can be changed in every other way.
- An admin can withdraw an invitation until it's accepted. Its link then stops working, nothing is kept of the person's name, and its address is free to join with, as a shopper.
- When an admin is demoted or disabled, each unaccepted invitation that they were the last to send is withdrawn, for good. Changing an invited person's role doesn't count as sending it, and nor does "Forgot your password?".
- The sample dinners can only be loaded while there are no ingredients.
