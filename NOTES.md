# Notes

## Rules that must always hold

| Who | May | May not |
|-|-|-|
| A visitor | Sign in or join | See anything else |
| A shopper | Read the recipes. Fill her own basket, answer its questions, save it as final, and tick off or delete her saved lists. See and correct what's remembered of her cupboard | Change a recipe or an ingredient, or see anyone else's basket |
| An editor | Shop, and add, change and remove recipes and ingredients | See or change anyone else's basket, or see people's addresses |
| An admin | Edit, and invite people, give roles and disable accounts | See or change anyone else's basket |

1. **Nobody runs short.** The stock that she has confirmed covers every dinner that she has chosen, with the packs on her list, or with those suggested for one that's sold out. Stock that she hasn't confirmed, under the ingredient's present name, counts as nothing.
2. **Nobody overpays.** For each ingredient, no other combination of whole packs covers what's missing for less. Nor does any other way to do without a sold-out size cost less than the suggestion.
3. **No question is pointless.** The cupboard is only asked about when a yes would save her money, and never about something that her answers have settled.
4. **The question that could save the most comes first.**
5. **Her shopping is private.** Only she can see or change her basket, her lists, her ticks and what's remembered, or learn anything of them, even on a device that she shares.
6. **A final basket never changes.** Its dinners, recipes, packs and prices stay as they were when she saved it, whatever an editor does. She can still delete it.
7. **Only editors change recipes and ingredients.**
8. **An ingredient has one unit, for good,** and at least one pack.
9. **A recipe's ingredients all exist,** so one that a recipe uses can't be removed.
10. **She's never asked about something that one of her recent lists needs without being told to leave that out.** Her recent lists are those that she saved less than 336 hours ago and hasn't deleted. An ingredient that's removed and added again is a new one, which they don't need.
11. **While she stays signed in, a poor signal never undoes a tick or an untick that her list has shown,** whichever tabs are open.
12. **Her list never counts on a remembered amount until she has seen it and confirmed it for this basket.** It's the same basket until she saves it, even if she takes every dinner out.
13. **A leftover that a saved list uses up is never offered again,** unless she enters it or says that she didn't use that list.
14. **Once she has corrected an amount, her basket counts on no more than that until she answers again.**
15. **No invitation can be accepted once its known sender has been demoted or disabled.**

## Other rules that a user would notice

### Her basket
- A shopper has one basket at a time, and saving it as final empties it. She can save with questions unanswered, and the list then buys what she hasn't confirmed.
- If her list changes just as she saves it, nothing is saved, and she's asked to look again. If an editor has removed one of its recipes, she can't save until she has taken that dinner out.
- Choosing a dinner that's in her basket replaces its servings. So does "Cook these again", which adds a saved list's dinners with today's recipes and prices, or adds none if they don't all fit.
- An ingredient's amounts are scaled to her servings and added up exactly. Only the total is rounded up, to a whole gram, millilitre or item.
- A leftover is what she has confirmed, plus what she buys, less what the dinners need.

### Her answers
- She can answer yes, no or none, or give an exact amount, which replaces her earlier answers about that ingredient.
- **How long an answer counts.** Her answers about an ingredient count for a week from the first of them, and only under the name that it had then, so even mending a typo has her asked again. They end sooner if she presses "Ask again", saves the basket, or corrects its remembered amount to less than she has confirmed. An amount that she enters or removes takes back answers under any name, and one that's put back only takes back those under its own. An amount that just passes its deadline takes back none.
- If her recent lists need an ingredient, the question, "I have none" and the box for an exact amount all say "to spare". She's told the sum of those lists' needs, including what they took from her cupboard.
- "Check them all at once" opens a sheet, with a row for each ingredient left to check, in the questions' order. A row gives the need, the most that it could save, any need of her recent lists, and a box for what she has to spare. Until she types in it, the box has her best guess, or is empty if that's zero.
- "Confirm these" records each filled box as an exact answer. "Confirm these, and I have none of the rest" also records none for each empty row that she was shown. Enter in a box confirms nothing.
- A bad amount is marked on its row. If a row to be recorded is no longer being asked about, or its name or recent need has changed, she's asked to look again. Such a row starts afresh, and her other typing stays. She's also asked once if a row to be recorded appeared, or its best guess changed, while the sheet was open.
- What she types in the sheet goes when it's closed or the page is reloaded, so that it can't come back for another basket.

### What's remembered
- **What sets an amount.** Three things do, and each replaces what the others set. Zero means no amount.
  - Saving a list sets each of its ingredients to her best guess, plus what it buys, less what it needs, up to 1,000,000. If it buys none, an amount that's still remembered keeps its deadline, even if her answers didn't allow that amount.
  - On the Cupboard screen she can remove an amount, or enter one from 0 to 1,000,000 for any ingredient, even one that no recipe uses. That gives it a new deadline, and answers no question. It's refused if the ingredient has been renamed or removed since she saw it.
  - Deleting a list with "I didn't use this list" ticked puts back each amount that nothing has set since, as if the list had bought and needed none. An amount that's put back after its deadline is none, so she's asked again.
- **How long an amount lasts.** Its deadline is the ingredient's "Keeps for" after it's set, and later edits to the ingredient don't move that. It counts only under the name that it was set for, and goes if its ingredient is removed. After that it stays in the saved data until she next saves a list or enters an amount, and for as long as "I didn't use this list" could put it back.
- "Keeps for" is from 1 to 365 days of 24 hours. Left empty, it's 3 for meat and fish, 10 for fruit and veg, dairy and bakery, and 180 for other aisles.
- The Cupboard screen shows what's remembered, even with an empty basket, by aisle and with each deadline.

### In the shop
- Once the page has loaded, a tick or an untick shows at once, and stays on her device until it has been sent, from whichever screen is open. Meanwhile one line on its list says that there are ticks still to be sent. Those for a deleted list are dropped. One that has been sent stays on the device too, for her other tabs, until she signs out or sends another over 30 days later.
- Only the items that she pressed are sent. If two devices press the same item, the last to reach the server stands. A press whose reply was lost doesn't count again when it's resent, unless that's over a day later.
- On a saved list's Shopping tab, each item that isn't ticked has a "Sold out?" button. Pressing it again hides its suggestions, and so does a tick from any device, after which an untick brings back just the button.
- A suggestion replaces all of the item's packs, and uses no pack of the sold-out size, at any price. It gives that size, the packs to buy, their cost, how much more that is than the item's, and the leftover, or else says "There's no other size."

### Editing
- Prices are in pounds. An ingredient is measured in grams or millilitres, or is counted.
- An editor's unsaved recipe or ingredient stays on their device, even through a sign-out, until they save, cancel or discard it.
- On the Cupboard screen and in a recipe's form, an ingredient whose whole name has been typed, ignoring capitals, is offered first, so Enter picks it unless she has moved to another. A recipe's form doesn't offer those that it already has.
- A recipe isn't saved while an ingredient's name is typed in its form but hasn't been added.
- A name of only spaces and invisible characters is refused as empty, and so is such a "Name for one". An ingredient that already has such a name, or a look-alike of another's, keeps it and can be changed in every other way.
- The sample dinners can only be loaded while there are no ingredients.

### People
- An admin can withdraw an invitation until it's accepted. Its link then stops working, and its address is free to join with, as a shopper.
- When an admin is demoted or disabled, each unaccepted invitation that they were the last to send is withdrawn, for good. Changing an invited person's role doesn't count as sending it, and nor does "Forgot your password?".
