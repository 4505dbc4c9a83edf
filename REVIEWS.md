# Reviews

## 9 January 2027, at 6198529

Two bugs, both on the page. No list, price or suggestion was wrong, nothing was lost from the server, and nobody reached another's data.

### Bugs

**1. With a second tab open on a poor signal, her list drops ticks and unticks that she has made.**
- **Input:** Ann saves the sample's frittata for 4, and opens the list. With no signal, she ticks Eggs. She opens the app in a second tab of that browser. The signal comes back for 20 seconds and goes again, and she returns to the first tab. As a scene, where `a` is the list's tab:

      a.set_network(:offline); a.click(css(".line .name", text: "Eggs")); wait(10s)
      _ = ann.open_tab("/", browser: "phone"); a.hide(); wait(5s)
      a.set_network(:ok); wait(20s); a.set_network(:offline); a.show(); wait(10m)

- **Right answer:** Eggs is still ticked, as it is without the second tab. NOTES.md says that a tick shows at once, and that a poor signal never loses one (rule 11).
- **What it did:** Eggs is unticked, and the list says "6 of 6 left to find, for £10.10", with no line about unsent ticks. The only notice is the usual "This page couldn't be brought up to date". The server has the tick, but her screen stays wrong for as long as there's no signal.
- **An untick is undone in the same way.** If Eggs was ticked and she unticks it, it shows as ticked again, with "5 of 6 left to find". So she could leave the shop without eggs.
- **In Chromium,** against the built server, it happened with the list in front and the second tab idle behind it. Three items were ticked with no signal, and then only the ticks' requests were let through. Two of the three ticks vanished in 3 of 10 tries. With the whole signal back, they vanished for about a quarter of a second in 4 of 5. It never happened with one tab.

**2. Typing an ingredient's whole name and pressing Enter picks a different ingredient.**
- **Input:** with the sample, on the Cupboard screen, type "Milk" in "Add or correct an ingredient", press Enter, type 500, and press Enter.
- **Right answer:** 500 ml of milk is remembered, since there's an ingredient of just that name. It is if she leaves the field without pressing Enter.
- **What it did:** the field changed to "Coconut milk", and 500 ml of coconut milk was remembered. In a recipe's form, "milk" and Enter add a row for Coconut milk. The wrong name does show, so it only hurts someone who doesn't look up.

### For the owner to decide
Each of these was seen. All but the last two follow README.md or NOTES.md.
- **Correcting the Cupboard doesn't correct her list.** Ann confirms 4 remembered eggs for the carbonara, finds that they've gone, and presses Remove beside them. Her list still buys no eggs, and nothing tells her to press "Ask again". It's the same if she says that she didn't use the list that bought them.
- **An answer outlasts the food.** Chicken keeps for 3 days, but 500 g that she confirmed was still counted on 167 hours later.
- **Buying more gives the old leftover a new deadline.** After two lists of fajitas, 71 hours apart, the first one's 100 g of chicken was still remembered at 142 hours.
- **A list that's 14 days old is no longer mentioned,** even if she hasn't cooked it, so its stock can be counted twice.
- **Signing out discards unsent ticks without asking,** and a reload with no signal leaves her with no list in the shop.
- **One shopper can slow everyone.** While one with the largest basket kept sending saves that were refused, another's choice of a dinner took 0.4 seconds instead of 1 ms. Anyone may join, though it takes an editor to write such recipes.
- **If both of an item's sizes are sold out, neither suggestion helps.** For 18 eggs, one says to buy twelves and the other sixes, and the pack of 15 is never mentioned. That's as the ticket asked.
- **An ingredient that's removed and added again counts as a new one.** Ann saved a list that needs chicken thighs, an editor replaced them with a new ingredient of the same name, and her next question had no recent need. Does rule 10 cover that? Replacing an ingredient is the only way to mend its unit.

### What else was tried, and held
- 360 random ingredients' lines, and their 376 suggestions as Chromium showed them with no signal, against a separate program that uses exact fractions. They had ties, repeated sizes, confirmed stock and prices up to £999.99.
- An open list behind a proxy that dropped or held requests, or sent its own 200, 401, 403, 404, 429, 502, 503, 504 or 511. Each tick stayed, and arrived afterward.
- An upgrade from the release before "Sold out?" with ticks unsent, a killed server, eight saves at once, and two admins who demote each other.
- Another's list as a visitor, a shopper and an admin. Back after a sign-out, the next person at a device, and a session that ends under the sheet.
- Odd amounts and names, two editors on one ingredient, two tabs of drafts, and a sheet whose amounts change or lapse while it's open.
- The largest list, with 420 of the longest names, saved through the page on a screen 320 pixels wide.
