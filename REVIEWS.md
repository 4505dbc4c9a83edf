# Reviews

## 9 January 2027, at 6198529

Two bugs, both on the page. No list, price or suggestion was wrong, nothing was lost from the server, and nobody reached another's data.

### Bugs

**1. With a second tab open on a poor signal, her list drops ticks and unticks that she has made.**
- **Input:** Ann saves the sample's frittata for 4, and opens the list. With no signal, she ticks Eggs. She opens the app in a second tab of that browser. The signal comes back for 20 seconds and goes again, and she returns to the first tab. As a scene, where `a` is the list's tab:

      a.set_network(:offline); a.click(css(".line .name", text: "Eggs")); wait(10s)
      _ = ann.open_tab("/", browser: "phone"); a.hide(); wait(5s)
      a.set_network(:ok); wait(20s); a.set_network(:offline); a.show(); wait(10m)

- **Right answer:** Eggs is still ticked, as it is without the second tab. NOTES.md says that a tick shows at once, and that a poor signal never loses one (rule 11).
- **What it did:** Eggs is unticked, and the list says "6 of 6 left to find, for £10.10", with no line about unsent ticks. The only notice is the usual "This page couldn't be brought up to date". The server has the tick, but her screen stays wrong for as long as there's no signal.
- **An untick is undone in the same way.** If Eggs was ticked and she unticks it, it shows as ticked again, with "5 of 6 left to find". So she could leave the shop without eggs.
- **In Chromium,** against the built server, it happened with the list in front and the second tab idle behind it. Three items were ticked with no signal, and then only the ticks' requests were let through. Two of the three ticks vanished in 3 of 10 tries. With the whole signal back, they vanished for about a quarter of a second in 4 of 5. It never happened with one tab.

**2. Typing an ingredient's whole name and pressing Enter picks a different ingredient.**
- **Input:** with the sample, on the Cupboard screen, type "Milk" in "Add or correct an ingredient", press Enter, type 500, and press Enter.
- **Right answer:** 500 ml of milk is remembered, since there's an ingredient of just that name. It is if she leaves the field without pressing Enter.
- **What it did:** the field changed to "Coconut milk", and 500 ml of coconut milk was remembered. In a recipe's form, "milk" and Enter add a row for Coconut milk. The wrong name does show, so it only hurts someone who doesn't look up.

### For the owner to decide
Each of these was seen. All but the last two follow README.md or NOTES.md.
- **Correcting the Cupboard doesn't correct her list.** Ann confirms 4 remembered eggs for the carbonara, finds that they've gone, and presses Remove beside them. Her list still buys no eggs, and nothing tells her to press "Ask again". It's the same if she says that she didn't use the list that bought them.
- **An answer outlasts the food.** Chicken keeps for 3 days, but 500 g that she confirmed was still counted on 167 hours later.
- **Buying more gives the old leftover a new deadline.** After two lists of fajitas, 71 hours apart, the first one's 100 g of chicken was still remembered at 142 hours.
- **A list that's 14 days old is no longer mentioned,** even if she hasn't cooked it, so its stock can be counted twice.
- **Signing out discards unsent ticks without asking,** and a reload with no signal leaves her with no list in the shop.
- **One shopper can slow everyone.** While one with the largest basket kept sending saves that were refused, another's choice of a dinner took 0.4 seconds instead of 1 ms. Anyone may join, though it takes an editor to write such recipes.
- **If both of an item's sizes are sold out, neither suggestion helps.** For 18 eggs, one says to buy twelves and the other sixes, and the pack of 15 is never mentioned. That's as the ticket asked.
- **An ingredient that's removed and added again counts as a new one.** Ann saved a list that needs chicken thighs, an editor replaced them with a new ingredient of the same name, and her next question had no recent need. Does rule 10 cover that? Replacing an ingredient is the only way to mend its unit.

### What else was tried, and held
- 360 random ingredients' lines, and their 376 suggestions as Chromium showed them with no signal, against a separate program that uses exact fractions. They had ties, repeated sizes, confirmed stock and prices up to £999.99.
- An open list behind a proxy that dropped or held requests, or sent its own 200, 401, 403, 404, 429, 502, 503, 504 or 511. Each tick stayed, and arrived afterward.
- An upgrade from the release before "Sold out?" with ticks unsent, a killed server, eight saves at once, and two admins who demote each other.
- Another's list as a visitor, a shopper and an admin. Back after a sign-out, the next person at a device, and a session that ends under the sheet.
- Odd amounts and names, two editors on one ingredient, two tabs of drafts, and a sheet whose amounts change or lapse while it's open.
- The largest list, with 420 of the longest names, saved through the page on a screen 320 pixels wide.

## 9 January 2027, again, at 3d8dc15

This one looked where the review above didn't: at accounts, a page that's still loading, the editors' forms and damaged data. It found four more bugs, all on the page, and each was seen in Chromium against the built server. The two above haven't been fixed, and weren't tried again.

### Bugs

**1. Resetting a forgotten password erases her unsent ticks.**
- **Input:** Ann saves the sample's fajitas for 4, and opens the list on her phone. With no signal, she ticks Onions and Peppers. Her session ends, and the signal comes back. At "Your session has ended", she presses "Forgot your password?", sends a link, opens it on that phone, and sets a password. She presses "Sign in with it", which is that screen's only button, and signs in.
- **Right answer:** both are ticked, with "4 of 6 left to find, for £9.70". README.md says that if her session just ends, her ticks stay until she signs in again. She never chose to sign out, and nobody else signed in. They do stay if she types the site's address instead of pressing that button.
- **What it did:** both ticks are gone for good, from the phone and the server. The list says "6 of 6 left to find, for £11.70", with no notice.
- **To see it, use Chromium,** where it happened in 5 of 5 tries, with the link in the same tab or a new one. The session was ended by changing her password on another device, or by deleting its cookie, as 30 days would. The same steps in a plain scene keep her tick.

**2. On a slow signal, the first ticks on a list that has just opened are dropped.**
- **Input:** Ann opens that list on a phone that doesn't have the page's scripts in its cache, at 100 kbit/s with 800 ms of latency. As soon as it shows, she taps Onions, Peppers and Cheddar, a second apart.
- **Right answer:** they're ticked, as they are if the scripts are cached. NOTES.md says that a tick shows at once, and that a poor signal never loses one (rule 11).
- **What it did:** the list showed for 10 to 14 seconds before the page was working. None of the taps counted, then or later, and there was no notice. Nor did a single tap. The boxes stay empty, so she can tell if she looks.

**3. With two lists and no signal, Back doesn't bring back the one that she left.**
- **Input:** Ann has saved the fajitas and the frittata as two lists. She opens the fajitas' list, presses Saved, opens the frittata's, and loses the signal. She goes Back twice to the fajitas, and ticks Onions. She goes Forward twice to the frittata, shops for six minutes, and goes Back twice.
- **Right answer:** the fajitas' list, with Onions ticked. NOTES.md says that if she leaves a list with no signal, Back still shows it, as long as she hasn't reloaded.
- **What it did:** "The server can't be reached. Please try again." She has no such list until the signal returns, though her tick is kept. A scene that waits ten minutes shows it too.

**4. A web address in a recipe's method pushes every step off a phone's screen.**
- **Input:** an editor ends the fajitas' method with the line `From https://www.example.com/food/recipes/easy_chicken_fajitas_with_peppers_12345`. Ann opens the recipe, or a new list's Cooking tab, on a phone that's 390 pixels wide.
- **Right answer:** the steps wrap to fit the screen.
- **What it did:** the page is 667 or 689 pixels wide. The other steps are cut off too, as in "Slice the chicken, toss it in the paprika, an", and List and Saved slide out of the bar at the foot. She can scroll sideways, so this is minor.

### For the owner to decide
Each of these was seen.
- **Emptying her basket keeps her answers, out of sight.** Ann confirms 8 eggs for the frittata, and takes it out without saving, as she might after cooking it. The Cupboard screen then shows no answers. She picks the carbonara, isn't asked about eggs, and its list buys none. An answer lasts a week, but is an emptied basket still "this basket" (rule 12)?
- **Saying that she has none doesn't correct what's remembered.** With 4 eggs remembered, she answers 0 for the carbonara, swaps it for the chilli, and saves. Her next sheet's box for eggs is filled in with 4.
- **A disabled admin's invitations still work.** An admin invited a spare address as an admin, and was then demoted and disabled. Its link still made a new admin. People lists the invitation, but not who sent it.
- **Two thirds can't be entered exactly.** An editor has to type 0.67, which is shown as "⅔ cucumber". For three times the servings, that's "2.01 cucumbers", and the list buys 3.
- **Names that look the same can both be added,** such as "olive oil" with one space and with two, or "eggs" with a zero-width space pasted after it. Each is then an ingredient of its own. A zero-width space alone is taken as a name too.

### What else was tried, and held
- Double clicks and double taps on Add, Yes, "I have none", Remove, Save, Delete and People's buttons, and Enter held down on Yes. Each counted once.
- Joining with an invited or a taken address, inviting a member, a disabled invitation's link, and restarting with ADMIN_EMAIL set to a disabled admin or a shopper. Nobody got in.
- An editor who's demoted while writing, a draft with the next person at the device, a recipe of 31 ingredients, and a lost reply in "New ingredient". Two editors who add the same ingredient to a recipe, or change its servings and its amounts, are stopped and told.
- 34 odd entries for sizes, prices and amounts, such as "1,50", "1.000", "47p" and "1/2". Each was refused or read rightly.
- One list with requests that hang, or with the signal gone before the other screens' scripts have come. A reload or Back didn't bring back a tick that another device had undone.
- A data file that's cut short, overwritten or missing, and a second server on the same folder. Each time the server refused to start, and said why.
- 2,000 recipes and 1,500 ingredients, on a busy machine. Dinners took under 6 seconds to open, and a second to add one.
- `stet release` passes. Its `--verify` and `stet deploy docker` need extra tools that weren't installed, so README.md's backup wasn't tried.
