# Whole Packs

Whole Packs is a web app that turns the dinners you want to cook into the cheapest shopping list of whole supermarket packs. It only asks what's in your cupboard when the answer could save you money.

Three kinds of people use it.
- **A shopper** picks dinners and servings, answers the cupboard questions, and saves her list as final. She ticks it off in the shop, where she's told what to buy if a pack is sold out, and then cooks from it. Its leftovers are remembered, so that next week she can confirm them all at once.
- **An editor** can shop too, and enters the recipes, and each ingredient's pack sizes and prices.
- **An admin** can edit too, and invites people, gives them roles and disables accounts.

## Try it
You need Stet, and Node 22.15 or later. Run this in the project's folder. It starts the app with one admin, and saves its data in the folder data/.

    ADMIN_EMAIL=you@example.com ADMIN_PASSWORD=eggs-and-spinach stet run --watch

1. When it prints "Open http://127.0.0.1:8081", open that address, and sign in as `you@example.com` with the password `eggs-and-spinach`.
2. Press **Kitchen**, and then **Load 12 sample dinners**.
3. Press **Dinners**, and then **Add for 4** under Spinach and feta frittata. Your basket costs £10.10.
4. Press **Check the cupboard**. You're asked "Do you have at least 15 ml of olive oil?", and told that a yes saves £3.20. Press **Yes**, and your basket costs £6.90.
5. Press **List**, leaving the other questions unanswered. You see these packs, and that 4 eggs, 100 g of feta and 600 g of potatoes will be left over.

   | Ingredient | You need | You buy | It costs |
   |-|-|-|-|
   | Onions | 1 | 1 × single | £0.15 |
   | Potatoes | 400 g | 1 × 1 kg | £1.10 |
   | Spinach | 120 g | 1 × 120 g | £1.00 |
   | Eggs | 8 | 1 × pack of 12 | £2.85 |
   | Feta | 100 g | 1 × 200 g | £1.80 |

6. Press **Save as final**, and then **Save**. The list is ready to tick off, and says "5 of 5 left to find, for £6.90". The Cupboard screen now remembers those three leftovers.

Anyone else can join as a shopper, by pressing **Create an account**. They're mailed a code, which `stet run` prints instead of sending. An admin makes them an editor under **People**, in the account menu.

## What's proved
Stet's prover has shown that each statement in this section is true of the server, for every input. The page is only tested, apart from its sums for a sold-out pack, so no proof says that it shows what it's sent, or sends what she pressed or typed. The proofs trust Stet's own code for storing data and signing in, and say nothing of a call that crashes, or runs out of time or memory.

These words are used throughout.
- Her **confirmed stock** is what her answers to this basket's questions say that she has.
- A **remembered amount** is what the app expects her to have to spare, from her saved lists or because she entered it. It's forgotten at its **deadline**.
- Her **best guess** is the remembered amount if her answers allow it, and otherwise her confirmed stock.
- Her **recent lists** are those that she saved in the past 14 days, and hasn't deleted.
- A **suggestion** says what to buy instead of a pack that's sold out.

### Her list
- **Her basket has what she put in it.** Choosing a dinner, taking one out or cooking a list again changes just those dinners, and no recipe is there twice. A choice is only refused if the recipe has gone or the basket is full.
- **The list is for her own dinners and servings,** at today's prices. Each dinner is on it once, or else she's told that its recipe has been removed. It has every ingredient of those dinners and no other.
- **Nobody runs short.** The list's packs, plus the stock that she has confirmed in the past week, cover all that her dinners need.
- **Nobody overpays.** No other combination of an ingredient's packs covers what's missing for less, or for the same price with less left over. The prices, the leftovers and the total add up.

### The questions
- **No question is pointless.** Its answer isn't known yet, and a yes saves just what it says. No other answer would save more on that ingredient, and the ingredient that could save the most comes first.
- **An answer is recorded as she gave it,** for that ingredient alone, and doesn't count under another name. A no never adds stock, and no answer makes an earlier one last longer. "Ask again" clears an ingredient's answers, and saving a list clears them all.
- **"Check them all at once" records every amount that she sends, or none of them,** and nothing else.
- **An answer is only refused if its question is out of date, and then it always is.** That's when her basket no longer asks it, the ingredient has been renamed, or her recent lists now need a different amount of it.
- **Each question comes with what her recent lists need of that ingredient,** even if it has been renamed since, and with her best guess if that's a remembered amount. An ingredient that's removed and added again counts as a new one.

### What's remembered
- **A remembered amount changes no list and settles no question.**
- **Once she has corrected an amount, her basket counts on no more than that until she answers again.** Entering or removing one takes back her answers about that ingredient if she had confirmed more. So does an amount that "I didn't use this list" puts back, for answers under the same name, and one that's past its deadline counts as none. Her other answers and her dinners stay.
- **Saving a list remembers what it leaves.** For each ingredient, that's her best guess, plus what the list buys, less what it needs, up to 1,000,000. Its deadline is as far off as the ingredient keeps, though an amount that's still remembered keeps its old deadline if the list buys none.
- **Entering an amount changes just that one.** Deleting a list changes none, unless she says that she didn't use it. That takes back just the amounts that it was the last to set.
- **Nothing else in shopping or editing changes an amount.** She's sent each one until its deadline, unless an editor has renamed or removed its ingredient.
- **A leftover that a list uses up is gone,** even if she then says that she didn't use some other list.

### Saved lists
- **The list that's saved is the one that she saw.** A save is only refused if her list has changed since, her basket is empty, a recipe has gone, or she has 500 lists.
- **A saved list never changes,** though she can delete it. She gets it back as it was saved, with her ticks, whatever editors have done.
- **A suggestion for a sold-out pack is enough.** It's whole packs of the other sizes, which with her confirmed stock cover the item's need. There's one for each size that the item buys, smallest first, and she's only told that there's no other size if there's none.
- **No other way to do without that size costs less,** or the same with less left over. The suggestion's cost, extra cost and leftover add up.
- **Suggestions go by the packs and prices of the moment when she saved.** The exception is a list from before there was a "Sold out?" button, which goes by today's.

### Who can see and change what
- **Only its shopper can see or change a basket, a saved list or what's remembered.** Even an admin can't.
- **No reply about shopping, recipes or ingredients gives them away.** Whatever she has chosen, answered, saved or ticked, everyone else gets the same replies and refusals. That doesn't cover the calls for accounts and People, or the signal that tells open pages of a change, which are only tested. Nor does it cover how long a reply takes, which can give a very large basket away.
- **Only editors and admins change recipes and ingredients.** An ingredient keeps its unit, and a recipe's ingredients all exist.
- **Withdrawing an invitation removes that person's name,** and nobody else's. That no copy of it is left elsewhere in the saved data is only tested.

## What's checked as it runs
These rules aren't proved, but the server checks them on every change, and saves nothing if one is broken.
- A list that's saved covers its dinners.
- No ingredient is given an empty name, or another's.
- No invitation is left open if its known sender is disabled, or is no longer an admin.
- Only an admin sets someone else's name.

The limits on sizes, amounts and prices are checked as each call is read.

## What's only tested
The tests run the real page against the real server, with a simulated network and clock. Where this says "a model", they also make up random histories, and compare the app with a second, simpler version of its rules.
- The screens are only tested, including the example above. So are accounts, roles and invitations, which are compared with a model, and also tried with several people acting at once.
- Which names count as the same is compared with a model. Tests also show that typing a whole name and pressing Enter picks that ingredient.
- Data from before look-alike names were refused and invitations' senders were kept still works. A test starts the built server on some.
- The calls for accounts and People give no basket away. Two stories are each played with and without a shopper's secret, and everyone else has to be sent the same bytes. So does a shopper's open page, while another shops.
- An editor's change is saved as it was typed, and a valid tick or "Cook these again" is accepted.
- "Sold out?" ticks and records nothing, works with no signal, fits a phone and isn't printed.
- A poor signal undoes no tick that her list has shown, and the next person at a device gets none of hers. Trips to the shop, with two devices or several tabs, reloads and a signal that comes and goes, are compared with a model. Other tests add lost, late and repeated requests, and signing out.
- What's remembered stays right over a whole history of saves, answers, entries, deletions, renames and waits, which is compared with a model.
- The app copes with screens that are behind, lost replies and crashes. In 128 runs, two devices and an editor save, answer and change a price at once, and have to get what taking turns would give. Another test checks the cupboard, saves and enters an amount at once.
- Made-up requests break no rule and cause no crash. They never manage to load the sample or use a mailed password link, so only the other tests try those.

## What it can't do

### For a shopper at home
- **A basket holds up to 14 different dinners,** each for 1 to 12 people, and she can keep up to 500 saved lists.
- **It can't know what she has cooked.** If a list that she saved in the past 14 days (336 hours) needs an ingredient, she's told how much, and asked what she has to spare. That amount includes dinners that she has cooked already, so she has to judge it. It leaves out older and deleted lists, so stock for one of those that's still to be cooked can be counted twice. An ingredient that an editor has removed and added again is a new one, so she isn't told what those lists need of it.
- **It can't know what she eats between lists,** or buys without one. A remembered amount is only what her saved lists and her own entries add up to, until its deadline. That's why it never counts until she has confirmed it, and why she can correct it.
- **An answer counts for a week, even if the food doesn't keep that long,** as chicken doesn't. And buying more of something gives the old leftover the new deadline too.
- **An emptied basket keeps her answers, out of sight.** If she takes every dinner out without saving, as she might after cooking them, her next dinners count on the same stock for the rest of that week. "Ask again" is offered once a dinner needs the ingredient.
- **Saying that she has none doesn't correct what's remembered,** unless she saves a list that has that ingredient. Otherwise the old amount is offered again, until she removes it on the Cupboard screen.
- **It can't take back two lists that share an ingredient.** If she says that she used neither, its amount only goes back to her best guess at the later save, whichever she deletes first. She can correct it on the Cupboard screen.

### For a shopper in the shop
- **It can't know what she bought in place of a sold-out pack.** A suggestion is only advice, so the list's packs, total and leftovers, and what's remembered, don't follow it. If she buys other packs, she corrects the Cupboard herself.
- **A suggestion does without just one size.** If both of an item's sizes are sold out, each may tell her to buy the other, and not mention a third.
- **A list that was saved before there was a "Sold out?" button didn't keep its other pack sizes.** Its suggestions go by today's packs and prices, and say so. There are none for an ingredient that has been renamed or removed since.
- **The page doesn't open with no signal.** A list that's already open goes on working. After a reload her ticks are still on the device, and she sees them again once the page can load. They're only sent while the page is open.
- **A page that's still loading takes no ticks.** On a slow signal, a list can show for 10 seconds or more before it works. Her taps meanwhile are dropped with no notice, and it doesn't yet show her unsent ticks.
- **With no signal, Back is only sure to bring back the list that she opened last,** and only if she hasn't reloaded the page. Another is gone five minutes after she left it, until the signal returns. Its ticks are kept.
- **Signing out loses any ticks that haven't been sent,** without asking, so that none is left on a shared device. So does resetting her password on that device, when she presses "Sign in with it". If her session just ends, her ticks stay in the browser's storage, and the unsent ones are sent when she signs in again. They're erased when someone else does.

### For an editor
- **A recipe has up to 30 ingredients,** each from 0.01 to 5,000 of its unit, and an ingredient has up to 6 pack sizes.
- **It doesn't catch every look-alike name.** It ignores capitals, the kind and number of spaces between words, and the invisible characters U+200B to U+200D, U+2060 and U+FEFF. Others aren't caught, such as a soft hyphen or a Cyrillic "е". Look-alikes from before that check stay separate ingredients until an editor mends them.
- **Two thirds can't be entered exactly.** An editor types 0.67, which is shown as ⅔, so three times the servings needs 2.01, and the list buys 3.
- **A long web address in a recipe's method doesn't wrap,** so on a phone she has to scroll sideways to read the steps.

### For an admin
- **An invitation from before senders were kept outlasts its sender.** Nobody knows who sent it, so demoting or disabling an admin leaves it open. An admin can delete it under People, or send it again, which makes them its sender.
- **A shopper has no quota beyond her 500 lists.** They take about 15 MB of the server's memory with the sample's recipes, and 400 MB with the largest.
- **One shopper with a very large basket can slow everyone down,** though it takes an editor to write such recipes. Planning a basket takes about a millisecond with the sample, but up to 0.8 seconds with 14 recipes of 5 kg a head for every ingredient. That's done again every 2 seconds for each page that she has open, and twice over while "Check them all at once" is open. Confirming those amounts or saving holds up everyone's changes for as long, even if it's refused, and others could tell from the delay that someone has such a basket.

## Finding your way in the code
The server is in src/, the page is in site/src/, and share/ has what both use. NOTES.md has the app's rules in detail. `stet test` runs the tests, and `stet prove` checks the proofs.

| To read about | Look in |
|-|-|
| How a list is made | src/plan.stet, which uses needs.stet to add up, cupboard.stet to choose a question, and share/packs.stet to find the cheapest packs |
| Her basket and her answers | src/choices.stet for what's saved, and basket.stet, answers.stet and sheet.stet for the calls. recent_lists.stet adds up what she should leave out of an answer |
| What's remembered | src/remembered_amounts.stet for the amounts, remembered.stet for the calls, and corrections.stet for what an entry or "I didn't use this list" does |
| Saved lists | src/saved_lists.stet. share/sold_out.stet makes the suggestions, and site/src/presses.stet keeps and sends her ticks |
| Recipes and ingredients | src/catalog.stet for their types, recipes.stet and ingredients.stet for the editors' calls, and menu.stet for the shoppers'. site/src/editor_parts.stet has what their forms share |
| Accounts | src/account.stet, people.stet and reset.stet |
| What's saved | src/state.stet, which lists the rules for every change. changes.stet has their conditions |
| Who may see what | src/access.stet, which opens and writes a shopper's private rows. privacy.stet proves that no reply gives them away |
| The calls and the screens | src/routes.stet and site/src/app.stet, which list their files |
| The tests | The .tests files, which share the helpers in src/helpers/. The scripts in test/ run the built server, or check that privacy.stet leaves out no call |

Two of those scripts try the largest inputs. In test/largest_basket.py, planning the largest basket took about half a second, and so did confirming all of its amounts. In test/fullest_account.py, an account has 500 of the largest lists, and adding up their needs for a question took about 10 ms, as did reading or confirming all 420 amounts. The page works out a suggestion when she asks for it, which took Chromium about 1.5 seconds for the largest item, of 840 kg in six sizes.

The page uses Stet's look, data tables, combobox, dialogs, sheet, menus, tabs, toasts, saved drafts, stored records, avatar and icons. A shopping list isn't a data table, since it's a checklist in a fixed order of aisles, with nothing to sort or filter. Nor are the remembered amounts, which follow the same aisles, the sheet, which is a form in the questions' order, the saved lists, which are cards, or People, which is the starter's list. Recipes and Ingredients are links and not tabs, since each is a screen with its own address. extra/sortable is left out because a recipe's ingredients just stay in the order they were added, and shortcuts because a stray key shouldn't confirm stock.

## Putting it online
Stet's pages are experimental. After changing a saved type, run `stet accept`.

For a hosting service, run `stet release --verify --target x86_64-linux-gnu` and then `stet deploy docker`, which adds a Dockerfile and out/backup. Ship everything in out/, and give it these settings. `stet doc DEPLOY BACKUPS` has the rest.
- HOST=0.0.0.0 serves other machines, and PORT is 8080 by default. HOSTS lists the names that people call it by, separated by commas, such as notes.example.com or a router's nas.lan or nas.fritz.box. The server refuses any other, apart from an address or a local name such as localhost.
- STET_BEHIND_PROXY=https says that a proxy in front of it handles TLS. With no proxy, as on a local network, set it to `none`. Passwords and cookies then travel unencrypted.
- DATA is the folder that it saves in, which has to be on a disk that lasts. After the first start, set DATA_THERE=1, so that it won't start empty if that disk is missing. Back it up with `out/backup --from FOLDER --to NEW_FOLDER`, and never with cp.
- ADMIN_EMAIL and ADMIN_PASSWORD add an admin. Use an address that's yours, since its mail can reset the password. If no admin can sign in, a new address adds another.
- SMTP is the mail relay's HOST:PORT, and SMTP_LOGIN is user:password@HOST if it needs a login. MAIL_FROM is the sender's address, and SITE_URL is where a mail's links lead.
