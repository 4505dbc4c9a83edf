# Whole Packs

A meal shopping app. Editors enter recipes, and each ingredient's pack sizes and prices. A shopper picks dinners and servings, answers only the cupboard questions that could save her money, and gets the cheapest list of whole packs, with its cost and leftovers. She saves that as final, ticks it off in the shop, and cooks from it. If a pack is sold out, she's told the cheapest thing to buy instead. Its leftovers are remembered, so that next week she can confirm them all at once. NOTES.md has the rules.

    ADMIN_EMAIL=you@example.com ADMIN_PASSWORD=… stet run --watch    # http://127.0.0.1:8081
    stet test                                                        # both need Node 22.15 or later

Sign in as that admin, open Kitchen, and load the sample dinners or write your own. Anyone can join as a shopper, with a code that's mailed to them, which `stet run` prints. Admins make editors under People, in the account menu, and can demote or disable each other.

## What it can't do
- **It can't know what she has cooked.** If a list that she saved in the past 14 days (336 hours) needs an ingredient, she's told how much, and asked what she has to spare. That amount includes dinners that she has cooked already, so she has to judge it. It leaves out older and deleted lists, so stock for one of those that's still to be cooked can be counted twice.
- **It can't know what she eats between lists,** or buys without one. A remembered amount is only what her saved lists and her own entries add up to, until its deadline. That's why it never counts until she has confirmed it, and why she can correct it.
- **It can't know what she bought in place of a sold-out pack.** A suggestion is only advice, so the list's packs, total and leftovers, and what's remembered, don't follow it. If she buys other packs, she corrects the Cupboard herself.
- **A list that was saved before there was a "Sold out?" button didn't keep its other pack sizes.** Its suggestions go by today's packs and prices, and say so. There are none for an ingredient that has been renamed or removed since.
- **It can't take back two lists that share an ingredient.** If she says that she used neither, its amount only goes back to her best guess at the later save, whichever she deletes first. She can correct it on the Cupboard screen.
- **The page doesn't open with no signal.** A list that's already open goes on working. After a reload her ticks are still on the device, and she sees them again once the page can load. They're only sent while the page is open.
- **Signing out loses any ticks that haven't been sent,** so that none is left on a shared device. If her session just ends, they stay in the browser's storage until she signs in again, or are erased when someone else does.

## What's proved
These hold for every input, from a call's arguments to the value that it returns. They stop there, so they don't cover the page, apart from its sums for a sold-out pack. They take the word of Stet's store and sign-in, and say nothing of a call that panics, or runs out of time or memory.

- **She's sent the list for her own dinners and servings,** at today's prices. Each dinner is on it once, or else she's told that its recipe has been removed. It has every ingredient of those dinners and no other, and its total is the price of its packs.
- **Her basket has what she put in it.** Choosing a dinner, taking one out or cooking a list again changes just those dinners. A choice is only refused if the recipe has gone or the basket is full. No basket has a recipe twice.
- **Nobody runs short.** A list's packs, plus the stock that she has confirmed in the past week, cover the exact total.
- **Her stock is what she said.** A reply is taken if her basket is asking that question and it comes with what her recent lists now need of the ingredient, and only then. It's recorded as she gave it, for that ingredient alone, and never counts for it under another name. A no never adds stock, and no reply makes an earlier one last longer. Taking answers back clears that ingredient's, and saving a list clears them all.
- **A sheet records just the amounts that it's sent, or nothing.** It's taken if each is for a row that's still being asked about, with the name and recent need that she saw, and only then. Each becomes an exact answer under that name. Turning her boxes into those amounts, with a zero for "none of the rest", is the page's job, and is only tested.
- **A remembered amount changes no list and settles no question.** Whatever is remembered, she's sent the same basket. That she sees an amount before the page confirms it is only tested.
- **What's remembered follows the rules.** A save sets each of its ingredients to her best guess, plus what it buys, less what it needs, with the right deadline. An entry sets just its own ingredient. A deletion changes nothing, unless she didn't use the list, and then takes back just what that list was the last to set. She's sent every amount that hasn't reached its deadline and has its ingredient's present name, and no other.
- **A leftover that a list uses up is gone,** under every name, even if she then says that she didn't use some other list. Apart from her saves, entries and deletions, no call about shopping or the catalog changes what's remembered.
- **She's sent what her recent lists need.** The question that she's asked next, and each row of the sheet, comes with her best guess if that's remembered, and with the sum of that ingredient's needs on her lists of the past 336 hours, under any name. That the page then says so is only tested.
- **Nobody overpays.** No combination of an ingredient's packs covers what's missing for less, or for the same price with less left over. Each line's price and leftover add up.
- **No question is pointless.** Its answer isn't known yet, and a yes saves just what it says. Nothing that she could have would save more on that ingredient, and the ingredient that could save the most comes first.
- **The list that's saved is the one that she saw.** A save is refused only if that's no longer her list, the basket is empty, a recipe has gone, or she has 500 lists.
- **A saved list never changes,** by any call, except to be deleted. It's sent back as it was saved, with her ticks, whatever has become of the catalog.
- **A suggestion for a sold-out pack is enough, and is the cheapest.** There's one for each size that the item buys, smallest first. It's whole packs of the other sizes, which with her confirmed stock cover the item's need. No other way to do without that size costs less, or the same with less left over, and its cost, extra cost and leftover add up. It only finds no other size if there's none. A list keeps each ingredient's packs as they were when it was saved, and is sent with those. That the page gives the sums the right item's figures, and words the answer rightly, is only tested.
- **Only its shopper can change or look inside a basket, a saved list or what's remembered,** even if the caller is an admin.
- **Nobody can infer them either.** No reply or refusal of a call about shopping, the menu, recipes or ingredients depends on anyone else's basket, answers, remembered amounts, lists or ticks. That covers every export but those for accounts and People, and a script fails if a new one is left out of src/privacy.stet. It doesn't cover how long a reply takes, which can give an outsized basket away (NOTES.md), or the signal that tells open pages that something has changed.
- **Only editors and admins change recipes and ingredients.** An ingredient keeps its unit, and a recipe's ingredients all exist.
- **Withdrawing an invitation removes that person from the table of names,** and nobody else. That their name is nowhere else in the saved data is only tested.

## What's checked as it runs
The server refuses a change that would save a list which doesn't cover its dinners, or give two ingredients one name, or in which anyone but an admin sets another's name. The limits on sizes, amounts and prices are checked as each call is read.

## What's only tested
- Everything else on the page, and accounts, roles and invitations.
- That the calls for accounts and People give no basket away. Two scenes are each played with and without a shopper's secret, and every outsider has to be sent the same bytes. So does a shopper's open page, while another shops.
- That an editor's change is saved as it was typed, and that a fair tick or "Cook these again" is accepted.
- That "Sold out?" ticks and records nothing, works with no signal, fits a phone and isn't printed.
- That a poor signal loses no tick, and that the next person at a device gets none. Drawn trips to the shop, with two devices, reloads and a signal that comes and goes, are compared with a model. Scenes add lost, late and repeated requests, two tabs, and signing out.
- That what's remembered stays right over a whole history. Drawn runs of saves, entries, deletions, renames and waits are compared with a model.
- Screens that are behind, lost replies and crashes. In 128 runs, two devices and an editor save, answer and change a price at once, and have to get what taking turns would give. Another scene races a sheet, a save and an entry.
- That made-up requests break no rule and cause no panic. That search never gets the sample to load or a mailed password link to work, so only scenes test those.

test/largest_basket.py runs the largest allowed basket through the built server, where planning it took about half a second, and so did confirming its sheet. test/fullest_account.py runs every query for an account that has 500 of the largest lists, all recent. Adding up their needs for a question took about 10 ms, and so did reading or confirming its sheet of 420 rows. The page works out a suggestion when she asks for it. For the largest item, which is 840 kg in six sizes, Chromium took about 1.5 seconds.

## Finding your way
- src/plan.stet makes a list, from needs.stet (adding up), cupboard.stet (the questions) and share/packs.stet (the cheapest packs). share/sold_out.stet does without one size. src/recent_lists.stet adds up what she should leave out of an answer.
- src/spares.stet has the rules for what's remembered, which src/remembered.stet shows and lets her correct. src/sheet.stet asks all the questions at once.
- src/state.stet has what's saved and its rules, and src/access.stet says who may see it. src/privacy.stet has the proof that no reply gives it away. src/routes.stet lists the files that the page calls.
- site/src/ has the screens, and unsent_ticks.stet there keeps and sends her ticks. share/ has what both sides use.

The page uses Stet's look, data tables, combobox, dialogs, sheet, menus, tabs, toasts, saved drafts, stored records, avatar and icons. A shopping list isn't a data table, since it's a checklist in a fixed order of aisles, with nothing to sort or filter. Nor are the remembered amounts, which follow the same aisles, the sheet, which is a form in the questions' order, the saved lists, which are cards, or People, which is the starter's list. Recipes and Ingredients are links and not tabs, since each is a screen with its own address. extra/sortable is left out because a recipe's ingredients just stay in the order they were added, and shortcuts because a stray key shouldn't confirm stock.

## Putting it online
Stet's pages are experimental. After changing a saved type, run `stet accept`.

For a hosting service, run `stet release --verify --target x86_64-linux-gnu` and then `stet deploy docker`, which adds a Dockerfile and out/backup. Ship everything in out/, and give it these settings. `stet doc DEPLOY BACKUPS` has the rest.
- HOST=0.0.0.0 serves other machines, and PORT is 8080 by default. HOSTS lists the names that people call it by, separated by commas, such as notes.example.com or a router's nas.lan or nas.fritz.box. The server refuses any other, apart from an address or a local name such as localhost.
- STET_BEHIND_PROXY=https says that a proxy in front of it handles TLS. With no proxy, as on a local network, set it to `none`. Passwords and cookies then travel unencrypted.
- DATA is the folder that it saves in, which has to be on a disk that lasts. After the first start, set DATA_THERE=1, so that it won't start empty if that disk is missing. Back it up with `out/backup --from FOLDER --to NEW_FOLDER`, and never with cp.
- ADMIN_EMAIL and ADMIN_PASSWORD add an admin. Use an address that's yours, since its mail can reset the password. If no admin can sign in, a new address adds another.
- SMTP is the mail relay's HOST:PORT, and SMTP_LOGIN is user:password@HOST if it needs a login. MAIL_FROM is the sender's address, and SITE_URL is where a mail's links lead.
