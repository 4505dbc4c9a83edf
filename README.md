# Whole Packs

A meal shopping app. Editors enter recipes, and each ingredient's pack sizes and prices. A shopper picks dinners and servings, answers only the cupboard questions that could save her money, and gets the cheapest list of whole packs, with its cost and leftovers. She saves that as final, ticks it off in the shop, and cooks from it. If a pack is sold out, she's told the cheapest thing to buy instead. Its leftovers are remembered, so that next week she can confirm them all at once. NOTES.md has the rules.

    ADMIN_EMAIL=you@example.com ADMIN_PASSWORD=… stet run --watch    # http://127.0.0.1:8081
    stet test                                                        # both need Node 22.15 or later

Sign in as that admin, open Kitchen, and load the sample dinners or write your own. Anyone can join as a shopper, with a code that's mailed to them, which `stet run` prints. Admins make editors under People, in the account menu, and can demote or disable each other, which withdraws the open invitations that they were the last to send.

## What it can't do
- **It can't know what she has cooked.** If a list that she saved in the past 14 days (336 hours) needs an ingredient, she's told how much, and asked what she has to spare. That amount includes dinners that she has cooked already, so she has to judge it. It leaves out older and deleted lists, so stock for one of those that's still to be cooked can be counted twice. An ingredient that an editor has removed and added again is a new one, so she isn't told what those lists need of it.
- **It can't know what she eats between lists,** or buys without one. A remembered amount is only what her saved lists and her own entries add up to, until its deadline. That's why it never counts until she has confirmed it, and why she can correct it.
- **An answer counts for a week, even if the food doesn't keep that long,** as chicken doesn't. And buying more of something gives the old leftover the new deadline too.
- **An emptied basket keeps her answers, out of sight.** If she takes every dinner out without saving, as she might after cooking them, her next dinners count on the same stock for the rest of that week. "Ask again" is offered once a dinner needs the ingredient.
- **Saying that she has none doesn't correct what's remembered,** unless she saves a list that has that ingredient. Otherwise the old amount is offered again, until she removes it on the Cupboard screen.
- **It can't know what she bought in place of a sold-out pack.** A suggestion is only advice, so the list's packs, total and leftovers, and what's remembered, don't follow it. If she buys other packs, she corrects the Cupboard herself.
- **A suggestion does without just one size.** If both of an item's sizes are sold out, each may tell her to buy the other, and not mention a third.
- **A list that was saved before there was a "Sold out?" button didn't keep its other pack sizes.** Its suggestions go by today's packs and prices, and say so. There are none for an ingredient that has been renamed or removed since.
- **It can't take back two lists that share an ingredient.** If she says that she used neither, its amount only goes back to her best guess at the later save, whichever she deletes first. She can correct it on the Cupboard screen.
- **The page doesn't open with no signal.** A list that's already open goes on working. After a reload her ticks are still on the device, and she sees them again once the page can load. They're only sent while the page is open.
- **A page that's still loading takes no ticks.** On a slow signal, a list can show for 10 seconds or more before it works. Her taps meanwhile are dropped with no notice, and it doesn't yet show her unsent ticks.
- **With no signal, Back is only sure to bring back the list that she opened last.** Another is gone five minutes after she left it, until the signal returns. Its ticks are kept.
- **Signing out loses any ticks that haven't been sent,** without asking, so that none is left on a shared device. So does resetting her password on that device, when she presses "Sign in with it". If her session just ends, her ticks stay in the browser's storage, and the unsent ones are sent when she signs in again. They're erased when someone else does.
- **An invitation from before senders were kept outlasts its sender.** Nobody knows who sent it, so demoting or disabling an admin leaves it open. An admin can delete it under People, or send it again, which makes them its sender.
- **It doesn't catch every look-alike name.** It ignores capitals, the kind and number of spaces between words, and the invisible characters U+200B to U+200D, U+2060 and U+FEFF. Others aren't caught, such as a soft hyphen or a Cyrillic "е". Look-alikes from before that check stay separate ingredients until an editor mends them.
- **Two thirds can't be entered exactly.** An editor types 0.67, which is shown as ⅔, so three times the servings needs 2.01, and the list buys 3.
- **A long web address in a recipe's method doesn't wrap,** so on a phone she has to scroll sideways to read the steps.
- **One shopper with an outsized basket can slow everyone down,** by up to about a second a change (NOTES.md). It takes an editor to write such recipes.

## What's proved
These are proved of the server, for every input. The page is only tested, apart from its sums for a sold-out pack. So no proof says that it shows what it's sent, or sends what she pressed or typed. The proofs trust Stet's store and sign-in, and say nothing of a call that panics, or runs out of time or memory.

### Her list
- **Her basket has what she put in it.** Choosing a dinner, taking one out or cooking a list again changes just those dinners, and no recipe is there twice. A choice is only refused if the recipe has gone or the basket is full.
- **The list is for her own dinners and servings,** at today's prices. Each dinner is on it once, or else she's told that its recipe has been removed. It has every ingredient of those dinners and no other.
- **Nobody runs short.** The list's packs, plus the stock that she has confirmed in the past week, cover all that her dinners need.
- **Nobody overpays.** No other combination of an ingredient's packs covers what's missing for less, or for the same price with less left over. The prices, the leftovers and the total add up.

### The questions
- **No question is pointless.** Its answer isn't known yet, and a yes saves just what it says. No other answer would save more on that ingredient, and the ingredient that could save the most comes first.
- **An answer is recorded as she gave it,** for that ingredient alone, and doesn't count under another name. A no never adds stock, and no answer makes an earlier one last longer. "Ask again" clears an ingredient's answers, and saving a list clears them all.
- **"Check them all at once" records every amount that she sends, or none of them,** and nothing else.
- **An answer is only refused if its question is out of date, and then it always is.** That's when her basket no longer asks it, the ingredient has been renamed, or her recent lists now need a different amount of it.
- **Each question comes with what her recent lists need of that ingredient,** even if it has been renamed since, and with her best guess (below) if that's a remembered amount. Recent lists are those of the past 14 days. An ingredient that's removed and added again counts as a new one.

### What's remembered
- **A remembered amount changes no list and settles no question.**
- **Once she has corrected an amount, her basket counts on no more than that until she answers again.** Entering or removing one takes back her answers about that ingredient if she had confirmed more. So does an amount that "I didn't use this list" puts back, for answers under the same name. Her other answers and her dinners stay.
- **Saving a list remembers what it leaves.** For each ingredient, that's her best guess, plus what the list buys, less what it needs, with the deadline that NOTES.md gives. Her best guess is the remembered amount if her answers allow it, and otherwise what she has confirmed.
- **Entering an amount changes just that one.** Deleting a list changes none, unless she says that she didn't use it. That takes back just the amounts that it was the last to set.
- **Nothing else in shopping or editing changes an amount.** She's sent each one until its deadline, unless an editor has renamed or removed its ingredient.
- **A leftover that a list uses up is gone,** even if she then says that she didn't use some other list.

### Saved lists
- **The list that's saved is the one that she saw.** A save is only refused if her list has changed since, her basket is empty, a recipe has gone, or she has 500 lists.
- **A saved list never changes,** though she can delete it. She gets it back as it was saved, with her ticks, whatever editors have done.
- **A suggestion for a sold-out pack is enough.** It's whole packs of the other sizes, which with her confirmed stock cover the item's need. There's one for each size that the item buys, smallest first, and she's only told that there's no other size if there's none.
- **No other way to do without that size costs less,** or the same with less left over. The suggestion's cost, extra cost and leftover add up.
- **Suggestions go by the packs and prices of the moment when she saved.** The exception is a list from before there was a "Sold out?" button (see above).

### Who can see and change what
- **Only its shopper can see or change a basket, a saved list or what's remembered.** Even an admin can't.
- **No reply about shopping, recipes or ingredients gives them away.** Whatever she has chosen, answered, saved or ticked, everyone else gets the same replies and refusals. That doesn't cover the calls for accounts and People, or the signal that tells open pages of a change, which are only tested. Nor does it cover how long a reply takes, which can give an outsized basket away (NOTES.md).
- **Only editors and admins change recipes and ingredients.** An ingredient keeps its unit, and a recipe's ingredients all exist.
- **Withdrawing an invitation removes that person's name,** and nobody else's. That no copy of it is left elsewhere in the saved data is only tested.

## What's checked as it runs
The server refuses a change that would save a list which doesn't cover its dinners, or give an ingredient an empty name or another's, or leave an invitation open whose known sender is disabled or no longer an admin, or in which anyone but an admin sets another's name. The limits on sizes, amounts and prices are checked as each call is read.

## What's only tested
- Everything else on the page, and accounts, roles and invitations. Drawn histories of invitations, demotions and disabling are compared with a model, and a scene races them.
- Which names count as the same, against a model on drawn names, and that Enter picks a whole name.
- That data from before look-alike names were refused and senders were kept still works. test/earlier_data.py starts the built server on some.
- That the calls for accounts and People give no basket away. Two scenes are each played with and without a shopper's secret, and every outsider has to be sent the same bytes. So does a shopper's open page, while another shops.
- That an editor's change is saved as it was typed, and that a fair tick or "Cook these again" is accepted.
- That "Sold out?" ticks and records nothing, works with no signal, fits a phone and isn't printed.
- That a poor signal undoes no tick that her list has shown, and that the next person at a device gets none. Drawn trips to the shop, with two devices or several tabs, reloads and a signal that comes and goes, are compared with a model. Scenes add lost, late and repeated requests, two tabs, and signing out.
- That what's remembered stays right over a whole history. Drawn runs of saves, answers, entries, deletions, renames and waits are compared with a model.
- Screens that are behind, lost replies and crashes. In 128 runs, two devices and an editor save, answer and change a price at once, and have to get what taking turns would give. Another scene races a sheet, a save and an entry.
- That made-up requests break no rule and cause no panic. That search never gets the sample to load or a mailed password link to work, so only scenes test those.

test/largest_basket.py runs the largest allowed basket through the built server, where planning it took about half a second, and so did confirming its sheet. test/fullest_account.py runs every query for an account that has 500 of the largest lists, all recent. Adding up their needs for a question took about 10 ms, and so did reading or confirming its sheet of 420 rows. The page works out a suggestion when she asks for it. For the largest item, which is 840 kg in six sizes, Chromium took about 1.5 seconds.

## Finding your way
- src/plan.stet makes a list, from needs.stet (adding up), cupboard.stet (the questions) and share/packs.stet (the cheapest packs). share/sold_out.stet does without one size. src/recent_lists.stet adds up what she should leave out of an answer.
- src/remembered_amounts.stet has the rules for what's remembered, which src/remembered.stet shows and lets her correct. src/sheet.stet asks all the questions at once.
- src/state.stet has what's saved and its rules, and src/access.stet says who may see it. src/privacy.stet has the proof that no reply gives it away, and a script fails if a new export is left out of that. src/routes.stet lists the files that the page calls.
- site/src/ has the screens, and presses.stet there keeps and sends her ticks. share/ has what both sides use.

The page uses Stet's look, data tables, combobox, dialogs, sheet, menus, tabs, toasts, saved drafts, stored records, avatar and icons. A shopping list isn't a data table, since it's a checklist in a fixed order of aisles, with nothing to sort or filter. Nor are the remembered amounts, which follow the same aisles, the sheet, which is a form in the questions' order, the saved lists, which are cards, or People, which is the starter's list. Recipes and Ingredients are links and not tabs, since each is a screen with its own address. extra/sortable is left out because a recipe's ingredients just stay in the order they were added, and shortcuts because a stray key shouldn't confirm stock.

## Putting it online
Stet's pages are experimental. After changing a saved type, run `stet accept`.

For a hosting service, run `stet release --verify --target x86_64-linux-gnu` and then `stet deploy docker`, which adds a Dockerfile and out/backup. Ship everything in out/, and give it these settings. `stet doc DEPLOY BACKUPS` has the rest.
- HOST=0.0.0.0 serves other machines, and PORT is 8080 by default. HOSTS lists the names that people call it by, separated by commas, such as notes.example.com or a router's nas.lan or nas.fritz.box. The server refuses any other, apart from an address or a local name such as localhost.
- STET_BEHIND_PROXY=https says that a proxy in front of it handles TLS. With no proxy, as on a local network, set it to `none`. Passwords and cookies then travel unencrypted.
- DATA is the folder that it saves in, which has to be on a disk that lasts. After the first start, set DATA_THERE=1, so that it won't start empty if that disk is missing. Back it up with `out/backup --from FOLDER --to NEW_FOLDER`, and never with cp.
- ADMIN_EMAIL and ADMIN_PASSWORD add an admin. Use an address that's yours, since its mail can reset the password. If no admin can sign in, a new address adds another.
- SMTP is the mail relay's HOST:PORT, and SMTP_LOGIN is user:password@HOST if it needs a login. MAIL_FROM is the sender's address, and SITE_URL is where a mail's links lead.
