# Whole Packs

A meal shopping app. Editors enter recipes, and each ingredient's pack sizes and prices. A shopper picks dinners and servings, answers only the cupboard questions that could save her money, and gets the cheapest list of whole packs, with its cost and leftovers. She saves that as final, ticks it off in the shop, and cooks from it. NOTES.md has the rules.

    ADMIN_EMAIL=you@example.com ADMIN_PASSWORD=… stet run --watch    # http://127.0.0.1:8081
    stet test                                                        # both need Node 22.15 or later

Sign in as that admin, open Kitchen, and load the sample dinners or write your own. Anyone can join as a shopper, with a code that's mailed to them, which `stet run` prints. Admins make editors under People, in the account menu, and can demote or disable each other.

## What's proved
These hold for every input, whenever the code gives an answer. They take the word of Stet's store and sign-in.

- **Nobody runs short.** A list has every ingredient of every chosen dinner that's still on the menu, and its packs plus the stock recorded in the past week cover the exact total. Recording a shopper's replies as that stock is only tested.
- **Nobody overpays.** No combination of an ingredient's packs covers what's missing for less. Each line's price and leftover add up.
- **No question is pointless.** Its answer isn't known yet, and a yes saves just what it says. Nothing that she could have would save more on that ingredient, and the ingredient that could save the most comes first.
- **A saved list never changes,** by any call, except to be deleted. That it's the list she saw, and is shown as it was saved, is only tested.
- **Only its shopper can change or look inside a basket or a saved list,** even if the caller is an admin. That no reply gives one away by other means, such as a count or a refusal, is only tested.
- **Only editors and admins change recipes and ingredients,** and an ingredient keeps its unit.

The server also checks on every change that no ingredient in use is removed, and that a list being saved covers its dinners.

## What's only tested
Everything on the page, a list's grand total, the choice between equally cheap packs, and accounts. The tests also cover screens that are behind, calls that race, lost replies, crashes, and made-up requests. test/largest_basket.py runs the largest allowed basket through the built server, where planning it took about half a second.

## Finding your way
- src/plan.stet makes a list, from needs.stet (adding up), packs.stet (the cheapest packs) and cupboard.stet (the questions).
- src/state.stet has what's saved and its rules, and src/access.stet says who may see it. src/routes.stet lists the files that the page calls.
- site/src/ has the screens, and share/ has what both sides use.

The page uses Stet's look, data tables, combobox, dialogs, menus, tabs, toasts, avatar and icons. A shopping list isn't a data table, since it's a checklist in a fixed order of aisles, with nothing to sort or filter. Nor are the saved lists, which are cards, or People, which is the starter's list. Recipes and Ingredients are links and not tabs, since each is a screen with its own address. extra/sortable is left out because a recipe's ingredients just stay in the order they were added, and shortcuts because a stray key shouldn't confirm stock.

## Putting it online
Stet's pages are experimental. After changing a saved type, run `stet accept`.

For a hosting service, run `stet release --verify --target x86_64-linux-gnu` and then `stet deploy docker`, which adds a Dockerfile and out/backup. Ship everything in out/, and give it these settings. `stet doc DEPLOY BACKUPS` has the rest.
- HOST=0.0.0.0 serves other machines, and PORT is 8080 by default. HOSTS lists the names that people call it by, separated by commas, such as notes.example.com or a router's nas.lan or nas.fritz.box. The server refuses any other, apart from an address or a local name such as localhost.
- STET_BEHIND_PROXY=https says that a proxy in front of it handles TLS. With no proxy, as on a local network, set it to `none`. Passwords and cookies then travel unencrypted.
- DATA is the folder that it saves in, which has to be on a disk that lasts. After the first start, set DATA_THERE=1, so that it won't start empty if that disk is missing. Back it up with `out/backup --from FOLDER --to NEW_FOLDER`, and never with cp.
- ADMIN_EMAIL and ADMIN_PASSWORD add an admin. Use an address that's yours, since its mail can reset the password. If no admin can sign in, a new address adds another.
- SMTP is the mail relay's HOST:PORT, and SMTP_LOGIN is user:password@HOST if it needs a login. MAIL_FROM is the sender's address, and SITE_URL is where a mail's links lead.
