import calls { Edit, Seen }
import test_tabs { BrowserTab }
import server/access_test { Customer }
import server/request_search
import server/scenarios { TestClient, anonymous, wait }
import server/two_worlds
import ../share/labels { Name }
import ./answers { Reply }
import ./basket
import ./catalog { Ingredient, Recipe, Title }
import ./helpers/accounts { invitation, invited, joined, signed_in }
import ./helpers/kitchen { eggs, eggs_on_offer, fried_rice, rice, stocked, with_two_dinners }
import ./helpers/shopping { confirming, entering, reply, saving }
import ./ingredients
import ./main { play }
import ./people
import ./recipes
import ./saved_lists

with scenarios

// This fails if a user can see or change what's another's, or use what's only for editors or
// admins. It finds each export by itself. What the app is meant to share is listed here.
test "each route keeps users apart" {
  set_time_limit(5m)
  access_test.run(play, set_up_users, [
    :shared("/_calls/account/join"),
    :shared("/_calls/menu/*"),
    :shared("/_calls/reset/*"),
    :shared_input("/_calls/basket/*", "recipe_id"),
  ])
}

// This sends made-up requests, moves the clock and restarts the server.
test "no request breaks a rule or panics" (seed: request_search.Seed) {
  set_time_limit(10m)
  request_search.run(play, seed, set_up_users)
}

// These play a scene twice, changing only a secret, and fail if any route then sends an outsider
// something different.

test "not even an admin can tell what's in a shopper's basket, cupboard or saved lists" {
  set_time_limit(5m)
  two_worlds.run(play, worlds => {
    kitchen = stocked()
    (ann, bo) = (joined("ann"), with_two_dinners(kitchen, "bo"))
    _ = worlds.secretly(owner: ann, outsiders: [bo, kitchen.editor, anonymous()], () => {
      ann.send(Server.basket.choose(kitchen.fried_rice_id, 3))
      id = ann.send(saving(ann))
      _ = ann.send(Server.saved_lists.set_ticked(kitchen.eggs_id, id, true))
      ann.send(Server.basket.choose(kitchen.omelette_id, 5))
      reply(ann, :exactly(2))
      ann.send(confirming(ann, [("cheese", 35)]))
      ann.send(entering(ann, "cheese", 70))
      ann.post_call(Server.basket.current())
    })

    reply(bo, :yes)
    bo.send(entering(bo, "cheese", 20))
    bo.send(confirming(bo, [("cheese", 20)]))
    _ = bo.send(saving(bo))
    kitchen.put_eggs_on_offer()
    kitchen.remove_recipe(kitchen.omelette_id)
    _ = invited("cy")  // so that reset.set_password is tried with a code that works
  })
}

test "nobody can tell that she has cooked a list again, taken an answer back or deleted a list" {
  set_time_limit(5m)
  two_worlds.run(play, worlds => {
    kitchen = stocked()
    (ann, bo) = (with_two_dinners(kitchen), with_two_dinners(kitchen, "bo"))
    (deleted, kept) = (ann.send(saving(ann)), save_again(ann, kitchen.omelette_id))
    _ = worlds.secretly(owner: ann, outsiders: [bo, kitchen.editor, anonymous()], () => {
      _ = ann.send(Server.saved_lists.set_ticked(kitchen.eggs_id, deleted, true))
      ann.send(Server.saved_lists.cook_again(deleted))
      reply(ann, :yes)
      reply(ann, :no)
      ann.send(Server.answers.forget(kitchen.eggs_id))
      ann.send(Server.basket.take_out(kitchen.fried_rice_id))
      ann.send(entering(ann, "cheese", 6))
      ann.post_call(Server.saved_lists.delete(deleted, was_unused: true))
    })

    // Someone who has come by a list's id can't tell whether it's still there.
    for outsider in [copy bo, copy kitchen.editor] {
      for id in [copy deleted, copy kept] {
        _ = outsider.post_call(Server.saved_lists.one(id))
        _ = outsider.post_call(Server.saved_lists.set_ticked(kitchen.eggs_id, id, true))
        _ = outsider.post_call(Server.saved_lists.cook_again(id))
        _ = outsider.post_call(Server.saved_lists.delete(id))
        _ = outsider.post_call(Server.saved_lists.delete(id, was_unused: true))
      }
    }

    reply(bo, :yes)
    bo.send(confirming(bo, [("rice", 20)]))
    _ = bo.send(saving(bo))

    // Only her basket still has the omelette, and only her cupboard has an answer about cheese,
    // or any that was entered.
    kitchen.remove_recipe(kitchen.omelette_id)
    cheese = kitchen.editor.send(Server.ingredients.one(kitchen.cheese_id))
    kitchen.editor.send(Server.ingredients.remove(Seen.of(cheese)))
    _ = invited("cy")  // so that reset.set_password is tried with a code that works
  })
}

// The editors' and admins' screens poll instead, so their replies are among those above.
test "a shopper's open page is sent the same bytes whether or not another is busy" with test_tabs {
  play(() => {
    kitchen = stocked()
    (ann, bo) = (joined("ann"), with_two_dinners(kitchen, "bo"))
    tab = bo.open_tab(each("/", "/cupboard", "/cupboard/all", "/list", "/saved"))
    wait(5s)
    while_idle = received_in_a_minute(tab, () => {})
    expect while_idle
      == received_in_a_minute(tab, () => shop(ann, kitchen.omelette_id, kitchen.eggs_id))
    expect while_idle
      != received_in_a_minute(tab, () => shop(bo, kitchen.omelette_id, kitchen.eggs_id))
  })
}

fn received_in_a_minute(tab: BrowserTab, meanwhile: fn()) -> Text {
  (start, began) = (tab.received_text().size, Clock.now())
  meanwhile()
  wait(began + 1m - Clock.now())
  tab.received_text()[start..]
}

fn save_again(shopper: TestClient, recipe_id: Text) -> Text {
  shopper.send(Server.basket.choose(recipe_id, 2))
  shopper.send(saving(shopper))
}

test "only an admin can tell what a member's email address is" {
  set_time_limit(5m)
  two_worlds.run(play, worlds => {
    (admin, (bo, _)) = (signed_in("admin"), invited("bo", :editor))
    _ = worlds.secretly_either(
      owner: admin,
      outsiders: [bo, anonymous()],
      () => admin.post_call(Server.people.invite("Ann", "ann@example.com", :shopper)),
      () => admin.post_call(Server.people.invite("Ann", "amy@example.com", :shopper)),
    )
  })
}

// This is called for each of two users, on one server.
fn set_up_users(name: Str) -> Customer {
  (user, signed_out, admin) = (joined(name), joined("old-{name}"), signed_in("admin"))
  expect signed_out.post("/_calls/sign_out", "").status() == 204
  ((editor, _), (leaver, leaver_id)) =
    (invited("editor-{name}", :editor), invited("left-{name}", :editor))
  (recipe_id, eggs_id) = add_recipe(editor, name)
  for shopper in [copy user, copy leaver] { shop(shopper, recipe_id, eggs_id) }
  for given in [Reply.no, :exactly(0), :yes] {
    user.send(Server.answers.forget(eggs_id))
    reply(user, given)
  }

  user.send(entering(user, "{name} rice", 250))
  user.send(confirming(user, [("{name} rice", 0)]))
  revise(editor, recipe_id, eggs_id)
  manage_invitations(admin, name)
  Customer {
    people: [user],
    staff: [copy admin, copy editor],
    staff_only: [
      "/_calls/people/*", "/_calls/ingredients/*", "/_calls/recipes/*", "/_calls/sample/*",
    ],
    refused: [(signed_out, "/_calls/account/me"), (editor, "/_calls/people/*")],
    leavers: [(leaver, admin.new_call(Server.people.set_disabled(leaver_id, true)))],
  }
}

// Returns the ids of the recipe and of its eggs.
fn add_recipe(editor: TestClient, name: Str) -> (Text, Text) {
  var their_eggs = eggs(), their_rice = rice()
  their_eggs.label.name = Name("{name} eggs")
  their_rice.label.name = Name("{name} rice")
  eggs_id = editor.send(Server.ingredients.add(their_eggs))
  recipe = fried_rice(eggs_id, editor.send(Server.ingredients.add(their_rice)))
  (editor.send(Server.recipes.add(Recipe { ..recipe, title: Title("{name} supper") })), eggs_id)
}

// The search seldom makes up an Edit that a saved row fits, so it starts from these. They leave
// each row as it was, so that they and the shoppers' saves still work when they're replayed.
fn revise(editor: TestClient, recipe_id: Text, eggs_id: Text) {
  recipe = editor.send(Server.recipes.one(recipe_id)).recipe
  for_one = Recipe { ..recipe, serves: 1 }
  _ = editor.send(Server.recipes.update(recipe_id, Edit.of(recipe, for_one)))
  _ = editor.send(Server.recipes.update(recipe_id, Edit.of(for_one, recipe)))

  their_eggs = editor.send(Server.ingredients.one(eggs_id)).ingredient
  on_offer = Ingredient { ..their_eggs, packs: eggs_on_offer().packs, keeps_for: 21 }
  _ = editor.send(Server.ingredients.update(eggs_id, Edit.of(their_eggs, on_offer)))
  _ = editor.send(Server.ingredients.update(eggs_id, Edit.of(on_offer, their_eggs)))
}

// Leaves an invitation open, for the search to withdraw.
fn manage_invitations(admin: TestClient, name: Str) {
  admin.send(Server.people.withdraw(invitation(admin, "withdrawn-{name}")))
  admin.send(Server.people.set_role(invitation(admin, "invited-{name}"), :editor))
}

// Leaves her with a saved list that has a tick, and a basket that has an answer.
fn shop(shopper: TestClient, recipe_id: Text, eggs_id: Text) {
  shopper.send(Server.basket.choose(recipe_id, 2))
  id = shopper.send(saving(shopper))
  _ = shopper.send(Server.saved_lists.set_ticked(eggs_id, id, true))
  shopper.send(Server.saved_lists.cook_again(id))
  reply(shopper, :yes)
}
