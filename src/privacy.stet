// Proves that nobody can tell what's in another's basket, cupboard, saved lists or ticks, even from
// a count, an order or a refusal. Nothing calls this code.
//
// Each `pub fn` makes one export's call on two stores, and compares what happens. Add one for each
// new export. What holds for each call then holds for any run of them, by any number of people.
import calls { Edit, Seen }
import server/backend { Now, Staff, Tx, User }
import ./access
import ./account
import ./answers { Asked, Reply }
import ./basket
import ./catalog { Ingredient, Recipe, Servings }
import ./cupboard { Amount }
import ./ingredients { ListedIngredient }
import ./menu
import ./plan
import ./recent_lists { need_if_recent, total_need }
import ./recipes { ListedRecipe }
import ./remembered { Named }
import ./sample
import ./saved_lists
import ./sheet { SeenRow }
import ./shopping_list { ShoppingList }
import ./state { State }

// Any two stores.
pub type Worlds { a: State, b: State }

type Proof = ProofOnly<Bool>
type Outcome<T, E> = replied(T) | refused(E)

fn Worlds.play<T, E>(
  edit self,
  call: fn(edit State) -> T fails E,
) -> (Outcome<T, E>, Outcome<T, E>) {
  (outcome(edit @a, call), outcome(edit @b, call))
}

fn outcome<T, E>(edit db: State, call: fn(edit State) -> T fails E) -> Outcome<T, E> {
  :replied(call(edit db) catch failure { return :refused(failure) })
}

// The two stores differ only in other people's baskets, remembered amounts, lists and ticks.
spec fn look_alike(a: State, b: State, user_id: Str) -> Bool {
  has_same_shared_rows(a, b)
    and identical(a.baskets.row(user_id), b.baskets.row(user_id))
    and identical(a.remembered.row(user_id), b.remembered.row(user_id))
    and a.saved_lists.count_in(:under(user_id)) == b.saved_lists.count_in(:under(user_id))
    and every id: Text {
      identical(a.saved_lists.row((user_id, id)), b.saved_lists.row((user_id, id)))
        and identical(a.ticks.row((user_id, id)), b.ticks.row((user_id, id)))
        and identical(a.press_counts.row((user_id, id)), b.press_counts.row((user_id, id)))
    }
}

// A table that's added later counts as shared, until it's listed here as private.
spec fn has_same_shared_rows(a: State, b: State) -> Bool {
  identical(a, State {
    ..b,
    baskets: a.baskets,
    remembered: a.remembered,
    saved_lists: a.saved_lists,
    ticks: a.ticks,
    press_counts: a.press_counts,
  })
}

// ## Shopping

// If the stores looked alike to the caller, she gets the same reply from each, and they still do.
// And her call doesn't change how a store looks to anyone else.
spec fn keeps_secrets<R>(was: Worlds, now: Worlds, caller_id: Str, replies: (R, R)) -> Bool {
  learns_nothing = if look_alike(was.a, was.b, caller_id) {
    identical(replies.0, replies.1) and look_alike(now.a, now.b, caller_id)
  }

  learns_nothing and every id: Text { id == caller_id or look_alike(was.a, now.a, id) }
}

pub fn current(edit worlds: Worlds, user: User, now: Now) -> Proof fails nothing {
  claim result

  replies = worlds.play(db => basket.current(user, db, now))
  proof_only(keeps_secrets(old worlds, worlds, user.id, replies))
}

pub fn choose(edit worlds: Worlds, user: User, id: Text, servings: Servings) -> Proof
    fails nothing {
  claim result

  replies = worlds.play(db => basket.choose(user, edit db, id, servings))
  proof_only(keeps_secrets(old worlds, worlds, user.id, replies))
}

pub fn take_out(edit worlds: Worlds, user: User, id: Text) -> Proof fails nothing {
  claim result

  replies = worlds.play(db => basket.take_out(user, edit db, id))
  proof_only(keeps_secrets(old worlds, worlds, user.id, replies))
}

pub fn asking(edit worlds: Worlds, user: User, now: Now) -> Proof fails nothing {
  claim result

  proof her_recent_needs_agree(worlds.a, worlds.b, user, now)
  replies = worlds.play(db => answers.asking(user, db, now))
  proof_only(keeps_secrets(old worlds, worlds, user.id, replies))
}

pub fn give(edit worlds: Worlds, user: User, now: Now, seen: Seen<Asked>, reply: Reply) -> Proof
    fails nothing {
  claim result

  proof her_recent_needs_agree(worlds.a, worlds.b, user, now)
  replies = worlds.play(db => answers.give(user, edit db, now, seen, reply))
  proof_only(keeps_secrets(old worlds, worlds, user.id, replies))
}

pub fn forget(edit worlds: Worlds, user: User, id: Text) -> Proof fails nothing {
  claim result

  replies = worlds.play(db => answers.forget(user, edit db, id))
  proof_only(keeps_secrets(old worlds, worlds, user.id, replies))
}

pub fn sheet_rows(edit worlds: Worlds, user: User, now: Now) -> Proof fails nothing {
  claim result

  proof her_recent_needs_agree(worlds.a, worlds.b, user, now)
  replies = worlds.play(db => sheet.rows(user, db, now))
  proof_only(keeps_secrets(old worlds, worlds, user.id, replies))
}

pub fn confirm(
  edit worlds: Worlds,
  user: User,
  now: Now,
  seen: Seen<List<SeenRow>>,
  amounts: Map<Text, Amount>,
) -> Proof fails nothing {
  claim result

  // It works from her rows, which are the same in both.
  proof her_recent_needs_agree(worlds.a, worlds.b, user, now)
  rows = worlds.play(db => sheet.rows(user, db, now))
  prove identical(worlds, old worlds)
  prove if look_alike(worlds.a, worlds.b, user.id) { identical(rows.0, rows.1) }

  replies = worlds.play(db => sheet.confirm(user, edit db, now, seen, amounts))
  prove if replies.0 is :replied(_) {
    access.only_basket_differs(old worlds.a, worlds.a, user)
  } else {
    identical(worlds.a, old worlds.a)
  }

  prove every id: Text { id == user.id or look_alike(old worlds.a, worlds.a, id) }
  prove if look_alike(old worlds.a, old worlds.b, user.id) {
    identical(replies.0, replies.1)
      and identical(worlds.a.baskets.row(user.id), worlds.b.baskets.row(user.id))
  }

  prove if look_alike(old worlds.a, old worlds.b, user.id) {
    look_alike(worlds.a, worlds.b, user.id)
  }

  proof_only(keeps_secrets(old worlds, worlds, user.id, replies))
}

pub fn all_remembered(edit worlds: Worlds, user: User, now: Now) -> Proof fails nothing {
  claim result

  replies = worlds.play(db => remembered.all(user, db, now))
  proof_only(keeps_secrets(old worlds, worlds, user.id, replies))
}

pub fn enter(edit worlds: Worlds, user: User, now: Now, seen: Seen<Named>, amount: Amount) -> Proof
    fails nothing {
  claim result

  proof her_lists_agree(worlds.a, worlds.b, user)
  replies = worlds.play(db => remembered.enter(user, edit db, now, seen, amount))
  proof_only(keeps_secrets(old worlds, worlds, user.id, replies))
}

pub fn save(
  edit worlds: Worlds,
  user: User,
  edit tx: Tx,
  edit same_tx: Tx,
  seen: Seen<ShoppingList>,
) -> Proof fails nothing {
  proved require identical(tx, same_tx)
  claim result

  proof her_lists_agree(worlds.a, worlds.b, user)
  replies = (
    outcome(edit worlds.a, db => saved_lists.save(user, edit db, edit tx, seen)),
    outcome(edit worlds.b, db => saved_lists.save(user, edit db, edit same_tx, seen)),
  )

  spec a = old worlds.a
  spec b = old worlds.b
  spec hers = access.choices(a, user)
  prove if look_alike(a, b, user.id) { identical(replies.0, replies.1) } by {
    prove identical(hers, access.choices(b, user))
    prove identical(plan.removed(a, hers), plan.removed(b, hers))
    prove identical(plan.meals(a, hers), plan.meals(b, hers))
    prove (replies.0 is :replied(_)) == (replies.1 is :replied(_))
    prove if replies.0 is :replied(_) { identical(replies.0, replies.1) }
  }

  prove if look_alike(a, b, user.id) and replies.0 is :replied(_) {
    look_alike(worlds.a, worlds.b, user.id)
  } by {
    prove identical(access.remembered(a, user), access.remembered(b, user))
    prove identical(worlds.a.remembered.row(user.id), worlds.b.remembered.row(user.id))
  }

  proof_only(keeps_secrets(old worlds, worlds, user.id, replies))
}

pub fn all_lists(edit worlds: Worlds, user: User) -> Proof fails nothing {
  claim result

  proof her_lists_agree(worlds.a, worlds.b, user)
  replies = worlds.play(db => saved_lists.all(user, db))
  proof_only(keeps_secrets(old worlds, worlds, user.id, replies))
}

pub fn one_list(edit worlds: Worlds, user: User, id: Text) -> Proof fails nothing {
  claim result

  replies = worlds.play(db => saved_lists.one(user, db, id))
  proof_only(keeps_secrets(old worlds, worlds, user.id, replies))
}

pub fn set_ticked(edit worlds: Worlds, user: User, item: Text, id: Text, is_ticked: Bool) -> Proof
    fails nothing {
  claim result

  replies = worlds.play(db => saved_lists.set_ticked(user, edit db, item, id, is_ticked))
  proof_only(keeps_secrets(old worlds, worlds, user.id, replies))
}

pub fn cook_again(edit worlds: Worlds, user: User, id: Text) -> Proof fails nothing {
  claim result

  replies = worlds.play(db => saved_lists.cook_again(user, edit db, id))
  proof_only(keeps_secrets(old worlds, worlds, user.id, replies))
}

pub fn delete(edit worlds: Worlds, user: User, now: Now, id: Text, was_unused: Bool) -> Proof
    fails nothing {
  claim result

  replies = worlds.play(db => saved_lists.delete(user, edit db, now, id, was_unused))
  prove every other: Text {
    other == user.id or look_alike(old worlds.a, worlds.a, other)
  }

  prove if look_alike(old worlds.a, old worlds.b, user.id) {
    identical(replies.0, replies.1)
      and identical(worlds.a.baskets.row(user.id), worlds.b.baskets.row(user.id))
      and identical(worlds.a.remembered.row(user.id), worlds.b.remembered.row(user.id))
  }

  proof_only(keeps_secrets(old worlds, worlds, user.id, replies))
}

proof fn her_lists_agree(a: State, b: State, user: User) {
  claim if look_alike(a, b, user.id) {
    access.saved_list_ids(a, user) == access.saved_list_ids(b, user)
  }

  if look_alike(a, b, user.id) {
    same_members_sorted(
      access.saved_list_ids(a, user),
      access.saved_list_ids(b, user),
      (x, y) => x > y,
    )
  }
}

proof fn her_recent_needs_agree(a: State, b: State, user: User, now: Moment) {
  claim if look_alike(a, b, user.id) {
    every id: Text { total_need(a, user, now, id) == total_need(b, user, now, id) }
  }

  if look_alike(a, b, user.id) {
    her_lists_agree(a, b, user)
    prove every id: Text { total_need(a, user, now, id) == total_need(b, user, now, id) } by {
      sum_same(
        access.saved_list_ids(a, user),
        list_id => need_if_recent(a, user, list_id, now, id),
        list_id => need_if_recent(b, user, list_id, now, id),
      )
    }
  }
}

// ## The catalog

// Neither the reply nor what's saved depends on anyone's basket, even the caller's. So an editor
// can't copy one into a recipe. And no basket, list or tick is touched.
spec fn ignores_baskets<R>(was: Worlds, now: Worlds, replies: (R, R)) -> Bool {
  learns_nothing = if has_same_shared_rows(was.a, was.b) {
    identical(replies.0, replies.1) and has_same_shared_rows(now.a, now.b)
  }

  learns_nothing
    and identical(now.a, State { ..was.a, ingredients: now.a.ingredients, recipes: now.a.recipes })
}

pub fn me(edit worlds: Worlds, user: User) -> Proof fails nothing {
  claim result

  replies = worlds.play(db => account.me(user, db))
  proof_only(ignores_baskets(old worlds, worlds, replies))
}

pub fn cards(edit worlds: Worlds, user: User) -> Proof fails nothing {
  claim result

  replies = worlds.play(db => menu.cards(user, db))
  proof_only(ignores_baskets(old worlds, worlds, replies))
}

pub fn menu_recipe(edit worlds: Worlds, user: User, id: Text) -> Proof fails nothing {
  claim result

  replies = worlds.play(db => menu.recipe(user, db, id))
  proof_only(ignores_baskets(old worlds, worlds, replies))
}

pub fn menu_ingredients(edit worlds: Worlds, user: User) -> Proof fails nothing {
  claim result

  replies = worlds.play(db => menu.ingredients(user, db))
  proof_only(ignores_baskets(old worlds, worlds, replies))
}

pub fn all_ingredients(edit worlds: Worlds, staff: Staff) -> Proof fails nothing {
  claim result

  replies = worlds.play(db => ingredients.list(staff, db))
  proof_only(ignores_baskets(old worlds, worlds, replies))
}

pub fn one_ingredient(edit worlds: Worlds, staff: Staff, id: Text) -> Proof fails nothing {
  claim result

  replies = worlds.play(db => ingredients.one(staff, db, id))
  proof_only(ignores_baskets(old worlds, worlds, replies))
}

pub fn add_ingredient(
  edit worlds: Worlds,
  staff: Staff,
  edit tx: Tx,
  edit same_tx: Tx,
  new: Ingredient,
) -> Proof fails nothing {
  proved require identical(tx, same_tx)
  claim result

  replies = (
    outcome(edit worlds.a, db => ingredients.add(staff, edit db, edit tx, new)),
    outcome(edit worlds.b, db => ingredients.add(staff, edit db, edit same_tx, new)),
  )

  proof_only(ignores_baskets(old worlds, worlds, replies))
}

pub fn update_ingredient(
  edit worlds: Worlds,
  staff: Staff,
  id: Text,
  change: Edit<Ingredient>,
) -> Proof fails nothing {
  claim result

  replies = worlds.play(db => ingredients.update(staff, edit db, id, change))
  proof_only(ignores_baskets(old worlds, worlds, replies))
}

pub fn remove_ingredient(edit worlds: Worlds, staff: Staff, seen: Seen<ListedIngredient>) -> Proof
    fails nothing {
  claim result

  replies = worlds.play(db => ingredients.remove(staff, edit db, seen))
  proof_only(ignores_baskets(old worlds, worlds, replies))
}

pub fn one_recipe(edit worlds: Worlds, staff: Staff, id: Text) -> Proof fails nothing {
  claim result

  replies = worlds.play(db => recipes.one(staff, db, id))
  proof_only(ignores_baskets(old worlds, worlds, replies))
}

pub fn add_recipe(
  edit worlds: Worlds,
  staff: Staff,
  edit tx: Tx,
  edit same_tx: Tx,
  new: Recipe,
) -> Proof fails nothing {
  proved require identical(tx, same_tx)
  claim result

  replies = (
    outcome(edit worlds.a, db => recipes.add(staff, edit db, edit tx, new)),
    outcome(edit worlds.b, db => recipes.add(staff, edit db, edit same_tx, new)),
  )

  proof_only(ignores_baskets(old worlds, worlds, replies))
}

pub fn update_recipe(edit worlds: Worlds, staff: Staff, id: Text, change: Edit<Recipe>) -> Proof
    fails nothing {
  claim result

  replies = worlds.play(db => recipes.update(staff, edit db, id, change))
  proof_only(ignores_baskets(old worlds, worlds, replies))
}

pub fn remove_recipe(edit worlds: Worlds, staff: Staff, seen: Seen<ListedRecipe>) -> Proof
    fails nothing {
  claim result

  replies = worlds.play(db => recipes.remove(staff, edit db, seen))
  proof_only(ignores_baskets(old worlds, worlds, replies))
}

pub fn load_sample(edit worlds: Worlds, staff: Staff, edit tx: Tx, edit same_tx: Tx) -> Proof
    fails nothing {
  proved require identical(tx, same_tx)
  claim result

  replies = (
    outcome(edit worlds.a, db => sample.load(staff, edit db, edit tx)),
    outcome(edit worlds.b, db => sample.load(staff, edit db, edit same_tx)),
  )

  proof_only(ignores_baskets(old worlds, worlds, replies))
}
