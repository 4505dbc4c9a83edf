// What the server saves, and the rules that it follows. Rows are held in memory, and each change is
// synced to a log on disk before the reply is sent.
import server/members
import server/private_rows { Private }
import server/saved_state
import server/store
import ../share/packs { Packs }
import ./catalog { Ingredient, Recipe, Use, name_key }
import ./changes { touches_only_own }
import ./choices { Choices }
import ./needs { Meal }
import ./plan { Line }
import ./remembered_amounts { RememberedAmounts }
import ./roles { Role }

// A form shows the message that follows each `where`.
pub type UserName = Text
  where not it.is_blank() and it.char_count() <= 100, "Enter a name of up to 100 characters."

// A final basket. It has its own copy of every recipe, name and price, and refers to nothing that
// an editor can change. `packs` has all that each ingredient came in, by its id, in case one is
// sold out. It's none if the list was saved before those were kept.
pub data SavedList {
  saved_at: Moment,
  meals: List<Meal>,
  lines: List<Line>,
  packs: Map<Text, Packs>? = none,
} where meals.all(meal => meal.recipe.uses.all(use => is_covered(meals, lines, use.ingredient_id)))

// plan.stet's lists are proved to pass this. It's here so that no other list can be saved.
fn is_covered(meals: [Meal], lines: [Line], ingredient_id: Str) -> Bool {
  line = lines.first_where(it => it.ingredient_id == ingredient_id) else return false
  bought = line.purchases.sum(it => it.count * it.pack.size)
  line.stock.at_least + bought >= needs.total(meals, ingredient_id)
}

pub data IngredientIndexes { name: store.Index<Text> }

pub IngredientIndexes is store.Indexes<Text, Ingredient> {
  fn add_keys(edit self, _id: Text, ingredient: Ingredient) {
    // It isn't unique, since an earlier release took names that have the same key.
    @name.add(name_key(ingredient.label.name))
  }
}

pub data RecipeIndexes { ingredient: store.Index<Text> }

pub RecipeIndexes is store.Indexes<Text, Recipe> {
  fn add_keys(edit self, _id: Text, recipe: Recipe) {
    claim every id: Text {
      @ingredient.has(id)
        == ((old @ingredient).has(id) or any use in recipe.uses { use.ingredient_id == id })
    }

    for use in recipe.uses { @ingredient.add(use.ingredient_id) }
  }
}

pub type IngredientTable = store.Table<Text, Ingredient, store.InMemory, IngredientIndexes>
pub type RecipeTable = store.Table<Text, Recipe, store.InMemory, RecipeIndexes>

pub type State {
  pub names: store.Table<Text, UserName> = store.Table(),  // by user id
  pub ingredients: IngredientTable = store.Table(),
  pub recipes: RecipeTable = store.Table(),
  pub baskets: store.Table<Text, Private<Choices>> = store.Table(),  // by user id

  // These are by user id and list id. The ticks are ingredients' ids, which are kept apart so that
  // the list itself never has to change.
  pub saved_lists: store.Table<(Text, Text), Private<SavedList>> = store.Table(),
  pub ticks: store.Table<(Text, Text), Private<List<Text>>> = store.Table(),

  // How many ticks and unticks each list has had, by which a page tells if it's showing one yet.
  pub press_counts: store.Table<(Text, Text), Private<Int>> = store.Table(),

  pub remembered: store.Table<Text, Private<RememberedAmounts>> = store.Table(),  // by user id

  // The id of whoever last sent each open invitation, by the invited person's id. Those that were
  // sent before this was kept have none.
  pub inviters: store.Table<Text, Text> = store.Table(),
}

pub State is store.Tables { remembered as "spares" }  // Saved data has the table under that name.

pub fn State.ingredient_for(self, use: Use) -> Ingredient {
  @ingredients.get(use.ingredient_id) else panic("an invariant keeps a recipe's ingredients")
}

// The invariants below look only at the rows that change, and use an index. This is what they add
// up to: every ingredient of every recipe exists.
spec fn State.is_valid(self) -> Bool {
  every id: Text {
    if @recipes.row(id) is some(recipe) {
      every use in recipe.uses { @ingredients.row(use.ingredient_id) is not none }
    }
  }
}

pub proof fn new_state_is_valid() { claim State {}.is_valid() }

pub const database = saved_state.Database<State>.new()

// Users sign in with an email address that they've shown is theirs. Their session is in a cookie.
pub const store_options: saved_state.Options = saved_state.Options {
  members: members.Options {
    token_transport: :cookie,
    names: :confirmed_emails,
    // So that an admin who leaves can be removed by another.
    top_role: Role.admin.rank(),
  },
}

pub State is saved_state.Stored {
  keeps_members = true
  keeps_jobs = true
  staff_role = Role.editor.rank()  // The lowest rank for an export that takes `Staff`.

  // This runs after every change, whichever mutation made it. If a rule is broken, nothing is
  // saved. Each `proved require` has `stet prove` show that no mutation can break that rule.
  // It only works here, directly under its rule, so this stays one list and changes.stet has the
  // conditions.
  fn rules(before: State, after: State, edit tx: saved_state.Tx) {
    // A new table won't compile until it's listed here.
    State {
      baskets,
      remembered,
      saved_lists,
      ticks,
      press_counts,
      names: _,
      inviters: _,
      ingredients: _,
      recipes: _,
    } = after

    // People
    tx.guard_rule(
      "only an admin can set someone else's name",
      changes.sets_only_own_name(before, after, tx.user_id) or tx.role >= Role.admin.rank(),
    )

    are_inviters_admins = changes.leaves_inviters_admins(before, after, tx)
    tx.guard_rule("an open invitation's sender is still an admin", are_inviters_admins)

    // The catalog
    only_editors = changes.keeps_catalog(before, after) or tx.role >= Role.editor.rank()
    kept_editors_only = tx.keeps_rule("only editors change recipes and ingredients", only_editors)
    proved require kept_editors_only

    kept_units = tx.keeps_rule("an ingredient keeps its unit", changes.keeps_units(before, after))
    proved require kept_units

    are_names_free = changes.gives_only_free_names(before, after)
    tx.guard_rule("no ingredient is given an empty name, or another's", are_names_free)

    // Shopping
    own_basket = touches_only_own(before.baskets, baskets, tx.user_id, id => id)
    kept_own_basket = tx.keeps_rule("only its shopper changes a basket", own_basket)
    proved require kept_own_basket

    own_amounts = touches_only_own(before.remembered, remembered, tx.user_id, id => id)
    kept_own_amounts = tx.keeps_rule("only its shopper changes what's remembered", own_amounts)
    proved require kept_own_amounts

    own_lists = touches_only_own(before.saved_lists, saved_lists, tx.user_id, key => key.0)
    kept_own_lists = tx.keeps_rule("only its shopper saves or deletes a list", own_lists)
    proved require kept_own_lists

    own_ticks = touches_only_own(before.ticks, ticks, tx.user_id, key => key.0)
      and touches_only_own(before.press_counts, press_counts, tx.user_id, key => key.0)
    kept_own_ticks = tx.keeps_rule("only its shopper ticks a list off", own_ticks)
    proved require kept_own_ticks

    kept_lists_final =
      tx.keeps_rule("a saved list never changes", changes.edits_no_list(before, after))
    proved require kept_lists_final
  }

  // These run after every change too, and a new release tests them on the rows that it starts with.
  fn invariants(before: State, after: State, edit checks: saved_state.Checks) {
    State { ingredients, recipes, saved_lists, ticks, press_counts, .. } = after

    all_exist = recipes.all_new_values(
      before.recipes,
      recipe => recipe.uses,
      uses => uses.all(it => ingredients.has(it.ingredient_id)),
    )
    kept_all_exist = checks.keeps_rule("a recipe's ingredients exist", all_exist)
    proved require kept_all_exist

    none_in_use = ingredients.all_changes(before.ingredients, (id, _, _) => {
      ingredients.has(id) or recipes.count_by(it => it.ingredient, id) == 0
    })

    kept_none_in_use =
      checks.keeps_rule("an ingredient that a recipe uses isn't removed", none_in_use)
    proved require kept_none_in_use

    no_stray_ticks = saved_lists.all_changes(
      before.saved_lists,
      (key, _, _) => saved_lists.has(key) or not (ticks.has(key) or press_counts.has(key)),
    )
    kept_no_stray_ticks = checks.keeps_rule("a deleted list leaves no ticks behind", no_stray_ticks)
    proved require kept_no_stray_ticks

    proved require if before.is_valid() and checks.have_passed() { after.is_valid() }
  }
}
