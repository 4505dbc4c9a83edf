// What State.rules asks about a change, given the tables as they were `before` and `after` it.
import server/private_rows { Private }
import server/saved_state { Tx }
import server/store
import ./catalog { name_key }
import ./roles { Role }
import ./state { State }

// ## People

pub fn sets_only_own_name(before: State, after: State, user_id: Str) -> Bool {
  after.names.all_changes(before.names, (member_id, _, _) => member_id == user_id)
}

pub fn leaves_inviters_admins(before: State, after: State, tx: Tx) -> Bool {
  // Only an admin can demote or disable one, so other people's changes needn't look at every row.
  if tx.role < Role.admin.rank() {
    return after.inviters.all_changes(before.inviters, (_, _, inviter) => inviter is none)
  }

  after.inviters.all().values().all(id => {
    tx.members.get(id) is some(it) and it.role >= Role.admin.rank() and not it.disabled
  })
}

// ## The catalog

pub fn keeps_catalog(before: State, after: State) -> Bool {
  after.ingredients.all_changes(before.ingredients, (_, _, _) => false)
    and after.recipes.all_changes(before.recipes, (_, _, _) => false)
}

pub fn keeps_units(before: State, after: State) -> Bool {
  after.ingredients.all_changes(before.ingredients, (_, was, now) => {
    was is none or now is none or was?.label.unit == now?.label.unit
  })
}

pub fn gives_only_free_names(before: State, after: State) -> Bool {
  after.ingredients.all_new_values(
    before.ingredients,
    ingredient => ingredient.label.name,
    name => not name_key(name).is_empty()
      and after.ingredients.count_by(it => it.name, name_key(name)) == 1,
  )
}

// ## Shopping

// Each row that changed has this user's id in its key, and is hers unless it has been removed.
pub fn touches_only_own<K: store.SavedKey, T: Copy + Owned + Equal>(
  before: store.Table<K, Private<T>>,
  after: store.Table<K, Private<T>>,
  user_id: Str,
  user_in: fn(K) -> Text,
) -> Bool {
  after.all_changes(before, (key, _, row) => {
    user_in(key) == user_id and (row?.owner else user_id) == user_id
  })
}

pub fn edits_no_list(before: State, after: State) -> Bool {
  after.saved_lists.all_changes(before.saved_lists, (_, was, now) => was is none or now is none)
}
