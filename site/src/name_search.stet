// The ingredients to offer for what has been typed in a field.
import text_search
import unicode

const max_offered = 50

// Enter picks the first, so one whose whole name has been typed goes before those that contain it.
pub fn offered_for<T: Copy + Owned>(typed: Str, known: [T], name_of: fn(T) -> Text) -> List<T> {
  var offered = List<T>()
  for ingredient in known {
    name = name_of(ingredient)

    // unicode.name_key would add its tables to what every phone downloads first.
    if text_search.equals_no_case(unicode.trim(name), unicode.trim(typed)) {
      offered.insert(0, ingredient)
    } else if text_search.contains(name, typed) {
      offered.push(ingredient)
    }
  }

  offered.truncate(max_offered)
  offered
}
