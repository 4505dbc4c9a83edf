// One saved list, to shop from and then to cook from.
import icons { Icon }
import locale
import router
import widgets/dialog
import widgets/tabs
import ../../src/saved_lists { Final }
import ./basket_panel { BasketPanel }
import ./layout { Shell }
import ./list_parts { Aisles, LineText, Remainders }
import ./recipe_text { RecipeText }

table Part | title: Str {
  shopping | "Shopping"
  cooking  | "Cooking"
}

view SavedListScreen(id: Text, edit part: Part = :shopping) at "/saved/{id}" in Shell {
  live saved = await Server.saved_lists.one(id)
  live date = locale.moment_date(@saved.saved_at, :full)

  <title>"List of {@date}"</title>
  <header>
    <hgroup>
      <h1>{@date}</h1>
      <p>"Saved as final, with that day's recipes and prices."</p>
    </hgroup>
    <div class="row screen-only">
      <button class="ghost" on.click={Window.print()}><Icon name={icons.printer}/>"Print"</button>
      <button class="ghost" on.click={await delete(id)}>
        <Icon name={icons.trash_2}/>"Delete list"
      </button>
    </div>
  </header>
  <div class="with-panel">
    <div class="stack">
      <tabs.Tabs
        id="parts"
        class="screen-only"
        aria-label="Parts"
        items={Part.all}
        selected={@part}
        on.select={@part = value}
      >
        view label(tab) { {tab.title} }
      </tabs.Tabs>
      <tabs.Panel id="parts" class="stack">
        match @part {
          :shopping => <Shopping saved={@saved}/>
          :cooking => <Cooking saved={@saved}/>
        }
      </tabs.Panel>
    </div>
    <BasketPanel list={@saved.list} title="Dinners"></BasketPanel>
  </div>
}

fn delete(id: Text) {
  if await dialog.confirm("Delete this list?", accept: "Delete", is_destructive: true) {
    await Server.saved_lists.delete(id)
    router.replace("/saved")
  }
}

view Shopping(saved: Final) {
  <Aisles lines={saved.list.lines}>
    view row(line) { <li class="line"><LineText line={line}/></li> }
  </Aisles>
  <Remainders lines={saved.list.lines}/>
}

view Cooking(saved: Final) {
  live labels = Map.of(saved.list.lines, line => (line.ingredient_id, line.label))

  for meal in saved.meals {
    <article class="saved-recipe">
      <h2>{meal.recipe.title}</h2>
      <RecipeText recipe={meal.recipe} labels={@labels} servings={meal.servings}/>
    </article>
  }
}
