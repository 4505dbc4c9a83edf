// The editors' table of recipes.
import fields
import icons { Icon }
import extra/data_table { DataTable }
import ../../src/ingredients
import ../../src/menu { Card }
import ../../src/sample
import ./layout { KitchenLayout }

data RecipeRow { id: Text, title: Text, serves: Int, minutes: Int, ingredients: Text }

RecipeRow is fields.Fields

fn RecipeRow.new(card: Card) -> RecipeRow {
  Card { id, title, serves, minutes, ingredients, .. } = card
  RecipeRow { id, title, serves, minutes, ingredients: ingredients.join(", ") }
}

view RecipesScreen() at "/recipes" in KitchenLayout {
  live cards = await Server.menu.cards()
  live pantry = await Server.ingredients.list()

  <title>"Recipes"</title>
  <header>
    <hgroup>
      <h1>"Recipes"</h1>
      <p>"Shoppers see each one as soon as it's saved."</p>
    </hgroup>
    <a class="button primary" href="/recipes/new"><Icon name={icons.plus}/>"New recipe"</a>
  </header>
  if @pantry.is_empty() {
    <div class="empty">
      <Icon name={icons.chef_hat}/>
      <p>"The kitchen is empty. Write your first recipe, or start from ours and change it."</p>
      <button on.click={await Server.sample.load()}>"Load 12 sample dinners"</button>
    </div>
  } else {
    <RecipeTable cards={@cards}/>
  }
}

view RecipeTable(cards: [Card]) {
  live rows = cards.map(card => RecipeRow(card))
  live columns = [
    data_table.column("title", "Recipe"),
    data_table.column("serves", "Serves"),
    data_table.column("minutes", "Minutes"),
    data_table.column("ingredients", "Ingredients", sortable: false, cell_class: "wrap"),
  ]
  live table = data_table.table(@rows, row => row.id, @columns)

  <DataTable table={@table} label="Recipes" empty="There are no recipes yet.">
    view cell(row, field) {
      match field {
        "title" => <a class="name row-link" href="/recipes/{row.id}">{row.title}</a>
        else => "{@table.cell_text(row, field)}"
      }
    }
  </DataTable>
}
