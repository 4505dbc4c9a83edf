// The editors' table of ingredients.
import fields
import icons { Icon }
import extra/data_table { DataTable }
import ../../src/ingredients { ListedIngredient }
import ./layout { KitchenLayout }
import ./money { money }

data IngredientRow { id: Text, name: Text, aisle: Text, packs: List<Text> }

IngredientRow is fields.Fields

fn IngredientRow.new(listed: ListedIngredient) -> IngredientRow {
  label = listed.ingredient.label
  IngredientRow {
    id: listed.id,
    name: label.title(),
    aisle: listed.ingredient.aisle.title,
    packs: listed.ingredient.packs.map(
      pack => "{label.unit.amount(pack.size)} for {money(pack.price)}"
    ),
  }
}

view IngredientsScreen() at "/ingredients" in KitchenLayout {
  live listed = await Server.ingredients.list()
  live rows = @listed.map(it => IngredientRow(it))
  live columns = [
    data_table.column("name", "Ingredient"),
    data_table.column("aisle", "Aisle", filter: true),
    data_table.column("packs", "Packs", sortable: false, cell_class: "wrap"),
  ]
  live table = data_table.table(@rows, row => row.id, @columns)

  <title>"Ingredients"</title>
  <header>
    <hgroup>
      <h1>"Ingredients"</h1>
      <p>"A new price shows in open baskets at once. Saved lists keep the old one."</p>
    </hgroup>
    <a class="button primary" href="/ingredients/new"><Icon name={icons.plus}/>"New ingredient"</a>
  </header>
  <DataTable table={@table} label="Ingredients" empty="There are no ingredients yet.">
    view cell(row, field) {
      match field {
        "name" => <a class="name row-link" href="/ingredients/{row.id}">{row.name}</a>
        "packs" => <span class="chips">
          for i, pack in row.packs key i { <span class="badge">{pack}</span> }
        </span>
        else => "{@table.cell_text(row, field)}"
      }
    }
  </DataTable>
}
