import calls { ExportCall }
import server/scenarios { TestClient, move_clock }
import ./basket { with_two_dinners }
import ./catalog
import ./kitchen { rename, stocked }
import ./main { play }
import ./remembered { carbonara, entering, fried_rice, frittata, with_sample }
import ./sample { choose_dinners, save_dinners }
import ./saved_lists { saving }
import ./shopping_list { reply }

with scenarios

// The call that confirms these amounts, which are by name, on her sheet as it is now.
pub fn confirming(shopper: TestClient, amounts: [(Str, Amount)]) -> ExportCall<()> {
  shown = shopper.send(Server.sheet.rows())
  seen = shown.map(row => SeenRow {
    ingredient_id: row.ingredient_id,
    name: row.label.name,
    recent_need: row.recent_need,
  })

  Server.sheet.confirm(
    Seen.of(seen),
    Map.of(amounts, ((name, amount)) => {
      row = shown.first_where(it => it.label.name == name) else panic("that isn't on her sheet")
      (row.ingredient_id, amount)
    }),
  )
}

fn total(shopper: TestClient) -> catalog.Pounds { shopper.send(Server.basket.current()).list.total }

test "a row's best guess is what's remembered if her answers allow it, or else what she confirmed" {
  play(() => {
    kitchen = stocked()
    ann = with_two_dinners(kitchen)
    reply(ann, :no)   // 13 eggs
    reply(ann, :no)   // cheese
    reply(ann, :yes)  // 7 eggs
    ann.send(Server.basket.choose(kitchen.omelette, 2))
    (entered, guess) = each((0, 7), (6, 7), (7, 7), (12, 12), (13, 7))
    ann.send(entering(ann, "eggs", Amount(entered)))
    expect ann.send(Server.sheet.rows())
        .map(it => (Text(it.label.name), Int(it.need), Int(it.best_guess)))
      == [("cheese", 60, 0), ("rice", 600, 0), ("eggs", 8, guess)]
  })
}

test "each row has what her own recent lists need of it" {
  play(() => {
    (editor, ann) = with_sample()
    _ = save_dinners(ann, [frittata])
    move_clock(335h)
    _ = save_dinners(ann, [carbonara])
    _ = save_dinners(editor, [fried_rice])
    choose_dinners(ann, [fried_rice])
    expect ann.send(Server.sheet.rows()).map(it => it.recent_need) == [12, 0, 0, 0, 2, 0]
    move_clock(1h)
    expect ann.send(Server.sheet.rows()).map(it => it.recent_need) == [4, 0, 0, 0, 2, 0]
  })
}

type Change = renamed | answered | taken_out | list_saved

test "nothing is recorded if one of the rows has changed, unless it isn't to be recorded" {
  play(() => {
    kitchen = stocked()
    ann = with_two_dinners(kitchen)
    with_eggs = confirming(ann, [("rice", 600), ("eggs", 0), ("cheese", 0)])
    just_rice = confirming(ann, [("rice", 600)])
    match each(Change.all) {
      :renamed => rename(kitchen.editor, "eggs", "duck eggs")
      :answered => reply(ann, :yes)
      :taken_out => ann.send(Server.basket.take_out(kitchen.omelette))
      :list_saved => {
        ann.send(Server.basket.take_out(kitchen.fried_rice))
        ann.send(Server.saved_lists.cook_again(ann.send(saving(ann))))
        ann.send(Server.basket.choose(kitchen.fried_rice, 4))
      }
    }

    before = ann.send(Server.basket.current())
    expect ann.send(with_eggs) fails e and e.message == out_of_date
    expect ann.send(Server.basket.current()) == before
    ann.send(just_rice)
    expect total(ann) == before.list.total - 2.00
  })
}

test "a new price or more servings don't stop her amounts, but a row that she wasn't shown does" {
  play(() => {
    kitchen = stocked()
    ann = with_two_dinners(kitchen)
    unseen = Server.sheet.confirm(Seen.of([]), Map.of([kitchen.eggs], id => (id, Amount(13))))
    expect ann.send(unseen) fails e and e.message == out_of_date

    counted = confirming(ann, [("eggs", 10)])
    kitchen.put_eggs_on_offer()
    ann.send(Server.basket.choose(kitchen.fried_rice, 8))
    ann.send(counted)
    expect total(ann) == 7.20  // 6 more eggs, cheese, and 1.5 kg of rice
  })
}
