import server/scenarios { TestClient, checkpoint, kill, move_clock, start }
import ./account { joined }
import ./basket { with_two_dinners }
import ./ingredients
import ./kitchen { rename, stocked }
import ./main { play }
import ./menu

with scenarios

// The call that enters an amount of the ingredient that has this name.
pub fn entering(shopper: TestClient, name: Str, amount: Amount) -> calls.ExportCall<()> {
  found = shopper.send(Server.menu.ingredients()).first_where(it => it.label.name == name)
  ingredient_id = found?.id else panic("there's no such ingredient")
  Server.remembered.enter(Seen.of(Named { ingredient_id, name }), amount)
}

// Such as "4 eggs", in the order of their names.
pub fn amounts(shopper: TestClient) -> List<Text> {
  shopper.send(Server.remembered.all())
    .sorted_by(it => it.label.title())
    .map(it => it.label.phrase(it.spare.amount))
}

pub fn deadline(shopper: TestClient, name: Str) -> Moment {
  shopper.send(Server.remembered.all()).first_where(it => it.label.name == name)?.spare.deadline
    else panic("none is remembered")
}

pub fn server_time() -> Moment { Moment.epoch() + Duration.from_ms(checkpoint().at) }

test "an amount that she enters is hers alone, outlasts a restart, and changes no list" {
  play(() => {
    kitchen = stocked()
    ann = with_two_dinners(kitchen)
    before = ann.send(Server.basket.current())
    ann.send(entering(ann, "eggs", 20))
    ann.send(entering(ann, "rice", 1_000_000))
    kill()
    start([])
    expect amounts(ann) == ["20 eggs", "1000 kg of rice"]
    expect ann.send(Server.basket.current()) == before
    expect amounts(joined("bo")).is_empty() and amounts(kitchen.editor).is_empty()
    ann.send(entering(ann, "rice", 0))
    expect amounts(ann) == ["20 eggs"]
  })
}

test "entering an amount gives it a new deadline, at which it's forgotten" {
  play(() => {
    _ = stocked()
    ann = joined("ann")
    ann.send(entering(ann, "eggs", 5))
    move_clock(100h)
    ann.send(entering(ann, "eggs", 5))
    move_clock(239h)
    expect amounts(ann) == ["5 eggs"]
    move_clock(1h)
    expect amounts(ann).is_empty()
  })
}

test "an amount counts only under its own name, and isn't entered for one that she didn't see" {
  play(() => {
    (kitchen, ann) = (stocked(), joined("ann"))
    ann.send(entering(ann, "eggs", 5))
    late = entering(ann, "eggs", 9)
    rename(kitchen.editor, "eggs", "duck eggs")
    expect ann.send(late) fails e and e.message == out_of_date
    expect amounts(ann).is_empty()
    rename(kitchen.editor, "duck eggs", "eggs")
    expect amounts(ann) == ["5 eggs"]
  })
}

test "an amount goes with its ingredient, and doesn't come back with a new one of that name" {
  play(() => {
    (kitchen, ann) = (stocked(), joined("ann"))
    late = entering(ann, "cheese", 50)
    ann.send(late)
    kitchen.remove_recipe(kitchen.omelette)
    cheese = kitchen.editor.send(Server.ingredients.one(kitchen.cheese))
    kitchen.editor.send(Server.ingredients.remove(Seen.of(cheese)))
    _ = kitchen.editor.send(Server.ingredients.add(cheese.ingredient))
    expect ann.send(late) fails e and e.message == out_of_date
    expect amounts(ann).is_empty()

    // No recipe uses the new one.
    ann.send(entering(ann, "cheese", 70))
    expect amounts(ann) == ["70 g of cheese"]
  })
}
