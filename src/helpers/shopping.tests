// What a shopper does and reads by calling the server, with no page open.
import calls { ExportCall, Seen }
import server/scenarios { TestClient, checkpoint }
import ../../share/packs { Pounds }
import ../answers { Asked, Asking, Reply }
import ../basket
import ../cupboard { Amount }
import ../menu
import ../remembered { Named }
import ../saved_lists
import ../sheet { SeenRow }

// Answers whichever question comes first.
pub fn reply(shopper: TestClient, given: Reply) {
  Asking { basket, recent_need, .. } = shopper.send(Server.answers.asking())
  line = basket.to_ask[0]
  amount = line.question?.amount else panic("every line to ask about has a question")
  asked = Asked { ingredient_id: line.ingredient_id, name: line.label.name, amount, recent_need }
  shopper.send(Server.answers.give(Seen.of(asked), given))
}

// The call that confirms these amounts, which are by name, on her sheet as it is now.
pub fn confirming(shopper: TestClient, counts: [(Str, Amount)]) -> ExportCall<()> {
  shown = shopper.send(Server.sheet.rows())
  seen = shown.map(row => SeenRow {
    ingredient_id: row.ingredient_id,
    name: row.label.name,
    recent_need: row.recent_need,
  })

  Server.sheet.confirm(
    Seen.of(seen),
    Map.of(counts, ((name, amount)) => {
      row = shown.first_where(it => it.label.name == name) else panic("that isn't on her sheet")
      (row.ingredient_id, amount)
    }),
  )
}

// The call that saves her list as she sees it now.
pub fn saving(shopper: TestClient) -> ExportCall<Text> {
  Server.saved_lists.save(Seen.of(shopper.send(Server.basket.current()).list))
}

// The call that enters an amount of the ingredient that has this name.
pub fn entering(shopper: TestClient, name: Str, amount: Amount) -> ExportCall<()> {
  found = shopper.send(Server.menu.ingredients()).first_where(it => it.label.name == name)
  ingredient_id = found?.id else panic("there's no such ingredient")
  Server.remembered.enter(Seen.of(Named { ingredient_id, name }), amount)
}

pub fn basket_total(shopper: TestClient) -> Pounds {
  shopper.send(Server.basket.current()).list.total
}

// Such as "4 eggs", in the order of their names.
pub fn amounts(shopper: TestClient) -> List<Text> {
  shopper.send(Server.remembered.all())
    .sorted_by(it => it.label.title())
    .map(it => it.label.phrase(it.spare.amount))
}

pub fn server_time() -> Moment { Moment.epoch() + Duration.from_ms(checkpoint().at) }
