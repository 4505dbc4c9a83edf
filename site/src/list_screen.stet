// The last step, where a shopper sees what to buy, and saves it as final.
import calls
import router
import widgets/dialog
import ../../src/basket { Basket }
import ../../src/saved_lists
import ./basket_panel { BasketPanel, NoDinners, RemovedDinners }
import ./cupboard_screen { remaining }
import ./layout { Shell }
import ./list_parts { Aisles, LineText, Remainders }
import ./money { money }

view ListScreen() at "/list" in Shell {
  live basket = await Server.basket.current()

  <title>"Your list"</title>
  <header>
    <hgroup>
      <h1>"Your shopping list"</h1>
      <p>"The cheapest whole packs that cover your dinners, at today's prices."</p>
    </hgroup>
  </header>
  <RemovedDinners basket={@basket}/>
  if @basket.list.dinners.is_empty() {
    <NoDinners/>
  } else {
    <div class="with-panel">
      <div class="stack">
        if not @basket.to_ask.is_empty() {
          <div class="notice tinted">
            <p>{remaining(@basket.to_ask)}</p>
            <a class="button" href="/cupboard">"Check the cupboard"</a>
          </div>
        }
        <Aisles lines={@basket.list.lines}>
          view row(line) { <li class="line"><LineText line={line}/></li> }
        </Aisles>
        <Remainders lines={@basket.list.lines}/>
      </div>
      <BasketPanel list={@basket.list} class="docked"><SaveButton basket={@basket}/></BasketPanel>
    </div>
  }
}

view SaveButton(basket: Basket) {
  live decision = calls.deciding_on(basket.list)

  <button
    class="primary"
    disabled={not basket.removed.is_empty()}
    on.click={
      if await dialog.confirm(
        "Save this list, at {money(basket.list.total)}?",
        detail: "Its packs and prices won't change after this. Your basket will be emptied for next time.",
        accept: "Save",
      ) {
        id = await Server.saved_lists.save(@decision.seen)
        router.push("/saved/{id}")
      }
    }
  >
    "Save as final"
  </button>
}
