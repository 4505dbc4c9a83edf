// The last step, where a shopper sees what to buy.
import ../../src/basket
import ./basket_panel { BasketPanel, NoDinners, RemovedDinners }
import ./cupboard_screen { remaining }
import ./layout { Shell }
import ./list_parts { Aisles, LineText, Remainders }

view ListScreen() at "/list" in Shell {
  live basket = await Server.basket.current()

  <title>"Your list"</title>
  <header>
    <hgroup>
      <h1>"Your shopping list"</h1>
      <p>"The cheapest whole packs that cover your dinners, at today's prices."</p>
    </hgroup>
  </header>
  <RemovedDinners basket={@basket}/>
  if @basket.list.dinners.is_empty() {
    <NoDinners/>
  } else {
    <div class="with-panel">
      <div class="stack">
        if not @basket.to_ask.is_empty() {
          <div class="notice tinted">
            <p>{remaining(@basket.to_ask)}</p>
            <a class="button" href="/cupboard">"Check the cupboard"</a>
          </div>
        }
        <Aisles lines={@basket.list.lines}>
          view row(line) { <li class="line"><LineText line={line}/></li> }
        </Aisles>
        <Remainders lines={@basket.list.lines}/>
      </div>
      <BasketPanel list={@basket.list} class="docked"></BasketPanel>
    </div>
  }
}
