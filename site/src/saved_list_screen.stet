// One saved list, to shop from and then to cook from.
import icons { Icon }
import locale
import router
import widgets/dialog
import widgets/tabs
import ../../src/plan { Line }
import ../../src/saved_lists { Final }
import ./basket_panel { BasketPanel }
import ./layout { Shell }
import ./list_parts { Aisles, LineText, Remainders, to_buy }
import ./money { money }
import ./presses
import ./recipe_text { RecipeText }
import ./sold_out_advice { SoldOut }

table Part | title: Str {
  shopping | "Shopping"
  cooking  | "Cooking"
}

pub data Opened { id: Text, saved: Final }

// If she leaves her list in a dead spot and comes back to it, it's drawn from this.
var last_opened: Opened? = none

// That list, while the address is its own.
pub live last_opened_here = if @last_opened is some(it) and router.segments() == ["saved", it.id] {
  some(it)
} else {
  none
}

view SavedListScreen(id: Text, edit part: Part = :shopping) at "/saved/{id}" in Shell {
  live saved = await Server.saved_lists.one(id)

  task keep_for_no_signal {
    restart on @saved

    @last_opened = Opened { id, saved: @saved }
  }

  <SavedList id={id} saved={@saved} part={edit @part}/>
}

pub view LastOpenedList(opened: Opened) {
  var part = Part.shopping

  <SavedList id={opened.id} saved={opened.saved} part={edit @part}/>
}

view SavedList(id: Text, saved: Final, edit part: Part) {
  live date = locale.moment_date(saved.saved_at, :full)
  var is_deleting = false

  <title>"List of {@date}"</title>
  <header>
    <hgroup>
      <h1>{@date}</h1>
      <p>"Saved as final, with that day's recipes and prices."</p>
    </hgroup>
    <div class="row screen-only">
      <button class="ghost" on.click={Window.print()}><Icon name={icons.printer}/>"Print"</button>
      <button class="ghost" on.click={@is_deleting = true}>
        <Icon name={icons.trash_2}/>"Delete list"
      </button>
    </div>
  </header>
  if @is_deleting { <DeleteDialog id={id} on.close={@is_deleting = false}/> }
  <div class="with-panel">
    <div class="stack">
      <tabs.Tabs
        id="parts"
        class="screen-only"
        aria-label="Parts"
        items={Part.all}
        selected={@part}
        on.select={@part = value}
      >
        view label(tab) { {tab.title} }
      </tabs.Tabs>
      <tabs.Panel id="parts" class="stack">
        match @part {
          :shopping => <Shopping id={id} saved={saved}/>
          :cooking => <Cooking saved={saved}/>
        }
      </tabs.Panel>
    </div>
    <BasketPanel list={saved.list} title="Dinners">
      <button
        class="screen-only"
        on.click={
          await Server.saved_lists.cook_again(id)
          router.push("/")
        }
      >
        "Cook these again"
      </button>
    </BasketPanel>
  </div>
}

view DeleteDialog(id: Text, on.close) {
  fn delete(was_unused: Bool) {
    await Server.saved_lists.delete(id, was_unused)
    router.replace("/saved")
  }

  <dialog.AlertDialog class="confirm" aria-label="Delete this list?" on.close={on.close()}>
    <h2>"Delete this list?"</h2>
    <form data-never-store="" on.submit={await delete(form)}>
      <div>
        <label><input type="checkbox" name="was_unused"/> "I didn't use this list"</label>
        <small class="hint">"Tick this to take back what it did to your remembered amounts."</small>
      </div>
      <div class="confirm-buttons">
        <button type="button" autofocus on.click={on.close()}>"Cancel"</button>
        <button class="danger">"Delete"</button>
      </div>
    </form>
  </dialog.AlertDialog>
}

view Shopping(id: Text, saved: Final) {
  live buying = to_buy(saved.list.lines)

  // A tick shows at once, and stays however long it takes to send.
  live pressed = presses.newer_than(id, saved.press_count)
  live ticks = @buying
    .map(line => line.ingredient_id)
    .filter(it => { @pressed.get(it) else saved.ticks.has(it) })

  live left = @buying.filter(line => not @ticks.has(line.ingredient_id))

  if not @buying.is_empty() {
    <div class="trolley screen-only">
      <progress
        aria-label="Ticked off"
        value={@buying.size - @left.size}
        max={@buying.size}
      ></progress>
      <p role="status">
        if @left.is_empty() {
          "That's everything."
        } else {
          "{@left.size} of {@buying.size} left to find, for {money(@left.sum(line => line.cost))}"
        }
      </p>
      <small class="unsent">
        if presses.has_unsent(id) { <span>"There are ticks still to be sent."</span> }
      </small>
    </div>
  }
  <Aisles lines={saved.list.lines}>
    view row(line) {
      <TickableLine id={id} line={line} is_ticked={@ticks.has(line.ingredient_id)}>
        <SoldOut
          line={line}
          packs={saved.packs.get(line.ingredient_id)}
          are_todays={saved.are_packs_todays}
        />
      </TickableLine>
    }
  </Aisles>
  <Remainders lines={saved.list.lines}/>
}

// `children` are drawn until it's ticked, and start afresh if it's unticked.
view TickableLine(id: Text, line: Line, is_ticked: Bool, children: view()) {
  <li class="tickable">
    <label class="line" class.is-ticked={is_ticked}>
      <input
        type="checkbox"
        checked={is_ticked}
        on.change={presses.keep_and_send(id, line.ingredient_id, checked)}
      />
      <LineText line={line}/>
    </label>
    if not is_ticked { children() }
  </li>
}

view Cooking(saved: Final) {
  live labels = Map.of(saved.list.lines, line => (line.ingredient_id, line.label))

  for meal in saved.meals {
    <article class="saved-recipe">
      <h2>{meal.recipe.title}</h2>
      <RecipeText recipe={meal.recipe} labels={@labels} servings={meal.servings}/>
    </article>
  }
}
