// The baskets that a shopper has saved as final.
import icons { Icon }
import locale
import ../../src/saved_lists { Summary }
import ./dish_picture { DishPicture }
import ./layout { Shell }
import ./money { money }

view SavedListsScreen() at "/saved" in Shell {
  live summaries = await Server.saved_lists.all()

  <title>"Saved lists"</title>
  <header>
    <hgroup>
      <h1>"Saved lists"</h1>
      <p>"Only you can see these, and they stay just as you saved them."</p>
    </hgroup>
  </header>
  if @summaries.is_empty() {
    <div class="empty">
      <Icon name={icons.receipt_text}/>
      <p>"Lists that you save as final will be here, ready to take to the shop."</p>
      <a class="button" href="/">"Pick some dinners"</a>
    </div>
  }
  <ul class="saved-lists">
    for summary in @summaries { <SummaryRow summary={summary}/> }
  </ul>
}

view SummaryRow(summary: Summary) {
  <li>
    <span class="plates">
      for dinner in summary.dinners[..min(summary.dinners.size, 3)] {
        <DishPicture dish={dinner.dish}/>
      }
    </span>
    <div>
      <a href="/saved/{summary.id}">{locale.moment_date(summary.saved_at, :full)}</a>
      <small>{summary.dinners.map(it => it.title).join(", ")}</small>
    </div>
    <strong>{money(summary.total)}</strong>
  </li>
}
