// The second step, where a shopper answers questions about her cupboard, one at a time.
import icons { Icon }
import ../../src/answers
import ../../src/cupboard { Stock }
import ../../src/menu
import ../../src/plan { Line }
import ../../src/remembered
import ./basket_panel { BasketPanel, NoDinners, RemovedDinners }
import ./layout { Shell }
import ./list_parts { by_name }
import ./money { pence }
import ./question_card { QuestionCard }
import ./remembered_cupboard { RememberedCupboard }

view CupboardScreen() at "/cupboard" in CupboardLayout { <title>"Cupboard"</title> }

// It's a layout so that it stays behind the sheet.
pub view CupboardLayout(children: view()) in Shell {
  live asking = await Server.answers.asking()
  live amounts = await Server.remembered.all()
  live known = await Server.menu.ingredients()
  live basket = @asking.basket
  live answered = @basket.list.lines.filter(line => line.stock != Stock {})

  <header>
    <hgroup>
      <h1>"Check the cupboard"</h1>
      <p>"We only ask when the answer could save you money, biggest saving first."</p>
    </hgroup>
  </header>
  <RemovedDinners basket={@basket}/>
  if @basket.list.dinners.is_empty() {
    <NoDinners/>
  } else {
    <div class="with-panel">
      <div class="stack" tabindex="-1">
        if @basket.to_ask.first() is some(line) and line.question is some(question) {
          <div class="notice to-check">
            <p class="remaining">{remaining(@basket.to_ask)}</p>
            <a class="button" href="/cupboard/all">"Check them all at once"</a>
          </div>
          <QuestionCard
            line={line}
            question={question}
            recent_need={@asking.recent_need}
            expected={@asking.expected}
          />
        } else {
          <AllAnswered/>
        }
        if not @answered.is_empty() { <Answers lines={@answered}/> }
      </div>
      <BasketPanel list={@basket.list} class="docked">
        <a class="button" href="/list">
          if @basket.to_ask.is_empty() { "See the list" } else { "Skip to the list" }
        </a>
      </BasketPanel>
    </div>
  }
  <RememberedCupboard amounts={@amounts} known={@known}/>
  children()
}

// Such as "3 ingredients left to check, which could save up to £4.20."
pub fn remaining(to_ask: [Line]) -> Text {
  saving = pence(to_ask.sum(line => line.question?.pence_saved else 0))
  "{to_ask.size.with_noun("ingredient", "ingredients")} left to check, which could save up to {saving}."
}

view AllAnswered() {
  <div class="question" role="status">
    <div>
      <p class="saving"><Icon name={icons.circle_check}/>"All checked"</p>
      <h2>"That's everything worth asking."</h2>
      <p class="muted">"Nothing else in your cupboard could make this basket cheaper."</p>
    </div>
    <div class="replies"><a class="button primary" href="/list">"See your list"</a></div>
  </div>
}

view Answers(lines: [Line]) {
  <h2 class="list-heading">"What you've told us"</h2>
  <ul class="list answers">
    for line in by_name(lines) {
      <li>
        <div><span>{line.label.title()}</span><small>{describe(line)}</small></div>
        if line.purchases.is_empty() { <span class="badge success">"Enough"</span> }
        <button
          class="ghost small"
          aria-label="Ask again about {line.label.name}"
          on.click={await Server.answers.forget(line.ingredient_id)}
        >
          "Ask again"
        </button>
      </li>
    }
  </ul>
}

fn describe(line: Line) -> Text {
  (unit, least) = (line.label.unit, line.stock.at_least)
  most = line.stock.at_most else return "At least {unit.amount(least)}"
  if most == 0 {
    "None"
  } else if most == least {
    "Exactly {unit.amount(least)}"
  } else if least == 0 {
    "Less than {unit.amount(most + 1)}"
  } else {
    "At least {unit.amount(least)}, but less than {unit.amount(most + 1)}"
  }
}
