// One cupboard question, and the ways to answer it.
import calls
import icons { Icon }
import ../../src/answers { Asked, Reply }
import ../../src/cupboard { Amount, Question }
import ../../src/plan { Line }
import ./money { pence }

// `recent_need` is how much of the ingredient her recent lists need, and `expected` is how much we
// remember her having.
pub view QuestionCard(line: Line, question: Question, recent_need: Int, expected: Amount?) {
  live to_spare = if recent_need > 0 { " to spare" } else { "" }

  // She may be at the cupboard when an editor's change brings a different question. Her next press
  // is then stopped, since it was meant for the old one.
  live decision = calls.deciding_on(Asked {
    ingredient_id: line.ingredient_id,
    name: line.label.name,
    amount: question.amount,
    recent_need,
  })

  fn answer(reply: Reply) { await Server.answers.give(@decision.seen, reply) }

  fn answer_exactly(amount: Amount) { await answer(:exactly(amount)) }

  <div class="question">
    <div aria-live="polite">
      <p class="saving">
        <Icon name={icons.piggy_bank}/>"A yes saves {pence(question.pence_saved)}"
      </p>
      <h2>"Do you have at least {line.label.phrase(question.amount)}{@to_spare}?"</h2>
      <p class="muted">{reason(line, question)}</p>
      if expected is some(amount) {
        <p class="expected">"We expect you to have {line.label.phrase(amount)}."</p>
      }
      if recent_need > 0 {
        <p class="set-aside">
          "Your recent lists need {line.label.phrase(recent_need)}. "
          "Leave out what you still need for dinners that you haven't cooked yet."
        </p>
      }
    </div>
    <div class="replies">
      <button class="primary" on.click={await answer(:yes)}>"Yes"</button>
      <button on.click={await answer(:no)}>"No"</button>
      <button on.click={await answer(:exactly(0))}>"I have none{@to_spare}"</button>
    </div>
    <form
      class="exactly"
      key={line.label.name}
      on.submit={
        await answer_exactly(form)
        form.reset()
      }
    >
      <label for="amount">
        "Or say how {if line.label.unit is :items { "many" } else { "much" }} you have{@to_spare}"
      </label>
      <div>
        <span class="input">
          <input id="amount" name="amount" inputmode="numeric" autocomplete="off" required/>
          <span>{line.label.unit.symbol}</span>
        </span>
      </div>
      <button>"Use this"</button>
    </form>
  </div>
}

fn reason(line: Line, question: Question) -> Text {
  if question.amount >= line.need {
    "That's all that your dinners need, so you wouldn't buy any."
  } else {
    "Your dinners need {line.label.unit.amount(line.need)}, but that would let you buy less."
  }
}
