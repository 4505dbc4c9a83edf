// What's known of one ingredient in a shopper's cupboard, and what's worth asking next.
import ../share/packs { PackTable }

pub type Amount = Int where 0 <= it <= 1_000_000, "Enter a whole number from 0 to 1,000,000."
pub type AskedAmount = Amount where it >= 1

// Only `at_least` is counted on. `at_most` is none until she has said no to something.
pub data Stock { at_least: Amount = 0, at_most: Amount? = none }
  where at_least <= (at_most else at_least)

// An answer is a fact about the cupboard, so it stays true if the dinners or the prices change.
pub type Answer = at_least(AskedAmount) | less_than(AskedAmount) | exactly(Amount)

// Whether she could have this much.
pub fn Stock.allows(self, amount: Int) -> Bool { @at_least <= amount <= (@at_most else amount) }

spec fn Answer.allows(self, amount: Int) -> Bool {
  match self {
    :at_least(least) => amount >= least
    :less_than(limit) => 0 <= amount < limit
    :exactly(exact) => amount == exact
  }
}

// An answer that contradicts the earlier ones replaces them.
pub fn Stock.after(self, answer: Answer) -> Stock {
  // Nothing is counted on that she didn't confirm, or has since denied.
  claim result.at_least <= @at_least or not answer.allows(result.at_least - 1)
  claim every amount: Int {
    if result.allows(amount) { answer.allows(amount) }
  }

  // What she has said in truth is never ruled out, and what was ruled out stays so.
  claim every amount: Int {
    if @allows(amount) and answer.allows(amount) { result.allows(amount) }
  }

  claim if any amount: Int { @allows(amount) and answer.allows(amount) } {
    every amount: Int {
      if result.allows(amount) { @allows(amount) }
    }
  }

  match answer {
    :exactly(amount) => Stock { at_least: amount, at_most: amount }
    :at_least(least) if least > (@at_most else least) => Stock { at_least: least }
    :at_least(least) => Stock { at_least: max(least, @at_least), at_most: @at_most }
    :less_than(limit) if limit <= @at_least => Stock { at_most: limit - 1 }
    :less_than(limit) => Stock { at_least: @at_least, at_most: min(limit - 1, @at_most else limit) }
  }
}

// "Do you have at least `amount`?" A yes takes `pence_saved` off the bill.
pub data Question { amount: AskedAmount, pence_saved: Int }

// What she would pay for an ingredient if she had `amount` of it already.
pub spec fn pence_having(table: PackTable, need: Amount, amount: Int) -> Int {
  table.pence(max(0, need - amount))
}

// Returns the question that could save the most, or none if no answer could save anything.
pub fn best_question(table: PackTable, need: Amount, stock: Stock) -> Question? {
  require need <= table.largest_amount()
  spec pence_now = pence_having(table, need, stock.at_least)
  spec pence_saved = result?.pence_saved else 0

  // The answer isn't known yet, and a yes saves just what she's told that it will.
  claim if result is some(question) {
    question.amount > stock.at_least
      and stock.allows(question.amount)
      and question.pence_saved > 0
      and pence_having(table, need, question.amount) == pence_now - question.pence_saved
  }

  // Nothing that she could have would save more, and she isn't asked for more than that takes.
  claim every amount: Int {
    if stock.allows(amount) { pence_having(table, need, amount) >= pence_now - pence_saved }
  }

  claim if result is some(question) {
    every amount in stock.at_least..question.amount {
      pence_having(table, need, amount) > pence_now - pence_saved
    }
  }

  if stock.at_least >= need { return none }
  var best: Amount = stock.at_least
  for amount in stock.at_least..=min(need, stock.at_most else need) {
    if table.pence(need - amount) < table.pence(need - best) { best = amount }
  }

  if best == stock.at_least { return none }
  Question {
    amount: best,
    pence_saved: table.pence(need - stock.at_least) - table.pence(need - best),
  }
}
