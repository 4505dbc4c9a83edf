// Two of a shopper's devices and an editor all act at once. Whatever they're told, and whatever is
// saved, has to be what some one-at-a-time order of their calls would give.
import calls { Edit, Seen }
import concurrency_check { Call, Timing }
import random
import sim
import tasks
import server/scenarios { TestClient }
import ../share/packs { Pounds }
import ./answers { Asked }
import ./basket
import ./cupboard { Stock }
import ./helpers/kitchen { Kitchen, eggs, eggs_on_offer, stocked, with_two_dinners }
import ./helpers/shopping { amounts, confirming, entering, saving }
import ./ingredients
import ./main { play }
import ./saved_lists
import ./shopping_list { ShoppingList }

with scenarios

// The three lists that her two dinners can give.
table Bill    | total: Pounds {
  full_price  | 9.10
  on_offer    | 8.00
  owning_eggs | 5.00
}

// A yes is to the question that she's asked with that many saved lists, which each need 13 eggs.
type Step = save(Bill) | say_yes_to_eggs(lists: Int) | cook_again | set_offer(Bool) | look

// `total` is of the list that was saved or shown.
type Told = done | refused | total(Pounds)

data Model {
  has_dinners: Bool = true,
  has_eggs: Bool = false,
  is_on_offer: Bool = false,
  lists: Int = 1,
}

fn Model.bill(self) -> Bill? {
  if not @has_dinners { return none }
  if @has_eggs { :owning_eggs } else if @is_on_offer { :on_offer } else { :full_price }
}

fn Model.apply(edit self, step: Step) -> Told {
  match step {
    :save(seen) if @bill() == seen => {
      self = Model { has_dinners: false, is_on_offer: @is_on_offer, lists: @lists + 1 }
      return :total(seen.total)
    }
    :say_yes_to_eggs(lists) if lists == @lists and @has_dinners and not @has_eggs =>
      @has_eggs = true
    :set_offer(is_on) if is_on != @is_on_offer => @is_on_offer = is_on
    :cook_again => @has_dinners = true
    :look => return :total(@bill()?.total else 0.00)
    else => return :refused
  }

  :done
}

// `lists` has each Bill's list, as her screen showed it.
data Scene { kitchen: Kitchen, ann: TestClient, old_list: Text, lists: List<ShoppingList> }

fn Scene.new() -> Scene {
  kitchen = stocked()
  ann = with_two_dinners(kitchen)
  var scene = Scene { kitchen, ann, old_list: ann.send(saving(ann)), lists: [] }
  for step in [Step.cook_again, :set_offer(true), :say_yes_to_eggs(1)] {
    expect scene.send(step) is :done
    scene.lists.push(ann.send(Server.basket.current()).list)
  }

  ann.send(Server.answers.forget(kitchen.eggs_id))
  expect scene.send(:set_offer(false)) is :done
  scene
}

// A device reads its question just before it answers, though another may still save in between.
fn Scene.as_asked_now(self, step: Step) -> Step {
  if step is not :say_yes_to_eggs(_) { return step }
  :say_yes_to_eggs(@ann.send(Server.saved_lists.all()).size)
}

fn Scene.send(self, step: Step) -> Told {
  @try_to_send(step) catch refusal {
    expect refusal.kind is :invalid or refusal.code == "changed_elsewhere"
    :refused
  }
}

fn Scene.try_to_send(self, step: Step) -> Told {
  match step {
    :save(seen) => {
      id = @ann.send(Server.saved_lists.save(Seen.of(@lists[Int(seen)])))
      saved = @ann.send(Server.saved_lists.one(id)).list
      expect saved == @lists[Int(seen)]
      return :total(saved.total)
    }
    :say_yes_to_eggs(lists) => @ann.send(
      Server.answers.give(
        Seen.of(Asked {
          ingredient_id: @kitchen.eggs_id,
          name: "eggs",
          amount: 13,
          recent_need: 13 * lists,
        }),
        :yes,
      )
    )
    :set_offer(is_on) => {
      change = if is_on {
        Edit.of(eggs(), eggs_on_offer())
      } else {
        Edit.of(eggs_on_offer(), eggs())
      }

      _ = @kitchen.editor.send(Server.ingredients.update(@kitchen.eggs_id, change))
    }
    :cook_again => @ann.send(Server.saved_lists.cook_again(@old_list))
    :look => return :total(@ann.send(Server.basket.current()).list.total)
  }

  :done
}

const device_steps: List<Step> = [
  :save(:full_price), :save(:on_offer), :save(:owning_eggs), :say_yes_to_eggs(1), :cook_again,
  :look,
]

const pace = Timing { gaps: [0s, 0s, 1ms, 3ms] }

test "saves, answers and price changes that race act as if they took turns" (seed: sim.Seed) {
  set_time_limit(5m)
  var rng = random.new(seed)

  // Each run begins with two saves of one list, and a change to its price.
  var callers: List<List<Step>> = [[:save(:full_price)], [:save(:full_price)], [:set_offer(true)]]
  for turn in 1..6 {
    for device in 0..2 {
      callers[device].push(device_steps[rng.below(device_steps.size)])
    }

    callers[2].push(:set_offer(turn % 2 == 0))
  }

  play(() => {
    scene = Scene()
    var made = concurrency_check.merge(tasks.map(callers, steps => {
      steps.map(
        step => concurrency_check.call(scene.as_asked_now(step), pace, it => scene.send(it))
      )
    }))

    made.push(concurrency_check.call(Step.look, pace, it => scene.send(it)))
    expect made.all(call => call.result is not none)
    expect concurrency_check.find_violation(Model {}, made, (edit model, call) => {
      call.result == model.apply(call.request)
    }) is none

    // Each save that was acknowledged made one list, and nothing else made any.
    var totals = made.filter_map(call => match (call.request, call.result) {
      (:save(_), some(:total(total))) => some(total)
      else => none
    })

    totals.push(9.10)  // the old list
    expect scene.ann.send(Server.saved_lists.all()).map(it => it.total).sorted() == totals.sorted()
  })
}

test "if her devices confirm a sheet, save and enter an amount at once, no eggs are counted twice" {
  play(() => {
    ann = with_two_dinners(stocked())
    ann.send(Server.saved_lists.cook_again(ann.send(saving(ann))))  // which leaves 5 eggs
    (confirm, save, enter) =
      (confirming(ann, [("eggs", 5), ("rice", 400)]), saving(ann), entering(ann, "eggs", 1))
    simulate(only: [], () => {
      were_taken = tasks.map_index(3, i => match i {
        0 => ann.post_call(confirm).status() == 200
        1 => ann.post_call(save).status() == 200
        else => ann.post_call(enter).status() == 200
      })

      // Whichever of the first two comes first changes what the other had seen.
      expect were_taken[0] != were_taken[1] and were_taken[2]
      if were_taken[0] {
        // Entering 1 takes back her 5 eggs, unless she confirms them afterward.
        list = ann.send(Server.basket.current()).list
        eggs = list.lines.first_where(it => it.label.name == "eggs")?.stock
        expect list.total == if eggs == some(Stock {}) { 8.30 } else { 6.80 }
        expect amounts(ann) == ["80 g of cheese", "1 egg", "400 g of rice"]
      } else {
        // The list adds 5 eggs, either before she enters 1 or after.
        expect ["1 egg", "6 eggs"].any(
          eggs => amounts(ann) == ["160 g of cheese", eggs, "800 g of rice"]
        )
      }
    })
  })
}
