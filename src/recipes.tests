import server/scenarios
import ./account { joined, signed_in }
import ./ingredients
import ./kitchen { omelette, stocked }
import ./main { play }
import ./people { invited }

with scenarios

test "an ingredient can't be removed until no recipe uses it" {
  play(() => {
    kitchen = stocked()
    editor = kitchen.editor
    removing = Server.ingredients.remove(Seen.of(editor.send(Server.ingredients.one(kitchen.eggs))))
    expect editor.send(removing) fails e
      and e.message == "It's used in Egg fried rice and 1 more. Take it out of every recipe first."

    for id in [copy kitchen.omelette, copy kitchen.fried_rice] {
      editor.send(Server.recipes.remove(Seen.of(editor.send(Server.recipes.one(id)))))
    }

    editor.send(removing)
    expect editor.send(Server.recipes.add(omelette(kitchen.eggs, kitchen.cheese))) fails e
      and e.message.starts_with("One of these ingredients has just been removed.")
  })
}

test "an editor whose screen is behind can't overwrite or remove another's recipe" {
  play(() => {
    (kitchen, (bo, _)) = (stocked(), invited("bo", :editor))
    seen = bo.send(Server.recipes.one(kitchen.omelette))
    serving_three = Edit.of(seen.recipe, Recipe { ..seen.recipe, serves: 3 })
    _ = kitchen.editor.send(Server.recipes.update(seen.id, serving_three))

    renaming = Edit.of(seen.recipe, Recipe { ..seen.recipe, title: "Frittata" })
    expect bo.send(Server.recipes.update(seen.id, renaming)) fails e
      and e.code == "changed_elsewhere"
    expect bo.send(Server.recipes.remove(Seen.of(seen))) fails e and e.code == "changed_elsewhere"
  })
}

test "a shopper can't add, change or remove a recipe" {
  play(() => {
    (kitchen, ann) = (stocked(), joined("ann"))
    seen = kitchen.editor.send(Server.recipes.one(kitchen.omelette))
    expect ann.send(Server.recipes.add(seen.recipe)) fails e and e.kind is :forbidden
    expect ann.send(Server.recipes.update(seen.id, Edit.of(seen.recipe, seen.recipe))) fails e
      and e.kind is :forbidden
    expect ann.send(Server.recipes.remove(Seen.of(seen))) fails e and e.kind is :forbidden
  })
}
