// A cook brings a dish again, through the page.
import calls { Seen }
import test_tabs { BrowserTab, css }
import server/scenarios { kill, start, wait }
import ../dishes
import ../helpers/entries { pie, recipe, tall_roast }
import ../helpers/requests { baking, bring, change_dish, fix_plan, shown }
import ../helpers/seasons {
  Seasons, add_named, first_offer, recipes, seasons, seasons_to_come, serve_autumn_and_winter,
}
import ../main { play }

with scenarios, test_tabs

fn listed(tab: BrowserTab) -> List<Text> {
  tab.texts(css(".offers b, .offers small, .offers .badge"))
}

test "one tap adds all that was entered for the other meal, which stays as it was" {
  play(() => {
    Seasons { winter, spring, ann, .. } = seasons()
    (before, tab) = (shown(ann, winter), ann.open_tab("/meals/{spring}"))
    tab.click("Add a dish")
    expect listed(tab)
      == ["Roast", "From Winter supper", "30 × 40 cm, tall", "60 min at 180 °C", "45 min at 200 °C"]
    tab.click("Bring it again: Roast")
    expect tab.address() == "/meals/{spring}"
    expect tab.texts(css(".own p")) == ["60 min at 180 °C", "4:30 PM to 5:30 PM", "Range, rack 2"]

    kill()
    start([])
    tab.reload()
    tab.click("Change Roast")
    for (field, value) in [
      ("Dish", "Roast"), ("Length (cm)", "30"), ("Width (cm)", "40"), ("Temperature 1", "180"),
      ("Minutes 1", "60"), ("Temperature 2", "200"), ("Minutes 2", "45"),
      ("Minutes it must rest", "30"), ("Then it can wait", "an_hour"),
    ] {
      expect tab.value(field) == value
    }

    expect tab.is_checked("It's tall, so the rack above has to come out")
    expect tab.is_checked("It needs an oven to itself, as for an allergy or a soufflé")
    tab.visit("/meals/{spring}/new-dish")
    expect tab.count(css(".offers")) == 0 and shown(ann, winter) == before
  })
}

test "a cook with nothing to bring again just has the form" {
  play(() => {
    Seasons { spring, bo, .. } = seasons()
    tab = bo.open_tab("/meals/{spring}/new-dish")
    expect tab.count(css("main > :not(hgroup, form)")) == 0 and tab.is_visible("Add the dish")
  })
}

test "a dish that no oven can bake is brought again, and named" {
  play(() => {
    Seasons { winter, spring, steward, ann, .. } = seasons_to_come()
    pizza = recipe("Pizza", [(280, 8)])
    steward.send(Server.dishes.set_aside(winter, bring(ann, winter, pizza), Seen.of(pizza)))
    serve_autumn_and_winter()
    tab = ann.open_tab("/meals/{spring}/new-dish")
    tab.click("Bring it again: Pizza")
    expect tab.texts(css(".left-out b, .left-out p"))
      == ["Pizza, from ann", "No oven that holds its pan gets hot enough."]
  })
}

test "a tap is refused once the plan is fixed, whether or not the page has heard" {
  has_heard = each(true, false)
  play(() => {
    Seasons { spring, steward, ann, bo, .. } = seasons()
    _ = bring(bo, spring, pie())
    tab = ann.open_tab("/meals/{spring}/new-dish")
    if not has_heard {
      tab.set_network(:late_request(10s))
      tab.click("Bring it again: Roast")
    }

    fix_plan(steward, spring)
    before = shown(bo, spring)
    wait(12s)
    if has_heard { tab.click("Bring it again: Roast") }

    // It's said under the heading, and again in answer to the tap.
    reason = "The steward has fixed the plan, so dishes can't be changed."
    expect tab.screen().split_text(reason).list().size == 3
    expect shown(bo, spring) == before and tab.address() == "/meals/{spring}/new-dish"
  })
}

test "a tap on a dish that has since changed says why, and one on the new list adds it" {
  is_tapped_early = each(true, false)
  play(() => {
    Seasons { spring, steward, ann, .. } = seasons()
    summer = add_named(steward, "Summer supper", "2027-03-20")
    _ = bring(ann, summer, recipe("Flan", [(170, 35)]))
    tab = ann.open_tab("/meals/{spring}/new-dish")
    expect tab.texts(css(".offers b")) == ["Flan", "Roast"]
    expect listed(tab)[..4] == ["Flan", "From Summer supper", "30 × 40 cm", "35 min at 170 °C"]
    if is_tapped_early {
      tab.set_network(:late_request(10s))
      tab.click("Bring it again: Flan")
      tab.set_network(:ok)
    }

    change_dish(ann, summer, "Flan", recipe("Flan", [(170, 40)]))
    wait(12s)
    expect tab.screen().contains("Flan has changed since it was shown") == is_tapped_early
    expect recipes(ann, spring).is_empty() and listed(tab)[3] == "40 min at 170 °C"
    tab.click("Bring it again: Flan")
    expect baking(ann, spring) == [("Flan", 170, -40, 0)] and tab.address() == "/meals/{spring}"
  })
}

test "a tap on a dish that has since gone says why, though its row goes too" {
  play(() => {
    Seasons { winter, spring, ann, .. } = seasons_to_come()
    tab = ann.open_tab("/meals/{spring}/new-dish")
    tab.set_network(:late_request(10s))
    tab.click("Bring it again: Roast")
    tab.set_network(:ok)
    id = first_offer(ann, spring).source.dish_id
    ann.send(Server.dishes.withdraw(winter, id, Seen.of(tall_roast())))
    wait(12s)
    expect listed(tab).is_empty() and tab.is_visible("That dish has been withdrawn.")
    expect recipes(ann, spring).is_empty()
  })
}

test "a dish is brought again once, whatever the network does" {
  play(() => {
    Seasons { spring, ann, .. } = seasons()
    tab = ann.open_tab("/meals/{spring}/new-dish")
    tab.set_network(each(:lost_request(1), :lost_reply(1), :repeat(5s)))
    tab.click("Bring it again: Roast")
    wait(45s)
    expect recipes(ann, spring) == [tall_roast()] and tab.address() == "/meals/{spring}"
  })
}
