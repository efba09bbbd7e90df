// The dishes that a cook can bring again, each with one tap.
import calls { Seen }
import ../../src/meal_view { MealView }
import ../../src/offers { Offer }
import ./words

pub view OfferList(meal: MealView, offered: [Offer], on.added) {
  fn bring_again(offer: Offer) {
    // allow(unchecked-edit): the cook made any change themselves, so it needn't cost them a tap.
    _ = await Server.offers.bring_again(meal.id, offer.source, Seen.of(offer.recipe))
    await on.added()
  }

  if offered.is_empty() { return }
  <div class="card short-form offers">
    <h2>"From your other meals"</h2>
    <ul class="list" aria-label="From your other meals">
      for offer in offered {
        <li>
          <div>
            <b>{offer.recipe.name}</b>
            <small>"From {offer.meal_title}"</small>
            <small>{words.pan(meal.measures, offer.recipe)}</small>
          </div>
          <button
            class="small"
            aria-label="Bring it again: {offer.recipe.name}"
            on.click={await bring_again(offer)}
          >
            "Bring it again"
          </button>
          <div class="settings">
            for i, it in offer.recipe.settings key i {
              <span class="badge">{words.setting(meal.measures, it.temperature, it.minutes)}</span>
            }
          </div>
        </li>
      }
    </ul>
  </div>
  <h2>"Or enter a new dish"</h2>
}
