// A rack from above, drawn to scale, with the oven's door at the bottom.
import ../../share/kitchen { Oven }
import ./baking { Baking }

// A small drawing has no names, and picks out the pan whose id is `chosen`.
pub view Rack(oven: Oven, pans: [Baking], chosen: Int? = none) {
  <div
    class="rack"
    class.small-rack={chosen is not none}
    style.--shape="{F64(oven.width) / F64(oven.depth)}"
  >
    for it in pans {
      spot = it.bake.spot
      <div
        class="pan"
        class.chosen={if chosen is some(id) { it.id == id } else { it.dish.is_mine }}
        style.left="{percent(spot.left, oven.width)}%"
        style.top="{percent(spot.back, oven.depth)}%"
        style.width="{percent(spot.width, oven.width)}%"
        style.height="{percent(spot.depth, oven.depth)}%"
        data-tip={it.dish.recipe.name}
      >
        if chosen is none { <span>{it.dish.recipe.name}</span> }
      </div>
    }
  </div>
}

fn percent(length: Int, whole: Int) -> F64 { F64(100 * length) / F64(whole) }
