// A word on how far along a meal is.
import ../../src/meal { Stage }

pub view StageBadge(stage: Stage) {
  match stage {
    :open => <span class="badge warning">"Open for dishes"</span>
    :fixed => <span class="badge success">"Plan fixed"</span>
    :served => <span class="badge">"Served"</span>
  }
}
