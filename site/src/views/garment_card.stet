// The chosen garment: how each of its layers feels, and what can be done with it.
import icons { Icon }
import ../play
import ../rules/dryness { Feel }
import ../rules/garment { Fold }
import ../status { Chosen }

pub view GarmentCard(chosen: Chosen) {
  <div class="card-row garment-card">
    <div>
      <h2>{chosen.item.label}</h2>
      <ul aria-label="Layers">
        for feel in chosen.layers key feel.layer {
          <li class.is-dry={feel.is_dry}>"{feel.layer.label}: {in_words(feel)}"</li>
        }
      </ul>
    </div>
    if chosen.is_ticked {
      <p class="done"><Icon name={icons.check}/>"It's done"</p>
    } else {
      <button class="small" on.click={play.send(:act(:handle(:fold)))}>
        <Icon name={icons.fold_horizontal}/>
        {fold_label(chosen.fold.next())}
      </button>
      <button
        class="small primary"
        on.click={play.send(:act(:handle(if chosen.is_hung { :bring_in } else { :peg_out })))}
      >
        if chosen.is_hung { "Bring in" } else { "Peg out" }
      </button>
    }
  </div>
}

table fold_label(fold: Fold) -> Str {
  :open     => "Unfold"
  :in_two   => "Fold"
  :in_three => "Fold again"
}

// A layer that's nearly dry on average may still have one wet spot, and a figure would hide that.
fn in_words(feel: Feel) -> Text {
  if feel.is_dry { return "dry" }
  if feel.wetness < 50 { "a damp spot" } else { "{feel.wetness / 10}% wet" }
}
