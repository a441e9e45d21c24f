// The eruptions that have covered a spot, with the last to arrive on top.
import ../age
import ../report { name_of }
import ../rules/history { History, Layer }
import ./timeline

pub view WhatFellHere(history: History) {
  <section aria-label="What fell here">
    <h2>"◇ What fell here" <small>{history.grains.with_noun("grain", "grains")}</small></h2>
    if history.layers.is_empty() {
      <p class="hint">"No eruption has reached this spot yet."</p>
    } else {
      <p class="hint">"In the order they first arrived"</p>
      <ol reversed>
        for order, layer in reverse history.layers {
          <Row order={order + 1} layer={layer} bands={history.bands}/>
        }
      </ol>
      <p class="ends" aria-hidden="true"><span>"bedrock"</span><span>"surface"</span></p>
    }
  </section>
}

view Row(order: Int, layer: Layer, bands: Int) {
  <li>
    <span class="eruption">"{order}. {name_of(layer.vent)}"</span>
    if layer.is_at_surface { <span class="surface">"at the surface"</span> }
    <svg viewBox="0 0 {bands} 1" preserveAspectRatio="none" aria-hidden="true">
      for stripe in layer.stripes {
        <rect class="of-{stripe.material.name}" x={stripe.band} width="0.88" height="1"/>
      }
    </svg>
    <span class="grains">{layer.grains.with_commas()}</span>
    <button
      class="after"
      data-tip="Look back to just before {name_of(layer.vent)} reached this spot"
      on.click={timeline.jump_to(layer.after)}
    >
      "after {age.text_of(layer.after)}"
    </button>
  </li>
}
