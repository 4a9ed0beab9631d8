// How much she has learned, and which way she leans.
import ../learn/card { Card, full_mastery }
import ../learn/summary { Summary }

pub view Standing(cards: [Card]) {
  live summary = Summary(cards)

  <section class="panel standing" aria-label="Your progress">
    <dl class="totals">
      <div><dt>"Learned"</dt><dd>"{@summary.learned} of {@summary.regions}"</dd></div>
      <div><dt>"Names"</dt><dd>{@summary.names}</dd></div>
      <div><dt>"Positions"</dt><dd>{@summary.positions}</dd></div>
    </dl>
    <div class="legend">
      "New"
      for shade in 0..=full_mastery { <span class="shade-{shade}"></span> }
      "Learned"
    </div>
    <div class="leaning">
      <p class="shape"><b>{@summary.by_shape}</b>" by shape"</p>
      <Scales tilt={@summary.tilt()}/>
      <p class="neighbors"><b>{@summary.by_neighbors}</b>" by neighbors"</p>
    </div>
    <p class="habit muted">{@summary.habit()}</p>
  </section>
}

view Scales(tilt: Int) {
  <svg class="scales" viewBox="-50 -24 100 42" aria-hidden="true">
    <path d="M0 0L9 17H-9Z"/>
    <g style.rotate="{6 * tilt.clamp(-3, 3)}deg">
      <rect x="-44" y="-2" width="88" height="3" rx="1.5"/>
      <circle class="shape" cx="-37" cy="-7" r="5"/>
      <circle class="neighbors" cx="37" cy="-7" r="5"/>
    </g>
  </svg>
}
