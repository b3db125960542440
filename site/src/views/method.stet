// What a reader of the concept sheet needs in order to check its figures.

pub view Method() {
  <section class="panel">
    <h2>"How it's worked out"</h2>
    <div class="method">
      <p>
        <b>"Levels. "</b>
        "The bed is set so that the drops are equal at the design month's usual water. It slopes, and a pool's bed and depth are given at its middle. At each water, the pools settle where the same flow passes every opening. Walls clear every water of every month by 0.30 m."
      </p>
      <p>
        <b>"The schedule. "</b>
        "Water levels are given to the nearest centimeter, and each drop is the step between two of them, so the drops add up to the fall, and equal ones may be listed a centimeter apart. Fish are judged on drops in millimeters, so compare a limit with the section's readings, and not with the schedule."
      </p>
      <p>
        <b>"Low and high water. "</b>
        "A species passes a month only if it passes at its usual, low and high water, and the obstacle that's named is at the first of those to stop it. A low or high level that's left blank follows the usual one. Levels between the three aren't tried."
      </p>
      <p>
        <b>"Flow. "</b>
        "An opening of width b has a drop Δh, and water H above its sill upstream and T downstream. A slot passes 0.7 b H √(2gΔh), counting Δh only up to H/3. A notch passes 0.4 b H √(2gH), times (1 − (T/H)"
        <sup>"1.5"</sup>")"
        <sup>"0.385"</sup>
        " when it's drowned."
      </p>
      <p>
        <b>"Speed and churn. "</b>
        "A jet runs at √(2gΔh). Churn is the power of the water that falls into a pool, ρgQΔh, divided by the pool's volume. A resting bend is one pool long and two wide, and gives a fish a full rest."
      </p>
      <p>
        <b>"What's left out. "</b>
        "Whether fish find the entrance, floods and droughts beyond a month's low and high water, debris, water temperature, and the thickness of the walls. If the river runs backward, its fall is just shared equally, and the flow and churn are shown as 0. Apart from the schedule's drops, figures are judged as they're shown, after rounding."
      </p>
    </div>
  </section>
}
