// Whether those who ended right on the earlier question began right on its repeat.
import ../../src/comparison { Comparison }
import ../../src/outcome { Outcome }
import ./parts { Letter }

pub view Stuck(comparison: Comparison, earlier_number: Int, outcome: Outcome) {
  <section class="stuck">
    <hgroup>
      <h2>"Did it stick?"</h2>
      <p>
        "This counts those who answered question {earlier_number} both times and ended right, "
        "and who answered this one's first round."
      </p>
    </hgroup>
    if comparison.counted == 0 {
      <p class="figure">"There's nobody to compare."</p>
    } else {
      <p class="figure">
        <strong>"{comparison.began_right} of {comparison.counted}"</strong> " began right this time"
      </p>
    }
    if not comparison.lapses.is_empty() {
      <ul class="list" aria-label="Began wrong this time">
        for lapse in comparison.lapses {
          <li>
            <b>{lapse.name}</b> " "
            <span class="began">
              <span class="muted">"began on"</span> " "
              <Letter option={lapse.first}/> " "
              <span class="option-text">{outcome.options[lapse.first].text}</span>
            </span>
          </li>
        }
      </ul>
    }
  </section>
}
