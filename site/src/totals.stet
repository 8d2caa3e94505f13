// A question's options, with what each means and how many chose it.
import icons { Icon }
import ../../share/tally { percent }
import ../../src/outcome { Outcome }
import ./parts { Letter }

pub view Totals(outcome: Outcome, has_second: Bool = true) {
  <ul class="totals">
    for i, option in outcome.options key i {
      <li class="option-{i}" class.correct={i == outcome.correct}>
        <Letter option={i}/>
        <div class="words">
          <p><span class="option-text">{option.text}</span></p>
          if option.misunderstanding is some(name) {
            <small class="muted">"Misunderstanding: {name}"</small>
          } else {
            <small class="success"><Icon name={icons.check}/>"Correct"</small>
          }
        </div>
        <div class="bars">
          <Bar label="First" counts={outcome.tally.first} option={i} is_faint={has_second}/>
          if has_second {
            <Bar label="Second" counts={outcome.tally.second} option={i}/>
          }
        </div>
      </li>
    }
  </ul>
}

view Bar(label: Str, counts: List<Int>, option: Int, is_faint: Bool = false) {
  <div class="bar" class.faint={is_faint}>
    <small class="muted">{label}</small>
    <span class="track"><span style.width="{percent(counts[option], counts.sum())}%"></span></span>
    <b class="number">"{counts[option]}"</b>
  </div>
}
