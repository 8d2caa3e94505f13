// Small views that several screens use.
import ../../share/terms { letter }

// An option has the same letter and color wherever it's shown.
pub view Letter(option: Int) {
  <span class="letter option-{option}">{letter(option)}</span>
}
