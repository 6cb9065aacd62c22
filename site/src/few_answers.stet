// The badge on figures that rest on few answers.
import ./words

pub view FewAnswers(is_shown: Bool) {
  if is_shown {
    <span class="badge warning">{words.say(:few_answers)}</span>
  }
}
