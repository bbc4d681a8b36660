// Numbers drawn a digit at a time, so that it's plain which digits a repair would change.
import ./explain
import ./guesses { Guess }
import ./number { Number }

pub view Comparison(number: Number, guess: Guess) {
  <div class="tiles" role="img" aria-label="{number.digits()} would become {guess.digits}">
    <div class="legend"><span>"Yours"</span><span>"Guess"</span></div>
    for index, pair in explain.compare(number, guess) key index {
      <div class="column" class.changed={pair.was != pair.now}>
        <span class="tile was">"{pair.was}"</span>
        <span class="tile now">"{pair.now}"</span>
      </div>
    }
  </div>
}

pub view Remains(number: Number) {
  <div class="tiles" role="img" aria-label={number.digits()}>
    <div class="legend"><span>"Yours"</span></div>
    for index, digit in number.digits().char_list() key index {
      <div class="column" class.changed={digit == '?'}><span class="tile was">"{digit}"</span></div>
    }
  </div>
}
