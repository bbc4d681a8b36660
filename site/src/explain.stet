// Says what's wrong with a number and what a guess would change, so that the reader can judge it.
import ./guesses { Guess, Repair }
import ./number { Number }

// One digit as it was written, above the same digit after a repair. Either may be a space.
pub data DigitPair { was: Char, now: Char }

pub fn compare(number: Number, guess: Guess) -> List<DigitPair> {
  written = number.digits()
  (was, now) = match guess.repair {
    :insert(at) => (with_gap(written, at), guess.digits)
    :remove(at) => (written, with_gap(guess.digits, at))
    else => (written, guess.digits)
  }

  width = max(was.size, now.size)
  (top, bottom) = (was.pad_start(width), now.pad_start(width))
  List.filled_by(width, at => DigitPair { was: Char(top[at]), now: Char(bottom[at]) })
}

fn with_gap(digits: Str, at: Size) -> Text { "{digits[..at]} {digits[at..]}" }

pub table damage_name(number: Number) -> Str {
  :intact(_, _)     => "Valid"
  :lost_zeros(_, _) => "Too short"
  :bad_check(_)     => "Fails its check"
  :wrong_prefix(_)  => "Not an ISBN"
  :wrong_length(_)  => "Wrong length"
  :rounded(_)       => "Rounded"
  :missing          => "No number"
}

pub fn damage(number: Number, is_on_row: Bool = false) -> Text {
  match number {
    :intact(_, _) => "This number is valid as it stands."
    :lost_zeros(digits, _) =>
      "It has only {digits.size} digits. A spreadsheet drops zeros from the front of a number."
    :bad_check(_) => "The check digit doesn't agree with the rest, so something was mistyped."
    :wrong_prefix(_) => "A book's thirteen digits begin with 978 or 979, and these don't."
    :wrong_length(digits) => "It has {digits.size} digits, and an ISBN has 10 or 13."
    :rounded(rounded) => "Rounding took the last {rounded.lost.with_noun("digit", "digits")}, and zeros are no substitute."
    :missing if is_on_row => "There's nothing like an ISBN in this row's ISBN columns."
    :missing => "There's nothing like an ISBN on this line."
  }
}

pub table repair(kind: Repair) -> Str {
  :restore_zeros    => "With its zeros back, it passes the check."
  :change(_)        => "One digit is different."
  :swap(_)          => "Two digits have changed places."
  :insert(_)        => "One digit was left out."
  :remove(_)        => "There's one digit too many."
  :complete_rounded => "Its number rounds to what's left of yours."
  :match_title      => "Only the title matches, so it may be another edition."
}
