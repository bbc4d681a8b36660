// What each stage made of the reading list.
import ./desk
import ./guesses

pub view Stages() {
  live found = desk.reading.count(entry => entry.number is not :missing)
  live intact = desk.reading.count(entry => entry.number is :intact(_, _))
  live old_forms =
    desk.reading.count(entry => entry.number is :intact(digits, _) and digits.size == 10)
  live repairs =
    desk.sorted.doubtful.count(entry => not guesses.for_entry(entry, desk.holdings).is_empty())

  <ol class="stages" aria-label="Stages">
    <Stage name="Extract" outcome="{@found.with_noun("number", "numbers")} found"/>
    <Stage name="Check" outcome="{@intact} valid, {@found - @intact} damaged"/>
    <Stage name="Convert" outcome="{@old_forms} from ten digits to thirteen"/>
    <Stage name="Rescue" outcome="{@repairs.with_noun("repair", "repairs")} for you to judge"/>
  </ol>
}

view Stage(name: Str, outcome: Str) {
  <li><strong>{name}</strong><span class="outcome">{outcome}</span></li>
}
