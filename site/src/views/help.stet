import widgets/dialog
import widgets/shortcuts
import ../state/commands

pub view Help() {
  <dialog.Dialog class="help" aria-label="How it works" on.close={commands.set_help(false)}>
    <h2 tabindex="-1" autofocus>"How it works"</h2>
    <p>
      "The top line is a tone row, and the left side is that row upside down. Read from the left, "
      "each line is a prime form (P), and from the right a retrograde (R). Read downward, each "
      "column is an inversion (I), and upward a retrograde inversion (RI)."
    </p>
    <h3>"Writing notes"</h3>
    <ul>
      <li>
        "Click any cell and type "
        <kbd>"C F# Eb"</kbd>
        ", or numbers from 0 to 11. You can also use the piano, or paste a row."
      </li>
      <li>
        "Among numbers, t and A are 10, and e and B are 11, small or capital. A typed letter is "
        "among numbers if the note before it was a number, with no click, arrow or paste in "
        "between. So to begin with 11, type 11. A pasted one is if its line, or all the text, has "
        "numbers and no other letters. With ♯, ♭ or ♮, a letter is always a note's name."
      </li>
      <li>
        "A small b flattens the letter before it. For the note B, type a space first, or a capital."
      </li>
      <li>"The arrows move, Enter goes down a column, and Delete clears."</li>
      <li>
        "To select a fragment, drag along it, or use Shift with the arrows. Click one of its places "
        "to select that."
      </li>
    </ul>
    <h3>"Other keys"</h3>
    <shortcuts.Sheet commands={commands.commands}/>
    <footer><button on.click={commands.set_help(false)}>"Close"</button></footer>
  </dialog.Dialog>
}
