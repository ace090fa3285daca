import widgets/dialog
import widgets/shortcuts
import ../state/commands

pub view Help() {
  <dialog.Dialog class="help" aria-label="How it works" on.close={commands.set_help(false)}>
    <h2 tabindex="-1" autofocus>"How it works"</h2>
    <p>
      "The top line is a tone row, and the left side is that row upside down. Read from the left, "
      "each line is a prime form (P), and from the right a retrograde (R). Read downward, each "
      "column is an inversion (I), and upward a retrograde inversion (RI)."
    </p>
    <h3>"Writing notes"</h3>
    <ul>
      <li>
        "Click any cell and type "
        <kbd>"C F# Eb"</kbd>
        ", or numbers from 0 to 11. You can also use the piano, or paste a row."
      </li>
      <li>
        "Among numbers, t and A are 10, and e and B are 11, small or capital. A typed letter is "
        "among numbers if the note before it was a number, with no click, arrow or paste in "
        "between. So to begin with 11, type 11. A pasted one is if its line, or all the text, has "
        "numbers and no other letters. With ♯, ♭ or ♮, a letter is always a note's name."
      </li>
      <li>
        "A small b flattens the letter before it. For the note B, type a space first, or a capital. "
        "After a click, or a visit to the passage's box, no key adds to the note before."
      </li>
      <li>
        "Double sharps and flats aren't read. A second sign, or an x after a letter, enters nothing, "
        "so retype that note by a simpler name, such as G for F double sharp."
      </li>
      <li>"The arrows move, Enter goes down a column, and Delete clears."</li>
      <li>"Undo goes back to a note, and Redo moves on from it."</li>
      <li>
        "To select a fragment, drag along it, or use Shift with the arrows. Click one of its places "
        "to select that."
      </li>
    </ul>
    <h3>"Spelling as typed"</h3>
    <ul>
      <li>
        "With “As typed” chosen, each black key has the name by which it was last typed or pasted "
        "into the grid, whichever choice was showing, or else its flat. To rename a note, type it "
        "again with the other sign. What's playing goes on, and Undo takes the name back."
      </li>
      <li>
        "Numbers, the piano, finishing a row at random, clearing a note and writing a passage rename "
        "nothing. White keys keep their plain names, even if typed as C♭."
      </li>
      <li>
        "The names are saved, linked and kept with their sheet. An example has the names that it "
        "was written down with, and a new matrix starts with flats."
      </li>
    </ul>
    <h3>"Tracing a passage"</h3>
    <ul>
      <li>
        "Type or paste up to 240 notes under Passage. Bar lines and dots only separate them. Round "
        "brackets, as in "
        <kbd>"(B C F Bb)"</kbd>
        ", hold a chord of up to six pitches, which may be taken in any order and may span two "
        "forms. A note or chord that's repeated at once counts once, as does a doubling."
      </li>
      <li>
        "Once the row is finished, the passage is divided into statements and strays. A statement "
        "covers four or more successive notes of a form, and is incomplete unless it covers all "
        "twelve. A stray is a note in no statement."
      </li>
      <li>
        "A statement may have one slip for every full six notes that it covers: a wrong note, two "
        "neighbors swapped, or a missing or extra note between its ends. A form's last notes, up to "
        "four, may also be the next form's first, if they're right in both. So may five or six, if "
        "they're one whole chord."
      </li>
      <li>
        "Each slip, stray and incomplete statement is a fault. You see the trace with the fewest "
        "faults, then the fewest statements, then the fewest slips, and any other forms that fit "
        "just as well. Click a statement to select its cells and list its partners."
      </li>
      <li>
        "A passage is saved, linked and printed with its sheet. A new matrix or an example starts "
        "with none, and undoing a note in the grid leaves it alone. Undo and Redo in its box reach "
        "only this sheet's typing."
      </li>
    </ul>
    <h3>"Keeping your work"</h3>
    <p>
      "A matrix that you replace is kept under Examples. If the browser's storage is too full for "
      "that, a saved matrix isn't replaced, and the page says so."
    </p>
    <h3>"Other keys"</h3>
    <shortcuts.Sheet commands={commands.commands}/>
    <footer><button on.click={commands.set_help(false)}>"Close"</button></footer>
  </dialog.Dialog>
}
