// The page's title, and the controls that act on the whole sheet.
import icons { Icon }
import widgets/menus
import ../rules/examples { Example }
import ../rules/sheet { Sheet }
import ../rules/work { Work }
import ../spelled
import ../state/commands
import ../state/history
import ../state/saved
import ../state/sharing

pub view Toolbar() {
  <header>
    <h1>"Twelve Tone Matrix " <span>"Workbench"</span></h1>
    <div class="tools">
      <button class="primary" on.click={commands.open(Work(Sheet()))}>"New matrix"</button>
      <menus.Menu class="ghost">
        view label() { "Examples" <Icon name={icons.chevron_down}/> }
        if not saved.earlier_works.is_empty() { <Earlier/> }
        for example in Example.all {
          <menus.MenuItem on.click={commands.open(Work(example.sheet()))}>
            {example.title}
          </menus.MenuItem>
        }
      </menus.Menu>
      <menus.Menu class="ghost">
        view label() { "Share" <Icon name={icons.chevron_down}/> }
        <menus.MenuItem on.click={sharing.copy_link()}>"Copy a link"</menus.MenuItem>
        <menus.MenuItem on.click={sharing.copy_matrix()}>"Copy as a table"</menus.MenuItem>
        <menus.MenuItem on.click={Window.print()}>"Print"</menus.MenuItem>
      </menus.Menu>
    </div>
    <div class="tools">
      <Tool
        label="Undo"
        icon={icons.undo_2}
        disabled={not history.can_undo}
        on.click={commands.undo()}
      />
      <Tool
        label="Redo"
        icon={icons.redo_2}
        disabled={not history.can_redo}
        on.click={commands.redo()}
      />
      <Tool label="Help" icon={icons.circle_help} on.click={commands.set_help(true)}/>
    </div>
    <spelled.Picker class="segmented"/>
  </header>
}

view Earlier() {
  <menus.Submenu>
    view label() { "Your earlier matrices" }
    for index, work in saved.earlier_works key index {
      notes = work.sheet().entries.sorted_by(it => it.cell.index()).map(it => it.pitch)
      <menus.MenuItem class="earlier" on.click={commands.open(work)}>
        {notes.size.with_noun("note", "notes")}
        if not work.passage.is_blank() { " and a passage" }
        if not notes.is_empty() {
          ": " <spelled.Names pitches={copy notes.first_items(12)} signs={work.sheet().signs}/>
        }
      </menus.MenuItem>
    }
  </menus.Submenu>
}

view Tool(label: Str, icon: icons.Drawing, ...button) {
  <button class="ghost icon" aria-label={label} data-tip={label} ...><Icon name={icon}/></button>
}
