// The buttons at the right of the top bar.
import icons { Icon }
import uploads
import widgets/dialog
import widgets/menus
import widgets/shortcuts
import ../commands
import ../examples { Example }
import ../files
import ../rules/shelf { shelf_size }
import ../studio
import ../wording

pub view Tools() {
  var shows_help = false

  <div class="tools">
    <menus.Menu class="ghost">
      view label() { "New" <Icon name={icons.chevron_down}/> }
      for example in Example.all {
        <menus.MenuItem on.click={files.start_from(example.design())}>
          {example.label}
        </menus.MenuItem>
      }
      if not files.earlier.is_empty() { <EarlierCakes/> }
    </menus.Menu>
    <uploads.FileButton
      class="ghost icon"
      aria-label="Open a design"
      data-tip="Open a design"
      accept=".json"
      multiple={false}
      on.files={for file in value { files.open(file) }}
    >
      <Icon name={icons.folder_open}/>
    </uploads.FileButton>
    <Tool label="Download this design" on.click={files.download()}>
      <Icon name={icons.download}/>
    </Tool>
    <Tool label="Undo" disabled={not studio.can_undo} on.click={studio.undo()}>
      <Icon name={icons.undo_2}/>
    </Tool>
    <Tool label="Redo" disabled={not studio.can_redo} on.click={studio.redo()}>
      <Icon name={icons.redo_2}/>
    </Tool>
    <Tool label="Help" on.click={@shows_help = true}>
      <Icon name={icons.circle_question_mark}/>
    </Tool>
  </div>
  if @shows_help { <Help on.close={@shows_help = false}/> }
}

view EarlierCakes() {
  <div class="earlier" role="group" aria-labelledby="earlier-label">
    <small id="earlier-label" class="muted">"Earlier cakes (up to {shelf_size} are kept)"</small>
    for i, design in files.earlier key i {
      <menus.MenuItem on.click={files.reopen(design)}>
        {wording.summary(design, studio.unit)}
      </menus.MenuItem>
    }
  </div>
}

view Tool(label: Str, children: view(), ...button) {
  <button class="ghost icon" aria-label={label} data-tip={label} ...>children()</button>
}

view Help(on.close) {
  <dialog.Dialog class="help" aria-label="Help" on.close={on.close()}>
    // With the focus on Close, a short window would open at the end.
    <h2 tabindex="-1" autofocus>"How it works"</h2>
    <ol>
      <li>"Choose the cake, and say how many small and large portions it’s for."</li>
      <li>
        "Add flowers and a message, and drag them into place. The cuts keep 2 mm from anything solid, "
        "and go straight through piping and cream."
      </li>
      <li>
        "A portion that’s off by more than the margin is hatched. If small moves would mend that, they’re suggested."
      </li>
      <li>"Print the decorating guide for the bench, and the cutting card for the box."</li>
    </ol>
    <h3>"Guests and pins"</h3>
    <ul>
      <li>
        "Type or paste names under Guests, one to a line. Add and arrange gives each a topping, on a "
        "portion of their own."
      </li>
      <li>
        "Arrange moves the guests’ toppings to suit plain cuts, with 4 mm of room round each. If "
        "they don’t fit, nothing changes, and a smaller size may be offered."
      </li>
      <li>
        "Click anything solid and press Pin, and neither Arrange nor a suggested move will shift it. "
        "You can still move it yourself. Pins aren’t printed."
      </li>
    </ul>
    <h3>"Rounder figures"</h3>
    <p>
      "Tick Round figures, beside Print the card, and the card prefers half centimeters, quarter "
      "inches and five minutes on the clock. A figure stays finer where a cut needs that, as between "
      "two flowers, or to keep a portion within the margin. "
      "Nothing but the card changes, and the choice is kept for every cake."
    </p>
    <h3>"Keys"</h3>
    <p>"Tab goes to a decoration. The arrows move it by 1 mm, or by 10 with Shift."</p>
    <shortcuts.Sheet commands={commands.commands}/>
    <footer><button class="primary" on.click={on.close()}>"Close"</button></footer>
  </dialog.Dialog>
}
