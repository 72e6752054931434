// A planner for the top of a cake, which lays out the knife cuts along with the decorations.
import icons { Icon }
import widgets/shortcuts
import widgets/toasts
import widgets/tooltips
import ./commands
import ./studio
import ./views/decoration_list { DecorationList }
import ./views/inspector { Inspector }
import ./views/order_form { OrderForm }
import ./views/stage { Stage }
import ./views/suggestions { Suggestions }
import ./views/tray { Tray }
import ./views/verdict { Verdict }

view Page() {
  var keys = shortcuts.Listener()

  <div
    class="app"
    on.keydown={if @keys.press(event, commands.commands) is some(action) { commands.run(action) }}
  >
    <header class="top-bar">
      <h1><Icon name={icons.cake_slice}/>"Cake Cutting Planner"</h1>
      <div class="tools">
        <button
          class="ghost icon"
          aria-label="Undo"
          data-tip="Undo"
          disabled={not studio.can_undo}
          on.click={studio.undo()}
        >
          <Icon name={icons.undo_2}/>
        </button>
        <button
          class="ghost icon"
          aria-label="Redo"
          data-tip="Redo"
          disabled={not studio.can_redo}
          on.click={studio.redo()}
        >
          <Icon name={icons.redo_2}/>
        </button>
      </div>
    </header>
    <main class="workbench">
      <aside class="panel order" aria-label="The order"><OrderForm/></aside>
      <div class="bench"><Tray/><Stage/></div>
      <aside class="results" aria-label="The plan" tabindex="-1">
        <div class="panel"><Verdict/><Suggestions/><DecorationList/></div>
        <Inspector/>
      </aside>
    </main>
    <toasts.ToastList/>
    <tooltips.Tooltips/>
  </div>
}
