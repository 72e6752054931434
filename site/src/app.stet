// A planner for the top of a cake, which lays out the knife cuts along with the decorations.
import icons { Icon }
import widgets/shortcuts
import widgets/tabs
import widgets/toasts
import widgets/tooltips
import ./commands
import ./studio
import ./views/card { CardScreen }
import ./views/cuts { Hatching }
import ./views/guide { GuideScreen }
import ./views/portion_table { PortionsScreen }
import ./views/tools { Tools }
import ./views/workbench { Workbench }

table Screen | label: Str {
  design     | "Design"
  portions   | "Portions"
  guide      | "Decorating guide"
  card       | "Cutting card"
}

var screen = Screen.design

// With nothing selected, a key can't remove a decoration that's out of sight.
fn show(chosen: Screen) {
  studio.cancel_drag()
  studio.select(none)
  @screen = chosen
}

view Page() {
  var keys = shortcuts.Listener()

  <div
    class="app"
    on.keydown={if @keys.press(event, commands.commands) is some(action) { commands.run(action) }}
  >
    <header class="top-bar">
      <h1><Icon name={icons.cake_slice}/>"Cake Cutting Planner"</h1>
      <tabs.Tabs
        id="screens"
        aria-label="Screens"
        items={Screen.all}
        selected={@screen}
        on.select={show(value)}
      >
        view label(item) { {item.label} }
      </tabs.Tabs>
      <Tools/>
    </header>
    <main>
      <tabs.Panel id="screens">
        match @screen {
          :design => <Workbench/>
          :portions => <PortionsScreen/>
          :guide => <GuideScreen/>
          :card => <CardScreen/>
        }
      </tabs.Panel>
    </main>
    <Hatching/>
    <toasts.ToastList/>
    <tooltips.Tooltips/>
  </div>
}
