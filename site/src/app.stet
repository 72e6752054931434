// A planner for the top of a cake, which lays out the knife cuts along with the decorations.
import icons { Icon }
import widgets/toasts
import widgets/tooltips
import ./views/order_form { OrderForm }
import ./views/stage { Stage }
import ./views/verdict { Verdict }

view Page() {
  <div class="app">
    <header class="top-bar">
      <h1><Icon name={icons.cake_slice}/>"Cake Cutting Planner"</h1>
    </header>
    <main class="workbench">
      <aside class="panel order" aria-label="The order"><OrderForm/></aside>
      <div class="bench"><Stage/></div>
      <aside class="panel results"><Verdict/></aside>
    </main>
    <toasts.ToastList/>
    <tooltips.Tooltips/>
  </div>
}
