// The screen where the cake is designed.
import ./decoration_list { DecorationList }
import ./guests { Guests }
import ./inspector { Inspector }
import ./order_form { OrderForm }
import ./stage { Stage }
import ./suggestions { Suggestions }
import ./tray { Tray }
import ./verdict { Verdict }

pub view Workbench() {
  <div class="workbench">
    <section class="panel order" aria-label="The order"><OrderForm/></section>
    <div class="bench"><Tray/><Stage/></div>
    <section class="results" aria-label="The plan" tabindex="-1">
      <div class="panel"><Verdict/><Suggestions/><Guests/><DecorationList/></div>
      <Inspector/>
    </section>
  </div>
}
