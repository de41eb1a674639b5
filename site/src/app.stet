import widgets/toasts
import widgets/tooltips
import ./chart { Chart }
import ./close_up { CloseUp }
import ./comparison { Comparison }
import ./inputs { Inputs }
import ./keys
import ./plant { Plant }
import ./presses
import ./results { Results }
import ./toolbar { Toolbar }
import ./workbench
import ./working { Working }

view Page() {
  <div class="page" on.keydown={keys.press_on_page(event)}>
    <header class="masthead">
      <hgroup>
        <h1>"Salt and Steam Pinch"</h1>
        <p>
          "How little molten salt can raise the steam, and how far into the night will it last?"
        </p>
      </hgroup>
      <Toolbar/>
    </header>
    <main id={presses.movable_area}>
      <div class="bench">
        <Chart design={workbench.design} axis={workbench.graph_axis}/>
        <section class="results panel" aria-label="Results">
          <Results design={workbench.design}/>
          <CloseUp design={workbench.design}/>
        </section>
        <Inputs/>
      </div>
      <Plant design={workbench.design}/>
      <Comparison design={workbench.design}/>
      <Working design={workbench.design}/>
    </main>
    <toasts.ToastList/>
    <tooltips.Tooltips/>
  </div>
}
