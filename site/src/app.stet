// The Endless Marble Run: a machine to build, and to time so that it never crashes.
import icons { Icon }
import widgets/tooltips

import ./views/controls { Controls }
import ./views/figures { Figures }
import ./views/pegboard { Pegboard }
import ./views/verdict { Verdict }

view Page() {
  <div class="page dark">
    <header>
      <h1><Icon name={icons.infinity}/>"The Endless Marble Run"</h1>
    </header>
    <main>
      <section class="bench" aria-label="The machine"><Pegboard/></section>
      <aside aria-label="The run">
        <Verdict/>
        <Controls/>
        <Figures/>
      </aside>
    </main>
    <tooltips.Tooltips/>
  </div>
}
