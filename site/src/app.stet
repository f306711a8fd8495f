// The Endless Marble Run: a machine to build, and to time so that it never crashes.
import browser
import widgets/toasts
import widgets/tooltips

import ./commands
import ./picture/layout
import ./views/brief { Brief, NextChallenge }
import ./views/controls { Controls }
import ./views/figures { Figures }
import ./views/help { Help }
import ./views/masthead { Masthead }
import ./views/page_height
import ./views/pegboard { Pegboard }
import ./views/rewind { Rewind }
import ./views/settings { Settings }
import ./views/toolbox { Toolbox }
import ./views/verdict { Verdict }

view Page() {
  <div
    class="page dark"
    style.--picture-ratio="{layout.width} / {layout.height}"
    style.min-height="{page_height.least}px"
    on.keydown={commands.press(event)}
  >
    <Masthead/>
    <main on.mount={page_height.follow(element)}>
      <section class="bench" aria-label="The machine">
        <Pegboard/>
        <Toolbox/>
      </section>
      <aside aria-label="The run">
        <Brief/>
        <Rewind/>
        <Controls/>
        <Verdict/>
        <Figures/>
        <Settings/>
        <NextChallenge/>
      </aside>
    </main>
    <Help/>
    <toasts.ToastList/>
    <tooltips.Tooltips/>
  </div>
}
