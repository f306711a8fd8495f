// Introduces the bench that's open.
import ../shelf
import ../workbench

pub view Brief() {
  <div class="brief">
    <h2>{workbench.bench.title}</h2>
    if workbench.bench.is_showpiece and workbench.is_changed {
      <p>
        "You've made this one your own. "
        <button class="link" on.click={workbench.start_over()}>"Bring back the original"</button>
      </p>
    } else {
      <p>{workbench.bench.blurb}</p>
    }
    if shelf.best_thrill(workbench.bench) is some(best) {
      <p class="best">"Best thrill sealed here: {best.with_commas()}"</p>
    }
  </div>
}
