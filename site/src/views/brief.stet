// Introduces the bench that's open.
import ../workbench

pub view Brief() {
  <div class="brief">
    <h2>{workbench.bench.title}</h2>
    <p>{workbench.bench.blurb}</p>
  </div>
}
