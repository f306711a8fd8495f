// Introduces the bench that's open, and says how its builder is getting on.
import icons { Icon }

import ../benches/challenges
import ../rules/bench { count_slow_pieces }
import ../shelf
import ../workbench

// In a narrow window the opening goes above the board, so anything that can change is in the news.
pub view Brief() {
  <div class="brief">
    <div class="opening">
      <h2>{workbench.bench.title}</h2>
      if not workbench.bench.is_showpiece { <p>{workbench.bench.blurb}</p> }
    </div>
    <div class="news">
      if workbench.bench.is_showpiece { <AboutShowpiece/> }
      <Standing/>
    </div>
  </div>
}

view AboutShowpiece() {
  if workbench.is_changed {
    <p>
      "You've made this one your own. "
      <button class="link" on.click={workbench.start_over()}>"Bring back the original"</button>
    </p>
    if workbench.bench.is_shared {
      <p>
        "The link that it came in leads back to these changes in this browser. "
        "Share makes a link to the changed machine."
      </p>
    }
  } else {
    <p>{workbench.bench.blurb}</p>
  }
}

view Standing() {
  bench = workbench.bench

  <ul class="standing">
    if bench.goal is some(goal) {
      <li class.met={shelf.has_met(bench)}>
        if shelf.has_met(bench) { <Icon name={icons.check}/> "Met: " } else { "Goal: " }
        if goal == 0 { "earn the seal" } else { "a seal with thrill {goal.with_commas()}" }
      </li>
    }
    if bench.slow_piece_limit is some(limit) {
      <li>"Slow pieces: {count_slow_pieces(workbench.design.board)} of {limit}"</li>
    }
    if shelf.best_thrill(bench) is some(best) { <li>"Best thrill: {best.with_commas()}"</li> }
  </ul>
}

// A link to a challenge that's still to be met, unless the builder is in the middle of one.
pub view NextChallenge() {
  bench = workbench.bench

  if bench.goal is not none and not shelf.has_met(bench) { return }

  here = challenges.all.find_where(other => other.id == bench.id) else 0
  in_turn = challenges.all[here..] + challenges.all[..here]

  if in_turn.first_where(other => not shelf.has_met(other)) is some(next) {
    <a class="next" href="#{next.id}">
      <span>
        <small>
          if bench.goal is none { "Try a challenge" } else { "Next challenge" }
        </small>
        {next.title}
      </span>
      <Icon name={icons.arrow_right}/>
    </a>
  } else {
    <p class="next">"You've met every challenge. Share a machine, and dare a friend to beat it."</p>
  }
}
