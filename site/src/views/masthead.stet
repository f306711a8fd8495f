// The top of the page, with the ways to other benches.
import browser
import icons { Icon }
import widgets/menus
import widgets/toasts

import ../benches/catalog
import ../benches/challenges
import ../benches/showpieces
import ../chimes
import ../player
import ../rules/bookmark
import ../rules/code
import ../shelf
import ../workbench
import ./help

action share() {
  skip if running

  (page, _) = window.location.href.cut('#')
  machine_link = "{page}#{code.encode(workbench.design)}"
  (link, subject) = match player.stage.playback {
    some(shown) => ("{machine_link}/{bookmark.encode(shown.bookmark(player.is_moving))}", "moment")
    none => (machine_link, "machine")
  }

  if await Clipboard.write(link) {
    toasts.show("A link to this {subject} is on your clipboard.", kind: :success)
  } else {
    toasts.show("This browser wouldn't copy the link.", kind: :error)
  }
}

pub view Masthead() {
  <header>
    <h1><Icon name={icons.infinity}/>"The Endless Marble Run"</h1>
    <nav>
      <menus.Menu class="ghost">
        view label() { "Showpieces" <Icon name={icons.chevron_down}/> }
        for bench in showpieces.all {
          <menus.MenuLink href="#{bench.id}">{bench.title}</menus.MenuLink>
        }
      </menus.Menu>
      <Challenges/>
      <a class="button ghost" href="#{catalog.workshop.id}">"Workshop"</a>
    </nav>
    <div class="extras">
      <button class="ghost" on.click={help.show()}>
        <Icon name={icons.circle_question_mark}/><span>"How it works"</span>
      </button>
      <button class="ghost" on.click={share()}>
        <Icon name={icons.link}/><span>"Share"</span>
      </button>
      <button
        class="icon ghost"
        aria-label="Sound"
        data-tip="Sound"
        aria-pressed={chimes.is_on}
        on.click={chimes.toggle()}
      >
        <Icon name={if chimes.is_on { icons.volume_2 } else { icons.volume_off }}/>
      </button>
    </div>
  </header>
}

view Challenges() {
  live met_count = challenges.all.count(bench => shelf.has_met(bench))

  <menus.Menu class="ghost">
    view label() {
      "Challenges "
      <small class="tally">"{@met_count}/{challenges.all.size}"</small>
      <Icon name={icons.chevron_down}/>
    }
    for bench in challenges.all {
      <menus.MenuLink href="#{bench.id}" class.met={shelf.has_met(bench)}>
        <Icon name={if shelf.has_met(bench) { icons.circle_check } else { icons.circle }}/>
        {bench.title}
        if shelf.has_met(bench) { <span class="sr-only">" (met)"</span> }
      </menus.MenuLink>
    }
  </menus.Menu>
}
