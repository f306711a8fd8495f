// The tools under the pegboard, and a line about the tool or the piece in hand.
import icons { Icon }

import ../building/tool { Tool }
import ../hand
import ../workbench
import ./readout { Readout }

pub view Toolbox() {
  <div class="toolbox">
    <div class="tools" role="group" aria-label="Tools">
      for tool in hand.tools {
        <button
          class="tool tool-{tool.name}"
          aria-pressed={tool == hand.tool}
          on.click={hand.pick(tool)}
        >
          <ToolIcon tool={tool}/>
          {tool.title}
        </button>
      }
    </div>
    <div class="history">
      <button
        class="icon ghost"
        aria-label="Undo"
        data-tip="Undo"
        disabled={not workbench.can_undo}
        on.click={workbench.undo()}
      >
        <Icon name={icons.undo_2}/>
      </button>
      <button
        class="icon ghost"
        aria-label="Redo"
        data-tip="Redo"
        disabled={not workbench.can_redo}
        on.click={workbench.redo()}
      >
        <Icon name={icons.redo_2}/>
      </button>
      <button
        class="icon ghost"
        aria-label="Start over"
        data-tip="Start over"
        disabled={not workbench.is_changed}
        on.click={workbench.start_over()}
      >
        <Icon name={icons.rotate_ccw}/>
      </button>
    </div>
  </div>
  <div class="notes">
    <p class="hint">{hand.tool.hint}</p>
    <Readout/>
  </div>
}

view ToolIcon(tool: Tool) {
  match tool {
    :look => <Icon name={icons.eye}/>
    :ramp => <Icon name={icons.corner_right_down}/>
    :zigzag => <Icon name={icons.activity}/>
    :spiral => <Icon name={icons.shell}/>
    :bowl => <Icon name={icons.circle_dot}/>
    :crossing => <Icon name={icons.plus}/>
    :rocker => <Icon name={icons.split}/>
    :eraser => <Icon name={icons.eraser}/>
  }
}
