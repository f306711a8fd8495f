// A line about the piece that's being pointed at.
import ../hand
import ../player
import ../rules/grid { Cell }
import ../rules/junction { Junction, Side }
import ../rules/piece { Piece }

pub view Readout() {
  <p class="readout" aria-live="polite">
    if hand.cursor is some(cell) { {describe(cell)} }
  </p>
}

fn describe(cell: Cell) -> Text {
  piece = hand.board.at(cell) else return "{cell.name()}: empty"
  var parts = facts_about(piece)
  for junction in hand.junctions_on_board {
    if junction.cell == cell { parts += timing_of(junction) }
  }

  (["{cell.name()}: {parts.join(", ")}"] + entries_at(cell)).join(". ")
}

// When the marbles of a crash entered the piece, if it's on their ways.
fn entries_at(cell: Cell) -> List<Text> {
  trace = player.trace else return []
  if hand.board != player.stage.design.board { return [] }
  [("leader", trace.leader.tick_at(cell)), ("follower", trace.follower.tick_at(cell))].filter_map(
    ((role, tick)) => "The {role} entered on tick {(try tick).with_commas()}"
  )
}

fn facts_about(piece: Piece) -> List<Text> {
  var parts: List<Text> = [piece.title(), piece.ticks().with_noun("tick", "ticks")]
  match piece {
    :chute(_, exit) => parts.push(exit.name)
    :rocker(fork) => parts.push("{fork.first.name} then {fork.second.name}")
    :crossing => {}
  }

  parts
}

fn timing_of(junction: Junction) -> List<Text> {
  var parts: List<Text> = if junction.is_join { ["a join"] } else { [] }
  leads = player.leads.filter(lead => lead.cell == junction.cell).sorted_by(lead => Int(lead.side))
  if leads.is_empty() { return parts + ["not timed yet"] }
  for index, lead in leads {
    parts.push(
      "{lead.side.name} {if index == 0 { "leads by" } else { "by" }} {lead.ticks.with_commas()}"
    )
  }

  if player.are_leads_stale { parts.push("from before the change") }
  for side in Side.all {
    if junction.sides.has(side) and not leads.any(lead => lead.side == side) {
      parts.push("{side.name} not timed yet")
    }
  }

  parts
}
