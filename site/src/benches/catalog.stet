// Finds the bench that an address names.
import ../rules/bench { Bench }
import ../rules/code
import ../rules/design { Design }
import ../rules/sketch
import ./challenges
import ./showpieces

pub const workshop = Bench {
  id: "workshop",
  title: "Your Workshop",
  blurb: "Build whatever you like. Split the track, cross it over itself, and time it to a hair.",
  start: Design {
    board: sketch.read("""
      >  >  >  >  3> >  >  v
      .  .  .  .  .  .  .  v
      .  .  .  .  .  .  .  v
      .  .  .  .  .  .  .  v
      .  .  .  .  .  .  .  2v
      .  .  .  .  .  .  .  v
      .  .  .  .  .  .  .  v
      .  .  .  .  .  .  .  v
      .  .  .  .  .  .  .  v
      .  .  .  .  .  .  .  >  >  >  >  3> >  >  >  v
      """),
  },
}

pub const first = showpieces.loom

// `id` is one of the page's own benches, or the code of a design that someone has shared. A moment
// may follow the code, and makes no difference to the bench.
pub fn find(id: Str) -> Bench? {
  if id.is_empty() { return first }
  if (showpieces.all + challenges.all + [workshop]).first_where(bench => bench.id == id)
      is some(bench) {
    return bench
  }

  // A number can be spelled in many ways, and at any length, so the link's own text isn't kept.
  start = try code.decode(id.cut('/').0)
  Bench {
    id: code.encode(start),
    title: "A Shared Machine",
    blurb: "This one came in a link. Changing it leaves your workshop as it was.",
    is_showpiece: true,
    is_shared: true,
    start,
  }
}
