// Finished machines, to watch and to take apart.
import ../rules/bench { Bench }
import ../rules/design { Design }
import ../rules/sketch

pub const all: List<Bench> = [loom, staircase, borrowed_time]

pub const loom = Bench {
  id: "loom",
  title: "The Loom",
  blurb: "Three dozen marbles, twelve level crossings, and not one tick to spare. Watch it, or take it apart.",
  is_showpiece: true,
  start: Design {
    board: sketch.read("""
      >  3> >  >  >  >  >  v
      .  .  .  v  <  <  <  <> >  >  2> >  3v
      .  v  <  <> >  v  .  .  .  .  v  <  >< 3> v
      .  >  >  >  2> +  >  >  v  .  v  .  .  .  v
      .  .  5v <  <  +  <  <  +  <  +  <  2< <  <
      .  .  >  >  >  +  2> >  +  2> +  3> >  v
      v  <  3< <  <  +  <  <  +  5< <  .  .  v
      v  .  .  .  .  >  >  >  +  >  >  >  5> +  >  v
      >  >  >  2> 5> >  2> >  +  >  >  v  .  v  .  5v
      .  .  .  .  .  .  .  .  >  3> >  >  >  >  >  v
      """),
  },
}

pub const staircase = Bench {
  id: "staircase",
  title: "The Staircase",
  blurb: "The screw is at its fastest, and each rocker peels off half of the marbles that reach it.",
  is_showpiece: true,
  start: Design {
    beat: 2,
    board: sketch.read("""
      >  >  v> >  >  v> >  5> v> 2> >  v
      .  .  v  .  .  v  .  .  v  .  .  2v
      v  <  +  <  <  +  <  <  +  <  2< <
      v  .  v  .  .  3v .  .  v
      >  >  +  >  >  +  >  >  +  >  >  >  >  v
      .  .  v  .  .  3v .  .  v  .  .  .  .  v
      v  5< +  <  <  +  <  <  +  <  <  <  5< <
      v  .  >  >  2> +  >  >  +  >  >  v
      >  >  >  >  >  +  >  2> +  5> >  +  3> >  >  v
      .  .  .  .  .  >  >  >  2> >  2> >  >  >  >  v
      """),
  },
}

const borrowed_time = Bench {
  id: "borrowed-time",
  title: "Borrowed Time",
  blurb: "It looks sound, but it's short of marbles, and sooner or later the screw will turn empty.",
  is_showpiece: true,
  start: Design {
    marble_count: 34,
    board: sketch.read("""
      >  >  >  >  >  >  3> v
      .  .  v  2< <  <  <  <> 3> >  >  >  3> v
      v  <  <> >  v  .  .  .  .  .  .  v  <  >< >  v
      >  >  >  2> +  >  v  .  .  5v <  +  <  <  2< 3<
      .  .  v  <  +  <  <  .  .  >  3> +  >  v
      .  .  >  3> +  >  >  v  .  .  .  v  .  5v
      .  .  .  .  v  .  .  >  3> >  >  +  >  +  >  v
      .  v  2< <  +  <  <  <  <  <  <  +  5< <  .  v
      .  5> >  2> +  >  >  >  >  >  >  +  >  v  .  v
      .  .  .  .  3> >  >  >  >  3> >  >  >  >  >  v
      """),
  },
}
