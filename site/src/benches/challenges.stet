// The challenges, from the easiest to the hardest.
import ../rules/bench { Bench, with_only_ramps }
import ../rules/board { Board }
import ../rules/design { Design }
import ../rules/sketch
import ./showpieces

pub const all: List<Bench> = [
  close_the_loop,
  one_tick_apart,
  cross_your_own_path,
  plait,
  three_streams,
  loom_unwound,
  double_time,
  free_hand,
]

const close_the_loop = Bench {
  id: "close-the-loop",
  title: "Close the Loop",
  blurb: "Drag from the red mark to the faded track. Marbles roll left, right or down. Then run it.",
  goal: 0,
  start: Design {
    board: sketch.read("""
      >  >  >  3> >  >  >  >  2> >  >  v
      .  .  .  .  .  .  .  .  .  .  .  v
      .  .  .  .  .  .  .  <  <  3< <  <
      .
      .
      .
      .  .  .  v
      .  .  .  >  >  2> >  >  >  3> >  >  v
      .  .  .  .  .  .  .  .  .  .  .  .  v
      .  .  .  .  .  .  .  .  .  .  .  .  >  >  >  v
      """),
  },
}

const one_tick_apart = Bench {
  id: "one-tick-apart",
  title: "One Tick Apart",
  blurb: "Run this one and watch it crash. Then hold one stream back by a tick, for a near miss.",
  goal: 125,
  slow_piece_limit: 1,
  start: Design {
    beat: 4,
    board: sketch.read("""
      >  >  >  >  >  >  v> >  >  >  >  >  v
      .  .  .  .  .  .  v  .  .  .  .  .  v
      .  .  .  .  .  .  v  .  .  .  .  .  v
      .  .  .  .  .  .  v  .  .  .  .  .  v
      .  .  v  <  <  <  +  <  <  <  <  <  <
      .  .  v  .  .  .  v
      .  .  v  .  .  .  v
      .  .  >  >  >  >  >  >  >  v
      .  .  .  .  .  .  .  .  .  v
      .  .  .  .  .  .  .  .  .  >  >  >  >  >  >  v
      """),
  },
}

const cross_your_own_path = Bench {
  id: "cross-your-own-path",
  title: "Cross Your Own Path",
  blurb: "Drag a branch out of the track, back over it, and into it again. Then time it for a near miss.",
  goal: 100,
  start: Design {
    board: sketch.read("""
      >  >  >  >  >  >  >  v
      .  .  .  .  .  .  .  v
      .  .  .  .  .  .  .  v
      .  .  .  .  .  .  .  v
      .  .  .  .  .  .  .  v
      .  .  .  .  .  .  .  v
      .  .  .  .  .  .  .  v
      .  .  .  .  .  .  .  v
      .  .  .  .  .  .  .  v
      .  .  .  .  .  .  .  >  >  >  >  >  >  >  >  v
      """),
  },
}

const plait = Bench {
  id: "plait",
  title: "The Plait",
  blurb: "After a run, each diamond shows how many ticks apart the marbles came. Make all four say 1.",
  goal: 666,
  slow_piece_limit: 2,
  start: Design {
    board: sketch.read("""
      >  >  >  >  >  v> >  >  >  >  >  v
      .  .  .  .  .  v  .  .  .  .  .  v
      .  v  <  <  <  +  <  <  <  <  <  <
      .  v  .  .  .  >  >  >  v
      .  >  >  >  >  >  >  >  +  >  >  >  >  v
      .  .  .  .  .  .  v  <  <  .  .  .  .  v
      .  .  v  <  <  <  +  <  <  <  <  <  <  <
      .  .  v  .  .  .  >  >  >  >  v
      .  .  >  >  >  >  >  >  >  >  +  >  >  v
      .  .  .  .  .  .  .  .  .  .  >  >  >  >  >  v
      """),
  },
}

const three_streams = Bench {
  id: "three-streams",
  title: "Three Streams",
  blurb: "One stream carries half of the marbles, and the others a quarter each. Mind where they join.",
  goal: 416,
  slow_piece_limit: 4,
  start: Design {
    board: sketch.read("""
      >  >  >  >  v> >  >  >  >  v> >  >  >  v
      .  .  .  .  v  .  .  .  .  v  .  .  .  v
      .  v  <  <  +  <  <  <  <  +  <  <  <  <
      .  v  .  .  v  .  .  .  .  >  >  v
      .  >  >  >  +  >  >  v  .  .  .  v
      .  .  v  <  <  .  .  >  >  >  >  +  >  >  v
      .  .  v  .  .  v  <  <  <  <  <  <  .  .  v
      .  .  >  >  >  +  >  >  >  >  v  .  .  .  v
      .  .  .  .  .  v  .  v  <  <  +  <  <  <  <
      .  .  .  .  .  >  >  >  >  >  >  >  >  >  >  v
      """),
  },
}

const loom_unwound = Bench {
  id: "loom-unwound",
  title: "The Loom, Unwound",
  blurb: "Here's the Loom with its timing taken out. Work down from the top, a crossing at a time.",
  goal: 583,
  slow_piece_limit: 6,
  start: with_only_ramps(showpieces.loom.start),
}

const double_time = Bench {
  id: "double-time",
  title: "Double Time",
  blurb: "Here's the Staircase without its timing. At this beat, only a thin stream has room for a bowl.",
  goal: 750,
  slow_piece_limit: 5,
  start: with_only_ramps(showpieces.staircase.start),
}

const free_hand = Bench {
  id: "free-hand",
  title: "A Free Hand",
  blurb: "You have a bare board, any pieces and any beat. Build something that outdoes the showpieces.",
  goal: 1000,
  start: Design { board: Board() },
}
