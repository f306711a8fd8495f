// Finished machines, to watch and to take apart.
import ./sketch

pub const loom = sketch.read("""
  >  3> >  >  >  >  >  v
  .  .  .  v  <  <  <  <> >  >  2> >  3v
  .  v  <  <> >  v  .  .  .  .  v  <  >< 3> v
  .  >  >  >  2> +  >  >  v  .  v  .  .  .  v
  .  .  5v <  <  +  <  <  +  <  +  <  2< <  <
  .  .  >  >  >  +  2> >  +  2> +  3> >  v
  v  <  3< <  <  +  <  <  +  5< <  .  .  v
  v  .  .  .  .  >  >  >  +  >  >  >  5> +  >  v
  >  >  >  2> 5> >  2> >  +  >  >  v  .  v  .  5v
  .  .  .  .  .  .  .  .  >  3> >  >  >  >  >  v
  """)
