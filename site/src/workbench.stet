// The design that's on the pegboard.
import ./rules/design { Design }
import ./rules/showpieces

pub var design = Design { board: showpieces.loom }

pub live machine = @design.machine()
