// The terms and lemmas that carry `hatch`'s claim about edge passes from the loops to the runs.

part of hatching

spec fn have_no_passes(runs: [Run]) -> Bool {
  every run in runs { run.layer != :edge }
}

spec fn are_loops_of(loops: [Loop], polygons: [Polygon], settings: Settings) -> Bool {
  loops.size == polygons.sum(polygon => loops_for(polygon, settings).size)
    and (every each in loops {
      each.polygon < polygons.size
        and any ring in loops_for(polygons[each.polygon], settings) { identical(each.ring, ring) }
    })
    and every index, polygon in polygons {
      every ring in loops_for(polygon, settings) {
        any each in loops { each.polygon == index and identical(each.ring, ring) }
      }
    }
}

spec fn are_passes_around(passes: [Run], loops: [Loop]) -> Bool {
  passes.size == loops.size
    and (every pass in passes {
      any each in loops { is_pass_around(pass, each.polygon, each.ring) }
    })
    and every each in loops {
      any pass in passes { is_pass_around(pass, each.polygon, each.ring) }
    }
}

spec fn differ_only_in_lengths(runs: [Run], originals: [Run]) -> Bool {
  runs.size == originals.size and every index, run in runs {
    was = originals[index]
    run.polygon == was.polygon
      and run.layer == was.layer
      and identical(run.points, was.points)
      and identical(run.strokes, was.strokes)
  }
}

proof fn passes_come_last(
  runs: [Run],
  passes: [Run],
  loops: [Loop],
  polygons: [Polygon],
  settings: Settings,
) {
  require have_no_passes(runs),
    are_passes_around(passes, loops),
    are_loops_of(loops, polygons, settings)
  claim end_with_their_passes(runs + passes, polygons, settings)
  claim have_same_strokes(runs + passes, runs)

  prove every pass in passes { pass.strokes.size == 0 }
}
