// The streets that a player has built or been sent, and what has been earned on each.
import json { Json }
import ./game { ticks_in }
import ./layout { Course, Layout }
import ./link { Parcel, is_short_enough, is_timed_within_par }
import ./recording { Recording }
import ./records { Record }

pub const most_streets = 20

pub data Kept {
  key id: Int,
  layout: Layout,
  best: Record? = none,
  // The quickest that `link.run_to_keep` has passed or a link has brought. It may be slower than
  // `best`, and it may miss par.
  run: Recording? = none,
}

pub fn Kept.stars(self) -> Int {
  // The third star goes by the best time and par as it now is.
  claim result == match @best {
    some(best) => 1 + Int(best.has_duck) + Int(best.ticks <= ticks_in(@layout.course.par))
    none => 0
  }

  @best.map(best => best.stars(@layout.course.par)) else 0
}

// The street can be sent as a link just while this is true.
pub fn Kept.has_run_within_par(self) -> Bool {
  @run is some(run) and is_timed_within_par(run, @layout)
}

fn Kept.add_run(edit self, run: Recording) {
  if @run is some(held) and held.timed_ticks() <= run.timed_ticks() { return }
  @run = run
}

fn Kept.add_result(edit self, record: Record, run: Recording?) {
  @best = (@best else record).best_with(record)
  if run is some(driving) { @add_run(driving) }
}

pub type Shelf { pub readonly streets: List<Kept> = [], next_id: Int = 1 }
  claim @streets.size <= 20

pub Shelf is Json

pub fn Shelf.new() -> Shelf { Shelf {} }

pub fn Shelf.get(self, id: Int) -> Kept? { @streets.first_where(kept => kept.id == id) }

pub fn Shelf.is_full(self) -> Bool { @streets.size >= most_streets }

// Returns the street's id, or none if there's no room.
pub fn Shelf.add(edit self, layout: Layout, run: Recording? = none) -> Int? {
  // No street is dropped to make room, and a new one has no stars.
  claim (result is none) == (old @streets.size == 20)
  claim @streets
    == old @streets + match result {
      some(id) => [Kept { id, layout, run }]
      none => []
    }

  if @is_full() { return none }
  @streets.push(Kept { id: @next_id, layout, run })
  @next_id += 1
  @next_id - 1
}

// The same for a link's street, which may be here already, with any par. Returns it as it's kept.
pub fn Shelf.receive(edit self, parcel: Parcel) -> Kept? {
  spec is_new = every kept in old @streets { not kept.layout.is_same_but_for_par(parcel.layout) }
  claim @streets.size == old @streets.size + Int(is_new and old @streets.size < 20)
  claim every at in old @streets.size..@streets.size {
    @streets[at].layout == parcel.layout and @streets[at].best is none
  }

  // A kept street loses nothing. It changes only to raise a par that neither run makes.
  claim every at, was in old @streets {
    @streets[at].best == was.best
      and (@streets[at].has_run_within_par() or not was.has_run_within_par())
      and (@streets[at].layout == was.layout
        or (@streets[at].layout == parcel.layout
          and was.layout.is_same_but_for_par(parcel.layout)
          and was.layout.course.par < parcel.layout.course.par
          and not was.has_run_within_par()
          and parcel.run.timed_ticks() > ticks_in(was.layout.course.par)))
  }

  // The street that starts is the link's, with a par that the link's run or the kept one makes.
  claim (result is none) == (is_new and old @streets.size == 20)
  claim if result is some(kept) {
    @streets.has(kept)
      and kept.layout.is_same_but_for_par(parcel.layout)
      and (kept.layout.course.par >= parcel.layout.course.par or kept.has_run_within_par())
  }

  at = @place_of(parcel.layout) else {
    _ = try @add(parcel.layout, run: copy parcel.run)
    return @streets.last()
  }

  edit kept = @streets[at]
  kept.add_run(parcel.run)

  // Any street that a link opens can be finished within par, so a par that no run makes gives way.
  if kept.layout.course.par < parcel.layout.course.par and not kept.has_run_within_par() {
    kept.layout = parcel.layout
  }

  kept
}

// Copies may differ in par alone, and then the one with this par comes first.
fn Shelf.place_of(self, layout: Layout) -> Int? {
  if @streets.find_where(kept => kept.layout == layout) is some(at) { return at }
  @streets.find_where(kept => kept.layout.is_same_but_for_par(layout))
}

// Puts in another version of a street: an edited one, which has earned nothing, or an earlier one
// that Undo brings back. If only its look or its par differs, all that has been earned stays.
pub fn Shelf.put(edit self, version: Kept) {
  claim @streets.size == old @streets.size and every at, was in old @streets {
    @streets[at]
      == if was.id != version.id {
        was
      } else if was.layout.course.drives_like(version.layout.course) {
        Kept { ..was, layout: version.layout }
      } else {
        version
      }
  }

  // Changing par never loses a best time, a rescued duck or the run for a link.
  claim every at, was in old @streets {
    if version.layout.course == Course { ..was.layout.course, par: version.layout.course.par } {
      @streets[at].best == was.best and @streets[at].run == was.run
    }
  }

  for edit kept in @streets {
    if kept.id != version.id { continue }
    if kept.layout.course.drives_like(version.layout.course) {
      kept.layout = version.layout
    } else {
      kept = version
    }
  }
}

// `driven` is the course as it was when the attempt began. Another tab may have changed it since.
pub fn Shelf.add_result(edit self, id: Int, driven: Course, record: Record, run: Recording?) {
  // Driving never changes what was built, and earns nothing on any street but the one driven.
  claim @streets.size == old @streets.size and every at, was in old @streets {
    @streets[at].layout == was.layout
      and (@streets[at] == was or (was.id == id and was.layout.course.drives_like(driven)))
  }

  // It counts whatever par has become.
  claim every at, was in old @streets {
    if was.id == id and was.layout.course.drives_like(driven) {
      @streets[at].best is some(best)
        and best.ticks <= record.ticks
        and (best.has_duck or not record.has_duck)
    }
  }

  for edit kept in @streets {
    if kept.id == id and kept.layout.course.drives_like(driven) { kept.add_result(record, run) }
  }
}

// Whether the street that was driven is still here, with all that this result could add to it.
pub fn Shelf.has_result(self, id: Int, driven: Course, record: Record, run: Recording?) -> Bool {
  claim if result {
    @get(id) is some(kept)
      and kept.layout.course.drives_like(driven)
      and kept.best is some(best)
      and best.ticks <= record.ticks
      and (best.has_duck or not record.has_duck)
  }

  kept = @get(id) else return false

  // Only the best is kept, so the street has this result if adding it once more changes nothing.
  var again = copy kept
  again.add_result(record, run)
  kept.layout.course.drives_like(driven) and again == kept
}

// Runs of any size were once kept. One that no link can now hold is of no use, and takes up room.
pub fn Shelf.without_long_runs(self) -> Shelf {
  claim result.streets.size == @streets.size and every at, was in @streets {
    is_kept = was.run is some(run) and is_short_enough(run)
    result.streets[at] == Kept { ..was, run: if is_kept { was.run } else { none } }
  }

  streets = @streets.map(kept => {
    if kept.run is some(run) and is_short_enough(run) { kept } else { Kept { ..kept, run: none } }
  })

  Shelf { ..self, streets }
}

pub fn Shelf.remove(edit self, id: Int) {
  claim @streets == (old @streets).filter(kept => kept.id != id)

  @streets.retain(kept => kept.id != id)
}
