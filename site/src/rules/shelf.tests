import ./edits { after }
import ./layout { copy_of }
import ./link { largest_parcel, padded_parcel, parcel_of }
import ./recording { Hold, piloted }

const perfect = Record { ticks: 1500, has_duck: true }

// Its streets are copies of Puddle Lane, whose ids count from 1.
pub fn shelf_of(count: Int) -> Shelf {
  var shelf = Shelf()
  for _ in 0..count { _ = shelf.add(copy_of(0)) }
  shelf
}

fn earned(shelf: Shelf) -> List<(Int, Bool)> {
  shelf.streets.map(kept => (kept.stars(), kept.has_run_within_par()))
}

// The shelf never drives a run, so this one only has to take the right time, after a wait.
fn run_of(ticks: Size, waiting: Size = 600) -> Recording {
  Recording { holds: [Hold { keys: 8, ticks: waiting }, Hold { keys: 14, ticks }] }
}

test "streets with one name have their own stars, which add up over several attempts" {
  var shelf = shelf_of(2)
  shelf.add_result(2, copy_of(0).course, Record { ticks: 1801, has_duck: true }, none)
  expect earned(shelf) == [(0, false), (2, false)]
  shelf.add_result(2, copy_of(0).course, Record { ticks: 1800, has_duck: false }, none)
  expect earned(shelf) == [(0, false), (3, false)] and shelf.streets[1].best?.ticks == 1800
}

test "a worse attempt doesn't take away the run for a link" {
  var shelf = shelf_of(1)
  shelf.add_result(1, copy_of(0).course, perfect, parcel_of(0).run)
  shelf.add_result(1, copy_of(0).course, Record { ticks: 9000, has_duck: false }, none)
  expect earned(shelf) == [(3, true)]
}

test "the quickest run with the duck is kept, and gives a link if it's within par" {
  var shelf = shelf_of(1)
  for (ticks, waiting, quickest, has_link) in [
    (2000, 0, 2000, false), (1801, 900, 1801, false), (1800, 900, 1800, true),
    (1900, 0, 1800, true),
  ] {
    shelf.add_result(
      1,
      copy_of(0).course,
      Record { ticks, has_duck: true },
      run_of(ticks, waiting: waiting),
    )
    expect shelf.streets[0].run?.timed_ticks() == quickest
      and shelf.streets[0].has_run_within_par() == has_link
  }
}

test "a link's run takes the place of a slower one, and not of a quicker" {
  (own, kept) = each((1801, 1700), (1600, 1600))
  var shelf = shelf_of(1)
  shelf.add_result(1, copy_of(0).course, Record { ticks: own, has_duck: true }, run_of(own))
  expect shelf.receive(Parcel { layout: copy_of(0), run: run_of(1700) })?.id == 1
  expect shelf.streets[0].run == run_of(kept) and shelf.streets[0].best?.ticks == own
}

test "stars outlast a new name or time of day and its undoing, but not a deeper pipe" {
  var shelf = shelf_of(1)
  first = copy shelf.streets[0]
  shelf.put(Kept { id: 1, layout: after(first.layout, [:rename("Drip Road"), :set_hour(:night)]) })
  shelf.add_result(1, first.layout.course, perfect, parcel_of(0).run)
  starred = copy shelf.streets[0]
  shelf.put(Kept { id: 1, layout: after(starred.layout, [:set(:depth(1), 330)]) })
  expect earned(shelf) == [(0, false)]

  // This attempt began before that edit.
  shelf.add_result(1, first.layout.course, perfect, parcel_of(0).run)
  expect earned(shelf) == [(0, false)]

  shelf.put(starred)
  shelf.put(first)
  expect earned(shelf) == [(3, true)] and shelf.streets[0].layout == first.layout
}

fn with_par(par: Int) -> Layout { after(copy_of(0), [:set(:par, par)]) }

test "at any par the best stays, and there's a link just when it would open" {
  (run, game) = piloted(0)
  var shelf = shelf_of(1)
  shelf.add_result(1, copy_of(0).course, records.record_of(game), run)
  for par in 5..=120 {
    shelf.put(Kept { id: 1, layout: with_par(par) })
    opens = link.open(link.pack(Parcel { layout: with_par(par), run })) is not none
    expect opens == (game.ticks <= par * 120) and earned(shelf) == [(2 + Int(opens), opens)]
    expect shelf.streets[0].best == records.record_of(game)
  }
}

test "a quick run without the duck can earn the third star, but no link" {
  var shelf = shelf_of(1)
  shelf.add_result(1, copy_of(0).course, Record { ticks: 2000, has_duck: true }, run_of(2000))
  shelf.add_result(1, copy_of(0).course, Record { ticks: 1000, has_duck: false }, none)
  for (par, stars, has_link) in [(8, 2, false), (9, 3, false), (16, 3, false), (17, 3, true)] {
    shelf.put(Kept { id: 1, layout: with_par(par) })
    expect earned(shelf) == [(stars, has_link)]
  }
}

test "a link's street is added once, with its run and no stars" {
  var shelf = shelf_of(1)
  expect [1, 1, 0].map(number => shelf.receive(parcel_of(number))?.id)
    == [some(2), some(2), some(1)]
  expect earned(shelf) == [(0, true), (0, true)]
}

fn sent_with_par(par: Int) -> Parcel { Parcel { layout: with_par(par), run: run_of(1500) } }

test "a link leaves the kept par alone, unless that's lower and neither run makes it" {
  // The link's run takes 12.5 s, and its par is 15 s.
  (par, own_ticks, par_after) =
    each((20, 3000, 20), (13, 3000, 13), (12, 1440, 12), (12, 1441, 15), (5, 3000, 15))

  var shelf = Shelf()
  _ = shelf.add(with_par(par))
  best = Record { ticks: own_ticks, has_duck: true }
  shelf.add_result(1, with_par(par).course, best, run_of(own_ticks))
  kept = shelf.receive(sent_with_par(15)) else panic("there's room")
  expect shelf.streets == [kept] and kept.layout == with_par(par_after)
  expect kept.best == best and kept.has_run_within_par()
}

test "of copies that differ in par alone, a link starts the one with its par, or else the first" {
  var shelf = Shelf()
  for par in [15, 20, 20] { _ = shelf.add(with_par(par)) }
  expect [20, 15, 30].map(par => shelf.receive(sent_with_par(par))?.id)
    == [some(2), some(1), some(1)]
  expect shelf.streets.map(kept => kept.layout.course.par) == [15, 20, 20]
}

test "a link that differs in more than par adds a street" {
  var shelf = shelf_of(1)
  layout = after(with_par(20), [each(:rename("Drip Road"), :set_hour(:night), :set(:supply, 1100))])
  expect shelf.receive(Parcel { layout, run: run_of(1500) })?.id == 2
}

test "a full shelf takes nothing new until a street is deleted, whose id isn't used again" {
  var shelf = shelf_of(20)
  expect shelf.add(copy_of(0)) is none and shelf.receive(parcel_of(1)) is none
  expect shelf.receive(parcel_of(0))?.id == 1 and shelf.receive(sent_with_par(20))?.id == 1
  shelf.remove(20)
  expect shelf.add(copy_of(0)) == 21 and shelf.get(20) is none
}

test "a saved street that breaks a limit isn't read" {
  saved = json.encode(shelf_of(1))
  expect json.try_decode<Shelf>(saved) == shelf_of(1)
  expect json.try_decode<Shelf>(saved.replace(`"from":2`, `"from":7`)) is none
}

// A site may store about 5 MB, and some browsers count two bytes for each character.
const room = 2_500_000

test "twenty of any link that opens leave room for every street to be edited to its largest" {
  set_time_limit(120s)
  parcel = padded_parcel(each(100, 1000, 3001, 3002, 10_000, 100_000), each(0, 3000, 34_000))
  opened = link.open(link.pack(parcel)) else {
    expect parcel.run.holds.size > 3001
    return
  }

  // A control character is the longest that JSON writes.
  largest = after(largest_parcel().layout, [:rename("\u{1}".repeat(24))])
  var shelf = Shelf()
  for _ in 0..most_streets { _ = shelf.add(largest, run: copy opened.run) }
  expect json.encode(shelf).size < room
}

test "a link is offered just when it would open, however often its keys change" {
  parcel = padded_parcel(each(100, 3001, 3002, 10_000), 3000)
  opens = link.open(link.pack(parcel)) is not none
  game = parcel.run.played_on(parcel.layout.street())
  expect (link.run_to_keep(parcel.run, game) is not none) == opens

  // The same goes for a run that was saved before there was a limit.
  var shelf = shelf_of(1)
  shelf.add_result(1, parcel.layout.course, perfect, parcel.run)
  expect earned(shelf.without_long_runs()) == [(3, opens)]
}
