// The plain version of the search for families: die by die, with no bits, bounds or estimates.
// The tuned code has to give exactly its answers.
import parallel
import /src/composite { Composite }
import /src/frame { Frame }
import /src/matching { Match }
import /src/overlap { ExactTest, Overlap }
import /src/rotation { Rotation }
import /src/wafer { Die, Grid }

// The plain version of the vector code.
pub simd fn plain_overlap(a: [Die], b: [Die]) -> Overlap {
  require a.size == b.size

  var total = 0, first = 0, second = 0, shared = 0
  for at in 0..a.size {
    is_tested = (a[at] != :untested) & (b[at] != :untested)
    total += Int(is_tested)
    first += Int(is_tested & (a[at] == :failed))
    second += Int(is_tested & (b[at] == :failed))
    shared += Int((a[at] == :failed) & (b[at] == :failed))
  }

  Overlap { total, first, second, shared }
}

pub type PlainStudy {
  grid: Grid,
  maps: List<List<Die>>,
  outline: List<Bool>,
  rotations: List<Rotation>,
  exact_test: ExactTest,
  min_score: F64,
}

// How a wafer compares with all the others.
pub data Standing { typicality: F64 = 0.0, match_count: Size = 0 }

data Candidate { pattern: List<Die>, matches: List<Match> }

pub fn PlainStudy.new(
  grid: Grid,
  maps: [List<Die>],
  rotation_count: Size,
  min_score: F64,
) -> PlainStudy {
  outline = List.filled_by(grid.size(), at => maps.any(map => map[at] != :untested))
  rotations = rotation.evenly_spaced(grid, rotation_count, tested_frame(grid, outline))
  PlainStudy { grid, maps, outline, rotations, exact_test: ExactTest(grid.size()), min_score }
}

fn tested_frame(grid: Grid, outline: [Bool]) -> Frame? {
  tested = List.filled_by(grid.size(), at => at).filter(at => outline[at])
  (columns, rows) = (tested.map(at => at % grid.width), tested.map(at => at / grid.width))
  Frame {
    left: try columns.min(),
    top: try rows.min(),
    right: (try columns.max()) + 1,
    bottom: (try rows.max()) + 1,
  }
}

// Here and in `best_of`, a little is added to the limit so that rounding can't cross it.
pub fn PlainStudy.is_match(self, overlap: Overlap) -> Bool {
  try_count = @maps.size * (@maps.size - 1) / 2 * @rotations.size
  overlap.is_above_expected()
    and overlap.score() >= @min_score
    and @exact_test.ln_chance(overlap) <= (0.05 / F64(try_count)).ln() + 1e-7
}

// For each of the first `count` wafers, the rotations in which it matches the pattern.
fn PlainStudy.tries(self, pattern: [Die], count: Size) -> List<List<Match>> {
  turned = @rotations.map(turn => turn.apply(pattern))
  List.filled_by(count, wafer => {
    List
      .filled_by(turned.size, at => {
        Match { wafer, rotation: at, overlap: plain_overlap(turned[at], @maps[wafer]) }
      })
      .filter(one => @is_match(one.overlap))
  })
}

fn best_of(tries: [Match]) -> Match? {
  tries.min_by(one => -(one.overlap.score() + (if one.rotation == 0 { 0.1 + 1e-12 } else { 0.0 })))
}

pub fn PlainStudy.matches(self, pattern: [Die]) -> List<Match> {
  @tries(pattern, @maps.size).filter_map(tries => best_of(tries))
}

// The order of the additions decides the last bits, and those settle ties between seeds.
pub fn PlainStudy.standings(self) -> List<Standing> {
  parallel.fold(
    @maps.size.ceil_div(16),
    64,
    List.filled(@maps.size, Standing {}),
    (edit sums, block) => {
      for later in 16 * block..min(16 * block + 16, @maps.size) {
        matched = @tries(@maps[later], later).filter(tries => not tries.is_empty())
        for tries in matched.sorted_by(tries => (tries[0].wafer / 16, tries[0].rotation)) {
          best = best_of(tries) else panic("it isn't empty")
          for wafer in [later, best.wafer] {
            sums[wafer].typicality += best.overlap.score().powi(4)
            sums[wafer].match_count += 1
          }
        }
      }
    },
    (edit sums, take part) => {
      for at, edit sum in sums {
        sum.typicality += part[at].typicality
        sum.match_count += part[at].match_count
      }
    },
  )
}

// The members of each family, with the largest first.
pub fn PlainStudy.families(self, standings: [Standing], min_size: Size) -> List<List<Match>> {
  if min_size > 3 {
    return @families(standings, 3).filter(members => members.size >= min_size)
  }

  first = @look([], standings, min_size)
  rest = @without_scars(first)
  var memberships = rest.look(first, rest.standings(), min_size).map(family => family.matches)
  for at, family in first {
    joining = memberships[at].filter(one => not family.matches.any(own => own.wafer == one.wafer))
    memberships[at] = (family.matches + joining).sorted_by(one => one.wafer)
  }

  memberships.sorted_by(members => -members.size)
}

// On each member, its families' scars and the positions next to them become untested.
fn PlainStudy.without_scars(self, families: [Candidate]) -> PlainStudy {
  var maps = copy @maps
  for family in families {
    for member in family.matches {
      scar = @rotations[member.rotation].apply(family.pattern)
      for at, edit die in maps[member.wafer] {
        if @is_near_failure(scar, at % @grid.width, at / @grid.width) { die = :untested }
      }
    }
  }

  PlainStudy { ..self, maps }
}

fn PlainStudy.is_near_failure(self, dies: [Die], column: Int, row: Int) -> Bool {
  [row - 1, row, row + 1].any(y => [column - 1, column, column + 1].any(x => {
    0 <= x < @grid.width and 0 <= y < @grid.height and dies[y * @grid.width + x] is :failed
  }))
}

// The earlier families and then the new ones, each with its members in this look.
fn PlainStudy.look(
  self,
  earlier: [Candidate],
  standings: [Standing],
  min_size: Size,
) -> List<Candidate> {
  var candidates = @candidates(earlier, standings, min_size)
  var left = List<Size>()
  for _ in 0..4 {
    var at = 0
    while at < candidates.size {
      members = @settle(candidates)[at].filter(one => not left.has(one.wafer))
      if @division(candidates[at].pattern, members, min_size) is some((new, kept, leavers)) {
        if at >= earlier.size {
          candidates[at] = Candidate { pattern: kept, matches: @matches(kept) }
        }

        candidates.push(Candidate { pattern: new, matches: @matches(new) })
        left.append(leavers)
      } else {
        at += 1
      }
    }

    purer = @purified(candidates, earlier.size, min_size)
    if purer == candidates { break }
    candidates = purer
  }

  while @settle(candidates).find_last_where(members => members.size < min_size) is some(at)
      and at >= earlier.size {
    _ = candidates.remove(at)
  }

  memberships = @settle(candidates)
  List.filled_by(candidates.size, at => Candidate { ..candidates[at], matches: memberships[at] })
}

fn PlainStudy.candidates(
  self,
  earlier: [Candidate],
  standings: [Standing],
  min_size: Size,
) -> List<Candidate> {
  var candidates = earlier.map(family => Candidate { ..family, matches: @matches(family.pattern) })
  var is_placed = List.filled(@maps.size, false)
  for one in candidates.flat_map(candidate => candidate.matches) { is_placed[one.wafer] = true }
  wafers = List.filled_by(@maps.size, at => at)
  too_few = wafers.filter(at => 0 < standings[at].match_count < min_size - 1)
  for seed in wafers.sorted_by(at => -standings[at].typicality) {
    if is_placed[seed] or standings[seed].match_count == 0 { continue }
    if too_few.size > 32 and too_few.has(seed) { continue }
    rough = Candidate { pattern: @maps[seed], matches: @matches(@maps[seed]) }
    new_count = rough.matches.count(one => not is_placed[one.wafer])
    if new_count < min_size { continue }

    scar = @stack(rough.matches).scar()
    refined = Candidate { pattern: scar, matches: @matches(scar) }
    is_better = refined.matches.count(one => not is_placed[one.wafer]) >= new_count
    best = if is_better { refined } else { rough }
    for one in best.matches { is_placed[one.wafer] = true }
    candidates.push(best)
  }

  candidates
}

// If the members have two scars, returns the new one, the one that's kept, and the wafers that
// leave.
fn PlainStudy.division(
  self,
  pattern: [Die],
  members: [Match],
  min_size: Size,
) -> (List<Die>, List<Die>, List<Size>)? {
  ranked = members.sorted_by(one => coverage_of([one]))
  odd_one = try ranked.first()
  if not lacks(odd_one, coverage_of(ranked.last_items(1))) { return none }

  var part = copy pattern
  own = @rotations[odd_one.rotation].undo(@maps[odd_one.wafer])
  for at in failures_of(pattern) { part[at] = own[at] }
  alike = @preferring(part, members)
  new = @shared_scar(pattern, alike)
  leavers = @preferring(new, members)
  others = @counts_for(new, members.filter(one => not leavers.any(gone => gone.wafer == one.wafer)))
    .filter(one => lacks(one, coverage_of(leavers)))
  if [alike.size, leavers.size, others.size].any(
    size => size < min_size and 4 * size < members.size
  ) {
    return none
  }

  kept = @shared_scar(pattern, others)
  on = [@best_share(new, kept, false), @best_share(kept, new, false)]
  near = [@best_share(new, kept, true), @best_share(kept, new, true)]
  both = plain_overlap(new, kept).shared
  are_two = [failures_of(new).size, failures_of(kept).size].all(size => 10 * both < size)
    or (leavers.size >= min_size
      and others.size >= min_size
      and on.all(share => share < 0.65)
      and near.any(share => share < 0.8))

  if are_two { (new, kept, leavers.map(one => one.wafer)) } else { none }
}

fn PlainStudy.preferring(self, pattern: [Die], members: [Match]) -> List<Match> {
  @matches(pattern).filter(found => {
    members.any(one => one.wafer == found.wafer and one.overlap.score() < found.overlap.score())
  })
}

// The most of a scar that lands on the other, at any even angle within 45 degrees of a rotation.
fn PlainStudy.best_share(self, scar: [Die], other: [Die], counts_neighbors: Bool) -> F64 {
  wafer = tested_frame(@grid, @outline) else panic("there's a member")
  failures = failures_of(scar).map(at => u32(at))
  angles = List.filled_by(180, step => F64(2 * step)).filter(angle => {
    angle >= 315.0 or @rotations.any(turn => (turn.degrees - angle).abs() <= 45.0)
  })

  counts = angles.map(angle => wafer.turn(@grid, failures, angle).count(at => {
    other[at] is :failed
      or (counts_neighbors and @is_near_failure(other, at % @grid.width, at / @grid.width))
  }))

  if failures.is_empty() { 1.0 } else { F64(counts.max() else 0) / F64(failures.size) }
}

// Each new candidate loses the first other scar that it has taken in, trying the largest first.
fn PlainStudy.purified(
  self,
  candidates: [Candidate],
  earlier_count: Size,
  min_size: Size,
) -> List<Candidate> {
  memberships = @settle(candidates)
  families = List.filled_by(candidates.size, at => {
    (at, Candidate { ..candidates[at], matches: memberships[at] })
  })

  large = families.filter(((_, family)) => family.matches.size >= min_size)
  var revised = copy candidates
  for (at, family) in large.filter(((at, _)) => at >= earlier_count) {
    pattern = large
        .sorted_by(((_, other)) => -other.matches.size)
        .first_items(100)
        .filter(((index, _)) => index != at)
        .map(((_, other)) => @without_other(family, other, min_size))
        .first_where(one => one != family.pattern)
      else continue

    revised[at] = Candidate { pattern, matches: @matches(pattern) }
  }

  revised
}

fn PlainStudy.without_other(
  self,
  family: Candidate,
  other: Candidate,
  min_size: Size,
) -> List<Die> {
  theirs = @on_wafer(other.pattern)
  turn = @rotations.min_by(one => -plain_overlap(one.apply(theirs), family.pattern).shared) else {
    panic("there's a rotation")
  }

  (shared, size) =
    (plain_overlap(turn.apply(theirs), family.pattern).shared, failures_of(theirs).size)
  scar = turn.apply(other.pattern)
  counts = @counts_for(scar, family.matches)
  usual = coverage_of(other.matches)
  is_kept_out = counts.any(one => {
    not lacks(one, usual) and not other.matches.any(member => member.wafer == one.wafer)
  })

  if 10 * shared < size or not (is_kept_out or counts.all(one => lacks(one, usual))) {
    return family.pattern
  }

  if not (coverage_of(counts) >= 0.9 * usual) {
    pure = counts.filter(one => lacks(one, usual))
    is_stacked_again = pure.size >= min_size and 3 * shared >= 2 * size
    shown = if is_stacked_again { @shared_scar(family.pattern, pure) } else { family.pattern }
    return List.filled_by(shown.size, at => if family.pattern[at] is :failed {
      shown[at]
    } else {
      family.pattern[at]
    })
  }

  rest = @away_from(family.pattern, scar)
  touches = failures_of(@on_wafer(family.pattern)).any(at => {
    rest[at] is :untested and @is_near_failure(rest, at % @grid.width, at / @grid.width)
  })

  is_piece = touches and other.matches.size <= family.matches.size
  are_matched = [copy rest, @away_from(scar, rest)].all(part => {
    tested = @counts_for(part, family.matches).filter(one => one.overlap.first > 0)
    2 * tested.count(one => @is_match(one.overlap)) > tested.size
  })

  if are_matched and not is_piece { rest } else { family.pattern }
}

fn PlainStudy.away_from(self, pattern: [Die], scar: [Die]) -> List<Die> {
  List.filled_by(pattern.size, at => {
    if @is_near_failure(scar, at % @grid.width, at / @grid.width) {
      Die.untested
    } else {
      pattern[at]
    }
  })
}

// The pattern, untested where every wafer is.
fn PlainStudy.on_wafer(self, pattern: [Die]) -> List<Die> {
  List.filled_by(pattern.size, at => if @outline[at] { pattern[at] } else { Die.untested })
}

fn PlainStudy.counts_for(self, scar: [Die], members: [Match]) -> List<Match> {
  members.map(one => Match {
    ..one,
    overlap: plain_overlap(@rotations[one.rotation].apply(scar), @maps[one.wafer]),
  })
}

fn coverage_of(matches: [Match]) -> F64 {
  F64(matches.sum(one => one.overlap.shared)) / F64(matches.sum(one => one.overlap.first))
}

fn lacks(one: Match, usual: F64) -> Bool {
  F64(one.overlap.shared) < 0.7 * usual * F64(one.overlap.first)
}

fn PlainStudy.shared_scar(self, pattern: [Die], members: [Match]) -> List<Die> {
  var composite = @stack(members)
  composite.crop(@on_wafer(pattern).map(die => die is not :untested))
  var scar = composite.scar()
  for at in failures_of(scar) {
    if composite.tallies[at].failed < 2 and members.size > 1 { scar[at] = :passed }
  }

  scar
}

fn failures_of(dies: [Die]) -> List<Int> {
  List.filled_by(dies.size, at => at).filter(at => dies[at] is :failed)
}

fn PlainStudy.settle(self, candidates: [Candidate]) -> List<List<Match>> {
  var memberships = List.filled(candidates.size, List<Match>())
  for wafer, map in @maps {
    var offers = List<(Size, Match)>(), explained = List<Size>()
    for index, candidate in candidates {
      for one in candidate.matches.filter(one => one.wafer == wafer) { offers.push((index, one)) }
    }

    for (index, one) in offers.sorted_by(((_, one)) => -one.overlap.score()) {
      var pattern = @rotations[one.rotation].apply(candidates[index].pattern)
      for position in explained { pattern[position] = :untested }
      if not @is_match(plain_overlap(pattern, map)) { continue }
      memberships[index].push(one)
      for position, die in pattern {
        if die is :failed { explained.push(position) }
      }
    }
  }

  memberships
}

pub fn PlainStudy.stack(self, members: [Match]) -> Composite {
  var composite = Composite(@grid)
  for member in members {
    for position, die in @rotations[member.rotation].undo(@maps[member.wafer]) {
      composite.tallies[position].tested += Int(die is not :untested)
      composite.tallies[position].failed += Int(die is :failed)
    }
  }

  composite
}
