// Tries the whole library on generated valleys, against a slow model that shares none of its logic.
import random
import ./cluster { Class }
import ./designation { designate }
import ./grid { Neighbors, Square }
import ./halos { find_halos }
import ./project { Criteria }
import ./samples { at, criteria, survey_of, walked }
import ./survey { Walked }

const width = 5
const height = 4

// The counts lie on both sides of the sample project's thresholds.
table Ground | visibility: Int | walls: Int | fine: Int | wide: Int {
  unwalked   | 0               | 0          | 0         | 0
  unplanned  | 0               | 0          | 0         | 0
  empty      | 100             | 0          | 0         | 0
  overgrown  | 10              | 0          | 0         | 0
  glimpsed   | 25              | 0          | 0         | 1
  lucky      | 20              | 0          | 1         | 0
  thin       | 100             | 0          | 2         | 2
  half_seen  | 50              | 0          | 1         | 2
  rich       | 100             | 0          | 0         | 9
  wall       | 0               | 1          | 0         | 0
  ruin       | 100             | 2          | 3         | 0
}

// That's enough to cross the valley from corner to corner. links.tests tries the longer limits.
const max_gap = 8

type Gap = Int where 1 <= it <= max_gap

data Valley { ground: List<Ground>, rules: Criteria }

// Drawn evenly from a seed, because generated lists are mostly too bare to have two sites.
fn valley(seed: u64, neighbors: Neighbors, gap: Gap) -> Valley {
  var rng = random.new(seed)
  ground = List.filled_by(width * height, _ => Ground.all[rng.below(Ground.all.size)])
  Valley {
    ground,
    rules: Criteria { ..criteria, neighbors, min_visibility: 30, max_gap_squares: gap },
  }
}

fn Valley.entries(self) -> List<Walked> {
  var entries = List<Walked>()
  for index, ground in @ground {
    if ground is :unwalked | :unplanned { continue }
    entries.push(Walked {
      square: at(index % width, index / width),
      visibility: ground.visibility,
      walls: ground.walls,
      sherds: [ground.fine, ground.wide],
    })
  }

  entries
}

fn Valley.ground_at(self, square: Square) -> Ground {
  is_inside = 0 <= square.east < width and 0 <= square.north < height
  if is_inside { @ground[square.north * width + square.east] } else { :unwalked }
}

type Kind = core | thin | nothing

table kind_of(ground: Ground) -> Kind {
  :lucky or :half_seen or :rich or :wall or :ruin => :core
  :glimpsed or :thin => :thin
  else               => :nothing
}

fn Valley.is_unresolved(self, square: Square) -> Bool {
  @ground_at(square) is :unwalked | :unplanned | :overgrown | :glimpsed
}

fn Valley.is_near(self, square: Square, squares: [Square]) -> Bool {
  limit = if @rules.neighbors == :edges { 1 } else { 2 }
  squares.any(
    other => (square.east - other.east).pow(2) + (square.north - other.north).pow(2) <= limit
  )
}

// A chain that leaves the valley has to come back, so it can't go further out than this.
const margin = (max_gap + 1) / 2
const region_width = width + 2 * margin

// Every square that a chain could use, in the grid's order.
const region: List<Square> = List.filled_by(region_width * (height + 2 * margin), index => Square {
  east: index % region_width - margin,
  north: index / region_width - margin,
})

// Adds neighbors from `allowed` until there are no more.
fn Valley.spread(self, start: [Square], allowed: [Square]) -> List<Square> {
  var reached = copy start
  loop {
    more = allowed.filter(square => not reached.has(square) and @is_near(square, reached))
    if more.is_empty() { return region.filter(square => reached.has(square)) }
    reached.extend(more)
  }
}

data Expected {
  class: Class,
  squares: List<Square>,
  counts: List<Int>,
  periods: List<Text>,
  unresolved: List<Square>,
  doubtful: List<Square>,
  sites_without_doubtful: Int,
}

fn Valley.pieces(self, allowed: [Square]) -> List<List<Square>> {
  var pieces = List<List<Square>>()
  for start in allowed {
    if not pieces.any(earlier => earlier.has(start)) { pieces.push(@spread([start], allowed)) }
  }

  pieces
}

fn Valley.expected_clusters(self) -> List<Expected> {
  [Kind.core, Kind.thin].flat_map(kind => {
    allowed = region.filter(square => kind_of(@ground_at(square)) == kind)
    @pieces(allowed).map(squares => @expected_cluster(squares, kind))
  })
}

fn Valley.has_enough_for_a_site(self, squares: [Square]) -> Bool {
  ground = squares.map(square => @ground_at(square))
  ground.sum(each => each.walls) >= 2
    or (squares.size >= 2 and ground.sum(each => each.fine + each.wide) >= 12)
}

fn Valley.expected_cluster(self, squares: [Square], kind: Kind) -> Expected {
  ground = squares.map(square => @ground_at(square))
  fine = ground.sum(each => each.fine)
  wide = ground.sum(each => each.wide)
  walls = ground.sum(each => each.walls)
  is_site = kind == :core and @has_enough_for_a_site(squares)
  class: Class = if is_site {
    :site
  } else if fine + wide + walls >= 4 {
    :scatter
  } else {
    :isolated
  }

  var periods = List<Text>()
  if fine + wide > 0 {
    periods.push("early {if fine >= 3 { "confirmed" } else { "possible" }} {fine} {wide}")
  }

  if wide > 0 { periods.push("late possible 0 {wide}") }

  unresolved = region.filter(square => @is_unresolved(square) and @is_near(square, squares))
  doubtful = squares.filter(square => @ground_at(square) == :lucky)
  pieces = @pieces(squares.filter(square => is_site and not doubtful.has(square)))
  Expected {
    class,
    squares,
    counts: [fine, wide, fine + wide, walls],
    periods,
    unresolved,
    doubtful,
    sites_without_doubtful: pieces.count(piece => @has_enough_for_a_site(piece)),
  }
}

// For each square, the fewest unresolved squares that would have to be core for the site to reach
// it.
fn Valley.steps_from(self, site: Expected, clusters: [Expected]) -> Map<Square, Int> {
  others = clusters.filter(each => each.class != :site).flat_map(each => each.squares)
  crossable = others.filter(square => kind_of(@ground_at(square)) == :core)
  var steps = Map<Square, Int>(), reached = site.squares
  for step in 1..=@rules.max_gap_squares {
    added = region.filter(square => @is_unresolved(square) and @is_near(square, reached))
    for square in added { _ = steps.get_or_insert(square, step) }
    reached = @spread(reached + added, crossable)
  }

  steps
}

fn Valley.expected_links(self, clusters: [Expected]) -> List<(Int, Int, Int, List<Square>)> {
  steps =
    clusters.map(each => if each.class == :site { @steps_from(each, clusters) } else { Map() })
  var links = List<(Int, Int, Int, List<Square>)>()
  for first in 0..clusters.size {
    for second in first + 1..clusters.size {
      chains = region
        .filter_map(
          square => some(
            (square, (try steps[first].get(square)) + (try steps[second].get(square)) - 1)
          )
        )
        .filter(chain => chain.1 <= @rules.max_gap_squares)
      fewest = chains.map(chain => chain.1).min() else continue
      links.push((first, second, fewest, chains.map(chain => chain.0)))
    }
  }

  links
}

test "matches the model" (seed: u64, neighbors: Neighbors, gap: Gap) {
  sample = valley(seed, neighbors, gap)
  actual = designate(survey_of(sample.entries(), sample.rules))
  expected = sample.expected_clusters()

  expect expected == actual.clusters.map(found => Expected {
    class: found.class,
    squares: found.squares
      .map(entry => entry.square)
      .sorted_by(square => (square.north, square.east)),
    counts: [found.pottery[0].sherds, found.pottery[1].sherds, found.sherds, found.walls],
    periods: found.periods.map(each => {
      "{each.period} {each.status.name} {each.diagnostic_sherds} {each.ambiguous_sherds}"
    }),
    unresolved: found.unresolved,
    doubtful: found.doubtful,
    sites_without_doubtful: found.sites_without_doubtful,
  })

  expect sample.expected_links(expected) == actual.links.map(
    link => (Int(link.first), Int(link.second), link.fewest_squares, link.squares)
  )
}

// The thin squares that can be reached from the site without leaving thin ground.
fn Valley.thin_ground_from(self, site: Expected) -> List<Square> {
  thin = region.filter(square => kind_of(@ground_at(square)) == :thin)
  @spread(site.squares, thin).filter(square => thin.has(square))
}

test "halos match the model" (seed: u64, neighbors: Neighbors) {
  sample = valley(seed, neighbors, 1)
  survey = survey_of(sample.entries(), sample.rules)
  actual = find_halos(designate(survey).clusters, survey.project)
  reached = sample.expected_clusters().map(each => {
    if each.class == :site { sample.thin_ground_from(each) } else { [] }
  })

  for index, thin in reached {
    squares = thin.filter(square => reached.count(other => other.has(square)) == 1)
    expect actual.has(index) == not squares.is_empty()

    halo = actual.get(index) else continue
    ground = squares.map(square => sample.ground_at(square))
    expect halo.squares == squares
    expect halo.pottery.map(lot => Int(lot.sherds))
      == [ground.sum(each => each.fine), ground.sum(each => each.wide)]
    expect halo.unresolved
      == region.filter(square => sample.is_unresolved(square) and sample.is_near(square, squares))
  }
}

test "the order of the records doesn't matter" (seed: u64, neighbors: Neighbors, gap: Gap) {
  sample = valley(seed, neighbors, gap)
  var shuffled = sample.entries(), rng = random.new(seed)
  rng.shuffle(edit shuffled)
  expect designate(survey_of(shuffled, sample.rules))
    == designate(survey_of(sample.entries(), sample.rules))
}

// The crew goes back to two unresolved squares, and finds a wall in each.
test "going back never loses a site, or joins two without warning" (
  seed: u64,
  neighbors: Neighbors,
) {
  sample = valley(seed, neighbors, 2)
  before = designate(survey_of(sample.entries(), sample.rules))
  unresolved = region.filter(
    square => sample.is_unresolved(square)
      and sample.is_near(
        square,
        before.clusters.flat_map(found => found.squares.map(entry => entry.square)),
      )
  )
  var rng = random.new(seed)
  for _ in 0..10 {
    var visited = copy unresolved
    rng.shuffle(edit visited)
    visited.truncate(2)
    kept = sample.entries().filter(entry => not visited.has(entry.square))
    after =
      designate(survey_of(kept + visited.map(square => walked(square, 0, walls: 1)), sample.rules))

    var sites_in = Map<Int, List<Int>>()
    for index, site in before.clusters {
      if site.class != :site { continue }
      now = after.clusters.find_where(found => found.squares.has(site.squares[0]))
        else panic("a square was lost")
      expect after.clusters[now].class == :site
      expect after.clusters[now].squares.size == site.squares.size
        or visited.any(square => site.unresolved.has(square))
      sites_in.get_or_insert(now, []).push(index)
    }

    for _, sites in sites_in {
      warnings = before.links.filter(link => {
        sites.has(link.first)
          and sites.has(link.second)
          and visited.any(square => link.squares.has(square))
      })

      expect sites.size == 1
        or sites.all(site => warnings.any(link => link.first == site or link.second == site))
    }
  }
}
