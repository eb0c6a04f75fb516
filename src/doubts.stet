// Finds a cluster's doubtful squares, and splits a site at them. Its other squares are called firm.
// Each function is followed by the spec function that its claim uses.
import ./grid { Square }
import ./joining { are_apart, is_in_one_piece, repeats_no_square }
import ./project { Criteria, Project, is_enough_for_a_site }
import ./survey { Walked, counts_as_doubtful }

pub fn doubtful_among(squares: [Walked], project: Project) -> List<Square> {
  claim lists_each_doubtful(result, squares, project)

  doubtful = squares.filter(entry => entry.is_doubtful(project))
  doubtful.map(entry => entry.square).sorted_by(square => square.sort_key())
}

pub spec fn lists_each_doubtful(listed: [Square], squares: [Walked], project: Project) -> Bool {
  every square: Square {
    listed.has(square) == any entry in squares {
      entry.square == square and counts_as_doubtful(entry, project)
    }
  }
}

// The sites that are left of a site without its doubtful squares.
pub fn count_firm_sites(site: [Walked], project: Project) -> Int {
  proved require is_a_site_alone(site, project.criteria)
  claim if is_in_one_piece(site, project.criteria.neighbors) and repeats_no_square(site) {
    is_count_of_firm_sites(result, site, project)
  }

  if not site.any(entry => entry.is_doubtful(project)) {
    proof pieces_give_count(1, [site], site, project)
    return 1
  }

  pieces = firm_pieces(site, project)
  count = pieces.count(piece => makes_a_site(piece, project.criteria))
  proof pieces_give_count(count, pieces, site, project)
  count
}

pub spec fn is_count_of_firm_sites(count: Int, squares: [Walked], project: Project) -> Bool {
  any pieces: [[Walked]] {
    are_firm_pieces(pieces, squares, project)
      and count == pieces.count(piece => is_a_site_alone(piece, project.criteria))
  }
}

fn firm_pieces(squares: [Walked], project: Project) -> List<List<Walked>> {
  claim if repeats_no_square(squares) { are_firm_pieces(result, squares, project) }

  var firm = Map<Square, Walked>()
  for done, entry in squares {
    invariant every square, kept in firm {
      kept.square == square and squares.has(kept) and not counts_as_doubtful(kept, project)
    }

    invariant if repeats_no_square(squares) {
      every seen in squares[..done] {
        counts_as_doubtful(seen, project) or firm.get(seen.square) == seen
      }
    }

    if not entry.is_doubtful(project) { firm[entry.square] = entry }
  }

  joining.join(firm, project.criteria.neighbors)
}

// These are the pieces that `squares` fall into when the doubtful ones are left out.
pub spec fn are_firm_pieces(pieces: [[Walked]], squares: [Walked], project: Project) -> Bool {
  rule = project.criteria.neighbors
  (every entry: Walked {
    (any piece in pieces { piece.has(entry) })
      == (squares.has(entry) and not counts_as_doubtful(entry, project))
  })
    and (every piece in pieces { is_in_one_piece(piece, rule) and repeats_no_square(piece) })
    and every i in 0..pieces.size {
      every j in 0..i { are_apart(pieces[j], pieces[i], rule) }
    }
}

fn makes_a_site(piece: [Walked], criteria: Criteria) -> Bool {
  claim result == is_a_site_alone(piece, criteria)

  sherds = piece.sum(entry => entry.total_sherds())
  walls = piece.sum(entry => entry.walls)
  is_enough_for_a_site(piece.size, sherds, walls, criteria)
}

pub spec fn is_a_site_alone(piece: [Walked], criteria: Criteria) -> Bool {
  walls = piece.sum(entry => entry.walls)
  sherds = piece.sum(entry => entry.sherds.sum())
  (criteria.site_min_walls is some(needed) and walls >= needed)
    or (piece.size >= criteria.site_min_squares and sherds >= criteria.site_min_sherds)
}

proof fn pieces_give_count(count: Int, pieces: [[Walked]], squares: [Walked], project: Project) {
  require count == pieces.count(piece => is_a_site_alone(piece, project.criteria))
  claim if are_firm_pieces(pieces, squares, project) {
    is_count_of_firm_sites(count, squares, project)
  }
}
