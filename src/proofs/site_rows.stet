// If every code has a true row, and every site holds a datum, then each site has one `site` row.
part of site_table

proof fn sites_have_one_row(rows: [Row], register: Register, found: Designation, survey: Survey) {
  require rows.size <= Size.max_items()
  require has_every_site(register, found.clusters), has_every_code(rows, register)
  require every row in rows { is_true_row(row, register, found, survey) }
  claim if share_no_square(found.clusters) { has_each_site_once(rows, found.clusters) }

  if share_no_square(found.clusters) {
    prove every at, cluster in found.clusters {
      if cluster.class == :site { has_one_row(rows, at) }
    } by {
      site_has_one_row(at, rows, register, found, survey)
    }
  }
}

// The site's row is that of its lowest code.
proof fn site_has_one_row(
  at: Int,
  rows: [Row],
  register: Register,
  found: Designation,
  survey: Survey,
) {
  require 0 <= at < found.clusters.size,
    found.clusters[at].class == :site,
    share_no_square(found.clusters)
  require rows.size <= Size.max_items()
  require has_every_site(register, found.clusters), has_every_code(rows, register)
  require every row in rows { is_true_row(row, register, found, survey) }
  claim has_one_row(rows, at)

  site = found.clusters[at]
  codes = rows.filter(row => holds(site, row.registered.datum)).map(row => row.code)
  if codes.min() is some(lowest) {
    prove is_code_of(lowest, site, register)
    prove every row in rows { is_site_row(row, at) == (row.code == lowest) }
  }
}
