// The five settings, as they're written in the page's address.
import url
import ./optics { Tube, least_along, least_depth, most_along, most_depth }
import ./setup { Setup, least_size, least_sole, most_curl, most_size, most_sole }

table Setting | least: Int  | most: Int {
  size        | least_size  | most_size
  sole        | least_sole  | most_sole
  tube        | least_along | most_along
  depth       | least_depth | most_depth
  curl        | 0           | most_curl
}

// A size is counted in halves.
fn Setting.text(self, value: Int) -> Text {
  if self != :size { "{value}" } else if value % 2 == 0 { "{value / 2}" } else { "{value / 2}.5" }
}

// This looks among the texts that the page writes, since a parser would also take "08" or "11.0".
fn Setting.find(self, query: Str) -> Int? {
  given = try url.find_param(query, @name)
  for value in @least..=@most {
    if @text(value) == given { return value }
  }

  none
}

// This has only a query, so it keeps the page's path.
pub fn link_to(setup: Setup) -> Href {
  (size, tube) = (Setting.size.text(setup.size), setup.tube)
  "?size={size}&sole={setup.sole}&tube={tube.along}&depth={tube.depth}&curl={setup.curl}"
}

pub fn read_link(address: Str) -> Setup {
  query = address.cut('#').0.cut('?').1 else ""
  usual = Setup {}
  Setup {
    size: Setting.size.find(query) else usual.size,
    sole: Setting.sole.find(query) else usual.sole,
    tube: Tube {
      along: Setting.tube.find(query) else usual.tube.along,
      depth: Setting.depth.find(query) else usual.tube.depth,
    },
    curl: Setting.curl.find(query) else usual.curl,
  }
}
