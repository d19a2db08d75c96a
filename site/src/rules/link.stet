// The five settings, as they're written in the page's address.
import url
import ./optics { Tube, least_along, least_depth, most_along, most_depth }
import ./setup { Setup, least_size, least_sole, most_curl, most_size, most_sole }

table Setting | least: Int  | most: Int {
  size        | least_size  | most_size
  sole        | least_sole  | most_sole
  tube        | least_along | most_along
  depth       | least_depth | most_depth
  curl        | 0           | most_curl
}

// A size is counted in halves.
fn Setting.text(self, value: Int) -> Text {
  if self != :size { "{value}" } else if value % 2 == 0 { "{value / 2}" } else { "{value / 2}.5" }
}

spec fn first_value(query: [u8], name: [u8]) -> [u8]? {
  url.params_of(query).first_where(it => it.name == name)?.value
}

// This looks among the texts that the page writes, since a parser would also take "08" or "11.0".
fn Setting.find(self, query: Str) -> Int? {
  claim never panics
  claim terminates
  spec found = first_value(query, @name)
  claim if result is some(value) { @least <= value <= @most and found == some(@text(value)) }
  claim if result is none {
    every value in @least..=@most { found != some(@text(value)) }
  }

  given = try url.find_param(query, @name)
  for value in @least..=@most {
    if @text(value) == given { return value }
  }

  none
}

// This has only a query, so it keeps the page's path.
pub fn link_to(setup: Setup) -> Href {
  spec half = if setup.size % 2 == 1 { ".5" } else { "" }
  claim result.as_str()
    == "?size={setup.size / 2}{half}&sole={setup.sole}"
      + "&tube={setup.tube.along}&depth={setup.tube.depth}&curl={setup.curl}"

  (size, tube) = (Setting.size.text(setup.size), setup.tube)
  "?size={size}&sole={setup.sole}&tube={tube.along}&depth={tube.depth}&curl={setup.curl}"
}

pub fn read_link(address: Str) -> Setup {
  // No address breaks this, and a Setup can only hold what's in each slider's range.
  claim never panics
  claim terminates

  query = address.cut('#').0.cut('?').1 else ""
  usual = Setup {}
  Setup {
    size: Setting.size.find(query) else usual.size,
    sole: Setting.sole.find(query) else usual.sole,
    tube: Tube {
      along: Setting.tube.find(query) else usual.tube.along,
      depth: Setting.depth.find(query) else usual.tube.depth,
    },
    curl: Setting.curl.find(query) else usual.curl,
  }
}

// An address that the page wrote opens with exactly its settings, wherever the page is served.
pub proof fn links_read_back(path: Str, setup: Setup, address: Str) {
  require not path.has('?') and not path.has('#') and address == path + link_to(setup).as_str()
  claim read_link(address) == Setup { ..setup, foot: 180 }

  spec size = pair(:size, setup.size)
  spec sole = pair(:sole, setup.sole)
  spec tube = pair(:tube, setup.tube.along)
  spec depth = pair(:depth, setup.tube.depth)
  spec curl = pair(:curl, setup.curl)
  spec query = size + "&" + sole + "&" + tube + "&" + depth + "&" + curl
  pair_reads_back(:size, setup.size)
  pair_reads_back(:sole, setup.sole)
  pair_reads_back(:tube, setup.tube.along)
  pair_reads_back(:depth, setup.tube.depth)
  pair_reads_back(:curl, setup.curl)
  params_join(size, sole)
  params_join(size + "&" + sole, tube)
  params_join(size + "&" + sole + "&" + tube, depth)
  params_join(size + "&" + sole + "&" + tube + "&" + depth, curl)

  // The reader finds that same query, with the five settings in it.
  prove link_to(setup).as_str() == "?" + query
  prove address.cut('#').0.cut('?').1 == some(query)
  spec given = address.cut('#').0.cut('?').1 else ""
  prove url.params_of(given) == [
    param(:size, setup.size),
    param(:sole, setup.sole),
    param(:tube, setup.tube.along),
    param(:depth, setup.tube.depth),
    param(:curl, setup.curl),
  ]
  is_found(:size, setup.size, given)
  is_found(:sole, setup.sole, given)
  is_found(:tube, setup.tube.along, given)
  is_found(:depth, setup.tube.depth, given)
  is_found(:curl, setup.curl, given)
}

// One setting as it's written, and as it's parsed.
spec fn pair(setting: Setting, value: Int) -> [u8] { "{setting.name}={setting.text(value)}" }

spec fn param(setting: Setting, value: Int) -> url.SpecParam {
  url.SpecParam { name: setting.name, value: setting.text(value) }
}

proof fn pair_reads_back(setting: Setting, value: Int) {
  require setting.least <= value <= setting.most
  claim not pair(setting, value).has('#')
  claim url.params_of(pair(setting, value)) == [param(setting, value)]

  prove url.form_encode(setting.name) == setting.name
  prove url.form_encode(setting.text(value)) == setting.text(value)

  url.form_decode_inverts_encode(setting.name)
  url.form_decode_inverts_encode(setting.text(value))
  parts_one(pair(setting, value), '&')
  prove url.encoded_pairs(pair(setting, value)) == [pair(setting, value)]
}

proof fn params_join(first: [u8], second: [u8]) {
  claim url.params_of(first + "&" + second) == url.params_of(first) + url.params_of(second)

  parts_join(first, '&', second)
  prove url.encoded_pairs(first + "&" + second)
    == url.encoded_pairs(first) + url.encoded_pairs(second)
}

// No two values of a setting are written alike.
proof fn is_found(setting: Setting, value: Int, query: Str) {
  require setting.least <= value <= setting.most
  require first_value(query, setting.name) == some(setting.text(value))
  claim setting.find(query) == some(value)
}
