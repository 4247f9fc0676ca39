// Reads the requests of --spare, and finds the sections that they're for.
import unicode
import ./sections { Section, to_number }

// The section with this name has to be able to grow by `size` bytes.
pub data Request { name: Text, size: i128 } where size >= 0

pub data BadRequest { message: Text }

table unit_size(letter: u8) -> i128? {
  'K' or 'k' => 1 << 10
  'M' or 'm' => 1 << 20
  'G' or 'g' => 1 << 30
  else       => none
}

fn parse_size(text: Str) -> i128? {
  unit = unit_size(try text.bytes.last()) else return try to_number(text)
  unit * try to_number(text[..text.size - 1])
}

// A section's name may have an = of its own.
fn parse_request(text: Str) -> Request? {
  (name, size) = text.cut_last('=')
  if name.is_empty() { return none }
  Request { name, size: try parse_size(try size) }
}

fn name_key(name: Str) -> Text { unicode.fold_simple(name) }

pub fn read_requests(texts: [Text]) -> List<Request> {
  var requests = List<Request>(), names = Set<Text>()
  for text in texts {
    request = parse_request(text)
      else fail BadRequest { message: "--spare {text} isn't NAME=SIZE, as in .bss=2K" }
    if not names.add(name_key(request.name)) {
      fail BadRequest { message: "--spare asks for {request.name} twice" }
    }

    requests.push(request)
  }

  requests
}

// Returns the index of the section, which is never a load image.
pub fn Request.find_in(self, sections: [Section]) -> Size {
  key = name_key(@name)
  named = List
    .filled_by(sections.size, index => Size(index))
    .filter(index => sections[index].runs_at is none and name_key(sections[index].name) == key)
  [index] = named else fail BadRequest { message: "no single section is named {@name}" }
  index
}
