import ./sections { read_build }

test "a size is a number as in a list, perhaps with K, M or G" {
  (text, size): (Text, i128) = each(
    ("0", 0),
    ("1_000", 1000),
    ("0x1B", 27),
    ("2K", 2048),
    ("0x10k", 16 << 10),
    ("3M", 3 << 20),
    ("5G", 5 << 30),
    ("0xFFFF_FFFF_FFFF_FFFFG", 0xFFFF_FFFF_FFFF_FFFF << 30),
  )
  expect read_requests(["a=b={text}"]) == [Request { name: "a=b", size }]
}

test "a request that can't be read is refused" {
  text: Text = each("", "a", "a=", "=1", "a=K", "a=-1", "a=010", "a=1.5K", "a=1KK", "a=1T", "a=1é")
  expect read_requests([text]) fails BadRequest {
    message: "--spare {text} isn't NAME=SIZE, as in .bss=2K",
  }
}

test "a name can't be asked for twice, in any case" {
  expect read_requests([".bss=1", ".text=1", ".BSS=1"]) fails BadRequest {
    message: "--spare asks for .BSS twice",
  }
}

fn index_of(name: Str) -> Size {
  list = ".data 0 1 8\n.Été 1 1\n.data 2 0\ntwin 3 1\nTWIN 4 1\nempty 5 0"
  Request { name, size: 1 }.find_in(read_build(list).sections)
}

test "a request is for the one row with its name, in any case" {
  expect index_of(".DATA") == 0 and index_of(".éTÉ") == 2
  name = each("twin", "empty", ".dat")
  expect index_of(name) fails BadRequest { message: "no single section is named {name}" }
}
