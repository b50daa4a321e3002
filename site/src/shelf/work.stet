// A work as it's stored or downloaded: a signature, a label and a body. The label has all that the
// shelf shows, so that it can be read alone. Each of the two ends with its checksum.
import bytes { Bytes }
import crc
import ../picture/thumbnail { Thumbnail }
import ../workshop/site { Site }
import ./carving { Carving }
import ./names { Name }
import ./squeezing

const signature = "Carved by Blown Sand 1\n"

// A file's label lies within this many bytes of its start.
pub const label_reach = 32_000

// A carving takes under 3.6 MB, and squeezing can at worst double that.
const largest_carving = 4_000_000
pub const largest_file = label_reach + 2 * largest_carving

pub data Label { name: Name, changed: Moment, carved: Size, picture: Frozen<Thumbnail> }
Label is Bytes

// Two works have the same body just when they have the same carving, down to its shields' order.
pub type Body = Frozen<List<u8>>

pub data Work { label: Label, body: Body }

pub fn Work.of(carving: Carving, name: Name, changed: Moment) -> Work {
  picture = Frozen.of(thumbnail.paint(carving.beds, carving.cores))
  label = Label { name, changed, carved: carving.bits_carved(), picture }
  Work { label, body: Frozen.of(body_of(carving)) }
}

// Gives none if the body is damaged, or the rules couldn't have made what's in it.
pub fn Work.site(self) -> Site? { (try carving_in(@body.value)).restore() }

pub fn holds_the_like_of(body: Body, carving: Carving) -> Bool {
  carving_in(body.value)?.is_like(carving) == true
}

fn body_of(carving: Carving) -> List<u8> { sealed(squeezing.squeeze(bytes.encode(carving))) }

fn carving_in(body: [u8]) -> Carving? {
  bytes.try_decode<Carving>(try squeezing.expand(try unsealed(body), largest_carving))
}

pub proof fn a_body_holds_its_carving(carving: Carving) {
  claim if bytes.encode(carving).size <= largest_carving {
    carving_in(body_of(carving)) is some(back) and identical(back, carving)
  }
}

pub proof fn a_file_holds_its_work(work: Work) {
  claim if work.file() returns file { Work.read(file) == work }
}

pub fn Work.file(self) -> List<u8> {
  label = sealed(bytes.encode(@label))
  var file = List<u8>()
  file.extend(signature)
  file.put_le32(u32(label.size))
  file.extend(label)
  file.extend(@body.value)
  file
}

// This reads the label, and leaves the body unchecked. So the start of a file is enough for it.
pub fn Work.read(file: [u8]) -> Work? {
  rest = try file.strip_prefix(signature)
  label_end = 4 + Int(try rest.le32(0))
  if label_end > rest.size { return none }
  label = try bytes.try_decode<Label>(try unsealed(rest[4..label_end]))
  Work { label, body: Frozen.of(rest[label_end..]) }
}

fn sealed(take contents: List<u8>) -> List<u8> {
  checksum = crc.crc32(0, contents)
  contents.put_le32(checksum)
  contents
}

fn unsealed(part: [u8]) -> [u8]? {
  if part.size < 4 { return none }
  contents = part[..part.size - 4]
  if part.le32(contents.size) == crc.crc32(0, contents) { contents } else { none }
}
