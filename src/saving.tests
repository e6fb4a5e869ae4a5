import system { FakeDisk }
import ./census
import ./helpers { decided, sample_1851, sample_1861 }

const links_bytes: [u8] = embed "../sample/results/links.csv"
const links: Text = links_bytes.utf8_lossy()

with Fs, Disk, FileInfo, FileControl = FakeDisk.new()

// Returns what checking in pieces says, and what checking the whole file does.
fn verdicts(text: Str, piece_size: Size) -> (Bool, Bool) {
  both = County(census.parse(sample_1851), census.parse(sample_1861))
  given = decided([:same(0, 4)])
  io.save("links.csv", text)
  (
    is_safe_in_pieces("links.csv", :links, both, given, piece_size),
    reason_to_keep(text, :links, both, given) is none,
  )
}

test "results with no new decision are found to be safe in pieces" {
  text = each(copy links, links.replace("\n,3,1,", "\nsame,3,1,"), copy links.trim())
  expect verdicts(text, each(50, 99, 100, 101, 700)) == (true, true)
}

test "results with a register's columns are checked in pieces like any others" {
  (_, some(rows)) = links.cut('\n') else panic("it has a heading")
  text = Output.links.heading(has_register: true) + rows.replace("\n", ",6,7,1\n")
  size = each(50, 101, 700)
  expect verdicts(text, size) == (true, true)
  expect verdicts(text.replace("\n,4,8,", "\nsame,4,8,"), size) == (false, false)
  expect verdicts(text.replace("43,proposed", "43,confirmed"), size) == (false, false)
}

test "a new decision in any row is noticed, wherever the file is cut" (row: u8, size: u8) {
  var lines = links.split('\n').map(line => copy line)
  lines[1 + row % 16].insert(0, "different")
  expect verdicts(lines.join("\n"), 20 + Int(size)) == (false, false)
}

test "a confirmed link in any row is noticed, unless it was decided again" (row: u8, size: u8) {
  var lines = links.split('\n').map(line => copy line)
  lines[1 + row % 16] = lines[1 + row % 16].replace("proposed", "confirmed")
  is_decided = row % 16 == 0
  expect verdicts(lines.join("\n"), 20 + Int(size)) == (is_decided, is_decided)
}

test "pieces are never safe unless the whole file is" (place: u16, kind: u8, size: u8) {
  var text: Text = links
  slips: [Str] = ["\"", "\n", "\r", ",", "x", "\nsame", "x".repeat(5000)]
  text.insert(3 + place % (links.size - 2), slips[kind % slips.size])
  (in_pieces, whole) = verdicts(text, 20 + Int(size))
  expect whole or not in_pieces
}
