import random
import system { FakeDisk }
import ./helpers { any_input, wafers_of }
import ./parser { InvalidInput }
import ./plain_parser { Outcome, plain_parse }

with Fs, Disk, FileInfo, FileControl = FakeDisk.new()

fn read_in_pieces(files: [List<u8>], piece_bytes: Size) -> Outcome {
  var parser = Parser()
  for text in files {
    io.save("in", text)
    read_file(edit parser, "in", piece_bytes) catch InvalidInput(e) {
      return :refused(e.line_number, e.message)
    }
  }

  batch = parser.finish() else return :accepted([], [])
  :accepted(wafers_of(batch), batch.untested)
}

test "a file that's read in pieces gives the plain version's wafers or mistake" (seed: u64) {
  var rng = random.new(seed)
  text = any_input(edit rng)
  expect read_in_pieces([text], rng.between(20, 600)) == plain_parse(text)
}

test "pieces have to agree with each other, and with earlier files" {
  first = "wafer A\nmachines M N\n.X\n"
  second = each(
    "wafer B\nmachines O M\nX-\n",
    first,
    "wafer B\nmachines M\nlot L\n..\n",
    "wafer B\nmachines M\n.\n",
    "wafer B\nmachines M\n..\n..",
  )
  piece_bytes = each(1, 7, 23, 24, 25)
  expected = plain_parse(first + second)
  expect read_in_pieces([concat([first, second])], piece_bytes) == expected
  expect read_in_pieces([concat([first]), concat([second])], piece_bytes) == match expected {
    :refused(line_number, message) => Outcome.refused(line_number - 3, message)
    else => expected
  }
}

test "a sound file needn't be read a second time" {
  io.save("in", "wafer A\nmachines M\n.X\n\nwafer B\nmachines M\nX.\n")
  expect parse_in_pieces(io.open("in"), each(1..40))?.finish()?.wafers.size == 2
}
