// A block in the wrong place has to be refused, even if the files hold checksums of their own.

import crc

import arriving { File }

// A volume of one file, which is needed all at once.
fn title_of(contents: List<u8>) -> List<u8> {
  file = File { path: "notes.db", size: contents.size, first_needed: 0s, rate: none }
  arriving.plan([file]).write([contents])
}

fn page(value: u8) -> List<u8> {
  var bytes = List.filled(4_092, value)
  bytes.put_le32(crc.crc32c(0, bytes))
  bytes
}

fn database(values: [u8]) -> List<u8> { title_of(values.flat_map(page)) }

fn read_page(download: [u8], number: Size) -> List<u8> {
  arriving.mount(download).read(download, "notes.db", number * 4_096, 4_096)
}

test "pages that end with their own CRC-32C can't be swapped" {
  title = database([1, 2, 3])
  expect title.size == 4 * 4_096

  download = concat([title[..4_096], title[8_192..12_288], title[4_096..8_192], title[12_288..]])
  expect read_page(download, 0) fails :damaged(4_096)
  expect read_page(download, 1) fails :damaged(8_192)
  expect read_page(download, 2) == page(3)
}

test "nor can one be repeated, or come from another edition" {
  (title, edition) = (database([1, 2, 3]), database([1, 9, 3]))
  wrong = each(title[4_096..8_192], edition[8_192..12_288])
  download = concat([title[..8_192], wrong, title[12_288..]])
  expect read_page(download, 0) == page(1)
  expect read_page(download, 1) fails :damaged(8_192)
  expect read_page(download, 2) == page(3)
}
