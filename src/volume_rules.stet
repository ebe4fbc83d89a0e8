// What it means for a Volume to be right about a title.

part of volume

// Whether it has taken in the first `size` bytes of the records.
spec fn Volume.has_received(self, title: Title, size: Int) -> Bool {
  title.has_records_in(size, @progress.records)
    and @has_read_records(title)
    and @unread_records == title.layout.catalog.records[title.records_end(@progress.records)..size]
}

spec fn Volume.received(self, title: Title) -> Int {
  title.records_end(@progress.records) + @unread_records.size
}

spec fn Volume.is_next_piece(self, piece: [u8], title: Title) -> Bool {
  @has_received(title, @received(title))
    and appears_at(title.layout.catalog.records, piece, @received(title))
}

spec fn Volume.has_read_records(self, title: Title) -> Bool {
  0 <= @progress.records <= title.layout.catalog.stages.size
    and @tree.outline() == title.outline_after(@progress.records)
    and if @progress.records == 0 { @corners is none } else { @corners == title.layout.corners }
}
